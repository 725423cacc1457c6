// The three commands: their options, the steps that each takes, its messages and its exit codes.
import cli
import io
import ./arguments { TagsOrNone }
import ./clue
import ./dealing { HandSize }
import ./expression { TooLarge }
import ./limits { Limits, no_limits }
import ./messages
import ./notice { Notice }
import ./pack
import ./puzzle { Positive, Puzzle, Tags }
import ./report
import ./request { Request }
import ./saving
import ./targets { Wishes, has_every_target }

// No command saves a card before that puzzle's key is in the same folder, or writes any other file.
claim before saving.save_card(folder, asked, wants_clue) {
  saving.save_key(folder, asked, wants_clue) returned _
}

claim never uses files except [io.make_folders, saving.save_key, saving.save_card]

// Makes puzzles in which a few numbered tags have to reach a price by +, −, × and ÷.
// Every command takes --ops, --up-to and --tables, to fit the puzzles to what a class knows.
// cards and solve take --clue, to give the first step to pupils who are stuck.
type Command =
  | solve(tags: Tags, Solve, Limits, Support)  // print every really different way to make a price
  // list the prices that have few solutions, with their grades
  | targets(tags: Tags, Request, Limits)
  // choose prices and save their cards and keys. With no tags, it deals some
  | cards(tags: TagsOrNone, Cards, Request, Limits, Support)

data Solve {
  price: Positive,  // the number to make
  out: cli.File?,   // also save a card and its key in this folder
}

data Cards {
  out: cli.File,        // the folder to save them in
  count: Positive = 5,  // how many cards to make
  deal: HandSize?,      // how many tags to deal to each card, from 2 to 5 (4 by default)
  seed: Int?,           // makes the same choices as an earlier run that printed this seed
}

// This is kept out of Cards, so that it can't affect which puzzles are chosen.
data Support {
  // give the first step of the easiest way, as in "Start with 3 × 7.", and end the files' names
  // in -clue. A card has no clue if that way has fewer than two steps, since it would give the
  // answer away
  clue: Bool,
}

Command is cli.Cli
Support is cli.Cli
Cards is cli.Cli { out as "-o --out FOLDER", count as "-n --count N" }
Solve is cli.Cli { price as "-p --price N", out as "-o --out FOLDER" }

// The request was valid, but there's no such puzzle.
data NoPuzzle { message: Text }

// A whole pack was chosen, but it couldn't be saved, or its table couldn't be printed.
data Unfinished { cause: io.Error, seed: Int }

const widening_hint = "Try other tags, a higher --max-ways or a wider range of prices"

// Ends the message by naming each option in force that may be in the way.
fn too_few(message: Str, wishes: Wishes) -> NoPuzzle {
  var in_force = List<Text>()
  if wishes.grade is not none { in_force.push("--grade") }
  if wishes.limits.ops.is_limit() { in_force.push("--ops") }
  if wishes.limits.up_to is not none { in_force.push("--up-to") }
  if wishes.limits.tables is not none { in_force.push("--tables") }
  if in_force.is_empty() { return NoPuzzle { message } }
  NoPuzzle { message: "{message}. You could also loosen {in_force.join(", ")}" }
}

fn print(text: Str) { io.with_stdout(add => add(text)) }

// Says once why some of these cards were saved without the clue that was asked for.
fn explain_missing_clues(saved: [Puzzle]) {
  if saved.any(each => clue.on_card(each, wants_clue: true) is none) {
    messages.say("one-step cards have no clue, as it would be the answer")
  }
}

fn solve(tags: Tags, options: Solve, limits: Limits, support: Support) {
  claim before report.solutions(found) { found.limits == limits }
  claim before saving.save(_, card, wants_clue) {
    card.limits == limits and wants_clue == support.clue
  }

  arguments.check_reach(tags, options.price, "--price", limits)
  found = puzzle.solve(tags.sorted(), limits, options.price) else {
    ending = if limits == no_limits { "" } else { " within these limits" }
    fail NoPuzzle { message: "{options.price} can't be made from {report.tag_list(tags)}{ending}" }
  }

  if options.out is some(folder) { _ = saving.save(folder.path(), found, support.clue) }
  print(report.solutions(found))
  if not support.clue { return }

  step = clue.of(found) else {
    messages.say("there's no clue, since the price is on a tag")
    return
  }

  print("{clue.sentence(step)}\n")
  if options.out is not none { explain_missing_clues([found]) }
}

fn list_targets(tags: Tags, asked: Request, limits: Limits) {
  claim before report.targets(listed) {
    every each in listed { asked.allows(each.price) and each.limits == limits }
  }

  claim before report.targets(listed) {
    has_every_target(listed, tags.sorted(), asked.wishes(limits))
  }

  arguments.check_reach(tags, asked.min_price, "--min-price", limits)
  wanted = asked.wishes(limits)
  found = targets.targets(tags.sorted(), wanted)
  if found.is_empty() { fail too_few("no price fits. {widening_hint}", wanted) }
  print(report.targets(found))
}

fn make_cards(tags: TagsOrNone, options: Cards, asked: Request, limits: Limits, support: Support) {
  claim before saving.save(_, card, _) { asked.allows(card.price) and card.limits == limits }
  claim before saving.save(_, _, wants_clue) { wants_clue == support.clue }

  // The pack is chosen for the teacher's own request, and is only called short if it is.
  claim before pack.choose(source, _, _, _, _) {
    match source {
      :given(on_every_card) => on_every_card == tags.sorted()
      :dealt(size) => tags.is_empty() and size == (options.deal else 4)
    }
  }

  claim before pack.choose(_, wishes, count, _, _) {
    wishes == asked.wishes(limits) and count == options.count
  }

  // It gets the seed that was given too, so nothing that it's passed depends on --clue.
  claim before pack.choose(_, _, _, used, _) { options.seed is none or options.seed == used }

  claim if fails NoPuzzle(_) {
    any pack.choose(_, _, _, _, _) returned chosen { chosen.size < options.count }
  }

  // Nothing is saved unless the whole pack was found.
  claim before saving.save(_, card, _) {
    any pack.choose(_, _, _, _, _) returned chosen {
      chosen.size == options.count and chosen.has(card)
    }
  }

  arguments.check_reach(tags, asked.min_price, "--min-price", limits)
  source = arguments.tag_source(tags, options.deal)
  seed = options.seed else Random.below(1_000_000)
  wanted = asked.wishes(limits)
  var slow = Notice()
  chosen = pack.choose(source, wanted, options.count, seed, () => slow.print_if_due())
  if chosen.size < options.count {
    shortfall = "found {chosen.size} of {options.count.with_noun("card", "cards")}"
    hint = if chosen.is_empty() { widening_hint } else { "{widening_hint}, or a lower --count" }
    fail too_few("{shortfall}, so nothing was saved. {hint}", wanted)
  }

  saved = saving.save_pack(options.out.path(), chosen, support.clue) catch cause {
    fail Unfinished { cause, seed }
  }

  // If the reader has gone, `print` would end the program before the seed could be given.
  io.write_stdout(report.cards(saved, seed)) catch cause { fail Unfinished { cause, seed } }
  if support.clue { explain_missing_clues(chosen) }
}

fn read_command() -> Command {
  claim if succeeds {
    any cli.read<Command>(_, _, _, _, _) returned given { identical(given, result) }
  }

  words = Env.args().map(argument => argument.text())
  command = cli.read<Command>(messages.program_name) catch e {
    arguments.check_lists_are_whole(words)  // One in pieces may be the cause, as of too many tags.
    fail e
  }

  arguments.check_lists_are_whole(words)
  command
}

fn run(command: Command) {
  match command {
    :solve(tags, options, limits, support) => solve(tags, options, limits, support)
    :targets(tags, asked, limits) => list_targets(tags, asked, limits)
    :cards(tags, options, asked, limits, support) =>
      make_cards(tags, options, asked, limits, support)
  }
}

fn report_error(exit_code: u8, message: Str) -> u8 {
  messages.say(message)
  exit_code
}

fn give_seed(seed: Int) {
  messages.say("to finish this pack, run the command again with --seed {seed}")
}

fn report_unfinished(failure: Unfinished) -> u8 {
  // Every command ends with 141 if its reader has gone.
  exit_code = report_error(if failure.cause.reason is :closed { 141 } else { 3 }, "{failure.cause}")
  give_seed(failure.seed)
  exit_code
}

fn main() -> u8 {
  // Once a whole pack has been chosen, the command doesn't fail without giving that pack's seed.
  claim after pack.choose(_, _, count, seed, _) returned chosen {
    chosen.size < count or result == 0 or give_seed(seed) called
  }

  // Each command gets the request and the limits just as they were read.
  claim before solve(tags, options, limits, support) {
    any read_command() returned given {
      identical(given, Command.solve(tags, options, limits, support))
    }
  }

  claim before list_targets(tags, asked, limits) {
    any read_command() returned given { identical(given, Command.targets(tags, asked, limits)) }
  }

  claim before make_cards(tags, options, asked, limits, support) {
    any read_command() returned given {
      identical(given, Command.cards(tags, options, asked, limits, support))
    }
  }

  command = read_command() catch e { return cli.report(e) }
  run(command) catch failure {
    return match failure {
      NoPuzzle(e) => report_error(1, e.message)
      Unfinished(e) => report_unfinished(e)
      cli.Error(e) => cli.report(e)
      TooLarge(_) => report_error(2, "the tags are too large: a step passes {Int.max_value()}")
      io.Error(e) => report_error(3, "{e}")
    }
  }

  0
}
