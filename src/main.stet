// The command line: its options, its messages and its exit codes.
import cli
import io
import system
import ./expression { TooLarge }
import ./puzzle { Positive, Tags }
import ./report
import ./saving
import ./targets { Wishes }

// Makes puzzles in which a few numbered tags have to reach a price by +, −, × and ÷.
type Command =
  | solve(tags: Tags, Solve)     // print every really different way to make a price
  | targets(tags: Tags, Wishes)  // list the prices that have few solutions, with their grades

data Solve {
  price: Positive,  // the number to make
  out: cli.File?,   // also save a card and its key in this folder
}

Command is cli.Cli
Solve is cli.Cli { price as "-p --price N", out as "-o --out FOLDER" }

// The request was valid, but there's no such puzzle.
data NoPuzzle { message: Text }

const widening_hint = "Try other tags, a higher --max-ways or a wider range of prices"

fn print(text: Str) { io.with_stdout(add => add(text)) }

fn solve(tags: Tags, options: Solve) {
  found = puzzle.solve(tags.sorted(), options.price)
    else fail NoPuzzle { message: "{options.price} can't be made from {report.tag_list(tags)}" }

  if options.out is some(folder) { _ = saving.save(folder.path(), found) }
  print(report.solutions(found))
}

fn list_targets(tags: Tags, wishes: Wishes) {
  found = targets.targets(tags.sorted(), wishes)
  if found.is_empty() { fail NoPuzzle { message: "no price fits. {widening_hint}" } }
  print(report.targets(found))
}

fn run(command: Command) {
  match command {
    :solve(tags, options) => solve(tags, options)
    :targets(tags, wishes) => list_targets(tags, wishes)
  }
}

fn report_error(exit_code: u8, message: Str) -> u8 {
  io.report(exit_code, "asking-price: {system.unquoted_line(message)}")
}

fn main() -> u8 {
  command = cli.read<Command>("asking-price") catch e { return cli.report(e) }
  run(command) catch failure {
    return match failure {
      NoPuzzle(e) => report_error(1, e.message)
      TooLarge(_) => report_error(2, "the tags are too large: a step passes {Int.max_value()}")
      io.Error(e) => report_error(3, "{e}")
    }
  }

  0
}
