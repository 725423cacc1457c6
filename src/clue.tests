import ./helpers { SmallHand, parse, solved, with_ops }
import ./limits { Limits, no_limits }
import ./puzzle { Tags }

test "the first step is the leftmost whose two numbers are both tags" {
  (way, step) = each(
    ("(7 − 3) × 10 + 11", "7 − 3"),
    ("2 + 3 × 7", "3 × 7"),
    ("7 + 15 + 6 ÷ 2 × 9", "7 + 15"),
    ("2 × 6 + 3 × 4", "2 × 6"),
    ("20 − (9 − (5 − 2)) + 4", "5 − 2"),
    ("12 ÷ 3", "12 ÷ 3"),
  )
  expect first_step(parse(way)).map(found => sentence(found)) == "Start with {step}."
}

test "the clue comes from the easiest way within the limits" {
  expect of(solved([4, 8, 10], 5)) == parse("4 × 10")
  expect of(solved([4, 8, 10], 5, Limits { up_to: 20 })) == parse("8 ÷ 4")
  expect of(solved([2, 5, 9], 6, with_ops([:subtract]))) == parse("5 − 2")
}

test "a card only has a clue that's wanted, and that isn't the whole answer" {
  expect on_card(solved([2, 4, 6], 12), wants_clue: true) == parse("2 + 4")  // 2 × 6 is harder.
  expect on_card(solved([2, 4, 6], 12), wants_clue: false) is none
  expect on_card(solved([2, 4, 6], 10), wants_clue: true) is none
  expect on_card(solved([2, 4, 6], 6), wants_clue: true) is none
}

// Reads along a written way for two numbers and a sign that a pupil could work out at once. That's
// so unless a neighboring sign takes one of the numbers first.
fn read_first_step(way: Str) -> Text? {
  words = "( {way} )".replace("(", " ( ").replace(")", " ) ").words().list()
  scaling = ["×", "÷"]
  for at in 2..words.size - 2 {
    if words[at - 1].to_int() is none or words[at + 1].to_int() is none { continue }
    (before, sign, after) = (words[at - 2], words[at], words[at + 2])
    is_ready = if scaling.has(sign) {
      not scaling.has(before)
    } else {
      before == "(" and not scaling.has(after)
    }

    if is_ready { return words[at - 1..at + 2].join(" ") }
  }

  none
}

fn expect_clues_as_read(tags: Tags, limits: Limits) {
  for found in puzzle.puzzles_between(tags, limits, 1, Int.max_value()) {
    way = found.solutions[0].text()
    step = read_first_step(way)
    expect of(found).map(given => given.text()) == step
    expect on_card(found, wants_clue: true).map(given => given.text())
      == (if step == way { none } else { step })
  }
}

test "every clue is what a teacher would read off Way 1" (hand: SmallHand) {
  set_time_limit(120s)
  expect_clues_as_read(hand.map(tag => Int(tag)), no_limits)
}

test "so is every clue for five tags" {
  set_time_limit(120s)
  limits = each(no_limits, Limits { ..with_ops([:subtract, :divide]), up_to: 20 })
  expect_clues_as_read([2, 6, 7, 9, 15], limits)
}
