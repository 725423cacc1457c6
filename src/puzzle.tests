import ./expression { TooLarge }
import ./helpers { SmallHand, solved, with_ops, with_tables }
import ./limits { no_limits }

fn ways(tags: Tags, price: Int, limits: Limits = no_limits) -> List<Text> {
  solved(tags, price, limits).solutions.map(way => way.text())
}

test "all the arrangements of a sum are one solution" {
  expect ways([1, 20, 300], 321) == ["1 + 20 + 300"]
}

test "tags may be left over, and the easiest way comes first" {
  expect ways([2, 3, 6], 6)
    == ["6", "2 × 3", "(3 − 2) × 6", "2 × (6 − 3)", "3 + 6 ÷ 2", "6 ÷ (3 − 2)"]
}

test "a key shows the arrangement that reads best" {
  expect ways([25, 50, 75], 150) == ["25 + 50 + 75", "50 ÷ 25 × 75"]
}

test "a price that needs a fraction can't be made" {
  expect solve([1, 5, 6, 7], no_limits, 21) is none  // 6 ÷ (1 − 5 ÷ 7)

  // 5 × 5 − 1, but not (5 − 1 ÷ 5) × 5
  expect solve([1, 5, 5, 5], no_limits, 24)?.solutions.size == 1
}

test "the grade comes from the easiest solution" {
  expect solved([2, 2], 4).grade() == 1  // 2 × 2 works too.
  expect solved([2, 4], 2).grade() == 1  // It's on a tag.
  expect solved([3, 4, 12], 9).grade() == 2
  expect solved([3, 4], 12).grade() == 3
  expect solved([3, 12], 4).grade() == 4
}

// The grade, the steps and the brackets as a reader would count them, and the results along the
// way.
fn reading_effort(way: Expression) -> (Int, Int, Int, Int) {
  text = way.text()
  signs = ["+", "−", "×", "÷"]
  hardest = signs.find_last_where(sign => text.contains(sign)) else 0
  (hardest, signs.sum(sign => text.count(sign)), text.count("("), results_total(way))
}

fn results_total(way: Expression) -> Int {
  :step(_, left, right, value) = way else return 0
  value + results_total(left.value) + results_total(right.value)
}

fn expect_best_arrangements(tags: Tags, limits: Limits) {
  var shown = Map<Text, Expression>()
  for found in puzzles_between(tags, limits, 1, Int.max_value()) {
    expect found.solutions.map(way => reading_effort(way)).is_sorted()
    for way in found.solutions { shown[shape(way)] = way }
  }

  for written in search.expressions(tags, limits) {
    expect reading_effort(shown[shape(written)]) <= reading_effort(written)
  }
}

test "ways go from easy to hard, each in the arrangement that reads best" (hand: SmallHand) {
  set_time_limit(120s)
  tags: Tags = hand.map(tag => Int(tag))
  expect_best_arrangements(tags, no_limits)
  expect_best_arrangements(tags, Limits { ..with_tables([2, 3, 10]), up_to: 30 })
}

test "a way counts if any arrangement of it keeps the limits, and is shown in that one" {
  expect ways([4, 8, 10], 5) == ["4 × 10 ÷ 8"]
  expect ways([4, 8, 10], 5, Limits { up_to: 20 }) == ["10 ÷ (8 ÷ 4)"]
  expect ways([2, 5, 9], 6, with_ops([:subtract])) == ["9 − (5 − 2)"]
  expect ways([2, 3, 4], 24, with_tables([2, 3])) == ["2 × 4 × 3"]
}

test "the grade goes by the solutions within the limits, and keeps its number" {
  expect solved([2, 5, 7], 10).grade() == 2
  expect solved([2, 5, 7], 10, with_ops([:add, :multiply])).grade() == 3
  expect solve([2, 5, 7], with_ops([:add]), 10) is none
}

test "tags are refused only when a step would really overflow" {
  largest = Int.max_value()
  expect ways([1, largest - 1], largest) == ["1 + {largest - 1}"]
  expect ways([7, largest / 7], largest) == ["7 × {largest / 7}"]
  expect solve([1, largest], no_limits, 1) fails TooLarge {}
  expect solve([7, largest / 7 + 1], no_limits, 7) fails TooLarge {}
}

// No step with five tags up to 6,200 comes to more than this product.
test "five tags of 6,200 fit" {
  expect ways([6200, 6200, 6200, 6200, 6200], 6200.pow(5)) == ["6200 × 6200 × 6200 × 6200 × 6200"]
}
