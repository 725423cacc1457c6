import ./expression { TooLarge }
import ./limits { no_limits }

fn texts(tags: [Int]) -> List<Text> { expressions(tags, no_limits).map(found => found.text()) }

test "two tags are tried alone and in both orders" {
  expect texts([6, 3]) == ["6", "6 + 3", "6 − 3", "6 × 3", "6 ÷ 3", "3", "3 + 6", "3 × 6"]
}

test "a number can be used once for each tag that has it" {
  expect texts([5]) == ["5"]
  expect texts([5, 5]) == ["5", "5 + 5", "5 × 5", "5 ÷ 5"]
}

test "no step may be a fraction or below 1, even if the answer is whole" {
  found = texts([2, 3, 4])
  expect found.has("3 × 4 ÷ 2") and not found.has("3 ÷ 2 × 4")
  expect found.has("2 + 4 − 3") and not found.has("2 − 3 + 4")
}

test "every bracketing of five tags is built" {
  sums = expressions([1, 2, 4, 8, 16], no_limits)
    .map(found => found.text())
    .filter(text => text.count("+") == 4)
  expect Set.of(sums).size == 120 * 14  // 5! orders, each with the fourth Catalan number of trees
}

expect expressions([1 << 32, 1 << 31], no_limits) fails TooLarge {}
