import ./helpers { solved }

fn ways(tags: Tags, price: Int) -> List<Text> {
  solved(tags, price).solutions.map(way => way.text())
}

test "all the arrangements of a sum are one solution" {
  expect ways([1, 20, 300], 321) == ["1 + 20 + 300"]
}

test "tags may be left over, and the easiest way comes first" {
  expect ways([2, 3, 6], 6)
    == ["6", "2 × 3", "(3 − 2) × 6", "2 × (6 − 3)", "3 + 6 ÷ 2", "6 ÷ (3 − 2)"]
}

test "a key shows the arrangement that reads best" {
  expect ways([25, 50, 75], 150) == ["25 + 50 + 75", "50 ÷ 25 × 75"]
}

test "a price that needs a fraction can't be made" {
  expect solve([1, 5, 6, 7], 21) is none               // 6 ÷ (1 − 5 ÷ 7)
  expect solve([1, 5, 5, 5], 24)?.solutions.size == 1  // 5 × 5 − 1, but not (5 − 1 ÷ 5) × 5
}

test "the grade comes from the easiest solution" {
  expect solved([2, 2], 4).grade() == 1  // 2 × 2 works too.
  expect solved([2, 4], 2).grade() == 1  // It's on a tag.
  expect solved([3, 4, 12], 9).grade() == 2
  expect solved([3, 4], 12).grade() == 3
  expect solved([3, 12], 4).grade() == 4
}
