import ./helpers { parse }

fn shape_count(texts: [Str]) -> Int { Set.of(texts.map(text => shape(parse(text)))).size }

expect shape(parse("9 − (5 − 2)")) == "(+2 +9 −5)"

test "reordered and rebracketed sums are one solution" {
  expect shape_count(["2 + 3 + 4", "4 + (3 + 2)", "3 + 4 + 2"]) == 1
  expect shape_count(["9 − 2 − 3", "9 − 3 − 2", "9 − (2 + 3)"]) == 1
  expect shape_count(["9 − (5 − 2)", "9 + 2 − 5", "2 + (9 − 5)"]) == 1
  expect shape_count(["20 − (9 − (5 − 2))", "20 + 5 − 9 − 2"]) == 1
}

test "reordered and rebracketed products are one solution" {
  expect shape_count(["2 × 3 × 4", "4 × (2 × 3)"]) == 1
  expect shape_count(["12 ÷ (6 ÷ 3)", "12 × 3 ÷ 6", "12 ÷ 6 × 3"]) == 1
  expect shape_count(["24 ÷ 2 ÷ 3", "24 ÷ (3 × 2)"]) == 1
}

test "rearrangements are found at every depth" {
  expect shape_count(["(1 + 2) × (3 + 4) − 5", "(4 + 3) × (2 + 1) − 5"]) == 1
}

test "other ways to the same number stay apart" {
  expect shape_count(["2 + 2", "2 × 2", "4"]) == 3
  expect shape_count(["7", "7 × 1", "7 ÷ 1"]) == 3
  expect shape_count(["2 × (3 + 4)", "2 × 3 + 2 × 4"]) == 2
  expect shape_count(["(1 + 4) × 6", "(2 + 3) × 6", "5 × 6"]) == 3
  expect shape_count(["(1 + 4) × 6 ÷ (2 + 3)", "(2 + 3) × 6 ÷ (1 + 4)"]) == 2
}
