import ./helpers { parse }
import ./limits { no_limits }
import ./search

test "a step has to come to a positive whole number" {
  expect Operation.subtract.apply(5, 3) == 2
  expect Operation.subtract.apply(3, 3) is none
  expect Operation.subtract.apply(3, 5) is none
  expect Operation.divide.apply(12, 4) == 3
  expect Operation.divide.apply(12, 5) is none
  expect Operation.divide.apply(4, 12) is none
}

test "a result that's too large is a failure" {
  expect Operation.add.apply(Int.max_value(), 1) fails TooLarge {}
  expect Operation.multiply.apply(1 << 32, 1 << 31) fails TooLarge {}
}

test "only the brackets that matter are written" {
  expect parse("((9 − 2) + (3 × 4))").text() == "9 − 2 + 3 × 4"
  text = each("7", "(9 − 2) × 3", "9 − (5 − 2)", "9 + (5 + 2)", "12 ÷ (6 ÷ 3)", "8 ÷ (1 + 3) × 5")
  expect parse(text).text() == text
  expect parse(text).bracket_count() == text.count("(")
}

test "every expression's text reads back as the same steps" {
  for written in search.expressions([24, 6, 2, 1], no_limits) {
    expect parse(written.text()) == written
  }
}
