import ./helpers { parse }

test "the grade is that of the hardest operation, wherever it is" {
  texts = ["7", "1 + 2 + 3", "1 + (5 − 2)", "2 × 3 − 1", "(8 ÷ 2 + 1) × 3"]
  expect texts.map(text => grade_of(parse(text))) == [1, 1, 2, 3, 4]
}

test "easier operations beat fewer steps, then fewer brackets, then smaller numbers" {
  (easier, harder) = each(
    ("1 + 2 + 3 + 4 + 10", "2 × 10"),
    ("(2 + 3) × 4", "2 × 3 + 4 + 10"),
    ("9 − 5 + 2", "9 − (5 − 2)"),
    ("50 ÷ 25 × 75", "50 × 75 ÷ 25"),
  )
  expect effort(parse(easier)) < effort(parse(harder))
}
