const largest = Int.max_value()

test "order and repeats in a list don't matter" {
  expect Operations([:divide, :add, :divide]).listed == [:add, :divide]
  expect Tables([10, 2, 5, 2]).listed == [2, 5, 10]
  expect Limits { ops: Operations([:divide, :multiply, :subtract, :add]) } == no_limits
}

test "only the listed operations give a result" {
  limits = Limits { ops: Operations([:add, :divide]) }
  expect Operation.all.map(operation => limits.apply(6, operation, 3)) == [9, none, none, 2]
}

test "a result may be the highest number, but not above it" {
  limits = Limits { up_to: 20 }
  expect limits.apply(4, :multiply, 5) == 20 and limits.apply(3, :multiply, 7) is none
  expect limits.apply(12, :add, 8) == 20 and limits.apply(12, :add, 9) is none
}

test "a table goes up to 12 times, either way around" {
  fives = Limits { tables: Tables([5]) }
  for (a, b) in [(5, 1), (5, 4), (4, 5), (5, 12), (12, 5)] {
    expect fives.apply(a, :multiply, b) == a * b and fives.apply(a * b, :divide, b) == a
  }

  for (a, b) in [(5, 13), (13, 5), (2, 10), (10, 2), (1, 1)] {
    expect fives.apply(a, :multiply, b) is none and fives.apply(a * b, :divide, b) is none
  }

  expect fives.apply(21, :divide, 5) is none
  expect fives.apply(70, :add, 13) == 83 and fives.apply(70, :subtract, 13) == 57
}

test "a step is only too large if the class may take it" {
  expect no_limits.apply(largest, :multiply, 2) fails TooLarge {}
  expect Limits { tables: Tables([2]) }.apply(largest, :add, 2) fails TooLarge {}
  expect Limits { tables: Tables([2]) }.apply(largest, :multiply, 2) is none
  expect Limits { ops: Operations([:add]) }.apply(largest, :multiply, 2) is none
  expect Limits { up_to: largest }.apply(largest, each(:add, :multiply), 2) is none
}
