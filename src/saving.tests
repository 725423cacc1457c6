import ./helpers { every_limit, solved, with_ops, with_tables }

test "a name has each limit that applies, after the tags" {
  (limits, suffix) = each(
    (with_ops([:divide, :multiply, :subtract, :add]), ""),
    (with_ops([:divide, :subtract, :add]), "-ops-asd"),
    (Limits { up_to: 20 }, "-upto-20"),
    (with_tables([10, 2, 3, 4]), "-tables-2-3-4-10"),
    (every_limit, "-ops-am-upto-30-tables-2-5-10"),
  )
  expect base_name(solved([3, 12], 15, limits), wants_clue: false) == "grade1-15-from-3-12{suffix}"
}

test "a name ends in -clue, after any limits, just when the card has one" {
  expect base_name(solved([2, 3, 7], 23), wants_clue: true) == "grade3-23-from-2-3-7-clue"
  expect base_name(solved([2, 3, 7], 23), wants_clue: false) == "grade3-23-from-2-3-7"
  expect base_name(solved([3, 4, 5], 19, every_limit), wants_clue: true)
    == "grade3-19-from-3-4-5-ops-am-upto-30-tables-2-5-10-clue"
  expect base_name(solved([3, 12], 15), wants_clue: true) == "grade1-15-from-3-12"
}
