// Proves that the hands and the grades that are passed over have no card.
part of dealing

proof fn hardest_operation_is_allowed(way: Expression, limits: Limits) {
  require keeps_limits(way, limits)
  claim way is :tag(_) or limits.ops.listed.has(Operation.all[grade_of(way) - 1])

  if way is :step(_, left, right, _) {
    hardest_operation_is_allowed(left.value, limits)
    hardest_operation_is_allowed(right.value, limits)
  }
}

proof fn low_grades_stay_within_total(puzzle: Puzzle) {
  claim if puzzle.grade() <= 2 { puzzle.price <= puzzle.tags.sum() }

  if puzzle.grade() <= 2 {
    sums_stay_within_total(puzzle.solutions[0])
    drawn_total_is_no_more(tags_in(puzzle.solutions[0]), puzzle.tags)
  }
}

proof fn sums_stay_within_total(way: Expression) {
  require is_legal(way), needs_only(way, 2)
  claim way.value() <= tags_in(way).sum()

  if way is :step(_, left, right, _) {
    sums_stay_within_total(left.value)
    sums_stay_within_total(right.value)
  }
}

proof fn drawn_total_is_no_more(row: [Int], tags: [Int]) {
  require is_drawn_from(row, tags), every tag in tags { tag >= 1 }
  claim row.sum() <= tags.sum()

  if row.size > 0 {
    if tags.find(row[0]) is some(at) { drawn_total_is_no_more(row[1..], tags.without(at)) }
  }
}
