// Proves that a puzzle's ways are fixed by its tags, limits and price, and its price by its Way 1.
part of puzzle

pub proof fn way_1_fixes_the_price(a: Puzzle, b: Puzzle) {
  require have_same_way_1(a, b)
  claim a.price == b.price

  shapes_match_rearrangements(a.solutions[0], b.solutions[0])
  rearranging_keeps_the_value(a.solutions[0], b.solutions[0])
}

// The ways and the grade follow from the tags, the limits and the price, whoever works them out.
pub proof fn ways_and_grade_are_fixed(a: Puzzle, b: Puzzle) {
  require a.tags == b.tags, a.limits == b.limits, a.price == b.price
  claim a.solutions == b.solutions and a.grade() == b.grade()
}

proof fn range_keeps_the_order(ways: [Expression], low: Int, price: Int, high: Int) {
  require low <= price <= high
  claim ways.filter(way => low <= way.value() <= high).filter(way => way.value() == price)
    == ways.filter(way => way.value() == price)
}
