// A price to make from some tags, with one expression for each really different way to make it.
part proofs/puzzle

import ./expression { Expression }
import ./grade { Grade, effort, grade_of, needs_only }
import ./limits { Limits, are_in_reach }
import ./rearrangement { is_rearrangement, rearranging_keeps_the_value }
import ./search { is_allowed }
import ./shape { shape, shape_text, shapes_match_rearrangements }

pub const max_tags = 5

pub type Positive = Int where it >= 1, "has to be at least 1"
pub type Tags = List<Positive> where 1 <= it.size <= max_tags, "give one to five tags"

pub spec fn is_solution(written: Expression, tags: [Int], limits: Limits, price: Int) -> Bool {
  is_allowed(written, tags, limits) and written.value() == price
}

// The solutions go from easy to hard.
pub type Puzzle {
  pub readonly tags: List<Int>,
  pub readonly limits: Limits,
  pub readonly price: Int,
  pub readonly solutions: List<Expression>,
}
  claim every tag in @tags { tag >= 1 }
  claim are_in_reach(@tags, @limits)
  claim @solutions.size >= 1
  claim every listed in @solutions { is_solution(listed, @tags, @limits, @price) }

  // No way is missed, and none is listed twice.
  claim every written: Expression {
    if is_solution(written, @tags, @limits, @price) { is_listed(written, @solutions) }
  }
  claim has_no_repeats(@solutions)

  claim every written: Expression {
    if is_solution(written, @tags, @limits, @price) { grade_of(@solutions[0]) <= grade_of(written) }
  }

  // Ways that are equally easy always come in the same order, so a puzzle has just one Way 1.
  claim ways_in_order(@tags, @limits, @price) == @solutions

// Only the claim above calls this. It's optional so that proofs needn't assume that a search ends.
fn ways_in_order(tags: [Int], limits: Limits, price: Int) -> List<Expression>? {
  if tags.any(tag => tag < 1 or not limits.reaches(tag)) { return none }
  all_ways = search.expressions(tags, limits) catch _ { return none }
  easiest_of_each_shape(all_ways.filter(way => way.value() == price))
}

spec fn is_listed(written: Expression, solutions: [Expression]) -> Bool {
  any listed in solutions { is_rearrangement(listed, written) }
}

spec fn has_no_repeats(solutions: [Expression]) -> Bool {
  every i in 0..solutions.size {
    every j in 0..i { not is_rearrangement(solutions[i], solutions[j]) }
  }
}

pub fn Puzzle.grade(self) -> Grade {
  // The operations of this grade are enough, and nobody can do it with those of a lower one.
  claim any listed in @solutions { needs_only(listed, result) }
  claim every written: Expression {
    if result > 1 and is_solution(written, @tags, @limits, @price) {
      not needs_only(written, result - 1)
    }
  }

  grade_of(@solutions[0])
}

// Way 1 is the easiest solution. Two puzzles share this text just when one's Way 1 is a
// rearrangement of the other's.
pub spec fn way_1_shape_text(puzzle: Puzzle) -> [u8] { shape_text(puzzle.solutions[0]) }

// Two such puzzles would be the same work for a pupil, whatever their other tags and ways.
pub spec fn have_same_way_1(a: Puzzle, b: Puzzle) -> Bool {
  way_1_shape_text(a) == way_1_shape_text(b)
}

pub fn Puzzle.way_1_shape(self) -> Text {
  claim result == way_1_shape_text(self)

  shape(@solutions[0])
}

// Returns a puzzle for each price from `low` to `high` that the tags can make, in no set order.
pub fn puzzles_between(tags: Tags, limits: Limits, low: Int, high: Int) -> List<Puzzle> {
  proved require are_in_reach(tags, limits)
  claim if succeeds {
    every found in result {
      found.tags == tags and found.limits == limits and low <= found.price <= high
    }
  }

  claim if succeeds { result.all_distinct(found => found.price) }

  claim if succeeds {
    every written: Expression {
      if is_allowed(written, tags, limits) and low <= written.value() <= high {
        any found in result { found.price == written.value() }
      }
    }
  }

  all_ways = search.expressions(tags, limits)
  in_range = all_ways.filter(found => low <= found.value() <= high)
  var puzzles = List<Puzzle>()
  for price, ways in in_range.group_by(found => found.value()) {
    prove ways == in_range.filter(way => way.value() == price)
    proof range_keeps_the_order(all_ways, low, price, high)
    prove every way in ways { is_solution(way, tags, limits, price) }
    prove every written: Expression {
      if is_solution(written, tags, limits, price) { ways.has(written) }
    }

    puzzles.push(Puzzle { tags, limits, price, solutions: easiest_of_each_shape(ways) })
  }

  puzzles
}

// Returns none if the tags can't make the price within the limits.
pub fn solve(tags: Tags, limits: Limits, price: Int) -> Puzzle? {
  proved require are_in_reach(tags, limits)
  claim if succeeds and result is some(found) {
    found.tags == tags and found.limits == limits and found.price == price
  }

  claim if succeeds and result is none {
    every written: Expression { not is_solution(written, tags, limits, price) }
  }

  puzzles_between(tags, limits, price, price).first()
}

fn easiest_of_each_shape(ways: [Expression]) -> List<Expression> {
  claim every kept in result { ways.has(kept) }
  claim every way in ways { is_listed(way, result) }
  claim has_no_repeats(result)
  claim every way in ways { result.size >= 1 and grade_of(result[0]) <= grade_of(way) }

  // Each effort is kept beside its way, so that the proof can follow it through the sort.
  ranked = ways.map(way => (effort(way), way)).sorted_by(pair => pair.0)
  easiest_first = ranked.map(pair => pair.1)
  prove every way in ways { easiest_first.has(way) }

  first_of_each_shape(easiest_first)
}

fn first_of_each_shape(ways: [Expression]) -> List<Expression> {
  claim every kept in result { ways.has(kept) }
  claim every way in ways { is_listed(way, result) }
  claim has_no_repeats(result)
  claim if ways.size >= 1 { result.size >= 1 and result[0] == ways[0] }

  var seen = Set<Text>(), kept = List<Expression>()
  for at, way in ways {
    invariant every listed in kept {
      any key in seen { shape_text(listed) == key }
    }

    invariant every key in seen {
      any listed in kept { shape_text(listed) == key }
    }

    invariant every earlier in ways[..at] { is_listed(earlier, kept) }

    prove every listed in kept + [way] {
      is_rearrangement(listed, way) == (shape_text(listed) == shape_text(way))
        and is_rearrangement(way, listed) == (shape_text(listed) == shape_text(way))
    } by {
      shapes_match_rearrangements(listed, way)
      shapes_match_rearrangements(way, listed)  // The claims use both orders.
    }

    if seen.add(shape(way)) { kept.push(way) }
  }

  kept
}
