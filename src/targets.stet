// Decides which prices make good puzzles.
part proofs/targets

import ./expression { Expression, Operation, is_true }
import ./grade { Grade, step_count }
import ./limits { Limits, are_in_reach, is_known }
import ./puzzle { Positive, Puzzle, Tags, is_solution, ways_and_grade_are_fixed }
import ./rearrangement { is_rearrangement, rearranging_keeps_the_tags }
import ./search { tags_in }

// A request, with its defaults filled in.
pub data Wishes {
  min_price: Positive,
  max_price: Positive,
  max_ways: Positive,
  grade: Grade?,
  limits: Limits,
} where min_price <= max_price

pub spec fn is_wished_for(puzzle: Puzzle, wishes: Wishes) -> Bool {
  puzzle.limits == wishes.limits
    and wishes.min_price <= puzzle.price <= wishes.max_price
    and 1 <= puzzle.solutions.size <= wishes.max_ways
    and (wishes.grade is none or wishes.grade == puzzle.grade())
}

spec fn is_one_step_from(price: Int, tags: [Int], limits: Limits) -> Bool {
  any i in 0..tags.size {
    any j in 0..tags.size {
      any operation: Operation {
        i != j
          and is_true(tags[i], operation, tags[j], price)
          and is_known(tags[i], operation, tags[j], price, limits)
      }
    }
  }
}

// With only two tags, one step is all there is.
spec fn is_too_near(price: Int, tags: [Int], limits: Limits) -> Bool {
  tags.has(price) or (tags.size > 2 and is_one_step_from(price, tags, limits))
}

pub spec fn is_target(puzzle: Puzzle, wishes: Wishes) -> Bool {
  is_wished_for(puzzle, wishes) and not is_too_near(puzzle.price, puzzle.tags, puzzle.limits)
}

// Whether every price of these tags that's worth asking for is in the list.
pub spec fn has_every_target(listed: [Puzzle], tags: [Int], wishes: Wishes) -> Bool {
  every possible: Puzzle {
    if possible.tags == tags and is_target(possible, wishes) {
      any each in listed { each.price == possible.price }
    }
  }
}

fn is_obvious(puzzle: Puzzle) -> Bool {
  claim result == is_too_near(puzzle.price, puzzle.tags, puzzle.limits)

  proof near_prices_have_short_ways(puzzle)
  proof short_ways_have_near_prices(puzzle)
  steps_needed = if puzzle.tags.size <= 2 { 1 } else { 2 }
  puzzle.solutions.any(way => step_count(way) < steps_needed)
}

// Returns the prices that are worth asking for, by grade and then by price.
pub fn targets(tags: Tags, wishes: Wishes) -> List<Puzzle> {
  proved require are_in_reach(tags, wishes.limits)
  claim if succeeds {
    every chosen in result { chosen.tags == tags and is_target(chosen, wishes) }
  }

  claim if succeeds { has_every_target(result, tags, wishes) }
  claim if succeeds { result.all_distinct(chosen => chosen.price) }

  var found = puzzle.puzzles_between(tags, wishes.limits, wishes.min_price, wishes.max_price)
  spec in_range = found
  found.retain(each => each.solutions.size <= wishes.max_ways and not is_obvious(each))
  if wishes.grade is some(wanted) { found.retain(each => each.grade() == wanted) }
  prove every possible: Puzzle {
    every each in in_range {
      if possible.tags == tags and each.price == possible.price and is_target(possible, wishes) {
        found.has(each)
      }
    }
  } by {
    ways_and_grade_are_fixed(possible, each)
  }

  prove has_every_target(found, tags, wishes)  // This is quicker to prove before the sort.
  found.sort_by(each => (each.grade(), each.price))
  found
}
