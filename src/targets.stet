// Decides which prices make good puzzles.
import cli
import ./grade { Grade, step_count }
import ./puzzle { Positive, Puzzle, Tags }

pub data Wishes {
  min_price: Positive = 10,   // the lowest price to ask for
  max_price: Positive = 200,  // the highest price to ask for
  max_ways: Positive = 3,     // the most solutions that a price may have
  grade: Grade?,              // only this grade: 1 is +, 2 adds −, 3 adds × and 4 adds ÷
} where min_price <= max_price, "--min-price is above --max-price"

pub Wishes is cli.Cli { grade as "-g --grade N" }

pub spec fn is_wished_for(puzzle: Puzzle, wishes: Wishes) -> Bool {
  wishes.min_price <= puzzle.price <= wishes.max_price
    and 1 <= puzzle.solutions.size <= wishes.max_ways
    and (wishes.grade is none or wishes.grade == puzzle.grade())
}

// Whether the price is on a tag, or one step away. With only two tags, one step is all there is.
fn is_obvious(puzzle: Puzzle) -> Bool {
  steps_needed = if puzzle.tags.size <= 2 { 1 } else { 2 }
  puzzle.solutions.any(way => step_count(way) < steps_needed)
}

// Returns the prices that are worth asking for, by grade and then by price.
pub fn targets(tags: Tags, wishes: Wishes) -> List<Puzzle> {
  claim if succeeds {
    every chosen in result { chosen.tags == tags and is_wished_for(chosen, wishes) }
  }

  var found = puzzle.puzzles_between(tags, wishes.min_price, wishes.max_price)
  found.retain(each => each.solutions.size <= wishes.max_ways and not is_obvious(each))
  if wishes.grade is some(wanted) { found.retain(each => each.grade() == wanted) }
  found.sort_by(each => (each.grade(), each.price))
  found
}
