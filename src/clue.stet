// A clue for a pupil who's stuck: the first step of a puzzle's easiest way.
import ./expression { Expression }
import ./puzzle { Puzzle }

// Returns none if the price is on a tag, so that there's no step to take.
pub fn of(puzzle: Puzzle) -> Expression? { first_step(puzzle.solutions[0]) }

// A card never gives its answer away, so it has no clue if that one step would make the price.
pub fn on_card(puzzle: Puzzle, wants_clue: Bool) -> Expression? {
  if wants_clue and of(puzzle) is some(step) and step.value() != puzzle.price { step } else { none }
}

pub fn sentence(step: Expression) -> Text { "Start with {step.text()}." }

// The leftmost step whose two numbers are both tags.
fn first_step(way: Expression) -> Expression? {
  :step(_, left, right, _) = way else return none
  first_step(left.value) else first_step(right.value) else way
}
