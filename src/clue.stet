// A clue for a pupil who's stuck: the first step of a puzzle's easiest way.
import ./expression { Expression }
import ./puzzle { Puzzle, is_solution }

// The steps of a way whose two numbers are both tags, from left to right.
spec fn steps_on_tags(way: Expression) -> [Expression] {
  match way {
    :tag(_) => []
    :step(_, left, right, _) => if left.value is :tag(_) and right.value is :tag(_) {
      [way]
    } else {
      steps_on_tags(left.value) + steps_on_tags(right.value)
    }
  }
}

// Whether a pupil who works out `way` takes this step as she does so.
spec fn is_step_of(step: Expression, way: Expression) -> Bool {
  :step(_, left, right, _) = way else return false
  step == way or is_step_of(step, left.value) or is_step_of(step, right.value)
}

// Returns none if the price is on a tag, so that there's no step to take.
pub fn of(puzzle: Puzzle) -> Expression? {
  claim result == steps_on_tags(puzzle.solutions[0]).first()
  claim (result is none) == (puzzle.solutions[0] is :tag(_))

  // A pupil who follows it can still reach the price within the limits.
  claim if result is some(step) {
    any way in puzzle.solutions {
      is_step_of(step, way) and is_solution(way, puzzle.tags, puzzle.limits, puzzle.price)
    }
  }

  first_step(puzzle.solutions[0])
}

// A card never gives its answer away, so it has no clue if that one step would make the price.
pub fn on_card(puzzle: Puzzle, wants_clue: Bool) -> Expression? {
  claim if result is some(step) {
    wants_clue
      and of(puzzle) == step
      and not is_solution(step, puzzle.tags, puzzle.limits, puzzle.price)
  }

  claim if wants_clue and result is none and of(puzzle) is some(step) {
    step.value() == puzzle.price
  }

  if wants_clue and of(puzzle) is some(step) and step.value() != puzzle.price { step } else { none }
}

pub fn sentence(step: Expression) -> Text { "Start with {step.text()}." }

fn first_step(way: Expression) -> Expression? {
  claim result == steps_on_tags(way).first()
  claim (result is none) == (way is :tag(_))
  claim if result is some(step) { is_step_of(step, way) }

  :step(_, left, right, _) = way else return none
  first_step(left.value) else first_step(right.value) else way
}
