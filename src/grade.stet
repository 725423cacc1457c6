// How hard a calculation is.
import ./expression { Expression }
import ./search { tags_in }

// How many of +, −, × and ÷ a pupil has to know, given that they're taught in that order.
pub type Grade = Int where 1 <= it <= 4, "has to be from 1 to 4"

pub const all_grades: List<Grade> = [1, 2, 3, 4]

// Whether a pupil who knows the first `count` operations can follow every step.
pub spec fn needs_only(expression: Expression, count: Int) -> Bool {
  :step(operation, left, right, _) = expression else return true
  Int(operation) < count and needs_only(left.value, count) and needs_only(right.value, count)
}

pub fn grade_of(expression: Expression) -> Grade {
  claim every count in 1..=4 { needs_only(expression, count) == (result <= count) }

  :step(operation, left, right, _) = expression else return 1
  max(Int(operation) + 1, max(grade_of(left.value), grade_of(right.value)))
}

pub fn step_count(expression: Expression) -> Int {
  claim result == tags_in(expression).size - 1

  :step(_, left, right, _) = expression else return 0
  1 + step_count(left.value) + step_count(right.value)
}

// Orders expressions from easy to hard: by grade, then by steps. The last two parts choose the
// arrangement that reads best on a key, which has few brackets and keeps its numbers small.
pub fn effort(expression: Expression) -> (Int, Int, Int, i128) {
  (grade_of(expression), step_count(expression), expression.bracket_count(), step_total(expression))
}

fn step_total(expression: Expression) -> i128 {
  :step(_, left, right, value) = expression else return 0
  i128(value) + step_total(left.value) + step_total(right.value)
}
