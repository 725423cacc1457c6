// Decides which expressions are mere rearrangements of each other.
import ./expression { Expression }

// Returns a key that two expressions share just when they differ only in the order or bracketing
// of their sums and products. Each sum or product is flattened into its signed terms, which are
// sorted, so both `9 − (5 − 2)` and `2 + 9 − 5` become `(+2 +9 −5)`.
pub fn shape(expression: Expression) -> Text {
  :step(operation, _, _, _) = expression else return "{expression.value()}"
  var terms = List<Text>()
  collect_terms(edit terms, expression, operation.is_scaling, is_inverted: false)
  terms.sort()
  "({terms.join(" ")})"
}

fn collect_terms(edit terms: List<Text>, part: Expression, is_scaling: Bool, is_inverted: Bool) {
  if part is :step(operation, left, right, _) and operation.is_scaling == is_scaling {
    collect_terms(edit terms, left.value, is_scaling, is_inverted)
    collect_terms(edit terms, right.value, is_scaling, is_inverted != operation.is_inverse)
  } else {
    terms.push("{term_sign(is_scaling, is_inverted)}{shape(part)}")
  }
}

table term_sign(is_scaling: Bool, is_inverted: Bool) -> Str {
  false | false => "+"
  false | true  => "−"
  true  | false => "×"
  true  | true  => "÷"
}
