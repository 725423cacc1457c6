// Decides which expressions are mere rearrangements of each other.
part proofs/shape

import ./expression { Expression, Operation }
import ./rearrangement { Term, is_rearrangement, node_count, pair_off, spread, terms, total_nodes }

// Returns a key that two expressions share just when they differ only in the order or bracketing
// of their sums and products. Each sum or product is flattened into its signed terms, which are
// sorted, so both `9 − (5 − 2)` and `2 + 9 − 5` become `(+2 +9 −5)`.
pub fn shape(expression: Expression) -> Text {
  claim result == shape_text(expression)

  :step(operation, _, _, _) = expression else return "{expression.value()}"
  var texts = List<Text>()
  collect_terms(edit texts, expression, operation.is_scaling, is_inverted: false)
  prove texts == term_texts(terms(expression))
  texts.sort()
  proof one_order(texts, in_order(term_texts(terms(expression))))
  "({texts.join(" ")})"
}

// Shapes merge every rearrangement, and nothing else.
pub proof fn shapes_match_rearrangements(a: Expression, b: Expression) {
  claim (shape_text(a) == shape_text(b)) == is_rearrangement(a, b)

  texts_match_rearrangements(a, b)
}

fn collect_terms(edit texts: List<Text>, part: Expression, is_scaling: Bool, is_inverted: Bool) {
  claim texts == old texts + term_texts(spread(sign_of(is_scaling, is_inverted), part))

  if part is :step(operation, left, right, _) and operation.is_scaling == is_scaling {
    collect_terms(edit texts, left.value, is_scaling, is_inverted)
    collect_terms(edit texts, right.value, is_scaling, is_inverted != operation.is_inverse)
  } else {
    texts.push("{term_sign(is_scaling, is_inverted)}{shape(part)}")
  }
}

table term_sign(is_scaling: Bool, is_inverted: Bool) -> Str {
  false | false => "+"
  false | true  => "−"
  true  | false => "×"
  true  | true  => "÷"
}
