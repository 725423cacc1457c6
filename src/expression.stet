// Calculations on tags, and the rules that each of their steps has to follow.

// The operations, in the order in which they're taught.
pub table Operation | sign: Str | is_scaling: Bool | is_inverse: Bool {
  add               | "+"       | false            | false
  subtract          | "−"       | false            | true
  multiply          | "×"       | true             | false
  divide            | "÷"       | true             | true
}

// The search builds many expressions from the same parts, so the parts are shared.
pub type Expression =
  | tag(Int)
  | step(operation: Operation, left: Frozen<Expression>, right: Frozen<Expression>, value: Int)

// A step came to more than an Int can hold.
pub data TooLarge {}

pub fn Expression.value(self) -> Int {
  match self {
    :tag(value) | :step(_, _, _, value) => value
  }
}

// Whether `left operation right = value` is true in exact arithmetic.
pub spec fn is_true(left: Int, operation: Operation, right: Int, value: Int) -> Bool {
  match operation {
    :add => value == left + right
    :subtract => value + right == left
    :multiply => value == left * right
    :divide => value * right == left
  }
}

// Whether every step is true, and every number in the expression is positive.
pub spec fn is_legal(expression: Expression) -> Bool {
  claim if result { expression.value() >= 1 }

  match expression {
    :tag(value) => value >= 1
    :step(operation, left, right, value) => is_legal(left.value)
      and is_legal(right.value)
      and value >= 1
      and is_true(left.value.value(), operation, right.value.value(), value)
  }
}

// Returns none unless the step comes to a positive whole number.
pub fn Operation.apply(self, left: Int, right: Int) -> Int? {
  require left >= 1, right >= 1
  claim if succeeds and result is some(value) { value >= 1 and is_true(left, self, right, value) }
  claim if succeeds {
    every value: Int {
      if value >= 1 and is_true(left, self, right, value) { result == value }
    }
  }

  claim fails
    == (self == :add and left + right > Int.max_value()
      or self == :multiply and left * right > Int.max_value())

  match self {
    :add => left.checked_add(right) else fail TooLarge {}
    :subtract => if left > right { left - right } else { none }
    :multiply => left.checked_mul(right) else fail TooLarge {}
    :divide => if left % right == 0 { left / right } else { none }
  }
}

// Writes just the brackets that are needed to read the same steps from left to right.
pub fn Expression.text(self) -> Text {
  :step(operation, left, right, _) = self else return "{@value()}"
  left_text = left.bracketed_if(left.needs_brackets_before(operation))
  right_text = right.bracketed_if(right.needs_brackets_after(operation))
  "{left_text} {operation.sign} {right_text}"
}

// The pairs of brackets in `text`.
pub fn Expression.bracket_count(self) -> Int {
  :step(operation, left, right, _) = self else return 0
  around = [left.needs_brackets_before(operation), right.needs_brackets_after(operation)]
  around.count(is_needed => is_needed) + left.bracket_count() + right.bracket_count()
}

fn Expression.bracketed_if(self, is_needed: Bool) -> Text {
  if is_needed { "({@text()})" } else { @text() }
}

fn Expression.needs_brackets_before(self, outer: Operation) -> Bool {
  self is :step(inner, _, _, _) and outer.is_scaling and not inner.is_scaling
}

fn Expression.needs_brackets_after(self, outer: Operation) -> Bool {
  self is :step(inner, _, _, _) and (outer.is_scaling or not inner.is_scaling)
}
