// Builds every expression that a class may write with some tags: first each way to lay tags out in
// a row, and then each way to put operations and brackets into that row.
import ./expression { Expression, Operation, is_legal }
import ./limits { Limits, are_in_reach, keeps_limits }

// The tags that an expression uses, from left to right.
pub spec fn tags_in(expression: Expression) -> [Int] {
  claim result.size >= 1

  match expression {
    :tag(value) => [value]
    :step(_, left, right, _) => tags_in(left.value) + tags_in(right.value)
  }
}

// Whether no number is in the row more often than it's on a tag.
pub spec fn is_drawn_from(row: [Int], tags: [Int]) -> Bool {
  every number in row { row.count_of(number) <= tags.count_of(number) }
}

spec fn keeps_rules(expression: Expression, limits: Limits) -> Bool {
  is_legal(expression) and keeps_limits(expression, limits)
}

// Whether a pupil who holds these tags may write this expression.
pub spec fn is_allowed(expression: Expression, tags: [Int], limits: Limits) -> Bool {
  keeps_rules(expression, limits) and is_drawn_from(tags_in(expression), tags)
}

pub fn expressions(tags: [Int], limits: Limits) -> List<Expression> {
  require every tag in tags { tag >= 1 }
  proved require are_in_reach(tags, limits)
  claim if succeeds {
    every found in result { is_allowed(found, tags, limits) }
  }

  claim if succeeds {
    every written: Expression {
      if is_allowed(written, tags, limits) { result.has(written) }
    }
  }

  all_rows = rows(tags)
  var found = List<Expression>()
  for at, row in all_rows {
    invariant every written: Expression {
      if keeps_rules(written, limits) and all_rows[..at].has(tags_in(written)) {
        found.has(written)
      }
    }

    found.append(expressions_in_order(row, limits))
  }

  prove every written: Expression {
    if is_allowed(written, tags, limits) { found.has(written) }
  } by {
    drawn_is_no_longer(tags_in(written), tags)
  }

  found
}

// Every way to lay out some of the tags, or none. Swapping equal tags doesn't make a new row.
fn rows(tags: [Int]) -> List<List<Int>> {
  claim every row in result { is_drawn_from(row, tags) }
  claim every row: [Int] {
    if is_drawn_from(row, tags) { result.has(row) }
  }

  var found: List<List<Int>> = [[]]
  for at, first in tags {
    invariant every row in found { is_drawn_from(row, tags) }
    invariant every row: [Int] {
      if is_drawn_from(row, tags) and (row.size == 0 or tags[..at].has(row[0])) { found.has(row) }
    }

    if tags[..at].has(first) { continue }
    var others = copy tags
    _ = others.remove(at)
    longer = rows(others).map(rest => [first] + rest)
    prove every row: [Int] {
      if is_drawn_from(row, tags) and row.size > 0 and row[0] == first { longer.has(row) }
    } by {
      prove row == [first] + row[1..]
      prove is_drawn_from(row[1..], others)
    }

    found.append(longer)
  }

  found
}

// Every expression that keeps the rules and uses the whole row, from left to right.
fn expressions_in_order(row: [Int], limits: Limits) -> List<Expression> {
  proved require every tag in row { tag >= 1 }
  proved require are_in_reach(row, limits)
  claim if succeeds {
    every found in result { keeps_rules(found, limits) and tags_in(found) == row }
  }

  claim if succeeds {
    every written: Expression {
      if keeps_rules(written, limits) and tags_in(written) == row { result.has(written) }
    }
  }

  if row is [only] { return [:tag(only)] }
  var found = List<Expression>()
  for cut in 1..row.size {
    invariant every written: Expression {
      if keeps_rules(written, limits)
          and tags_in(written) == row
          and written is :step(_, left, _, _)
          and tags_in(left.value).size < cut {
        found.has(written)
      }
    }

    lefts = expressions_in_order(row[..cut], limits)
    rights = expressions_in_order(row[cut..], limits)
    found.append(steps_between(lefts, rights, limits))
  }

  found
}

spec fn is_step_between(
  written: Expression,
  lefts: [Expression],
  rights: [Expression],
  limits: Limits,
) -> Bool {
  keeps_rules(written, limits)
    and written is :step(_, left, right, _)
    and lefts.has(left.value)
    and rights.has(right.value)
}

// Every step that keeps the rules, with one of `lefts` on its left and one of `rights` on its
// right.
fn steps_between(lefts: [Expression], rights: [Expression], limits: Limits) -> List<Expression> {
  proved require every left in lefts { keeps_rules(left, limits) }
  proved require every right in rights { keeps_rules(right, limits) }
  claim if succeeds {
    every found in result { is_step_between(found, lefts, rights, limits) }
  }

  claim if succeeds {
    every written: Expression {
      if is_step_between(written, lefts, rights, limits) { result.has(written) }
    }
  }

  var found = List<Expression>()
  for left in lefts {
    for right in rights { add_steps(edit found, left, right, limits) }
  }

  found
}

// Adds a step for each operation that may join these two.
fn add_steps(edit found: List<Expression>, left: Expression, right: Expression, limits: Limits) {
  proved require keeps_rules(left, limits), keeps_rules(right, limits)
  claim if succeeds {
    every written: Expression {
      found.has(written)
        == ((old found).has(written) or is_step_between(written, [left], [right], limits))
    }
  }

  shared_left = Frozen.of(left)
  shared_right = Frozen.of(right)
  for operation in Operation.all {
    if limits.apply(left.value(), operation, right.value()) is some(value) {
      found.push(:step(operation, shared_left, shared_right, value))
    }
  }
}

// This shows that an allowed expression is never too long for `rows` to list its tags.
proof fn drawn_is_no_longer(row: [Int], tags: [Int]) {
  require is_drawn_from(row, tags)
  claim row.size <= tags.size

  if row.size > 0 {
    if tags.find(row[0]) is some(at) { drawn_is_no_longer(row[1..], tags.without(at)) }
  }
}
