// Proves that a rearrangement uses the same tags, and comes to the same number.
part of rearrangement

proof fn partners_have_the_same_tags(ours: [Term], theirs: [Term]) {
  require pair_off(ours, theirs)
  decreases 2 * total_nodes(ours) + 1
  claim every tag: Int { uses_of(tag, ours) == uses_of(tag, theirs) }

  if ours.size == 0 { return }
  prove every at in 0..theirs.size {
    if is_rearrangement(ours[0].part, theirs[at].part) and pair_off(ours[1..], theirs.without(at)) {
      every tag: Int { uses_of(tag, ours) == uses_of(tag, theirs) }
    }
  } by {
    rearranging_keeps_the_tags(ours[0].part, theirs[at].part)
    partners_have_the_same_tags(ours[1..], theirs.without(at))
  }
}

proof fn terms_have_the_tags(tag: Int, whole: Expression) {
  claim whole is :tag(_) or uses_of(tag, terms(whole)) == tags_in(whole).count_of(tag)

  if whole is :step(operation, left, right, _) {
    // The terms are those of the left side, and then those of the right.
    spreading_keeps_the_tags(tag, if is_of_sums(operation) { :add } else { :multiply }, left.value)
    spreading_keeps_the_tags(tag, operation, right.value)
  }
}

proof fn spreading_keeps_the_tags(tag: Int, sign: Operation, part: Expression) {
  claim uses_of(tag, spread(sign, part)) == tags_in(part).count_of(tag)
}

spec fn uses_of(tag: Int, some_terms: [Term]) -> Int {
  some_terms.sum(term => tags_in(term.part).count_of(tag))
}

// What the terms that are added or subtracted come to.
spec fn net_sum(some_terms: [Term]) -> Int {
  some_terms.sum(term => match term.sign {
    :add => term.part.value()
    :subtract => -term.part.value()
    :multiply | :divide => 0
  })
}

// The product of the terms that have this sign.
spec fn product_of(sign: Operation, some_terms: [Term]) -> Int {
  claim if are_legal(some_terms) { result >= 1 }

  first = some_terms.first() else return 1
  rest = product_of(sign, some_terms[1..])
  if first.sign == sign { first.part.value() * rest } else { rest }
}

spec fn are_legal(some_terms: [Term]) -> Bool {
  every term in some_terms { is_legal(term.part) }
}

spec fn have_same_totals(ours: [Term], theirs: [Term]) -> Bool {
  net_sum(ours) == net_sum(theirs)
    and product_of(:multiply, ours) == product_of(:multiply, theirs)
    and product_of(:divide, ours) == product_of(:divide, theirs)
}

proof fn partners_have_the_same_values(ours: [Term], theirs: [Term]) {
  require pair_off(ours, theirs), are_legal(ours), are_legal(theirs)
  decreases 2 * total_nodes(ours) + 1
  claim have_same_totals(ours, theirs)

  if ours.size == 0 { return }
  prove every at in 0..theirs.size {
    if ours[0].sign == theirs[at].sign
        and is_rearrangement(ours[0].part, theirs[at].part)
        and pair_off(ours[1..], theirs.without(at)) {
      have_same_totals(ours, theirs)
    }
  } by {
    rearranging_keeps_the_value(ours[0].part, theirs[at].part)
    partners_have_the_same_values(ours[1..], theirs.without(at))
    any_factor_can_go_first(:multiply, theirs, at)
    any_factor_can_go_first(:divide, theirs, at)
  }
}

proof fn any_factor_can_go_first(sign: Operation, some_terms: [Term], at: Int) {
  require 0 <= at < some_terms.size
  claim product_of(sign, some_terms)
    == product_of(sign, some_terms.without(at))
      * (if some_terms[at].sign == sign { some_terms[at].part.value() } else { 1 })

  if at > 0 { any_factor_can_go_first(sign, some_terms[1..], at - 1) }
}

proof fn products_join(sign: Operation, a: [Term], b: [Term]) {
  claim product_of(sign, a + b) == product_of(sign, a) * product_of(sign, b)

  if a.size > 0 { products_join(sign, a[1..], b) }
}

// Whether applying the terms one by one is the same as applying `sign value`.
spec fn amount_to(some_terms: [Term], sign: Operation, value: Int) -> Bool {
  (times, over) = (product_of(:multiply, some_terms), product_of(:divide, some_terms))
  are_legal(some_terms) and match sign {
    :add => net_sum(some_terms) == value
    :subtract => net_sum(some_terms) == -value
    :multiply => net_sum(some_terms) == 0 and times == value * over
    :divide => net_sum(some_terms) == 0 and over == value * times
  }
}

proof fn spreading_keeps_the_value(sign: Operation, part: Expression) {
  require is_legal(part)
  claim amount_to(spread(sign, part), sign, part.value())

  if part is :step(operation, left, right, _) and is_of_sums(operation) == is_of_sums(sign) {
    right_sign = outside_brackets(sign, operation)
    spreading_keeps_the_value(sign, left.value)
    spreading_keeps_the_value(right_sign, right.value)
    products_join(:multiply, spread(sign, left.value), spread(right_sign, right.value))
    products_join(:divide, spread(sign, left.value), spread(right_sign, right.value))
  }
}

proof fn terms_make_the_value(whole: Expression) {
  require is_legal(whole), whole is :step(_, _, _, _)
  claim amount_to(terms(whole), :add, whole.value())
    or amount_to(terms(whole), :multiply, whole.value())

  if whole is :step(operation, _, _, _) {
    sign: Operation = if is_of_sums(operation) { :add } else { :multiply }
    spreading_keeps_the_value(sign, whole)
  }
}
