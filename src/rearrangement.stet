// Says when two expressions count as one solution. Only claims use this, and it shares no code with
// `shape`, which is proved to agree with it.
part proofs/rearrangement

import ./expression { Expression, Operation, is_legal }
import ./search { tags_in }

// A part of a sum or a product, and what's done with it.
pub spec data Term { sign: Operation, part: Expression }

// Whether the two are the same tag, or are sums or products of the same terms in any order and any
// bracketing. The terms may themselves be rearranged.
pub spec fn is_rearrangement(a: Expression, b: Expression) -> Bool {
  decreases 2 * node_count(a)

  if a is :step(_, _, _, _) and b is :step(_, _, _, _) {
    pair_off(terms(a), terms(b))
  } else {
    a == b
  }
}

// Whether each term on one side has a partner of its own on the other.
pub spec fn pair_off(ours: [Term], theirs: [Term]) -> Bool {
  decreases 2 * total_nodes(ours) + 1

  if ours.size == 0 { return theirs.size == 0 }
  any at in 0..theirs.size {
    ours[0].sign == theirs[at].sign
      and is_rearrangement(ours[0].part, theirs[at].part)
      and pair_off(ours[1..], theirs.without(at))
  }
}

// The terms of `9 − (5 − 2 × 3)` are `+ 9`, `− 5` and `+ 2 × 3`.
pub spec fn terms(whole: Expression) -> [Term] {
  claim total_nodes(result) < node_count(whole)

  :step(operation, left, right, _) = whole else return []
  spread(if is_of_sums(operation) { :add } else { :multiply }, left.value)
    + spread(operation, right.value)
}

// The terms that `sign (part)` stands for once its brackets are dropped.
pub spec fn spread(sign: Operation, part: Expression) -> [Term] {
  claim result.size >= 1 and total_nodes(result) <= node_count(part)

  if part is :step(operation, left, right, _) and is_of_sums(operation) == is_of_sums(sign) {
    spread(sign, left.value) + spread(outside_brackets(sign, operation), right.value)
  } else {
    [Term { sign, part }]
  }
}

pub spec fn is_of_sums(operation: Operation) -> Bool { operation is :add | :subtract }

// What the second sign of `a sign (b inner c)` becomes without the brackets.
pub spec fn outside_brackets(sign: Operation, inner: Operation) -> Operation {
  match (sign, inner) {
    (:add | :multiply, _) => inner
    (:subtract, :subtract) => :add
    (:divide, :divide) => :multiply
    else => sign
  }
}

// A way that uses other tags is never dropped as a mere rearrangement.
pub proof fn rearranging_keeps_the_tags(a: Expression, b: Expression) {
  require is_rearrangement(a, b)
  decreases 2 * node_count(a)
  claim is_permutation(tags_in(a), tags_in(b))

  if a is :step(_, _, _, _) and b is :step(_, _, _, _) {
    partners_have_the_same_tags(terms(a), terms(b))
    prove every tag in tags_in(a) + tags_in(b) {
      tags_in(a).count_of(tag) == tags_in(b).count_of(tag)
    } by {
      terms_have_the_tags(tag, a)
      terms_have_the_tags(tag, b)  // Neither side loses a tag by being split into terms.
    }
  }
}

// Ways to make different prices are never rearrangements of each other.
pub proof fn rearranging_keeps_the_value(a: Expression, b: Expression) {
  require is_rearrangement(a, b), is_legal(a), is_legal(b)
  decreases 2 * node_count(a)
  claim a.value() == b.value()

  if a is :step(_, _, _, _) and b is :step(_, _, _, _) {
    terms_make_the_value(a)
    terms_make_the_value(b)  // Each side's value follows from its terms.
    partners_have_the_same_values(terms(a), terms(b))
  }
}

// These show that the recursion above ends.
pub spec fn node_count(expression: Expression) -> Int {
  claim result >= 1

  :step(_, left, right, _) = expression else return 1
  1 + node_count(left.value) + node_count(right.value)
}

pub spec fn total_nodes(some_terms: [Term]) -> Int {
  claim result >= 0

  some_terms.sum(term => node_count(term.part))
}
