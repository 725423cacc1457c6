// Proves that a rearrangement uses the same tags.
part of rearrangement

proof fn partners_have_the_same_tags(ours: [Term], theirs: [Term]) {
  require pair_off(ours, theirs)
  decreases 2 * total_nodes(ours) + 1
  claim every tag: Int { uses_of(tag, ours) == uses_of(tag, theirs) }

  if ours.size == 0 { return }
  prove every at in 0..theirs.size {
    if is_rearrangement(ours[0].part, theirs[at].part) and pair_off(ours[1..], theirs.without(at)) {
      every tag: Int { uses_of(tag, ours) == uses_of(tag, theirs) }
    }
  } by {
    rearranging_keeps_the_tags(ours[0].part, theirs[at].part)
    partners_have_the_same_tags(ours[1..], theirs.without(at))
  }
}

proof fn terms_have_the_tags(tag: Int, whole: Expression) {
  claim whole is :tag(_) or uses_of(tag, terms(whole)) == tags_in(whole).count_of(tag)

  if whole is :step(operation, left, right, _) {
    // The terms are those of the left side, and then those of the right.
    spreading_keeps_the_tags(tag, if is_of_sums(operation) { :add } else { :multiply }, left.value)
    spreading_keeps_the_tags(tag, operation, right.value)
  }
}

proof fn spreading_keeps_the_tags(tag: Int, sign: Operation, part: Expression) {
  claim uses_of(tag, spread(sign, part)) == tags_in(part).count_of(tag)
}

spec fn uses_of(tag: Int, some_terms: [Term]) -> Int {
  some_terms.sum(term => tags_in(term.part).count_of(tag))
}
