// Proves that two expressions have the same shape just when one is a rearrangement of the other.
part of shape

// The text that `shape` returns.
pub spec fn shape_text(expression: Expression) -> [u8] {
  opaque

  decreases 2 * node_count(expression)

  if expression is :tag(value) { return signed_decimal(value) }
  "(" + in_order(term_texts(terms(expression))).join(" ") + ")"
}

spec fn term_texts(some_terms: [Term]) -> [[u8]] {
  decreases 2 * total_nodes(some_terms) + 1
  claim result.size == some_terms.size

  if some_terms.size == 0 { return [] }
  [some_terms[0].sign.sign + shape_text(some_terms[0].part)] + term_texts(some_terms[1..])
}

spec fn term_text(term: Term) -> [u8] { term.sign.sign + shape_text(term.part) }

spec fn sign_of(is_scaling: Bool, is_inverted: Bool) -> Operation {
  match (is_scaling, is_inverted) {
    (false, false) => :add
    (false, true) => :subtract
    (true, false) => :multiply
    (true, true) => :divide
  }
}

proof fn term_texts_join(a: [Term], b: [Term]) {
  about term_texts(a + b)
  claim term_texts(a + b) == term_texts(a) + term_texts(b)
}

spec fn in_order(texts: [[u8]]) -> [[u8]] {
  claim is_permutation(result, texts) and is_ascending(result)

  if texts.size == 0 { [] } else { inserted(texts[0], in_order(texts[1..])) }
}

spec fn inserted(text: [u8], texts: [[u8]]) -> [[u8]] {
  claim is_permutation(result, [text] + texts)
  claim if is_ascending(texts) { is_ascending(result) }

  if texts.size == 0 or text <= texts[0] {
    [text] + texts
  } else {
    [texts[0]] + inserted(text, texts[1..])
  }
}

spec fn is_ascending(texts: [[u8]]) -> Bool { texts.sorted((a, b) => a < b) }

proof fn one_order(a: [[u8]], b: [[u8]]) {
  require is_ascending(a), is_ascending(b), is_permutation(a, b)
  claim a == b
}

proof fn term_texts_are_mapped(some_terms: [Term]) {
  claim term_texts(some_terms) == some_terms.map(term => term_text(term))
}

// From here on, the proof shows that a shape can be split into its terms in only one way.
// This is how many more brackets the text closes than it opens.
spec fn unopened(text: [u8]) -> Int { text.count_of(')') - text.count_of('(') }

spec fn is_balanced(text: [u8]) -> Bool {
  unopened(text) == 0 and every at in 0..text.size { unopened(text[at..]) >= 0 }
}

// Its spaces are all inside brackets.
spec fn is_one_piece(text: [u8]) -> Bool {
  is_balanced(text) and every at in 0..text.size { text[at] != ' ' or unopened(text[at..]) > 0 }
}

proof fn plain_is_one_piece(text: [u8]) {
  require every byte in text { byte != ' ' and byte != '(' and byte != ')' }
  claim is_one_piece(text)
}

proof fn pieces_stick(a: [u8], b: [u8]) {
  claim if is_balanced(a) and is_balanced(b) { is_balanced(a + b) }
  claim if is_one_piece(a) and is_one_piece(b) { is_one_piece(a + b) }
}

proof fn bracketed_is_one_piece(text: [u8]) {
  require is_balanced(text)
  claim is_one_piece("(" + text + ")")
}

proof fn joined_is_balanced(texts: [[u8]]) {
  require every text in texts { is_balanced(text) }
  claim is_balanced(texts.join(" "))

  if texts.size > 1 {
    joined_is_balanced(texts[..texts.size - 1])
    pieces_stick(texts[..texts.size - 1].join(" "), " ")
    pieces_stick(texts[..texts.size - 1].join(" ") + " ", texts[texts.size - 1])
  }
}

proof fn piece_has_no_last_word(piece: [u8], front: [u8], last: [u8]) {
  require is_one_piece(piece), is_one_piece(last)
  claim piece != front + " " + last
}

proof fn last_pieces_agree(a: [u8], a_last: [u8], b: [u8], b_last: [u8]) {
  require is_one_piece(a_last), is_one_piece(b_last), a + " " + a_last == b + " " + b_last
  claim a == b and a_last == b_last

  if a.size < b.size { piece_has_no_last_word(a_last, b[a.size + 1..], b_last) }
  if b.size < a.size { piece_has_no_last_word(b_last, a[b.size + 1..], a_last) }
}

proof fn joined_pieces_agree(a: [[u8]], b: [[u8]]) {
  require a.size >= 1, b.size >= 1, a.join(" ") == b.join(" ")
  require every text in a { is_one_piece(text) }
  require every text in b { is_one_piece(text) }
  claim a == b

  (a_front, a_last) = (a[..a.size - 1], a[a.size - 1])
  (b_front, b_last) = (b[..b.size - 1], b[b.size - 1])

  // One piece can't pass for several.
  if a.size == 1 { piece_has_no_last_word(a_last, b_front.join(" "), b_last) }

  // The same goes for the other side.
  if b.size == 1 { piece_has_no_last_word(b_last, a_front.join(" "), a_last) }
  if a.size > 1 and b.size > 1 {
    last_pieces_agree(a_front.join(" "), a_last, b_front.join(" "), b_last)
    joined_pieces_agree(a_front, b_front)
  }
}

proof fn shape_is_one_piece(expression: Expression) {
  decreases 2 * node_count(expression)
  claim is_one_piece(shape_text(expression))

  if expression is :tag(value) {
    plain_is_one_piece(signed_decimal(value))  // A number has no spaces or brackets.
    return
  }

  texts = in_order(term_texts(terms(expression)))
  terms_are_pieces(terms(expression))
  joined_is_balanced(texts)
  bracketed_is_one_piece(texts.join(" "))
}

proof fn terms_are_pieces(some_terms: [Term]) {
  decreases 2 * total_nodes(some_terms) + 1
  claim every text in term_texts(some_terms) { is_one_piece(text) }

  if some_terms.size == 0 { return }
  plain_is_one_piece(some_terms[0].sign.sign)
  shape_is_one_piece(some_terms[0].part)
  pieces_stick(some_terms[0].sign.sign, shape_text(some_terms[0].part))
  terms_are_pieces(some_terms[1..])
}

// So two steps have the same shape just when their terms have the same texts, in any order.
proof fn steps_agree(a: Expression, b: Expression) {
  require a is :step(_, _, _, _), b is :step(_, _, _, _)
  claim (shape_text(a) == shape_text(b))
    == is_permutation(term_texts(terms(a)), term_texts(terms(b)))

  (ours, theirs) = (term_texts(terms(a)), term_texts(terms(b)))
  if is_permutation(ours, theirs) { one_order(in_order(ours), in_order(theirs)) }
  if shape_text(a) == shape_text(b) {
    terms_are_pieces(terms(a))
    terms_are_pieces(terms(b))  // So each text splits back into its terms in just one way.
    joined_pieces_agree(in_order(ours), in_order(theirs))
  }
}

proof fn term_texts_agree(a: Term, b: Term) {
  claim (term_text(a) == term_text(b))
    == (a.sign == b.sign and shape_text(a.part) == shape_text(b.part))
}

proof fn texts_match_rearrangements(a: Expression, b: Expression) {
  decreases 2 * node_count(a)
  claim (shape_text(a) == shape_text(b)) == is_rearrangement(a, b)

  if a is :step(_, _, _, _) and b is :step(_, _, _, _) {
    steps_agree(a, b)
    texts_pair_off(terms(a), terms(b))
  }
}

proof fn texts_pair_off(ours: [Term], theirs: [Term]) {
  decreases 2 * total_nodes(ours) + 1
  claim is_permutation(term_texts(ours), term_texts(theirs)) == pair_off(ours, theirs)

  if ours.size == 0 { return }
  term_texts_are_mapped(ours)
  term_texts_are_mapped(theirs)
  prove every at in 0..theirs.size {
    (term_text(ours[0]) == term_text(theirs[at]))
      == (ours[0].sign == theirs[at].sign and is_rearrangement(ours[0].part, theirs[at].part))
  } by {
    term_texts_agree(ours[0], theirs[at])
    texts_match_rearrangements(ours[0].part, theirs[at].part)
  }

  prove every at in 0..theirs.size {
    is_permutation(term_texts(ours)[1..], term_texts(theirs).without(at))
      == pair_off(ours[1..], theirs.without(at))
  } by {
    texts_pair_off(ours[1..], theirs.without(at))
    term_texts_are_mapped(theirs.without(at))
    prove term_texts(theirs.without(at)) == term_texts(theirs).without(at)
  }

  first_has_a_partner(term_texts(ours), term_texts(theirs))
}

proof fn first_has_a_partner(a: [[u8]], b: [[u8]]) {
  require a.size >= 1
  claim is_permutation(a, b)
    == any at in 0..b.size { a[0] == b[at] and is_permutation(a[1..], b.without(at)) }
}
