// Proves that drawing a pack from one set of tags loses no puzzle, and repeats none.
part of pack

proof fn moving_keeps_all(
  card: Puzzle,
  pack: [Puzzle],
  pool: [Puzzle],
  rest: [Puzzle],
  whole: [Puzzle],
) {
  require is_permutation(pack + pool, whole), is_permutation([card] + rest, pool)
  claim is_permutation(pack + [card] + rest, whole)
}

proof fn different_prices_are_different_puzzles(cards: [Puzzle]) {
  require cards.all_distinct(card => card.price)
  claim are_different(cards)

  prove every a in cards {
    every b in cards {
      if shape_text(a.solutions[0]) == shape_text(b.solutions[0]) { a.price == b.price }
    }
  } by {
    an_answer_has_one_price(a, b)
  }
}
