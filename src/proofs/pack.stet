// Proves that drawing a pack from one set of tags loses no puzzle, and repeats none.
part of pack

proof fn moving_keeps_all(
  card: Puzzle,
  pack: [Puzzle],
  pool: [Puzzle],
  rest: [Puzzle],
  whole: [Puzzle],
) {
  require is_permutation(pack + pool, whole), is_permutation([card] + rest, pool)
  claim is_permutation(pack + [card] + rest, whole)
}

proof fn different_prices_repeat_no_way_1(cards: [Puzzle]) {
  require cards.all_distinct(card => card.price)
  claim no_way_1_repeats(cards)

  prove every a in cards {
    every b in cards {
      if have_same_way_1(a, b) { a.price == b.price }
    }
  } by {
    way_1_fixes_the_price(a, b)
  }
}
