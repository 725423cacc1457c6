import random
import ./helpers { usual, with_ops }
import ./limits { Limits }

test "hands are made from 2 to 12, 15, 20 and 25" {
  expect all_hands(1).join([]) == [2, 3, 4, 5, 6, 7, 8, 9, 10, 11, 12, 15, 20, 25]
  expect [2, 3, 4, 5].map(size => all_hands(size).size) == [91, 364, 1001, 2002]
}

test "each puzzle is dealt from all the hands, and not just the last one that worked" {
  var rng = random.new(each(0..3)), dealer = Dealer(4, usual)
  var hands = Set<List<Int>>()
  for _ in 0..20 {
    dealt = dealer.deal(3, edit rng, () => {}) else panic("there are thousands")
    _ = hands.add(dealt.tags)
  }

  // Twenty draws from 1,001 hands seldom have a repeat.
  expect hands.size >= 18
}

test "hands that fall short are passed over without losing a card" {
  set_time_limit(120s)
  wishes = Wishes { ..usual, min_price: each(40, 43, 60, 61), max_price: 62 }
  grade = each(all_grades)
  var rng = random.new(1), dealer = Dealer(3, wishes)
  while dealer.deal(grade, edit rng, () => {}) is not none {}

  solved = all_hands(3).flat_map(hand => targets(hand.map(tag => Positive(tag)), dealer.wishes))
  expect Set.of(dealer.dealt.keys())
    == Set.of(solved.filter(each => each.grade() == grade).map(each => each.way_1_shape()))
}

test "only the tags within the highest number are dealt, and all of those are" {
  (up_to, tags) = each((2, 0), (3, 2), (14, 11), (15, 12), (24, 13), (25, 14))
  dealer = Dealer(2, Wishes { ..usual, limits: Limits { up_to } })
  expect Set.of(dealer.hands.join([])) == Set.of(deck[..tags])
}

test "no hand is solved for a grade whose operation isn't allowed" {
  var rng = random.new(1), solved_hands = 0
  var dealer = Dealer(4, Wishes { ..usual, limits: with_ops([:subtract, :divide]) })
  expect dealer.deal(each(1, 3), edit rng, () => { solved_hands += 1 }) is none
  expect solved_hands == 0
  expect dealer.deal(each(2, 4), edit rng, () => {}) is not none
}
