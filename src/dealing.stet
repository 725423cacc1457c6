// Deals puzzles that each have their own hand of tags from the deck, and their own Way 1.
part proofs/dealing

import random { Rng }
import ./expression { Expression, Operation, is_legal }
import ./grade { Grade, all_grades, grade_of, needs_only }
import ./limits { Limits, are_in_reach, keeps_limits }
import ./puzzle { Positive, Puzzle, have_same_way_1, max_tags, way_1_shape_text }
import ./search { is_drawn_from, tags_in }
import ./targets { Wishes, is_target, targets }

pub type Hand = List<Int>
pub type HandSize = Int where 2 <= it <= max_tags, "has to be from 2 to 5"

// There's no 1, since multiplying or dividing by it pads a key with dull solutions.
const deck: List<Int> = [2, 3, 4, 5, 6, 7, 8, 9, 10, 11, 12, 15, 20, 25]

// Whether these are `size` numbers from the deck, with no repeats. They're in order, so two cards
// can't be one puzzle with its tags swapped around.
pub spec fn is_hand(tags: [Int], size: Int) -> Bool {
  tags.size == size
    and (every tag in tags { deck.has(tag) })
    and tags.strictly_sorted((a, b) => a < b)
}

// There are at most 2,002, which is few enough to try them all.
fn all_hands(size: Int) -> List<Hand> {
  require size >= 0
  claim every hand in result { is_hand(hand, size) }
  claim every hand: [Int] {
    if is_hand(hand, size) { result.has(hand) }
  }

  if size == 0 { return [[]] }
  shorter = all_hands(size - 1)
  hands = shorter.flat_map(lower => with_one_higher(lower))
  prove every hand: [Int] {
    if is_hand(hand, size) { hands.has(hand) }
  } by {
    prove is_hand(hand[..size - 1], size - 1)
    prove hand == hand[..size - 1] + [hand[size - 1]]
  }

  hands
}

fn with_one_higher(lower: [Int]) -> List<Hand> {
  claim every hand in result {
    if is_hand(lower, lower.size) { is_hand(hand, lower.size + 1) }
  }

  claim every highest in deck {
    if is_hand(lower + [highest], lower.size + 1) { result.has(lower + [highest]) }
  }

  deck.filter(highest => lower.all(tag => tag < highest)).map(highest => lower + [highest])
}

pub type Dealer {
  pub readonly size: HandSize,
  pub readonly wishes: Wishes,
  hands: List<Hand>,

  // The cards so far: the shape of each one's Way 1, and the hand that it came from.
  pub readonly dealt: Map<Text, Hand>,

  // Each of these hands has no new Way 1 at that grade. This saves solving it again to find out.
  spent_grades: Set<(Hand, Grade)>,
}
  claim every hand in @hands { is_hand(hand, @size) and are_in_reach(hand, @wishes.limits) }
  claim every hand: [Int] {
    if is_hand(hand, @size) and are_in_reach(hand, @wishes.limits) { @hands.has(hand) }
  }
  claim every possible: Puzzle {
    if @spent_grades.has((possible.tags, possible.grade())) and is_target(possible, @wishes) {
      way_1_is_dealt(possible, @dealt)
    }
  }

pub spec fn way_1_is_dealt(possible: Puzzle, dealt: Map<Text, Hand>) -> Bool {
  any used, _ in dealt { used == way_1_shape_text(possible) }
}

pub fn Dealer.new(size: HandSize, wishes: Wishes) -> Dealer {
  claim result.size == size and result.wishes == wishes and result.dealt.is_empty()

  hands = all_hands(size).filter(hand => hand.all(tag => wishes.limits.reaches(tag)))
  Dealer { size, wishes, hands, dealt: Map(), spent_grades: Set() }
}

// Whether no hand can make a puzzle of this grade that has a new Way 1.
pub spec fn Dealer.has_run_out(self, grade: Int) -> Bool {
  every possible: Puzzle {
    if is_hand(possible.tags, @size)
        and is_target(possible, @wishes)
        and possible.grade() == grade {
      way_1_is_dealt(possible, @dealt)
    }
  }
}

// Returns a puzzle with a new Way 1, or none if no hand has one at this grade. Solving hands is
// what takes the time, so it calls `before_solving` for each.
pub fn Dealer.deal(edit self, grade: Grade, edit rng: Rng, before_solving: fn()) -> Puzzle? {
  claim @size == old @size and @wishes == old @wishes
  claim if succeeds and result is some(chosen) {
    is_hand(chosen.tags, @size) and is_target(chosen, @wishes) and chosen.grade() == grade
  }

  claim if succeeds and result is some(chosen) {
    not way_1_is_dealt(chosen, old @dealt) and every other: Puzzle {
      way_1_is_dealt(other, @dealt)
        == (way_1_is_dealt(other, old @dealt) or have_same_way_1(other, chosen))
    }
  }

  claim if succeeds and result is none { identical(@dealt, old @dealt) and @has_run_out(grade) }

  if is_ruled_out(grade, @wishes) { return none }
  rng.shuffle(edit @hands)
  for at in 0..@hands.size {
    invariant every earlier in @hands[..at] { @can_skip(earlier, grade) }

    if @can_skip(@hands[at], grade) { continue }
    before_solving()
    found = targets_in(@hands[at], @wishes)
    @mark_spent_grades(@hands[at], found)
    chosen = @draw(found.filter(each => each.grade() == grade), edit rng) else continue
    @dealt[chosen.way_1_shape()] = chosen.tags
    return chosen
  }

  none
}

// Whether it's clear, without solving the hand, that it has nothing new at this grade.
fn Dealer.can_skip(self, hand: Hand, grade: Grade) -> Bool {
  @spent_grades.has((hand, grade)) or falls_short(hand, grade, @wishes.min_price)
}

// Marks each grade at which the hand, whose targets are `found`, has no new Way 1.
fn Dealer.mark_spent_grades(edit self, hand: Hand, found: [Puzzle]) {
  proved require every possible: Puzzle {
    if possible.tags == hand and is_target(possible, @wishes) { found.has(possible) }
  }

  claim identical(self, Dealer { ..old self, spent_grades: @spent_grades })
  claim every spent in old @spent_grades { @spent_grades.has(spent) }
  claim every grade: Grade {
    @spent_grades.has((hand, grade))
      or any each in found { each.grade() == grade and not way_1_is_dealt(each, @dealt) }
  }

  for grade in all_grades {
    if not found.any(each => each.grade() == grade and not @has_dealt_way_1(each)) {
      _ = @spent_grades.add((hand, grade))
    }
  }
}

// Returns one of the candidates that has a new Way 1.
//
// The last line alone would be right, but would change the packs that teachers' seeds give. To keep
// those, there's a first try that leaves out only the very cards that were dealt.
fn Dealer.draw(self, candidates: [Puzzle], edit rng: Rng) -> Puzzle? {
  claim if result is some(drawn) { candidates.has(drawn) and not way_1_is_dealt(drawn, @dealt) }
  claim if result is none {
    every each in candidates { way_1_is_dealt(each, @dealt) }
  }

  first_try = rng.choice(candidates.filter(each => not @has_dealt_card(each)))
  if first_try is some(drawn) and not @has_dealt_way_1(drawn) { return drawn }
  rng.choice(candidates.filter(each => not @has_dealt_way_1(each)))
}

fn Dealer.has_dealt_way_1(self, card: Puzzle) -> Bool {
  claim result == way_1_is_dealt(card, @dealt)

  @dealt.has(card.way_1_shape())
}

// Whether its Way 1 was dealt, and from this same hand.
fn Dealer.has_dealt_card(self, card: Puzzle) -> Bool { @dealt.get(card.way_1_shape()) == card.tags }

fn targets_in(hand: [Int], wishes: Wishes) -> List<Puzzle> {
  proved require are_in_reach(hand, wishes.limits)
  claim if succeeds {
    every possible: Puzzle {
      result.has(possible) == (possible.tags == hand and is_target(possible, wishes))
    }
  }

  targets(hand.map(tag => Positive(tag)), wishes)
}

// A card needs its grade's own operation, so there's no use solving hands if that isn't allowed.
fn is_ruled_out(grade: Grade, wishes: Wishes) -> Bool {
  claim every possible: Puzzle {
    if result and is_target(possible, wishes) { possible.grade() != grade }
  } by {
    hardest_operation_is_allowed(possible.solutions[0], possible.limits)
  }

  not wishes.limits.ops.listed.has(Operation.all[grade - 1])
}

// With only + and −, a hand can't make more than its total. This is far quicker than solving it.
fn falls_short(hand: [Int], grade: Grade, min_price: Int) -> Bool {
  claim every possible: Puzzle {
    if result and possible.tags == hand and possible.grade() == grade { possible.price < min_price }
  } by {
    low_grades_stay_within_total(possible)
  }

  grade <= 2 and hand.sum() < min_price
}
