// Deals puzzles that each have their own hand of tags from the deck, and their own Way 1.
part proofs/dealing

import random { Rng }
import ./expression { Expression, Operation, is_legal }
import ./grade { Grade, all_grades, grade_of, needs_only }
import ./limits { Limits, are_in_reach, keeps_limits }
import ./puzzle { Positive, Puzzle, have_same_way_1, max_tags, way_1_shape_text }
import ./search { is_drawn_from, tags_in }
import ./targets { Wishes, is_target, targets }

pub type HandSize = Int where 2 <= it <= max_tags, "has to be from 2 to 5"

// There's no 1, since multiplying or dividing by it pads a key with dull solutions.
const deck: List<Int> = [2, 3, 4, 5, 6, 7, 8, 9, 10, 11, 12, 15, 20, 25]

// Whether these are `size` numbers from the deck, with no repeats. They're in order, so two cards
// can't be one puzzle with its tags swapped around.
pub spec fn is_hand(tags: [Int], size: Int) -> Bool {
  tags.size == size
    and (every tag in tags { deck.has(tag) })
    and tags.strictly_sorted((a, b) => a < b)
}

// There are at most 2,002, which is few enough to try them all.
fn all_hands(size: Int) -> List<List<Int>> {
  require size >= 0
  claim every hand in result { is_hand(hand, size) }
  claim every hand: [Int] {
    if is_hand(hand, size) { result.has(hand) }
  }

  if size == 0 { return [[]] }
  shorter = all_hands(size - 1)
  hands = shorter.flat_map(lower => with_one_higher(lower))
  prove every hand: [Int] {
    if is_hand(hand, size) { hands.has(hand) }
  } by {
    prove is_hand(hand[..size - 1], size - 1)
    prove hand == hand[..size - 1] + [hand[size - 1]]
  }

  hands
}

fn with_one_higher(lower: [Int]) -> List<List<Int>> {
  claim every hand in result {
    if is_hand(lower, lower.size) { is_hand(hand, lower.size + 1) }
  }

  claim every highest in deck {
    if is_hand(lower + [highest], lower.size + 1) { result.has(lower + [highest]) }
  }

  deck.filter(highest => lower.all(tag => tag < highest)).map(highest => lower + [highest])
}

pub type Dealer {
  pub readonly size: HandSize,
  pub readonly wishes: Wishes,
  pub readonly way_1_shapes: Set<Text>,  // the Way 1 of each puzzle so far
  dealt: Set<(List<Int>, Int)>,          // their tags and prices
  hands: List<List<Int>>,

  // A hand has nothing left at these grades, so it needn't be solved again to find that out.
  spent: Set<(List<Int>, Int)>,
}
  claim every hand in @hands { is_hand(hand, @size) and are_in_reach(hand, @wishes.limits) }
  claim every hand: [Int] {
    if is_hand(hand, @size) and are_in_reach(hand, @wishes.limits) { @hands.has(hand) }
  }
  claim every possible: Puzzle {
    if @spent.has((possible.tags, possible.grade())) and is_target(possible, @wishes) {
      way_1_is_used(possible, @way_1_shapes)
    }
  }

pub spec fn way_1_is_used(possible: Puzzle, shapes: Set<Text>) -> Bool {
  any used in shapes { used == way_1_shape_text(possible) }
}

pub fn Dealer.new(size: HandSize, wishes: Wishes) -> Dealer {
  claim result.size == size and result.wishes == wishes and result.way_1_shapes.is_empty()

  hands = all_hands(size).filter(hand => hand.all(tag => wishes.limits.reaches(tag)))
  Dealer { size, wishes, way_1_shapes: Set(), dealt: Set(), hands, spent: Set() }
}

// Whether no hand can make a puzzle of this grade that has a new Way 1.
pub spec fn Dealer.has_run_out(self, grade: Int) -> Bool {
  every possible: Puzzle {
    if is_hand(possible.tags, @size)
        and is_target(possible, @wishes)
        and possible.grade() == grade {
      way_1_is_used(possible, @way_1_shapes)
    }
  }
}

// Returns a puzzle with a new Way 1, or none if no hand has one at this grade. Solving hands is
// what takes the time, so it calls `before_solving` for each.
pub fn Dealer.deal(edit self, grade: Grade, edit rng: Rng, before_solving: fn()) -> Puzzle? {
  claim @size == old @size and @wishes == old @wishes
  claim if succeeds and result is some(chosen) {
    is_hand(chosen.tags, @size) and is_target(chosen, @wishes) and chosen.grade() == grade
  }

  claim if succeeds and result is some(chosen) {
    not way_1_is_used(chosen, old @way_1_shapes) and every other: Puzzle {
      way_1_is_used(other, @way_1_shapes)
        == (way_1_is_used(other, old @way_1_shapes) or have_same_way_1(other, chosen))
    }
  }

  claim if succeeds and result is none {
    identical(@way_1_shapes, old @way_1_shapes) and @has_run_out(grade)
  }

  if is_ruled_out(grade, @wishes) { return none }
  rng.shuffle(edit @hands)
  for at, hand in @hands {
    invariant every earlier in @hands[..at] {
      @spent.has((earlier, grade)) or falls_short(earlier, grade, @wishes.min_price)
    }

    if @spent.has((hand, grade)) or falls_short(hand, grade, @wishes.min_price) { continue }
    before_solving()
    found = targets_in(hand, @wishes)
    fresh = without_repeats(found, @way_1_shapes)

    // So a grade that `fresh` lacks really has nothing left in this hand.
    prove every possible: Puzzle {
      if possible.tags == hand and is_target(possible, @wishes) {
        way_1_is_used(possible, @way_1_shapes)
          or any each in fresh { each.grade() == possible.grade() }
      }
    }

    for other in all_grades {
      if fresh.all(each => each.grade() != other) { _ = @spent.add((copy hand, other)) }
    }

    undealt = found.filter(each => not @dealt.has((each.tags, each.price)))
    chosen = draw(grade, fresh, undealt, edit rng) else continue
    @remember(chosen)
    return chosen
  }

  none
}

fn Dealer.remember(edit self, chosen: Puzzle) {
  _ = @way_1_shapes.add(chosen.way_1_shape())
  _ = @dealt.add((chosen.tags, chosen.price))
}

fn targets_in(hand: [Int], wishes: Wishes) -> List<Puzzle> {
  proved require are_in_reach(hand, wishes.limits)
  claim if succeeds {
    every possible: Puzzle {
      result.has(possible) == (possible.tags == hand and is_target(possible, wishes))
    }
  }

  targets(hand.map(tag => Positive(tag)), wishes)
}

fn without_repeats(puzzles: [Puzzle], shapes: Set<Text>) -> List<Puzzle> {
  claim every each in result { puzzles.has(each) and not way_1_is_used(each, shapes) }
  claim every each in puzzles { result.has(each) or way_1_is_used(each, shapes) }

  puzzles.filter(each => not shapes.has(each.way_1_shape()))
}

// Returns one of `fresh` at this grade. The first try is among all that are `undealt`, repeats
// included, since drawing just from `fresh` would change the packs that teachers' seeds give.
fn draw(grade: Grade, fresh: [Puzzle], undealt: [Puzzle], edit rng: Rng) -> Puzzle? {
  claim if result is some(drawn) { fresh.has(drawn) and drawn.grade() == grade }
  claim if result is none {
    every each in fresh { each.grade() != grade }
  }

  first_try = rng.choice(undealt.filter(each => each.grade() == grade))
  if first_try is some(drawn) and fresh.has(drawn) { return drawn }
  rng.choice(fresh.filter(each => each.grade() == grade))
}

// A card needs its grade's own operation, so there's no use solving hands if that isn't allowed.
fn is_ruled_out(grade: Grade, wishes: Wishes) -> Bool {
  claim every possible: Puzzle {
    if result and is_target(possible, wishes) { possible.grade() != grade }
  } by {
    hardest_operation_is_allowed(possible.solutions[0], possible.limits)
  }

  not wishes.limits.ops.listed.has(Operation.all[grade - 1])
}

// With only + and −, a hand can't make more than its total. This is far quicker than solving it.
fn falls_short(hand: [Int], grade: Grade, min_price: Int) -> Bool {
  claim every possible: Puzzle {
    if result and possible.tags == hand and possible.grade() == grade { possible.price < min_price }
  } by {
    low_grades_stay_within_total(possible)
  }

  grade <= 2 and hand.sum() < min_price
}
