// Chooses a pack of different puzzles, spread over the grades.
part proofs/pack

import random { Rng }
import ./dealing { Dealer, HandSize, is_hand, way_1_is_dealt }
import ./grade { Grade, all_grades }
import ./limits { are_in_reach }
import ./puzzle {
  Positive, Puzzle, Tags, have_same_way_1, way_1_fixes_the_price, way_1_shape_text,
  ways_and_grade_are_fixed,
}
import ./targets { Wishes, has_every_target, is_target, targets }

// Every card has the tags that the teacher gave, or each is dealt a hand of its own.
pub type TagSource = given(Tags) | dealt(HandSize)

pub spec fn no_way_1_repeats(cards: [Puzzle]) -> Bool {
  cards.all_distinct(card => way_1_shape_text(card))
}

pub spec fn way_1_is_in(possible: Puzzle, cards: [Puzzle]) -> Bool {
  any card in cards { have_same_way_1(card, possible) }
}

spec fn count_at(grade: Int, cards: [Puzzle]) -> Int { cards.count(card => card.grade() == grade) }

// Whether no other grade has two more cards than this one.
pub spec fn keeps_up(grade: Int, cards: [Puzzle]) -> Bool {
  every other in 1..=4 { count_at(other, cards) <= count_at(grade, cards) + 1 }
}

// Whether the pack that was asked for could have this card.
pub spec fn fits(card: Puzzle, source: TagSource, wishes: Wishes) -> Bool {
  has_right_tags = match source {
    :given(tags) => card.tags == tags
    :dealt(size) => is_hand(card.tags, size)
  }

  has_right_tags and is_target(card, wishes)
}

// A deal can be slow, so it calls `before_solving` for each hand that it solves.
pub fn choose(
  source: TagSource,
  wishes: Wishes,
  count: Positive,
  seed: Int,
  before_solving: fn(),
) -> List<Puzzle> {
  proved require if source is :given(tags) { are_in_reach(tags, wishes.limits) }
  claim if succeeds { no_way_1_repeats(result) and result.size <= count }
  claim if succeeds {
    every card in result { fits(card, source, wishes) }
  }

  // A pack is only short, and a grade only falls behind, when no card that fits is left for it.
  claim if succeeds {
    every possible: Puzzle {
      if fits(possible, source, wishes) and not way_1_is_in(possible, result) {
        result.size == count and keeps_up(possible.grade(), result)
      }
    }
  }

  var rng = random.new(seed)
  match source {
    :given(tags) => from_tags(tags, wishes, count, edit rng)
    :dealt(size) => from_deals(size, wishes, count, edit rng, before_solving)
  }
}

// Every card has these tags. Returns fewer than `count` only if no more prices fit.
fn from_tags(tags: Tags, wishes: Wishes, count: Int, edit rng: Rng) -> List<Puzzle> {
  proved require are_in_reach(tags, wishes.limits)
  claim if succeeds {
    every card in result { card.tags == tags and is_target(card, wishes) }
  }

  claim if succeeds { no_way_1_repeats(result) and result.size <= max(count, 0) }
  claim if succeeds and result.size < count { has_every_target(result, tags, wishes) }

  // A grade only falls behind when it has no price left.
  claim if succeeds {
    every possible: Puzzle {
      if possible.tags == tags
          and is_target(possible, wishes)
          and not keeps_up(possible.grade(), result) {
        any card in result { card.price == possible.price }
      }
    }
  }

  var pool = targets(tags, wishes)
  rng.shuffle(edit pool)
  spec all_targets = pool
  var turns = Turns { waiting: shuffled_grades(wishes, edit rng) }
  while turns.whose_turn(count) is some(grade) {
    invariant is_permutation(turns.pack + pool, all_targets)
    invariant every left in pool { turns.waiting.has(left.grade()) }

    spec before = pool
    drawn = draw_puzzle(edit pool, grade)
    prove every left in pool { before.has(left) }
    proof if drawn is some(card) {
      moving_keeps_all(card, turns.pack, before, pool, all_targets)
    }

    turns.end_turn(drawn)
  }

  proof permutation_distinct(turns.pack + pool, all_targets, card => card.price)
  proof different_prices_repeat_no_way_1(turns.pack)
  prove every possible: Puzzle {
    every left in pool {
      if possible.tags == left.tags
          and possible.limits == left.limits
          and possible.price == left.price {
        keeps_up(possible.grade(), turns.pack)
      }
    }
  } by {
    ways_and_grade_are_fixed(possible, left)
  }

  prove every each in all_targets { turns.pack.has(each) or pool.has(each) }
  easiest_first(turns.pack)
}

fn draw_puzzle(edit pool: List<Puzzle>, grade: Grade) -> Puzzle? {
  claim if result is some(drawn) {
    drawn.grade() == grade and is_permutation([drawn] + pool, old pool)
  }

  claim if result is none {
    pool == old pool and every left in pool { left.grade() != grade }
  }

  at = try pool.find_where(each => each.grade() == grade)
  pool.remove(at)
}

// Each card is dealt its own tags. Returns fewer than `count` only if no hand has a new Way 1.
fn from_deals(
  size: HandSize,
  wishes: Wishes,
  count: Int,
  edit rng: Rng,
  before_solving: fn(),
) -> List<Puzzle> {
  claim if succeeds {
    every card in result { is_hand(card.tags, size) and is_target(card, wishes) }
  }

  claim if succeeds { no_way_1_repeats(result) and result.size <= max(count, 0) }

  // A pack is only short if it has the Way 1 of every puzzle that any hand can make.
  claim if succeeds and result.size < count {
    every possible: Puzzle {
      if is_hand(possible.tags, size) and is_target(possible, wishes) {
        way_1_is_in(possible, result)
      }
    }
  }

  // A grade only falls behind when no hand has a new Way 1 left for it.
  claim if succeeds {
    every possible: Puzzle {
      if is_hand(possible.tags, size)
          and is_target(possible, wishes)
          and not keeps_up(possible.grade(), result) {
        way_1_is_in(possible, result)
      }
    }
  }

  var dealer = Dealer(size, wishes)
  var turns = Turns { waiting: shuffled_grades(wishes, edit rng) }
  while turns.whose_turn(count) is some(grade) {
    invariant every card in turns.pack { is_hand(card.tags, size) and is_target(card, wishes) }
    invariant every possible: Puzzle {
      way_1_is_dealt(possible, dealer.dealt) == way_1_is_in(possible, turns.pack)
    }

    invariant no_way_1_repeats(turns.pack) and turns.pack.size <= max(count, 0)
    invariant every possible: Puzzle {
      if is_hand(possible.tags, size) and is_target(possible, wishes) {
        turns.waiting.has(possible.grade()) or way_1_is_dealt(possible, dealer.dealt)
      }
    }

    turns.end_turn(dealer.deal(grade, edit rng, before_solving))
  }

  easiest_first(turns.pack)
}

// The order is random so that a short pack doesn't always get the lowest grades.
fn shuffled_grades(wishes: Wishes, edit rng: Rng) -> List<Grade> {
  claim result.all_distinct(grade => grade)
  claim every grade: Grade {
    result.has(grade) == (wishes.grade is none or wishes.grade == grade)
  }

  if wishes.grade is some(only) { return [only] }
  var grades = copy all_grades
  rng.shuffle(edit grades)
  grades
}

// The grades take turns to add a puzzle, and one that has run out leaves the rest to the others.
type Turns { waiting: List<Grade>, pack: List<Puzzle> = [] }
  claim @waiting.all_distinct(grade => grade)

  // Whoever has the fewest cards goes next, so no grade gets two ahead of one that's waiting.
  claim every j in 0..@waiting.size {
    every i in 0..j { count_at(@waiting[i], @pack) <= count_at(@waiting[j], @pack) }
  }
  claim every grade in @waiting { keeps_up(grade, @pack) }

// Returns none once the pack has `count` cards, or every grade has run out.
fn Turns.whose_turn(self, count: Int) -> Grade? {
  if @pack.size < count { @waiting.first() } else { none }
}

fn Turns.end_turn(edit self, take found: Puzzle?) {
  require @waiting.size >= 1
  proved require if found is some(card) { card.grade() == @waiting[0] }
  claim @pack == if found is some(card) { old @pack + [card] } else { old @pack }
  claim every grade in old @waiting {
    @waiting.has(grade) or (found is none and grade == (old @waiting)[0])
  }

  grade = @waiting.remove(0)
  if found is some(card) {
    @pack.push(card)
    @waiting.push(grade)
  }
}

fn easiest_first(pack: [Puzzle]) -> List<Puzzle> {
  claim is_permutation(result, pack)
  claim every card in pack { result.has(card) }
  claim every grade in 1..=4 { count_at(grade, result) == count_at(grade, pack) }
  claim no_way_1_repeats(result) == no_way_1_repeats(pack)

  pack.sorted_by(each => (each.grade(), each.price))
}
