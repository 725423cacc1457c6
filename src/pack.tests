import random
import ./expression { Operation }
import ./helpers { solved, usual, with_ops }
import ./limits { Limits, no_limits }
import ./puzzle { Positive }
import ./shape { shape }

fn grades(pack: [Puzzle]) -> List<Int> { pack.map(each => Int(each.grade())) }

fn way_1_shapes(pack: [Puzzle]) -> Set<Text> { Set.of(pack.map(each => shape(each.solutions[0]))) }

test "a pack has each grade equally often, from easy to hard" {
  var rng = random.new(each(0..5))
  expect grades(from_deals(each(3, 4), usual, 8, edit rng, () => {})) == [1, 1, 2, 2, 3, 3, 4, 4]
  expect grades(from_tags([2, 7, 12, 25], usual, 4, edit rng)) == [1, 2, 3, 4]
}

test "other grades fill in for one that runs out" {
  var rng = random.new(1)
  expect grades(from_tags([2, 3, 7], usual, 4, edit rng)) == [1, 3, 3, 3]

  // With two tags, only a product, 15 + 25 or 20 + 25 reaches 40.
  high = Wishes { ..usual, min_price: 40 }
  expect grades(from_deals(2, high, 7, edit rng, () => {})) == [1, 1, 3, 3, 3, 3, 3]
}

test "a pack that's asked for too much has every target once" {
  var rng = random.new(1)
  expect from_tags([2, 7, 12, 25], usual, 1000, edit rng) == targets([2, 7, 12, 25], usual)

  // Two tags from the deck only add up to 10 as 2 + 8, 3 + 7 or 4 + 6.
  tens = from_deals(2, Wishes { ..usual, max_price: 10, grade: 1 }, 1000, edit rng, () => {})
  expect tens.map(each => each.tags).sorted() == [[2, 8], [3, 7], [4, 6]]
}

test "the grades that the limits leave take turns" {
  var rng = random.new(each(0..3))
  wishes = Wishes { ..usual, limits: with_ops([:add, :multiply]) }
  expect grades(from_deals(3, wishes, 6, edit rng, () => {})) == [1, 1, 1, 3, 3, 3]
}

test "a short pack has every card within the limits" {
  var rng = random.new(1)
  wishes = Wishes { ..usual, min_price: 1, limits: Limits { ..with_ops([:add]), up_to: 10 } }
  expect from_deals(3, wishes, 1000, edit rng, () => {})
    == [solved([2, 3, 4], 9, wishes.limits), solved([2, 3, 5], 10, wishes.limits)]
}

// Of the 1,001 hands of four, only 12, 15, 20 and 25 add up to 72 or more.
test "a card that only one hand can make is found, whatever the seed" {
  set_time_limit(120s)
  var rng = random.new(each(0..4))
  expect from_deals(4, Wishes { ..usual, min_price: 72, grade: 1 }, 1, edit rng, () => {})
    == [solved([12, 15, 20, 25], 72)]
}

test "a grade that only one hand can make still has its turn" {
  set_time_limit(120s)
  var rng = random.new(each(0..4))
  expect grades(from_deals(4, Wishes { ..usual, min_price: 72 }, 3, edit rng, () => {}))
    == [1, 3, 4]
}

type Few = Int where 1 <= it <= 6
type SmallHandSize = Int where 2 <= it <= 4

test "every card is different, and fits the wishes" (
  seed: u8,
  size: SmallHandSize,
  count: Few,
  max_ways: Few,
  grade: Grade?,
) {
  set_time_limit(120s)
  var rng = random.new(seed)
  pack = from_deals(
    size,
    Wishes { min_price: 4, max_price: 60, max_ways, grade, limits: no_limits },
    count,
    edit rng,
    () => {},
  )
  expect pack.size == count and way_1_shapes(pack).size == count
  for card in pack {
    expect card == solved(card.tags.map(tag => Positive(tag)), card.price)
      and card.tags.size == size
    expect 4 <= card.price <= 60 and card.solutions.size <= max_ways
    expect grade is none or grade == card.grade()
  }
}

// Every card that fits, from any `size` of the numbers from 2 to `highest`.
fn every_card(size: Int, highest: Int, wishes: Wishes) -> List<Puzzle> {
  var hands: List<List<Positive>> = [[]]
  for tag in 2..=highest { hands.append(hands.map(hand => hand + [Positive(tag)])) }
  hands.filter(hand => hand.size == size).flat_map(hand => targets(hand, wishes))
}

type LowLimit = Int where 6 <= it <= 12  // The fewer the tags, the more ways the hands share.
type Many = Int where 1 <= it <= 60

test "no Way 1 comes twice, and a pack is only short or uneven for want of a new one" (
  seed: u8,
  size: SmallHandSize,
  count: Many,
  max_ways: Few,
  up_to: LowLimit,
  operations: Grade,
) {
  set_time_limit(120s)
  limits = Limits { ..with_ops(Operation.all[..operations]), up_to }
  wishes = Wishes { ..usual, min_price: 1, max_ways, limits }
  var rng = random.new(seed)
  pack = from_deals(size, wishes, count, edit rng, () => {})
  used = way_1_shapes(pack)
  expect used.size == pack.size

  counts = all_grades.map(grade => pack.count(card => card.grade() == grade))
  for left in every_card(size, up_to, wishes) {
    if used.has(shape(left.solutions[0])) { continue }
    expect pack.size == count
    expect counts.all(other => other <= counts[left.grade() - 1] + 1)
  }
}
