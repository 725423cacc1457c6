// Chooses a pack of different puzzles, spread over the grades.
import random { Rng }
import ./grade { Grade, all_grades }
import ./puzzle { Positive, Puzzle, Tags, max_tags }
import ./targets { Wishes, is_wished_for, targets }

pub type HandSize = Int where 2 <= it <= max_tags, "has to be from 2 to 5"

// There's no 1, since multiplying or dividing by it pads a key with dull solutions.
const deck: List<Positive> = [2, 3, 4, 5, 6, 7, 8, 9, 10, 11, 12, 15, 20, 25]

// A grade is given up when this many hands in a row have nothing new for it.
const max_deals = 300

// Every card has these tags. Returns fewer than `count` only if no more prices fit.
pub fn from_tags(tags: Tags, wishes: Wishes, count: Int, edit rng: Rng) -> List<Puzzle> {
  var pool = targets(tags, wishes)
  rng.shuffle(edit pool)
  take_turns(shuffled_grades(wishes, edit rng), count, grade => {
    at = try pool.find_where(each => each.grade() == grade)
    pool.remove(at)
  })
}

// Each card is dealt its own tags. Returns fewer than `count` if the deals stop finding prices.
pub fn from_deals(size: HandSize, wishes: Wishes, count: Int, edit rng: Rng) -> List<Puzzle> {
  var used = Set<(List<Int>, Int)>()
  take_turns(shuffled_grades(wishes, edit rng), count, grade => {
    deal_puzzle(size, Wishes { ..wishes, grade }, edit used, edit rng)
  })
}

fn deal_puzzle(
  size: HandSize,
  wishes: Wishes,
  edit used: Set<(List<Int>, Int)>,
  edit rng: Rng,
) -> Puzzle? {
  claim if succeeds and result is some(chosen) { is_wished_for(chosen, wishes) }

  for _ in 0..max_deals {
    var pool = targets(rng.sample(deck, size).sorted(), wishes)
    rng.shuffle(edit pool)
    for each in pool {
      if used.add((each.tags, each.price)) { return each }
    }
  }

  none
}

// The order is random so that a short pack doesn't always get the lowest grades.
fn shuffled_grades(wishes: Wishes, edit rng: Rng) -> List<Grade> {
  if wishes.grade is some(only) { return [only] }
  var grades = copy all_grades
  rng.shuffle(edit grades)
  grades
}

// The grades take turns to add a puzzle, and one that has run out leaves the rest to the others.
// The pack is then sorted from easy to hard.
fn take_turns<E>(grades: [Grade], count: Int, next: fn(Grade) -> Puzzle? fails E) -> List<Puzzle> {
  var waiting = copy grades, pack = List<Puzzle>()
  while pack.size < count and not waiting.is_empty() {
    grade = waiting.remove(0)
    if next(grade) is some(found) {
      pack.push(found)
      waiting.push(grade)
    }
  }

  pack.sort_by(each => (each.grade(), each.price))
  pack
}
