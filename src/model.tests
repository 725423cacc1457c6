// Checks whole puzzles against a slow model that shares no search, shapes or grading with the code.
//
// The model plays as a pupil does: take two numbers off the table, and put their result back. To
// tell calculations apart, it repeats each one with the tags replaced by unrelated large numbers.
// Rearrangements still agree then, while calculations that only agreed by luck don't.
import random
import ./expression { Operation }
import ./helpers { calculate }
import ./puzzle { Tags, puzzles_between }

const prime: i128 = (1 << 61) - 1

// A number on the table. Equal tags can be swapped, so it has one fingerprint for each such swap.
data Number { value: Int, grade: Int, fingerprints: List<i128> }

data Answer { grade: Int, ways: Set<i128> }

fn inverse(number: i128) -> i128 {
  var product: i128 = 1, square = number
  for bit in 0..61 {
    if ((prime - 2) >> bit) % 2 == 1 { product = product * square % prime }
    square = square * square % prime
  }

  product
}

fn calculate_modulo(left: i128, operation: Operation, right: i128) -> i128 {
  match operation {
    :add => (left + right) % prime
    :subtract => (left + prime - right) % prime
    :multiply => left * right % prime
    :divide => left * inverse(right) % prime
  }
}

table grade_for(operation: Operation) -> Int {
  :add      => 1
  :subtract => 2
  :multiply => 3
  :divide   => 4
}

fn combined(left: Number, operation: Operation, right: Number) -> Number? {
  Number {
    value: try calculate(left.value, operation, right.value),
    grade: max(grade_for(operation), max(left.grade, right.grade)),
    fingerprints: List.filled_by(left.fingerprints.size, at => {
      calculate_modulo(left.fingerprints[at], operation, right.fingerprints[at])
    }),
  }
}

fn play(numbers: [Number], edit answers: Map<Int, Answer>) {
  for i, left in numbers {
    edit answer = answers.get_or_insert(left.value, Answer { grade: left.grade, ways: Set() })
    answer.grade = min(answer.grade, left.grade)
    answer.ways.add(left.fingerprints.min() else panic("there's always one way to swap nothing"))

    for j, right in numbers {
      if i == j { continue }
      for operation in Operation.all {
        var next: List<Number> = [combined(left, operation, right) else continue]
        for k, other in numbers {
          if k != i and k != j { next.push(other) }
        }

        play(next, edit answers)
      }
    }
  }
}

// Every reordering of the tags' positions that leaves the same numbers showing.
fn swaps(tags: [Int]) -> List<List<Int>> {
  var orders: List<List<Int>> = [[]]
  for tag in tags {
    var longer = List<List<Int>>()
    for order in orders {
      for at, other in tags {
        if other == tag and not order.has(at) { longer.push(order + [at]) }
      }
    }

    orders = longer
  }

  orders
}

// Each price that can be made, with its grade and its number of solutions.
fn modeled(tags: [Int]) -> List<(Int, Int, Int)> {
  var rng = random.new(1), answers = Map<Int, Answer>()
  stand_ins = List.filled_by(tags.size, _ => i128(rng.next()) % prime)
  orders = swaps(tags)
  numbers = List.filled_by(tags.size, at => {
    Number { value: tags[at], grade: 1, fingerprints: orders.map(order => stand_ins[order[at]]) }
  })

  play(numbers, edit answers)
  answers.map((price, answer) => (price, answer.grade, answer.ways.size)).sorted()
}

fn expect_same_as_model(tags: Tags) {
  found = puzzles_between(tags, 1, Int.max_value())
  expect found.map(each => (each.price, Int(each.grade()), Int(each.solutions.size))).sorted()
    == modeled(tags)
}

type SmallTag = Int where 1 <= it <= 12  // Small numbers give the most coincidences.
type SmallHand = List<SmallTag> where 1 <= it.size <= 4

test "up to four tags agree with the model" (hand: SmallHand) {
  set_time_limit(120s)
  expect_same_as_model(hand.map(tag => Int(tag)))
}

test "five tags agree with the model" {
  set_time_limit(120s)
  hands: List<Tags> = [[1, 2, 3, 4, 6], [100, 7, 25, 3, 50], [2, 2, 4, 4, 8], [1, 1, 1, 2, 3]]
  expect_same_as_model(hands[each(0..4)])
}
