// Checks whole puzzles against a slow model that shares no search, shapes or grading with the code.
//
// The model plays as a pupil does: take two numbers off the table, and put their result back. To
// tell calculations apart, it repeats each one with the tags replaced by unrelated large numbers.
// Rearrangements still agree then, while calculations that only agreed by luck don't.
import random
import ./expression { Expression, Operation }
import ./grade { grade_of }
import ./helpers { SmallHand, calculate }
import ./limits { Limits, Operations, Table, Tables }
import ./puzzle { Positive, Tags, puzzles_between }

const prime: i128 = (1 << 61) - 1

// A number on the table. Equal tags can be swapped, so it has one fingerprint for each such swap.
data Number { value: Int, grade: Int, fingerprints: List<i128> }

// The ways to make one price: each one's name, and the lowest grade that it was seen with.
type Ways = Map<i128, Int>

// Two numbers have the same name just when they were made in the same way.
fn Number.name(self) -> i128 {
  @fingerprints.min() else panic("there's always one way to swap nothing")
}

fn inverse(number: i128) -> i128 {
  var product: i128 = 1, square = number
  for bit in 0..61 {
    if ((prime - 2) >> bit) % 2 == 1 { product = product * square % prime }
    square = square * square % prime
  }

  product
}

fn calculate_modulo(left: i128, operation: Operation, right: i128) -> i128 {
  match operation {
    :add => (left + right) % prime
    :subtract => (left + prime - right) % prime
    :multiply => left * right % prime
    :divide => left * inverse(right) % prime
  }
}

table grade_for(operation: Operation) -> Int {
  :add      => 1
  :subtract => 2
  :multiply => 3
  :divide   => 4
}

// What a class knows, as a pupil would look it up.
data Class {
  ops: List<Operation> = Operation.all,
  up_to: Positive? = none,
  tables: List<Table>? = none,
}

fn Class.limits(self) -> Limits {
  Limits { ops: Operations(@ops), up_to: @up_to, tables: @tables.map(tables => Tables(tables)) }
}

// Recites each table, to see whether this step comes up.
fn is_recited(left: Int, operation: Operation, right: Int, tables: [Table]) -> Bool {
  for known in tables {
    for times in 1..=12 {
      lines = if operation == :multiply {
        [(times, Int(known)), (Int(known), times)]
      } else {
        [(times * known, Int(known)), (times * known, times)]
      }

      if lines.has((left, right)) { return true }
    }
  }

  false
}

fn combined(left: Number, operation: Operation, right: Number, class: Class) -> Number? {
  value = try calculate(left.value, operation, right.value)
  if not class.ops.has(operation) or (class.up_to is some(top) and value > top) { return none }
  if operation is :multiply | :divide and class.tables is some(tables) {
    if not is_recited(left.value, operation, right.value, tables) { return none }
  }

  Number {
    value,
    grade: max(grade_for(operation), max(left.grade, right.grade)),
    fingerprints: List.filled_by(left.fingerprints.size, at => {
      calculate_modulo(left.fingerprints[at], operation, right.fingerprints[at])
    }),
  }
}

fn play(numbers: [Number], class: Class, edit answers: Map<Int, Ways>) {
  for i, left in numbers {
    edit grade = answers.get_or_insert(left.value, Map()).get_or_insert(left.name(), left.grade)
    grade = min(grade, left.grade)

    for j, right in numbers {
      if i == j { continue }
      for operation in Operation.all {
        var next: List<Number> = [combined(left, operation, right, class) else continue]
        for k, other in numbers {
          if k != i and k != j { next.push(other) }
        }

        play(next, class, edit answers)
      }
    }
  }
}

// Every reordering of the tags' positions that leaves the same numbers showing.
fn swaps(tags: [Int]) -> List<List<Int>> {
  var orders: List<List<Int>> = [[]]
  for tag in tags {
    var longer = List<List<Int>>()
    for order in orders {
      for at, other in tags {
        if other == tag and not order.has(at) { longer.push(order + [at]) }
      }
    }

    orders = longer
  }

  orders
}

fn laid_out(tags: [Int]) -> List<Number> {
  var rng = random.new(1)
  stand_ins = List.filled_by(tags.size, _ => i128(rng.next()) % prime)
  orders = swaps(tags)
  List.filled_by(tags.size, at => {
    Number { value: tags[at], grade: 1, fingerprints: orders.map(order => stand_ins[order[at]]) }
  })
}

// Plays one of the program's solutions on the model's table, to find out which way it is.
fn replay(solution: Expression, class: Class, edit unused: List<Number>) -> Number {
  :step(operation, left, right, _) = solution else {
    at = unused.find_where(tag => tag.value == solution.value()) else panic("there's no such tag")
    return unused.remove(at)
  }

  first = replay(left.value, class, edit unused)
  second = replay(right.value, class, edit unused)
  combined(first, operation, second, class) else panic("a step isn't allowed")
}

fn expect_same_as_model(tags: Tags, class: Class = Class {}) {
  numbers = laid_out(tags)
  var answers = Map<Int, Ways>()
  play(numbers, class, edit answers)

  found = puzzles_between(tags, class.limits(), 1, Int.max_value())
  expect found.map(each => each.price).sorted() == answers.keys().sorted()
  for each in found {
    ways = answers[each.price]
    listed = each.solutions.map(solution => {
      var unused = copy numbers
      (replay(solution, class, edit unused).name(), Int(grade_of(solution)))
    })

    expect listed.sorted() == ways.map((name, grade) => (name, grade)).sorted()
    expect ways.values().min() == Int(each.grade())
  }
}

test "up to four tags agree with the model" (hand: SmallHand) {
  set_time_limit(120s)
  expect_same_as_model(hand.map(tag => Int(tag)))
}

test "five tags agree with the model" {
  set_time_limit(120s)
  hands: List<Tags> = [[1, 2, 3, 4, 6], [100, 7, 25, 3, 50], [2, 2, 4, 4, 8], [1, 1, 1, 2, 3]]
  expect_same_as_model(hands[each(0..4)])
}

type Headroom = Int where 0 <= it <= 40

test "up to four tags agree with the model under any limits" (
  hand: SmallHand,
  banned: Operation?,
  also_banned: Operation?,
  headroom: Headroom?,
  tables: List<Table>,
) {
  set_time_limit(120s)
  tags: Tags = hand.map(tag => Int(tag))
  highest = tags.max() else panic("a hand has a tag")
  ops = Operation.all.filter(operation => banned != operation and also_banned != operation)
  can_have_tables = ops.has(:multiply) or ops.has(:divide)  // Otherwise they're refused.
  expect_same_as_model(tags, Class {
    ops,
    up_to: headroom.map(extra => Positive(highest + extra)),
    tables: if can_have_tables and not tables.is_empty() { tables } else { none },
  })
}

test "five tags agree with the model under limits" {
  set_time_limit(120s)
  hands: List<Tags> = [[1, 2, 3, 4, 6], [2, 5, 10, 13, 20]]
  classes = [
    Class { ops: [:subtract] },
    Class { ops: [:divide] },
    Class { ops: [:add, :subtract], up_to: 20 },
    Class { tables: [2, 5, 10] },
    Class { ops: [:subtract, :multiply, :divide], up_to: 30, tables: [2, 3, 4, 5] },
  ]
  expect_same_as_model(hands[each(0..2)], classes[each(0..5)])
}
