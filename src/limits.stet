// What a class knows: its operations, how far it counts, and its times tables.
import cli
import ./expression { Expression, Operation, TooLarge, is_true }
import ./puzzle { Positive }

// A times table stops at this many times.
pub const max_times = 12

pub type Table = Int where 2 <= it <= 12

// Each of these lists is in order with no repeats, so the same limits are always the same value.
pub type Operations { pub readonly listed: List<Operation> }
pub type Tables { pub readonly listed: List<Table> }

pub fn Operations.new(chosen: [Operation]) -> Operations {
  Operations { listed: Operation.all.filter(operation => chosen.has(operation)) }
}

// Naming all four is no limit.
pub fn Operations.is_limit(self) -> Bool { @listed.size < Operation.all.size }

pub fn Tables.new(chosen: [Table]) -> Tables {
  var listed = chosen.sorted()
  listed.dedup()
  Tables { listed }
}

pub fn Tables.joined(self, separator: Str) -> Text {
  @listed.map(known => "{known}").join(separator)
}

pub Operations is Shown {
  fn text(self) -> Text { @listed.map(operation => operation.name).join(",") }
}

pub Operations is FromText {
  misfit = "has to list add, subtract, multiply or divide, as in add,subtract"

  fn read(text: Str) -> Operations? {
    var chosen = List<Operation>()
    for item in text.split(',') { chosen.push(try Operation.from_name(item)) }
    Operations(chosen)
  }
}

pub Tables is Shown {
  fn text(self) -> Text { @joined(",") }
}

pub Tables is FromText {
  misfit = "has to list tables from 2 to 12, or rising ranges of them, as in 2-5,10"

  fn read(text: Str) -> Tables? {
    var chosen = List<Table>()
    for item in text.split(',') {
      (first, last) = item.cut('-')
      low = try read_table(first)
      high = try read_table(last else first)
      if low > high { return none }
      for known in low..=high { chosen.push(known) }
    }

    Tables(chosen)
  }
}

fn read_table(text: Str) -> Table? { Table.of(try text.parse_digits(10)) }

pub data Limits {
  // only these operations, such as add,subtract
  ops: Operations = Operations(Operation.all),

  // no tag, step or price may be above this. For a young class, try --ops add,subtract --up-to 20
  up_to: Positive? = none,

  // × and ÷ only from these times tables, up to 12 times, such as 2-5,10.
  // The 5 table allows 4 × 5, 20 ÷ 4 and 20 ÷ 5
  tables: Tables? = none,
}
  where tables is none or ops.listed.has(:multiply) or ops.listed.has(:divide),
    "--tables needs multiply or divide in --ops"

pub Limits is cli.Cli { ops as "--ops LIST", tables as "--tables LIST" }

pub const no_limits = Limits {}

pub spec fn is_in_reach(number: Int, limits: Limits) -> Bool {
  number <= (limits.up_to else number)
}

pub spec fn are_in_reach(tags: [Int], limits: Limits) -> Bool {
  every tag in tags { is_in_reach(tag, limits) }
}

// Whether `a × b` is a line of one of the tables, either way around.
spec fn is_table_fact(a: Int, b: Int, tables: Tables) -> Bool {
  any known in tables.listed { (a == known and b <= 12) or (b == known and a <= 12) }
}

// Whether the class may write `left operation right = value`.
pub spec fn is_known(
  left: Int,
  operation: Operation,
  right: Int,
  value: Int,
  limits: Limits,
) -> Bool {
  limits.ops.listed.has(operation)
    and is_in_reach(value, limits)
    and match (operation, limits.tables) {
      (:multiply, some(tables)) => is_table_fact(left, right, tables)
      (:divide, some(tables)) => is_table_fact(value, right, tables)
      else => true
    }
}

// Whether every tag and every step of the expression keeps the limits.
pub spec fn keeps_limits(expression: Expression, limits: Limits) -> Bool {
  claim if result { is_in_reach(expression.value(), limits) }

  match expression {
    :tag(value) => is_in_reach(value, limits)
    :step(operation, left, right, value) => keeps_limits(left.value, limits)
      and keeps_limits(right.value, limits)
      and is_known(left.value.value(), operation, right.value.value(), value, limits)
  }
}

pub fn Limits.reaches(self, number: Int) -> Bool {
  claim result == is_in_reach(number, self)

  not (@up_to is some(highest) and number > highest)
}

// Returns none unless the step comes to a positive whole number and keeps the limits.
pub fn Limits.apply(self, left: Int, operation: Operation, right: Int) -> Int? {
  require left >= 1, right >= 1
  claim if succeeds and result is some(value) {
    value >= 1
      and is_true(left, operation, right, value)
      and is_known(left, operation, right, value, self)
  }

  claim if succeeds {
    every value: Int {
      if value >= 1
          and is_true(left, operation, right, value)
          and is_known(left, operation, right, value, self) {
        result == value
      }
    }
  }

  // A class that's kept to its tables never meets a product or a quotient beyond 12 × 12.
  claim if succeeds and result is some(value) and @tables is not none and operation.is_scaling {
    left <= 144 and right <= 12 and value <= 144
  }

  // Tags are never too large for a step that the class may not take.
  claim if fails {
    @up_to is none and @ops.listed.has(operation) and (operation == :add or @tables is none)
  }

  if not @ops.listed.has(operation) { return none }
  if operation == :multiply and not @can_multiply(left, right) { return none }
  outcome = operation.apply(left, right) catch e {
    if @up_to is none { fail e }
    return none
  }

  value = try outcome
  if operation == :divide and not @can_multiply(value, right) { return none }
  if @reaches(value) { value } else { none }
}

fn Limits.can_multiply(self, a: Int, b: Int) -> Bool {
  tables = @tables else return true
  max(a, b) <= max_times and tables.listed.any(known => known == a or known == b)
}
