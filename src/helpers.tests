import ./expression { Expression, Operation }
import ./limits { Limits, Operations, Table, Tables, no_limits }
import ./puzzle { Puzzle, Tags }
import ./request { Request }

pub type SmallTag = Int where 1 <= it <= 12  // Small numbers give the most coincidences.
pub type SmallHand = List<SmallTag> where 1 <= it.size <= 4

pub const usual = Request {}.wishes(no_limits)

pub fn solved(tags: Tags, price: Int, limits: Limits = no_limits) -> Puzzle {
  puzzle.solve(tags, limits, price) else panic("it can't be made")
}

pub fn with_ops(ops: [Operation]) -> Limits { Limits { ops: Operations(ops) } }
pub fn with_tables(tables: [Table]) -> Limits { Limits { tables: Tables(tables) } }

pub const every_limit = Limits {
  ops: Operations([:multiply, :add]),
  up_to: 30,
  tables: Tables([10, 2, 5]),
}

// The words that a picture shows, in the order in which they're drawn.
pub fn shown(svg: Str) -> List<Text> {
  svg.split_text("</text>")
    .filter_map(part => part.cut_last('>').1.map(words => "{words}"))
    .filter(words => not words.is_blank())
}

// Reads an expression as a pupil would, with its own arithmetic.
pub fn parse(text: Str) -> Expression {
  spaced = text.replace("(", "( ").replace(")", " )")
  var words = spaced.words().map(word => "{word}").reversed()
  whole = parse_run(edit words, is_scaling: false)
  if not words.is_empty() { panic("something follows the expression") }
  whole
}

fn parse_run(edit words: List<Text>, is_scaling: Bool) -> Expression {
  var left = parse_operand(edit words, is_scaling)
  loop {
    operation = Operation.all.first_where(each => words.last() == each.sign) else return left
    if operation.is_scaling != is_scaling { return left }
    _ = words.pop()
    right = parse_operand(edit words, is_scaling)
    value = calculate(left.value(), operation, right.value()) else panic("a step isn't allowed")
    left = :step(operation, Frozen.of(left), Frozen.of(right), value)
  }
}

fn parse_operand(edit words: List<Text>, is_scaling: Bool) -> Expression {
  if not is_scaling { return parse_run(edit words, is_scaling: true) }
  word = words.pop() else panic("an operand is missing")
  if word != "(" { return :tag(word.to_int() else panic("expected a number")) }
  inside = parse_run(edit words, is_scaling: false)
  if words.pop() != ")" { panic("a bracket isn't closed") }
  inside
}

pub fn calculate(left: Int, operation: Operation, right: Int) -> Int? {
  value = match operation {
    :add => left + right
    :subtract => left - right
    :multiply => left * right
    :divide => left / right
  }

  if value < 1 or (operation == :divide and value * right != left) { none } else { value }
}
