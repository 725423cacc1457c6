// Draws an expression as a calculation tree. The tags are in a row at the top. Each step joins two
// numbers at its sign, and has its result in a box below.
import markup
import ./drawing { ink, label, text_width }
import ./expression { Expression }

const number_size = 18
const tag_height = 42
const level_height = 66
const box_height = 26
const gap = 8

// A drawing whose top left corner is at the origin. The price comes out at `root_x`.
pub data Tree { svg: Html, width: Int, height: Int, root_x: Int }

// Each tag has a column to itself, which is wide enough for any number in the tree. A step stays
// between the columns of its tags, so nothing overlaps and no lines cross.
pub fn draw(expression: Expression, color: Str) -> Tree {
  draw_part(expression, 0, widest_box(expression) + gap, color, is_root: true)
}

fn box_width(number: Int) -> Int { max(text_width("{number}", number_size) + 10, 40) }

fn widest_box(expression: Expression) -> Int {
  own = box_width(expression.value())
  :step(_, left, right, _) = expression else return own
  max(own, max(widest_box(left.value), widest_box(right.value)))
}

fn draw_part(part: Expression, start: Int, column: Int, color: Str, is_root: Bool = false) -> Tree {
  :step(operation, left, right, value) = part else return draw_tag(part.value(), start, column)
  first = draw_part(left.value, start, column, color)
  second = draw_part(right.value, start + first.width, column, color)

  x = (first.root_x + second.root_x) / 2
  height = max(first.height, second.height) + level_height
  sign_y = height - box_height - 20
  box_color = if is_root { color } else { "white" }
  number_color = if is_root { "white" } else { ink }
  width = box_width(value)
  svg: Html = """
    {first.svg}{second.svg}
    <path d="M{first.root_x} {first.height}V{sign_y}H{second.root_x}V{second.height}M{x} {sign_y}V{height - box_height}" fill="none" stroke="{ink}" stroke-width="1.5" stroke-linejoin="round"/>
    <circle cx="{x}" cy="{sign_y}" r="13" fill="white" stroke="{ink}" stroke-width="1.5"/>
    {label(operation.sign, x, sign_y, size: 22, room: 26, color: color)}
    <rect x="{x - width / 2}" y="{height - box_height}" width="{width}" height="{box_height}" rx="6" fill="{box_color}" stroke="{color}" stroke-width="1.5"/>
    {label("{value}", x, height - box_height / 2, number_size, room: width, color: number_color)}
    """
  Tree { svg, width: first.width + second.width, height, root_x: x }
}

fn draw_tag(number: Int, start: Int, column: Int) -> Tree {
  x = start + column / 2
  width = box_width(number)
  svg: Html = """
    {drawing.tag_outline(x, 0, width, tag_height)}
    {label("{number}", x, 26, number_size, room: width)}
    """
  Tree { svg, width: column, height: tag_height, root_x: x }
}
