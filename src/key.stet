// Draws the teacher's key: a tree for each solution, easiest first.
import markup
import ./drawing { center, grade_color, half_sheet_height, label, line_height, page_width }
import ./grade { grade_of }
import ./limits { Limits }
import ./puzzle { Puzzle }
import ./report
import ./tree
import ./wording

const sheet_height = 2 * half_sheet_height
const margin = 24
const plain_header_height = 110
const max_columns = 3
const max_zoom = 1.4

// The room in a panel around its tree.
const above_tree = 56
const below_tree = 56
const beside_tree = 12

// A key with one row of trees is the size of a card. It grows downward to hold more.
pub fn draw(puzzle: Puzzle) -> Text {
  color = grade_color(puzzle.grade())
  trees = puzzle.solutions.map(way => tree.draw(way, grade_color(grade_of(way))))
  widest = trees.map(each => each.width).max() else panic("a puzzle has a solution")
  tallest = trees.map(each => each.height).max() else panic("a puzzle has a solution")

  sentences = wording.key_limits(puzzle.limits)
  header_height = plain_header_height + line_height * sentences.size

  // All the trees have one scale. They shrink by up to a quarter before a column is given up.
  usable_width = page_width - 2 * margin
  narrowest_panel = widest * 3 / 4 + 2 * beside_tree
  columns = (usable_width / narrowest_panel).clamp(1, min(trees.size, max_columns))
  rows = trees.size.ceil_div(columns)
  panel_width = usable_width / columns
  one_row = half_sheet_height - header_height - margin
  zoom = min(
    max_zoom,
    min(
      F64(panel_width - 2 * beside_tree) / F64(widest),
      F64(one_row - above_tree - below_tree) / F64(tallest),
    ),
  )
  tree_room = (F64(tallest) * zoom).round().to_int() else panic("the zoom is finite")
  panel_height = max(above_tree + tree_room + below_tree, one_row / rows)
  tops = row_tops(rows, panel_height, header_height)

  var panels = List<Html>()
  for at, drawn in trees {
    left = margin + at % columns * panel_width
    top = tops[at / columns]
    panels.push("""
      <g transform="translate({left} {top})">
      {panel(puzzle, at, drawn, panel_width, panel_height, zoom)}
      </g>

      """)
  }

  // The bottom margin stops at the end of a sheet, or it would print a blank one.
  bottom = tops[rows - 1] + panel_height
  height = max(min(bottom + margin, bottom.round_up(sheet_height)), half_sheet_height)
  drawing.page("Key for {puzzle.price}", height, "{header(puzzle, sentences, color)}{panels}")
}

// Which sheet of A4 this far down is printed on, counting from 0.
spec fn sheet_at(y: Int) -> Int { y / (297 * 4) }

fn row_tops(rows: Size, row_height: Int, header_height: Size) -> List<Int> {
  require 1 <= row_height <= half_sheet_height

  // Every row has room of its own below the header, and is whole on one sheet.
  claim result.size == rows
  claim every at in 1..rows { result[at - 1] + row_height <= result[at] }
  claim every top in result {
    top >= header_height and sheet_at(top) == sheet_at(top + row_height - 1)
  }

  var tops = List<Int>(), top = header_height
  for _ in 0..rows {
    room = sheet_height - top % sheet_height
    if room < row_height { top += room + margin }
    tops.push(top)
    top += row_height
  }

  tops
}

fn header(puzzle: Puzzle, sentences: [Text], color: Str) -> Html {
  title = "Key: {puzzle.price} from {report.tag_list(puzzle.tags, ", ")}"
  summary = "Grade {puzzle.grade()} · {report.way_count(puzzle)}, not counting rearrangements"
  """
    <rect width="{page_width}" height="14" fill="{color}"/>
    {label(title, center, 50, size: 30, room: page_width - 2 * margin)}
    <text x="{center}" y="92" font-size="17" fill="#666">{summary}</text>
    {drawing.lines(sentences, 92 + line_height)}
    """
}

fn panel(puzzle: Puzzle, at: Int, drawn: tree.Tree, width: Int, height: Int, zoom: F64) -> Html {
  way = puzzle.solutions[at]
  left = (F64(width) - F64(drawn.width) * zoom) / 2.0
  top = (F64(height + above_tree - below_tree) - F64(drawn.height) * zoom) / 2.0
  """
    <rect x="4" y="4" width="{width - 8}" height="{height - 8}" rx="12" fill="none" stroke="#ccc" stroke-width="1.5"/>
    <text x="20" y="34" font-size="17" text-anchor="start" fill="#666">Way {at + 1}</text>
    {drawing.stars(grade_of(way), width - 78, 29)}
    <g class="tree" transform="translate({left.to_fixed(1)} {top.to_fixed(1)}) scale({zoom.to_fixed(3)})">
    {drawn.svg}
    </g>
    {label("{way.text()} = {puzzle.price}", width / 2, height - 30, size: 22, room: width - 2 * beside_tree)}
    """
}
