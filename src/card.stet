// Draws the card that pupils see: a market stall, with the price on a sign and the tags on a line.
import markup
import ./clue
import ./drawing { center, grade_color, half_sheet_height, label, line_height, page_width, twine }
import ./expression { Expression }
import ./grade { Grade }
import ./limits { Limits }
import ./puzzle { Puzzle }
import ./wording

const clue_height = 28

pub fn draw(puzzle: Puzzle, wants_clue: Bool = false) -> Text {
  claim before draw_question(_, _, _, _, _, drawn) { drawn == clue.on_card(puzzle, wants_clue) }

  start = clue.on_card(puzzle, wants_clue)
  draw_question(
    puzzle.tags,
    puzzle.limits,
    puzzle.price,
    puzzle.grade(),
    puzzle.solutions.size,
    start,
  )
}

// This isn't given the solutions, only the clue's step, so it can't show one.
fn draw_question(
  tags: [Int],
  limits: Limits,
  price: Int,
  grade: Grade,
  way_count: Int,
  start: Expression?,
) -> Text {
  color = grade_color(grade)

  // Each limit has a line above the small print, and the stall closes up to make room for it.
  sentences = wording.number_limits(limits)
  title_y = 112 - 8 * sentences.size
  stall_lift = 15 * sentences.size
  stars_y = 520 - line_height * sentences.size

  // A clue goes below the tags, and the sign gives up the room for it.
  clue_room = if start is none { 0 } else { clue_height }
  drawing.page("Make {price}", half_sheet_height, """
    {awning(color)}
    {label("Make the asking price", center, title_y, size: 32, room: 600)}
    {price_sign(price, color, top: 150 - stall_lift, height: 140 - clue_room)}
    {hanging_tags(tags, top: 300 - stall_lift - clue_room)}
    {clue_line(start, stars_y - clue_height)}{drawing.stars(grade, 105, stars_y)}
    {hint(grade, limits, stars_y + 7)}
    <text x="795" y="{stars_y + 7}" font-size="19" font-weight="bold" text-anchor="end">{challenge(way_count)}</text>
    {drawing.lines(sentences, stars_y + 35)}<text x="{center}" y="556" font-size="16" fill="#666">{wording.card_rules(limits)}</text>
    <text x="{center}" y="577" font-size="16" fill="#666">Rearranging a sum or a product doesn't make a new way.</text>
    """)
}

table challenge(way_count: Int) -> Text {
  1    => "There is just one way."
  2    => "Can you find both ways?"
  else => "Can you find all {way_count} ways?"
}

fn hint(grade: Grade, limits: Limits, y: Int) -> Html {
  enough = limits.ops.listed.filter(operation => Int(operation) < grade)
  if enough.is_empty() { return "" }
  """
    <text x="174" y="{y}" font-size="19" text-anchor="start">It can be done with {wording.signs(enough)}</text>
    """
}

fn clue_line(start: Expression?, y: Int) -> Html {
  step = start else return ""
  """
    <text x="{center}" y="{y}" font-size="24" font-weight="bold">{clue.sentence(step)}</text>

    """
}

fn awning(color: Str) -> Html {
  stripe = page_width / 15
  var stripes = List<Html>()
  for at in 0..15 {
    fill = if at % 2 == 0 { color } else { "white" }
    stripes.push("""
      <path d="M{at * stripe} 1v44a{stripe / 2} 22 0 0 0 {stripe} 0v-44z" fill="{fill}" stroke="{color}" stroke-width="2"/>

      """)
  }

  Html.join(stripes)
}

fn price_sign(price: Int, color: Str, top: Int, height: Int) -> Html {
  size = height - 40
  width = (drawing.text_width("{price}", size) + 100).clamp(260, 740)
  left = center - width / 2
  """
    <rect x="{left}" y="{top}" width="{width}" height="{height}" rx="22" fill="{color}"/>
    <rect x="{left + 9}" y="{top + 9}" width="{width - 18}" height="{height - 18}" rx="14" fill="white"/>
    {label("{price}", center, top + height / 2, size, room: width - 60)}
    """
}

fn hanging_tags(tags: [Int], top: Int) -> Html {
  var drawn: List<Html> = [
    """
      <path d="M1 {top}Q{center} {top + 50} {page_width - 1} {top}" fill="none" stroke="{twine}" stroke-width="3"/>

      """,
  ]
  for at, tag in tags {
    x = center + (2 * at + 1 - tags.size) * 74

    // The line sags in a parabola, by 25 units at its middle.
    knot = top + 25 - 25 * (x - center).pow(2) / center.pow(2)
    tilt = if at % 2 == 0 { 3 } else { -3 }
    drawn.push("""
      <g transform="translate({x} {knot}) rotate({tilt})">
      {drawing.tag_outline(0, 20, width: 116, height: 130)}<path d="M0 0v40" stroke="{twine}" stroke-width="2.5"/>
      <circle r="4.5" fill="{twine}"/>
      {label("{tag}", 0, 98, size: 60, room: 102)}</g>

      """)
  }

  Html.join(drawn)
}
