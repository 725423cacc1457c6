// Draws the card that pupils see: a market stall, with the price on a sign and the tags on a line.
import markup
import ./drawing { center, grade_color, half_sheet_height, label, page_width, twine }
import ./expression { Operation }
import ./grade { Grade }
import ./puzzle { Puzzle }

const rules =
  "Use + − × ÷, and each tag at most once. Every step must make a whole number above zero."

pub fn draw(puzzle: Puzzle) -> Text {
  draw_question(puzzle.tags, puzzle.price, puzzle.grade(), puzzle.solutions.size)
}

// This isn't given the solutions, so it can't show one.
fn draw_question(tags: [Int], price: Int, grade: Grade, way_count: Int) -> Text {
  color = grade_color(grade)
  drawing.page("Make {price}", half_sheet_height, """
    {awning(color)}
    {label("Make the asking price", center, 112, size: 32, room: 600)}
    {price_sign(price, color)}
    {hanging_tags(tags)}
    {drawing.stars(grade, 105, 520)}
    <text x="174" y="527" font-size="19" text-anchor="start">{hint(grade)}</text>
    <text x="795" y="527" font-size="19" font-weight="bold" text-anchor="end">{challenge(way_count)}</text>
    <text x="{center}" y="556" font-size="16" fill="#666">{rules}</text>
    <text x="{center}" y="577" font-size="16" fill="#666">Rearranging a sum or a product doesn't make a new way.</text>
    """)
}

table challenge(way_count: Int) -> Text {
  1    => "There is just one way."
  2    => "Can you find both ways?"
  else => "Can you find all {way_count} ways?"
}

fn hint(grade: Grade) -> Text {
  signs = Operation.all.first_items(grade).map(operation => operation.sign)
  "It can be done with {signs.join(" ")}"
}

fn awning(color: Str) -> Html {
  stripe = page_width / 15
  var stripes = List<Html>()
  for at in 0..15 {
    fill = if at % 2 == 0 { color } else { "white" }
    stripes.push("""
      <path d="M{at * stripe} 1v44a{stripe / 2} 22 0 0 0 {stripe} 0v-44z" fill="{fill}" stroke="{color}" stroke-width="2"/>

      """)
  }

  Html.join(stripes)
}

fn price_sign(price: Int, color: Str) -> Html {
  width = (drawing.text_width("{price}", 100) + 100).clamp(260, 740)
  left = center - width / 2
  """
    <rect x="{left}" y="150" width="{width}" height="140" rx="22" fill="{color}"/>
    <rect x="{left + 9}" y="159" width="{width - 18}" height="122" rx="14" fill="white"/>
    {label("{price}", center, 220, size: 100, room: width - 60)}
    """
}

fn hanging_tags(tags: [Int]) -> Html {
  var drawn: List<Html> = [
    """
      <path d="M1 300Q{center} 350 {page_width - 1} 300" fill="none" stroke="{twine}" stroke-width="3"/>

      """,
  ]
  for at, tag in tags {
    x = center + (2 * at + 1 - tags.size) * 74

    // The line sags in a parabola, by 25 units at its middle.
    knot = 325 - 25 * (x - center).pow(2) / center.pow(2)
    tilt = if at % 2 == 0 { 3 } else { -3 }
    drawn.push("""
      <g transform="translate({x} {knot}) rotate({tilt})">
      {drawing.tag_outline(0, 20, width: 116, height: 130)}<path d="M0 0v40" stroke="{twine}" stroke-width="2.5"/>
      <circle r="4.5" fill="{twine}"/>
      {label("{tag}", 0, 98, size: 60, room: 102)}</g>

      """)
  }

  Html.join(drawn)
}
