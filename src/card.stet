// Draws the card that pupils see: a market stall, with the price on a sign and the tags on a line.
import markup
import ./clue
import ./drawing { center, grade_color, half_sheet_height, label, line_height, page_width, twine }
import ./expression { Expression }
import ./grade { Grade }
import ./limits { Limits }
import ./puzzle { Puzzle }
import ./wording

// A plain card has no clue, and no limit on its numbers.
const plain_title_y = 112
const plain_sign_top = 150
const plain_sign_height = 140

// How far the title and the stall rise for each line of limits.
const title_rise = 8
const stall_rise = 15

const clue_height = 28
const sign_to_tags = 10
const stars_to_limits = 35
const limits_to_small_print = 1
const small_print_y = 556
const small_line_height = 21

// From the middle of the stars down to the baseline of the words beside them.
const stars_to_baseline = 7

// How far down the card each part that can move goes.
data Layout {
  title_y: Int,
  sign_top: Int,
  sign_height: Int,
  tags_top: Int,
  clue_y: Int,
  stars_y: Int,
  limits_y: Int,
}

// A card has a fixed height, so what's added below the tags takes its room from the stall. That
// rises for each line of limits, and its sign shrinks for a clue.
fn Layout.new(limit_lines: Int, has_clue: Bool) -> Layout {
  // The stall is laid out from the top down.
  title_y = plain_title_y - title_rise * limit_lines
  sign_top = plain_sign_top - stall_rise * limit_lines
  sign_height = if has_clue { plain_sign_height - clue_height } else { plain_sign_height }
  tags_top = sign_top + sign_height + sign_to_tags

  // The words below it are laid out from the bottom up.
  limits_y = small_print_y - limits_to_small_print - line_height * limit_lines
  stars_y = limits_y - stars_to_limits
  clue_y = stars_y - clue_height

  Layout { title_y, sign_top, sign_height, tags_top, clue_y, stars_y, limits_y }
}

pub fn draw(puzzle: Puzzle, wants_clue: Bool = false) -> Text {
  claim before draw_question(_, _, _, _, _, drawn) { drawn == clue.on_card(puzzle, wants_clue) }

  draw_question(
    puzzle.tags,
    puzzle.limits,
    puzzle.price,
    puzzle.grade(),
    puzzle.solutions.size,
    clue.on_card(puzzle, wants_clue),
  )
}

// This isn't given the solutions, only the clue's step, so it can't show one.
fn draw_question(
  tags: [Int],
  limits: Limits,
  price: Int,
  grade: Grade,
  way_count: Int,
  clue_step: Expression?,
) -> Text {
  color = grade_color(grade)
  number_limits = wording.number_limits(limits)
  layout = Layout(number_limits.size, has_clue: clue_step is not none)
  drawing.page("Make {price}", half_sheet_height, """
    {awning(color)}
    {label("Make the asking price", center, layout.title_y, size: 32, room: 600)}
    {price_sign(price, color, layout.sign_top, layout.sign_height)}
    {hanging_tags(tags, layout.tags_top)}
    {clue_line(clue_step, layout.clue_y)}{drawing.stars(grade, 105, layout.stars_y)}
    {hint(grade, limits, layout.stars_y + stars_to_baseline)}
    {challenge(way_count, layout.stars_y + stars_to_baseline)}
    {drawing.lines(number_limits, layout.limits_y)}{small_print(limits)}
    """)
}

fn challenge(way_count: Int, y: Int) -> Html {
  """
    <text x="795" y="{y}" font-size="19" font-weight="bold" text-anchor="end">{challenge_words(way_count)}</text>
    """
}

table challenge_words(way_count: Int) -> Text {
  1    => "There is just one way."
  2    => "Can you find both ways?"
  else => "Can you find all {way_count} ways?"
}

fn small_print(limits: Limits) -> Html {
  """
    <text x="{center}" y="{small_print_y}" font-size="16" fill="#666">{wording.card_rules(limits)}</text>
    <text x="{center}" y="{small_print_y + small_line_height}" font-size="16" fill="#666">Rearranging a sum or a product doesn't make a new way.</text>
    """
}

fn hint(grade: Grade, limits: Limits, y: Int) -> Html {
  enough = limits.ops.listed.filter(operation => Int(operation) < grade)
  if enough.is_empty() { return "" }
  """
    <text x="174" y="{y}" font-size="19" text-anchor="start">It can be done with {wording.signs(enough)}</text>
    """
}

fn clue_line(clue_step: Expression?, y: Int) -> Html {
  step = clue_step else return ""
  """
    <text x="{center}" y="{y}" font-size="24" font-weight="bold">{clue.sentence(step)}</text>

    """
}

fn awning(color: Str) -> Html {
  stripe = page_width / 15
  var stripes = List<Html>()
  for at in 0..15 {
    fill = if at % 2 == 0 { color } else { "white" }
    stripes.push("""
      <path d="M{at * stripe} 1v44a{stripe / 2} 22 0 0 0 {stripe} 0v-44z" fill="{fill}" stroke="{color}" stroke-width="2"/>

      """)
  }

  Html.join(stripes)
}

fn price_sign(price: Int, color: Str, top: Int, height: Int) -> Html {
  size = height - 40
  width = (drawing.text_width("{price}", size) + 100).clamp(260, 740)
  left = center - width / 2
  """
    <rect x="{left}" y="{top}" width="{width}" height="{height}" rx="22" fill="{color}"/>
    <rect x="{left + 9}" y="{top + 9}" width="{width - 18}" height="{height - 18}" rx="14" fill="white"/>
    {label("{price}", center, top + height / 2, size, room: width - 60)}
    """
}

fn hanging_tags(tags: [Int], top: Int) -> Html {
  var drawn: List<Html> = [
    """
      <path d="M1 {top}Q{center} {top + 50} {page_width - 1} {top}" fill="none" stroke="{twine}" stroke-width="3"/>

      """,
  ]
  for at, tag in tags {
    x = center + (2 * at + 1 - tags.size) * 74

    // The line sags in a parabola, by 25 units at its middle.
    knot = top + 25 - 25 * (x - center).pow(2) / center.pow(2)
    tilt = if at % 2 == 0 { 3 } else { -3 }
    drawn.push("""
      <g transform="translate({x} {knot}) rotate({tilt})">
      {drawing.tag_outline(0, 20, width: 116, height: 130)}<path d="M0 0v40" stroke="{twine}" stroke-width="2.5"/>
      <circle r="4.5" fill="{twine}"/>
      {label("{tag}", 0, 98, size: 60, room: 102)}</g>

      """)
  }

  Html.join(drawn)
}
