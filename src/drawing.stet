// The pieces that cards and keys share. A page is as wide as a sheet of A4, at four units to the
// millimeter.
import markup
import ./grade { Grade, all_grades }

pub const page_width = 840
pub const center = page_width / 2
pub const half_sheet_height = 594
pub const line_height = 22

pub const ink = "#2b2a33"
pub const manila = "#fbe7b8"
pub const twine = "#9a7b4f"

pub table grade_color(grade: Grade) -> Str {
  1 => "#2e8555"
  2 => "#2470b3"
  3 => "#c8501e"
  4 => "#83409c"
}

pub fn page(title: Str, height: Int, body: Html) -> Text {
  svg: Html = """
    <svg xmlns="http://www.w3.org/2000/svg" width="{page_width / 4}mm" height="{F64(height) / 4.0}mm" viewBox="0 0 {page_width} {height}" font-family="Helvetica, Arial, sans-serif" text-anchor="middle" fill="{ink}">
    <title>{title}</title>
    <rect width="{page_width}" height="{height}" fill="white"/>
    {body}
    <rect x="1" y="1" width="{page_width - 2}" height="{height - 2}" fill="none" stroke="#bbb"/>
    </svg>

    """
  svg.xml()
}

// An upper estimate, since the viewer chooses the font.
pub fn text_width(text: Str, size: Int) -> Int { (text.char_count() * size * 62).ceil_div(100) }

// Bold text, centered on a point. It's made smaller if it would be wider than `room`.
pub fn label(text: Str, x: Int, y: Int, size: Int, room: Int, color: Str = ink) -> Html {
  fitted = min(size, size * room / max(text_width(text, size), 1))
  """
    <text x="{x}" y="{y + fitted * 36 / 100}" font-size="{fitted}" font-weight="bold" fill="{color}">{text}</text>

    """
}

// Sentences down the middle of the page, one to a line. The first stands on `y`.
pub fn lines(sentences: [Text], y: Int) -> Html {
  var drawn = List<Html>()
  for at, sentence in sentences {
    drawn.push("""
      <text x="{center}" y="{y + at * line_height}" font-size="17" font-weight="bold">{sentence}</text>

      """)
  }

  Html.join(drawn)
}

// The outline of a luggage tag, hanging from the middle of its top edge.
pub fn tag_outline(x: Int, top: Int, width: Int, height: Int) -> Html {
  corner = min(width, height) / 4
  neck = width - 2 * corner
  """
    <path d="M{x - neck / 2} {top}h{neck}l{corner} {corner}v{height - corner}h{-width}v{corner - height}z" fill="{manila}" stroke="{twine}" stroke-width="2" stroke-linejoin="round"/>
    <circle cx="{x}" cy="{top + corner * 3 / 4}" r="{corner / 4}" fill="white" stroke="{twine}" stroke-width="1.5"/>

    """
}

// A row of four stars, centered on a point, with one filled in for each grade reached.
pub fn stars(grade: Grade, x: Int, y: Int) -> Html {
  color = grade_color(grade)
  var drawn = List<Html>()
  for at, level in all_grades {
    fill = if level <= grade { color } else { "white" }
    drawn.push("""
      <path transform="translate({x - 45 + 30 * at} {y})" d="M0-13 3.5-4.8 12.4-4 5.7 1.9 7.6 10.5 0 6-7.6 10.5-5.7 1.9-12.4-4-3.5-4.8z" fill="{fill}" stroke="{color}" stroke-width="1.5" stroke-linejoin="round"/>

      """)
  }

  Html.join(drawn)
}
