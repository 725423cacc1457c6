import ./helpers { every_limit, shown, solved }

test "a key shows each way as a tree, with its calculation below" {
  expect shown(draw(solved([2, 3, 7], 8))).join(" | ")
    == [
      "Key: 8 from 2, 3, 7 | Grade 2 · 2 ways, not counting rearrangements",
      "Way 1 | 3 | 2 | − | 1 | 7 | + | 8 | 3 − 2 + 7 = 8",
      "Way 2 | 2 | 7 | 3 | − | 4 | × | 8 | 2 × (7 − 3) = 8",
    ].join(" | ")
}

test "a key is the size of a card, and grows rather than leave a way out" {
  expect draw(solved([2, 3, 7, 8, 25], 113)).contains(`viewBox="0 0 840 594"`)
  expect draw(solved([7], 7)).contains(`viewBox="0 0 840 594"`)

  crowded = solved([1, 2, 3, 4, 6], 6)
  captions = shown(draw(crowded)).filter(words => words.ends_with(" = 6"))
  expect captions == crowded.solutions.map(way => "{way.text()} = 6")
}

// How far down each row of panels starts, at four units to the millimeter.
fn drawn_tops(svg: Str) -> List<Int> {
  svg.lines()
    .filter_map(line => (try line.strip_prefix(`<g transform="translate(24 `)).cut(')').0.to_int())
}

test "a row that would cross the end of a sheet starts the next one" {
  // The rows are 412 tall, and the first sheet ends at 1,188.
  expect drawn_tops(draw(solved([2, 3, 4, 6], 24))) == [110, 522, 1212, 1624, 2400]
}

test "a key that fits on one sheet has no gaps" {
  drawn = draw(solved([2, 3, 4, 7], 16))
  expect drawn_tops(drawn) == [110, 522] and drawn.contains(`viewBox="0 0 840 958"`)
}

test "the bottom margin doesn't start a sheet of its own" {
  // The last row ends at 1,178.
  drawn = draw(solved([1, 3, 5], 2))
  expect drawn_tops(drawn) == [110, 466, 822] and drawn.contains(`viewBox="0 0 840 1188"`)
}

test "the heading states the limits, and one row still takes half a sheet" {
  drawn = draw(solved([3, 4, 5], 19, every_limit))
  expect shown(drawn)[..6] == [
    "Key: 19 from 3, 4, 5",
    "Grade 3 · 1 way, not counting rearrangements",
    "Use + × only.",
    "No number may be above 30.",
    "Times tables: 2, 5, 10 (up to 12 times).",
    "Way 1",
  ]
  expect drawn_tops(drawn) == [176] and drawn.contains(`viewBox="0 0 840 594"`)
}
