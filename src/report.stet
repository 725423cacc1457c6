// What the commands print. Keys and file names write tags and counts in the same way.
import unicode
import ./grade { grade_of }
import ./puzzle { Puzzle }

pub fn tag_list(tags: [Int], separator: Str = " ") -> Text {
  tags.map(tag => "{tag}").join(separator)
}

pub fn way_count(puzzle: Puzzle) -> Text { puzzle.solutions.size.with_noun("way", "ways") }

pub fn solutions(puzzle: Puzzle) -> Text {
  heading =
    "{puzzle.price} from {tag_list(puzzle.tags)}: {way_count(puzzle)}, grade {puzzle.grade()}"
  lines = puzzle.solutions.map(way => "  grade {grade_of(way)}  {way.text()}\n")
  "{heading}\n{lines.join("")}"
}

pub fn targets(puzzles: [Puzzle]) -> Text {
  var rows: List<List<Text>> = [["price", "grade", "ways", "easiest"]]
  for each in puzzles {
    rows.push(["{each.price}", "{each.grade()}", "{each.solutions.size}", each.solutions[0].text()])
  }

  unicode.format_table(rows, [:right, :right, :right])
}

// Each card comes with the name of its file.
pub fn cards(saved: [(Puzzle, Text)], seed: Int) -> Text {
  var rows: List<List<Text>> = [["price", "grade", "ways", "tags", "file"]]
  for (each, name) in saved {
    rows.push([
      "{each.price}",
      "{each.grade()}",
      "{each.solutions.size}",
      tag_list(each.tags),
      name,
    ])
  }

  "{unicode.format_table(rows, [:right, :right, :right])}seed {seed}\n"
}
