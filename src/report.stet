// What the commands print.
import ./grade { grade_of }
import ./puzzle { Puzzle }

pub fn tag_list(tags: [Int], separator: Str = " ") -> Text {
  tags.map(tag => "{tag}").join(separator)
}

pub fn way_count(puzzle: Puzzle) -> Text { puzzle.solutions.size.with_noun("way", "ways") }

pub fn solutions(puzzle: Puzzle) -> Text {
  heading =
    "{puzzle.price} from {tag_list(puzzle.tags)}: {way_count(puzzle)}, grade {puzzle.grade()}"
  lines = puzzle.solutions.map(way => "  grade {grade_of(way)}  {way.text()}\n")
  "{heading}\n{lines.join("")}"
}
