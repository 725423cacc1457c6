// Saves cards and their keys.
import io
import ./card
import ./key
import ./limits { Limits }
import ./puzzle { Puzzle }
import ./report

// The name says which puzzle it is, so a folder can collect many runs without a card being
// replaced by a different one, or ending up beside another's key.
fn base_name(puzzle: Puzzle) -> Text {
  "grade{puzzle.grade()}-{puzzle.price}-from-{report.tag_list(puzzle.tags, "-")}{limits_suffix(puzzle.limits)}"
}

fn limits_suffix(limits: Limits) -> Text {
  var suffix = ""
  if limits.ops.is_limit() {
    suffix.add("-ops-{limits.ops.listed.map(operation => operation.name[..1]).join("")}")
  }

  if limits.up_to is some(highest) { suffix.add("-upto-{highest}") }
  if limits.tables is some(tables) { suffix.add("-tables-{tables.joined("-")}") }
  suffix
}

fn file_in(folder: Path, name: Str) -> Path { "{folder}/{name}" }

// Returns the name of the card's file.
pub fn save(folder: Path, puzzle: Puzzle) -> Text {
  claim if succeeds { save_card(folder, puzzle) returned _ }
  claim before save_key(_, saved) { saved == puzzle }
  claim before save_card(_, saved) { saved == puzzle }

  io.make_folders(folder)
  save_key(folder, puzzle)
  save_card(folder, puzzle)
}

fn save_key(folder: Path, puzzle: Puzzle) {
  claim if succeeds { io.save returned _ }
  claim before io.save(path, contents) {
    path == file_in(folder, "{base_name(puzzle)}.key.svg") and contents == key.draw(puzzle).bytes
  }

  name = "{base_name(puzzle)}.key.svg"
  io.save(file_in(folder, name), key.draw(puzzle))
}

fn save_card(folder: Path, puzzle: Puzzle) -> Text {
  claim if succeeds { io.save returned _ }
  claim before io.save(path, contents) {
    path == file_in(folder, "{base_name(puzzle)}.card.svg") and contents == card.draw(puzzle).bytes
  }

  name = "{base_name(puzzle)}.card.svg"
  io.save(file_in(folder, name), card.draw(puzzle))
  name
}
