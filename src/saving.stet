// Saves cards and their keys.
import io
import ./card
import ./clue
import ./key
import ./limits { Limits }
import ./puzzle { Puzzle }
import ./report

// The name says which puzzle it is, so a folder can collect many runs without a card being
// replaced by a different one, or ending up beside another's key. It says whether the card has a
// clue too, so both versions fit in one folder.
fn base_name(puzzle: Puzzle, wants_clue: Bool) -> Text {
  ending = if clue.on_card(puzzle, wants_clue) is none { "" } else { "-clue" }
  "grade{puzzle.grade()}-{puzzle.price}-from-{report.tag_list(puzzle.tags, "-")}{limits_suffix(puzzle.limits)}{ending}"
}

fn limits_suffix(limits: Limits) -> Text {
  var suffix = ""
  if limits.ops.is_limit() {
    suffix.add("-ops-{limits.ops.listed.map(operation => operation.name[..1]).join("")}")
  }

  if limits.up_to is some(highest) { suffix.add("-upto-{highest}") }
  if limits.tables is some(tables) { suffix.add("-tables-{tables.joined("-")}") }
  suffix
}

fn file_in(folder: Path, name: Str) -> Path { "{folder}/{name}" }

// Returns each puzzle with the name of its card's file.
pub fn save_pack(folder: Path, pack: [Puzzle], wants_clue: Bool) -> List<(Puzzle, Text)> {
  pack.map(puzzle => (puzzle, save(folder, puzzle, wants_clue)))
}

// Returns the name of the card's file.
pub fn save(folder: Path, puzzle: Puzzle, wants_clue: Bool) -> Text {
  claim if succeeds { save_card(folder, puzzle, wants_clue) returned _ }
  claim before save_key(_, saved, wanted) { saved == puzzle and wanted == wants_clue }
  claim before save_card(_, saved, wanted) { saved == puzzle and wanted == wants_clue }

  io.make_folders(folder)
  save_key(folder, puzzle, wants_clue)
  save_card(folder, puzzle, wants_clue)
}

fn save_key(folder: Path, puzzle: Puzzle, wants_clue: Bool) {
  claim if succeeds { io.save returned _ }
  claim before io.save(path, contents) {
    path == file_in(folder, "{base_name(puzzle, wants_clue)}.key.svg")
      and contents == key.draw(puzzle).bytes
  }

  name = "{base_name(puzzle, wants_clue)}.key.svg"
  io.save(file_in(folder, name), key.draw(puzzle))
}

fn save_card(folder: Path, puzzle: Puzzle, wants_clue: Bool) -> Text {
  claim if succeeds { io.save returned _ }
  claim before io.save(path, contents) {
    path == file_in(folder, "{base_name(puzzle, wants_clue)}.card.svg")
      and contents == card.draw(puzzle, wants_clue).bytes
  }

  name = "{base_name(puzzle, wants_clue)}.card.svg"
  io.save(file_in(folder, name), card.draw(puzzle, wants_clue))
  name
}
