// Saves cards and their keys.
import io
import ./card
import ./key
import ./puzzle { Puzzle }
import ./report

// The name says which puzzle it is, so a folder can collect many runs without a card being
// replaced by a different one, or ending up beside another's key.
fn base_name(puzzle: Puzzle) -> Text {
  "grade{puzzle.grade()}-{puzzle.price}-from-{report.tag_list(puzzle.tags, "-")}"
}

// Returns the name of the card's file.
pub fn save(folder: Path, puzzle: Puzzle) -> Text {
  claim if succeeds { save_card(folder, puzzle) returned _ }

  io.make_folders(folder)
  save_key(folder, puzzle)
  save_card(folder, puzzle)
}

fn save_key(folder: Path, puzzle: Puzzle) {
  claim if succeeds { io.save returned _ }

  name = "{base_name(puzzle)}.key.svg"
  io.save("{folder}/{name}", key.draw(puzzle))
}

fn save_card(folder: Path, puzzle: Puzzle) -> Text {
  claim if succeeds { io.save returned _ }

  name = "{base_name(puzzle)}.card.svg"
  io.save("{folder}/{name}", card.draw(puzzle))
  name
}
