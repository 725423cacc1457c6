// What `solve` prints and saves.
import server/scenarios { CommandResult, read_file, run_command }
import ../card
import ../helpers { solved }
import ../key
import ../main { refusal, with_tool }

test "solve prints each way once, whatever the order of the tags" with scenarios {
  expected = """
    12 from 2 4 6: 4 ways, grade 1
      grade 1  2 + 4 + 6
      grade 3  2 × 6
      grade 3  (4 − 2) × 6
      grade 4  4 ÷ 2 × 6

    """
  with_tool(() => {
    expect run_command("solve 2 4 6 --price 12") == CommandResult { stdout: expected }
    expect run_command("solve 6 2 4 -p 12") == CommandResult { stdout: expected }
  })
}

test "swapping equal tags isn't a new way" with scenarios {
  expected = """
    12 from 4 4 4: 2 ways, grade 1
      grade 1  4 + 4 + 4
      grade 3  4 × 4 − 4

    """
  with_tool(() => {
    expect run_command("solve 4 4 4 --price 12") == CommandResult { stdout: expected }
  })
}

test "solve says when there's no answer" with scenarios {
  with_tool(() => {
    expect run_command("solve 2 4 -p 7") == refusal(1, "7 can't be made from 2 4")
    expect run_command("solve 9999999999 9999999999 -p 1")
      == refusal(2, "the tags are too large: a step passes 9223372036854775807")
  })
}

test "solve saves a card and its key" with scenarios {
  with_tool(() => {
    expect run_command("solve 7 3 2 -p 8 --out week/one") == run_command("solve 7 3 2 -p 8")
    expect read_file("week/one/grade2-8-from-2-3-7.card.svg") == card.draw(solved([2, 3, 7], 8))
    expect read_file("week/one/grade2-8-from-2-3-7.key.svg") == key.draw(solved([2, 3, 7], 8))
  })
}
