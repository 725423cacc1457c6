// What --clue prints and saves.
import server/scenarios { CommandResult, read_file, run_command }
import ../card
import ../helpers { solved }
import ../key
import ../main { refusal, why_no_clue, with_tool }

test "solve --clue ends with the first step of the easiest way" with scenarios {
  (arguments, ways, step) = each(
    (
      "2 3 7 --price 8",
      "8 from 2 3 7: 2 ways, grade 2\n  grade 2  3 − 2 + 7\n  grade 3  2 × (7 − 3)",
      "3 − 2",
    ),
    ("2 3 7 --price 23 --out week", "23 from 2 3 7: 1 way, grade 3\n  grade 3  2 + 3 × 7", "3 × 7"),
    (
      "4 8 10 --price 5 --up-to 20",
      "5 from 4 8 10: 1 way, grade 4\n  grade 4  10 ÷ (8 ÷ 4)",
      "8 ÷ 4",
    ),
    (
      "2 6 7 9 15 --price 49 --ops add,multiply,divide --up-to 100 --tables 2,3,4,5,6,7,8,9,10,11,12",
      "49 from 2 6 7 9 15: 1 way, grade 4\n  grade 4  7 + 15 + 6 ÷ 2 × 9",
      "7 + 15",
    ),
    ("3 12 --price 15", "15 from 3 12: 1 way, grade 1\n  grade 1  3 + 12", "3 + 12"),
  )
  with_tool(() => {
    expect run_command("solve {arguments} --clue")
      == CommandResult { stdout: "{ways}\nStart with {step}.\n" }
  })
}

test "--clue needs a puzzle, has no value, and isn't for targets" with scenarios {
  with_tool(() => {
    expect run_command("solve 2 3 7 --price 100 --clue")
      == refusal(1, "100 can't be made from 2 3 7")
    for command in ["targets 2 3 7 --clue", "solve 2 3 7 -p 8 --clue=yes"] {
      refused = run_command(command)
      expect refused.exit_code == 2 and refused.stdout == "" and refused.stderr.contains("--clue")
    }
  })
}

test "both versions of a puzzle fit in one folder, and have the same key" with scenarios {
  asked = solved([2, 3, 7], 23)
  name = "week/grade3-23-from-2-3-7"
  with_tool(() => {
    for option in ["", "--clue"] {
      expect run_command("solve 2 3 7 -p 23 -o week {option}").exit_code == 0
    }

    expect read_file("{name}.card.svg") == card.draw(asked)
    expect read_file("{name}-clue.card.svg") == card.draw(asked, wants_clue: true)
    expect read_file("{name}.key.svg") == key.draw(asked)
    expect read_file("{name}-clue.key.svg") == key.draw(asked)
  })
}

test "cards --clue lists and saves cards with clues" with scenarios {
  limited = """
    price  grade  ways  tags   file
       12      1     1  3 4 5  grade1-12-from-3-4-5-ops-am-upto-30-tables-2-5-10-clue.card.svg
       19      3     1  3 4 5  grade3-19-from-3-4-5-ops-am-upto-30-tables-2-5-10-clue.card.svg
       23      3     1  3 4 5  grade3-23-from-3-4-5-ops-am-upto-30-tables-2-5-10-clue.card.svg
    seed 1

    """
  dealt = """
    price  grade  ways  tags        file
       25      1     2  2 4 7 12    grade1-25-from-2-4-7-12-clue.card.svg
       19      2     1  8 9 12 20   grade2-19-from-8-9-12-20-clue.card.svg
       71      3     2  3 9 10 11   grade3-71-from-3-9-10-11-clue.card.svg
       22      4     2  2 3 6 9     grade4-22-from-2-3-6-9-clue.card.svg
       70      4     1  4 11 20 25  grade4-70-from-4-11-20-25-clue.card.svg
    seed 7

    """
  with_tool(() => {
    options = "--ops add,multiply --up-to 30 --tables 2,5,10 -n 3 --seed 1 -o week --clue"
    expect run_command("cards 3 4 5 {options}") == CommandResult { stdout: limited }
    expect run_command("cards --seed 7 -o week --clue") == CommandResult { stdout: dealt }
    expect read_file("week/grade3-71-from-3-9-10-11-clue.card.svg")
      == card.draw(solved([3, 9, 10, 11], 71), wants_clue: true)
  })
}

test "asking for clues doesn't change the puzzles that a seed gives" with scenarios {
  options = each("", "--deal 2", "--deal 3 --ops add,subtract --up-to 20", "2 7 12 25")
  with_tool(() => {
    for seed in 1..=3 {
      command = "cards {options} --seed {seed} -o week"
      plain = run_command(command)
      expect plain.exit_code == 0
      expect run_command("{command} --clue").stdout.replace("-clue.", ".") == plain.stdout
    }
  })
}

test "a card that a clue would give away is saved plain, and the teacher is told" with scenarios {
  (command, last_line) =
    each(("solve 3 12 -p 15", "Start with 3 + 12.\n"), ("cards 3 12 -n 2 --seed 7", ""))
  with_tool(() => {
    plain = run_command("{command} -o plain").stdout
    expect run_command("{command} -o week --clue")
      == CommandResult { stdout: "{plain}{last_line}", stderr: why_no_clue }
    expect read_file("week/grade1-15-from-3-12.card.svg") == card.draw(solved([3, 12], 15))
    expect read_file("week/grade1-15-from-3-12-clue.card.svg") is none
  })
}

test "a price that's on a tag has no clue" with scenarios {
  expected = """
    5 from 2 3 5: 4 ways, grade 1
      grade 1  5
      grade 1  2 + 3
      grade 3  (3 − 2) × 5
      grade 4  5 ÷ (3 − 2)

    """
  with_tool(() => {
    expect run_command("solve 2 3 5 -p 5 -o week --clue") == CommandResult {
      stdout: expected,
      stderr: "asking-price: there's no clue, since the price is on a tag\n",
    }

    expect read_file("week/grade1-5-from-2-3-5.card.svg") == card.draw(solved([2, 3, 5], 5))
  })
}

test "solve says that there's no clue even if it saves no card" with scenarios {
  expected = """
    3 from 1 2 3: 6 ways, grade 1
      grade 1  3
      grade 1  1 + 2
      grade 3  1 × 3
      grade 3  (2 − 1) × 3
      grade 4  3 ÷ 1
      grade 4  3 ÷ (2 − 1)

    """
  with_tool(() => {
    expect run_command("solve 1 2 3 --price 3 --clue") == CommandResult {
      stdout: expected,
      stderr: "asking-price: there's no clue, since the price is on a tag\n",
    }
  })
}
