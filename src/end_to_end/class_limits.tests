// Each command under --ops, --up-to and --tables.
import server/scenarios { CommandResult, read_file, run_command }
import ../card
import ../helpers { every_limit, solved }
import ../key
import ../main { listing, refusal, with_tool }

test "solve counts only the ways within the limits" with scenarios {
  (arguments, expected) = each(
    (
      "4 5 7 12 --price 23 --ops add,subtract",
      "23 from 4 5 7 12: 1 way, grade 1\n  grade 1  4 + 7 + 12\n",
    ),
    ("2 5 7 --price 10 --ops multiply,add", "10 from 2 5 7: 1 way, grade 3\n  grade 3  2 × 5\n"),
    ("4 8 10 --price 5 --up-to 20", "5 from 4 8 10: 1 way, grade 4\n  grade 4  10 ÷ (8 ÷ 4)\n"),
    ("20 --price 20 --up-to 20", "20 from 20: 1 way, grade 1\n  grade 1  20\n"),
  )
  with_tool(() => {
    expect run_command("solve {arguments}") == CommandResult { stdout: expected }
  })
}

test "solve keeps to the tables, however they're listed" with scenarios {
  expected = """
    24 from 2 3 4 6: 9 ways, grade 3
      grade 3  2 × 4 × 3
      grade 3  (2 + 6) × 3
      grade 3  2 + 4 + 3 × 6
      grade 3  2 × 6 + 3 × 4
      grade 3  3 × (4 − 2 + 6)
      grade 3  2 × 4 × (6 − 3)
      grade 3  (2 × 6 − 4) × 3
      grade 3  (2 + 4) × 3 + 6
      grade 4  3 × (4 ÷ 2 + 6)

    """
  tables = each("2-3,10", "10,3,2", "3-3,10,2-3,10")
  with_tool(() => {
    expect run_command("solve 2 3 4 6 --price 24 --tables {tables}")
      == CommandResult { stdout: expected }
  })
}

test "solve says when there's no answer within the limits" with scenarios {
  with_tool(() => {
    expect run_command("solve 3 8 20 25 --price 70 --up-to 100")
      == refusal(1, "70 can't be made from 3 8 20 25 within these limits")
    for limit in ["--ops add", "--tables 2-12"] {
      expect run_command("solve 2 13 -p 26 {limit}")
        == refusal(1, "26 can't be made from 2 13 within these limits")
    }

    expect run_command("solve 2 4 -p 7 --ops divide,multiply,subtract,add,add")
      == refusal(1, "7 can't be made from 2 4")
  })
}

test "targets keeps the limits, and starts from 1 for a class that counts to 10" with scenarios {
  with_tool(() => {
    expect run_command("targets 2 4 9 --ops add,subtract --up-to 10")
      == listing(["    3      2     1  9 − 4 − 2"])
  })
}

test "cards saves puzzles that keep the limits, under names that have them" with scenarios {
  expected = """
    price  grade  ways  tags   file
       12      1     1  3 4 5  grade1-12-from-3-4-5-ops-am-upto-30-tables-2-5-10.card.svg
       19      3     1  3 4 5  grade3-19-from-3-4-5-ops-am-upto-30-tables-2-5-10.card.svg
       23      3     1  3 4 5  grade3-23-from-3-4-5-ops-am-upto-30-tables-2-5-10.card.svg
    seed 1

    """
  with_tool(() => {
    options = "--tables 10,2,5 --up-to 30 --ops multiply,add -n 3 --seed 1 -o week"
    expect run_command("cards 3 4 5 {options}") == CommandResult { stdout: expected }
    name = "week/grade3-19-from-3-4-5-ops-am-upto-30-tables-2-5-10"
    expect read_file("{name}.card.svg") == card.draw(solved([3, 4, 5], 19, every_limit))
    expect read_file("{name}.key.svg") == key.draw(solved([3, 4, 5], 19, every_limit))
  })
}
