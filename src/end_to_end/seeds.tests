// Teachers keep their seeds, so each has to go on giving the same pack.
import server/scenarios { CommandResult, read_file, run_command }
import ../main { saved_file_count, why_no_clue, with_tool }

// The command has to print the table, and save just a card and a key for each of its rows.
fn expect_pack(command: Str, folder: Str, table: Str, stderr: Str = "") {
  expect run_command(command) == CommandResult { stdout: table, stderr }
  names = table.words().filter_map(word => word.strip_suffix(".card.svg"))
  expect saved_file_count() == 2 * names.size
  for name in names {
    expect read_file("{folder}/{name}.card.svg") is not none
    expect read_file("{folder}/{name}.key.svg") is not none
  }
}

test "the seed that's printed repeats a deal, and another seed doesn't" with scenarios {
  with_tool(() => {
    first = run_command("cards -o week")
    lines = first.stdout.lines()
    expect lines.size == 7
    expect run_command("cards -o again --{lines[6]}") == first
    expect run_command("cards -o a --seed 1").stdout.lines()[..6]
      != run_command("cards -o b --seed 2").stdout.lines()[..6]
  })
}

test "the week in README.md comes out as shown" with scenarios {
  expected = """
    price  grade  ways  tags        file
       25      1     2  2 4 7 12    grade1-25-from-2-4-7-12.card.svg
       19      2     1  8 9 12 20   grade2-19-from-8-9-12-20.card.svg
       71      3     2  3 9 10 11   grade3-71-from-3-9-10-11.card.svg
       22      4     2  2 3 6 9     grade4-22-from-2-3-6-9.card.svg
       70      4     1  4 11 20 25  grade4-70-from-4-11-20-25.card.svg
    seed 7

    """
  with_tool(() => expect_pack("cards --seed 7 --out week", "week", expected))
}

test "a price can come twice by different ways, and a seed keeps such a pack" with scenarios {
  expected = """
    price  grade  ways  tags       file
       10      1     2  2 3 5 6    grade1-10-from-2-3-5-6-ops-as-upto-12.card.svg
       11      1     2  2 3 6 7    grade1-11-from-2-3-6-7-ops-as-upto-12.card.svg
       12      1     1  2 3 4 5    grade1-12-from-2-3-4-5-ops-as-upto-12.card.svg
       10      2     2  6 7 11 12  grade2-10-from-6-7-11-12-ops-as-upto-12.card.svg
       10      2     2  2 5 6 9    grade2-10-from-2-5-6-9-ops-as-upto-12.card.svg
    seed 1

    """
  with_tool(() => {
    expect run_command("cards --ops add,subtract --up-to 12 --seed 1 -o week")
      == CommandResult { stdout: expected }
  })
}

test "a seed keeps its pack though one of its hands could have given a repeat" with scenarios {
  expected = """
    price  grade  ways  tags       file
       11      1     1  2 3 4 5    grade1-11-from-2-3-4-5-ops-as-upto-12.card.svg
       12      1     3  3 4 5 11   grade1-12-from-3-4-5-11-ops-as-upto-12.card.svg
       11      2     1  3 6 7 9    grade2-11-from-3-6-7-9-ops-as-upto-12.card.svg
       11      2     2  2 5 8 12   grade2-11-from-2-5-8-12-ops-as-upto-12.card.svg
       12      2     2  5 6 10 11  grade2-12-from-5-6-10-11-ops-as-upto-12.card.svg
    seed 240

    """
  with_tool(() => {
    expect run_command("cards --ops add,subtract --up-to 12 --seed 240 -o week")
      == CommandResult { stdout: expected }
  })
}

test "a seed keeps its pack for a class that counts to 10" with scenarios {
  expected = """
    price  grade  ways  tags      file
       10      1     2  2 3 5 6   grade1-10-from-2-3-5-6-ops-as-upto-10.card.svg
        1      2     2  3 5 7 10  grade2-1-from-3-5-7-10-ops-as-upto-10.card.svg
        6      2     1  4 5 8 9   grade2-6-from-4-5-8-9-ops-as-upto-10.card.svg
        8      2     3  4 5 6 7   grade2-8-from-4-5-6-7-ops-as-upto-10.card.svg
       10      2     2  2 6 7 9   grade2-10-from-2-6-7-9-ops-as-upto-10.card.svg
    seed 1

    """
  with_tool(() => {
    expect_pack("cards --ops add,subtract --up-to 10 --seed 1 -o week", "week", expected)
  })
}

test "a seed keeps its pack from given tags" with scenarios {
  expected = """
    price  grade  ways  tags       file
       39      1     2  2 7 12 25  grade1-39-from-2-7-12-25.card.svg
       22      2     2  2 7 12 25  grade2-22-from-2-7-12-25.card.svg
      150      4     1  2 7 12 25  grade4-150-from-2-7-12-25.card.svg
    seed 11

    """
  with_tool(() => {
    expect_pack("cards 2 7 12 25 --count 3 --seed 11 --out week", "week", expected)
  })
}

test "a seed keeps its pack of hard cards with five tags" with scenarios {
  expected = """
    price  grade  ways  tags          file
      101      4     1  2 6 10 15 20  grade4-101-from-2-6-10-15-20.card.svg
      195      4     1  4 6 9 10 12   grade4-195-from-4-6-9-10-12.card.svg
    seed 3

    """
  with_tool(() => {
    expect_pack("cards --deal 5 --grade 4 --max-ways 1 -n 2 --seed 3 -o hard", "hard", expected)
  })
}

test "a seed keeps its pack of one-step cards, which get no clue" with scenarios {
  expected = """
    price  grade  ways  tags  file
       17      1     1  8 9   grade1-17-from-8-9.card.svg
       18      2     1  2 20  grade2-18-from-2-20.card.svg
      100      3     1  4 25  grade3-100-from-4-25.card.svg
       10      4     1  2 20  grade4-10-from-2-20.card.svg
    seed 3

    """
  with_tool(() => {
    expect_pack(
      "cards --deal 2 -n 4 --seed 3 -o week --clue",
      "week",
      expected,
      stderr: why_no_clue,
    )
  })
}
