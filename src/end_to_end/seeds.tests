// Teachers keep their seeds, so each has to go on giving the same pack.
import server/scenarios { CommandResult, run_command }
import ../main { with_tool }

test "the seed that's printed repeats a deal, and another seed doesn't" with scenarios {
  with_tool(() => {
    first = run_command("cards -o week")
    lines = first.stdout.lines()
    expect lines.size == 7
    expect run_command("cards -o again --{lines[6]}") == first
    expect run_command("cards -o a --seed 1").stdout.lines()[..6]
      != run_command("cards -o b --seed 2").stdout.lines()[..6]
  })
}

test "a price can come twice by different ways, and a seed keeps such a pack" with scenarios {
  expected = """
    price  grade  ways  tags       file
       10      1     2  2 3 5 6    grade1-10-from-2-3-5-6-ops-as-upto-12.card.svg
       11      1     2  2 3 6 7    grade1-11-from-2-3-6-7-ops-as-upto-12.card.svg
       12      1     1  2 3 4 5    grade1-12-from-2-3-4-5-ops-as-upto-12.card.svg
       10      2     2  6 7 11 12  grade2-10-from-6-7-11-12-ops-as-upto-12.card.svg
       10      2     2  2 5 6 9    grade2-10-from-2-5-6-9-ops-as-upto-12.card.svg
    seed 1

    """
  with_tool(() => {
    expect run_command("cards --ops add,subtract --up-to 12 --seed 1 -o week")
      == CommandResult { stdout: expected }
  })
}

test "a seed keeps its pack though one of its hands could have given a repeat" with scenarios {
  expected = """
    price  grade  ways  tags       file
       11      1     1  2 3 4 5    grade1-11-from-2-3-4-5-ops-as-upto-12.card.svg
       12      1     3  3 4 5 11   grade1-12-from-3-4-5-11-ops-as-upto-12.card.svg
       11      2     1  3 6 7 9    grade2-11-from-3-6-7-9-ops-as-upto-12.card.svg
       11      2     2  2 5 8 12   grade2-11-from-2-5-8-12-ops-as-upto-12.card.svg
       12      2     2  5 6 10 11  grade2-12-from-5-6-10-11-ops-as-upto-12.card.svg
    seed 240

    """
  with_tool(() => {
    expect run_command("cards --ops add,subtract --up-to 12 --seed 240 -o week")
      == CommandResult { stdout: expected }
  })
}
