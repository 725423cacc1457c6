// Helpers for the tests in end_to_end/, which run the real main on a simulated machine.
import server/scenarios { CommandResult, read_file, run_command }
import ./card
import ./helpers { solved }
import ./key

pub fn with_tool(scene: fn()) { scenarios.run(main, autostart: false, scene) }

pub fn refusal(exit_code: u8, message: Str) -> CommandResult {
  CommandResult { exit_code, stderr: "asking-price: {message}\n" }
}

pub fn listing(rows: [Str]) -> CommandResult {
  CommandResult { stdout: "price  grade  ways  easiest\n{rows.join("\n")}\n" }
}

test "solve prints each way once, whatever the order of the tags" with scenarios {
  expected = """
    12 from 2 4 6: 4 ways, grade 1
      grade 1  2 + 4 + 6
      grade 3  2 × 6
      grade 3  (4 − 2) × 6
      grade 4  4 ÷ 2 × 6

    """
  with_tool(() => {
    expect run_command("solve 2 4 6 --price 12") == CommandResult { stdout: expected }
    expect run_command("solve 6 2 4 -p 12") == CommandResult { stdout: expected }
  })
}

test "solve says when there's no answer" with scenarios {
  with_tool(() => {
    expect run_command("solve 2 4 -p 7") == refusal(1, "7 can't be made from 2 4")
    expect run_command("solve 9999999999 9999999999 -p 1")
      == refusal(2, "the tags are too large: a step passes 9223372036854775807")
  })
}

test "solve saves a card and its key" with scenarios {
  with_tool(() => {
    expect run_command("solve 7 3 2 -p 8 --out week/one") == run_command("solve 7 3 2 -p 8")
    expect read_file("week/one/grade2-8-from-2-3-7.card.svg") == card.draw(solved([2, 3, 7], 8))
    expect read_file("week/one/grade2-8-from-2-3-7.key.svg") == key.draw(solved([2, 3, 7], 8))
  })
}

test "targets lists the prices that fit" with scenarios {
  expected = """
    price  grade  ways  easiest
       12      1     1  2 + 3 + 7
        8      2     2  3 − 2 + 7
       11      3     1  2 × 7 − 3
       13      3     1  2 × 3 + 7

    """
  with_tool(() => {
    expect run_command("targets 7 3 2 --min-price 8 --max-price 13")
      == CommandResult { stdout: expected }
    expect run_command("targets 2 3") == refusal(1, "no price fits. {widening_hint}")
    expect run_command("targets 2 3 --grade 5").exit_code == 2
    expect run_command("targets 2 3 --min-price 9 --max-price 8")
      == refusal(2, "--min-price is above --max-price (see --help)")
  })
}

test "with only --max-price, at 10 or less, prices start from 1" with scenarios {
  with_tool(() => {
    expect run_command("targets 2 3 7 --max-price 9") == listing(["    8      2     2  3 − 2 + 7"])
    expect run_command("targets 4 7 13 --max-price 10") == listing([
      "    2      2     1  13 − 7 − 4",
      "   10      2     1  13 − 7 + 4",
      "    5      4     1  (7 + 13) ÷ 4",
    ])
    expect run_command("targets 4 7 13 --max-price 11")
      == listing(["   10      2     1  13 − 7 + 4"])
    expect run_command("cards 2 3 --max-price 1 -n 1 -o week").exit_code == 0
    expect read_file("week/grade2-1-from-2-3.card.svg") is not none
  })
}

test "with only --min-price, at 200 or more, prices go up to twice that" with scenarios {
  with_tool(() => {
    expect run_command("targets 4 12 25 --min-price 200") == listing([
      "  200      3     1  (12 − 4) × 25",
      "  252      3     1  12 × (25 − 4)",
      "  296      3     1  12 × 25 − 4",
      "  304      3     1  4 + 12 × 25",
      "  348      3     1  (4 + 25) × 12",
      "  400      3     1  (4 + 12) × 25",
    ])
    expect run_command("targets 4 12 25 --min-price 199")
      == listing(["  200      3     1  (12 − 4) × 25"])
    expect run_command("targets 4 12 25 --min-price 9223372036854775807")
      == refusal(1, "no price fits. {widening_hint}")
    expect run_command("cards --deal 2 --min-price 400 -n 1 -o week").exit_code == 0
    expect read_file("week/grade3-500-from-20-25.card.svg") is not none
  })
}

test "two ends are taken as given, and refused if they cross" with scenarios {
  with_tool(() => {
    expect run_command("targets 4 7 13 --min-price 10 --max-price 10")
      == listing(["   10      2     1  13 − 7 + 4"])
    expect run_command("targets 4 12 25 --min-price 200 --max-price 200")
      == listing(["  200      3     1  (12 − 4) × 25"])
    for command in ["targets", "cards -o week"] {
      expect run_command("{command} 2 3 7 --min-price 10 --max-price 9")
        == refusal(2, "--min-price is above --max-price (see --help)")
    }
  })
}

test "cards saves a card and a key for each price that it lists" with scenarios {
  expected = """
    price  grade  ways  tags  file
       15      1     1  3 12  grade1-15-from-3-12.card.svg
       36      3     1  3 12  grade3-36-from-3-12.card.svg
    seed 7

    """
  with_tool(() => {
    expect run_command("cards 12 3 -n 2 --seed 7 -o week") == CommandResult { stdout: expected }
    expect read_file("week/grade1-15-from-3-12.key.svg") == key.draw(solved([3, 12], 15))
    expect read_file("week/grade3-36-from-3-12.card.svg") == card.draw(solved([3, 12], 36))
  })
}

test "cards deals what its options ask for, and saves each card that it lists" with scenarios {
  (option, size) = each(("--deal 3", 3), ("", 4))
  with_tool(() => {
    wishes = "-g 3 --max-ways 1 --min-price 50 --max-price 70"
    rows = run_command("cards {option} {wishes} -n 3 --seed 1 -o week").stdout.lines()
    expect rows.size == 5
    for row in rows[1..4] {
      numbers = row.words().filter_map(word => word.to_int())
      (price, tags) = (numbers[0], numbers[3..].map(tag => Positive(tag)))
      expect 50 <= price <= 70 and numbers[1..3] == [3, 1] and tags.size == size

      name = "grade3-{price}-from-{tags.map(tag => "{tag}").join("-")}"
      expect row.ends_with(" {name}.card.svg")
      expect read_file("week/{name}.card.svg") == card.draw(solved(tags, price))
      expect read_file("week/{name}.key.svg") == key.draw(solved(tags, price))
    }
  })
}

test "the seed that's printed repeats a deal, and another seed doesn't" with scenarios {
  with_tool(() => {
    first = run_command("cards -o week")
    lines = first.stdout.lines()
    expect lines.size == 7
    expect run_command("cards -o again --{lines[6]}") == first
    expect run_command("cards -o a --seed 1").stdout.lines()[..6]
      != run_command("cards -o b --seed 2").stdout.lines()[..6]
  })
}

test "cards saves nothing if it can't make them all" with scenarios {
  with_tool(() => {
    expect run_command("cards 12 3 -n 3 -o week")
      == refusal(1, "found 2 of 3 cards, so nothing was saved. {widening_hint}, or a lower --count")
    expect run_command("cards 5 -n 1 -o week")
      == refusal(1, "found 0 of 1 card, so nothing was saved. {widening_hint}")
    expect read_file("week/grade1-15-from-3-12.key.svg") is none
    expect run_command("cards 12 3 --deal 3 -o week")
      == refusal(2, "give tags or --deal, not both (see --help)")
    expect run_command("cards --deal 6 -o week").exit_code == 2
    expect run_command("cards 1 2 3 4 5 6 -o week").exit_code == 2
  })
}

test "cards uses prices with as many ways as the request allows" with scenarios {
  expected = """
    price  grade  ways  tags   file
       12      1     1  2 3 7  grade1-12-from-2-3-7.card.svg
        8      2     2  2 3 7  grade2-8-from-2-3-7.card.svg
       11      3     1  2 3 7  grade3-11-from-2-3-7.card.svg
       13      3     1  2 3 7  grade3-13-from-2-3-7.card.svg
    seed 1

    """
  with_tool(() => {
    expect run_command("cards 2 3 7 --min-price 8 --max-price 13 -n 4 --seed 1 -o week")
      == CommandResult { stdout: expected }
    hint = "{widening_hint}, or a lower --count. You could also loosen --grade"
    expect run_command("cards -g 2 --min-price 55 --max-price 55 --max-ways 4 -n 3 -o week")
      == refusal(1, "found 2 of 3 cards, so nothing was saved. {hint}")
  })
}

// Up to 10, the only sums of three or more tags are 2 + 3 + 4 and 2 + 3 + 5. With a fourth tag,
// 9 is one step away or has too many ways.
test "a week doesn't have the same sum twice" with scenarios {
  week = "cards --ops add,subtract --up-to 10 --seed 1 -o week"
  with_tool(() => {
    rows = run_command(week).stdout.lines()
    expect rows[1..6].filter_map(row => row.words().get(1)) == ["1", "2", "2", "2", "2"]

    refused = run_command("{week} --grade 1 -n 3")
    expect refused.exit_code == 1 and refused.stdout == ""
    expect refused.stderr.contains("found 1 of 3 cards")
  })
}

test "a price can come twice by different ways, and a seed keeps such a pack" with scenarios {
  expected = """
    price  grade  ways  tags       file
       10      1     2  2 3 5 6    grade1-10-from-2-3-5-6-ops-as-upto-12.card.svg
       11      1     2  2 3 6 7    grade1-11-from-2-3-6-7-ops-as-upto-12.card.svg
       12      1     1  2 3 4 5    grade1-12-from-2-3-4-5-ops-as-upto-12.card.svg
       10      2     2  6 7 11 12  grade2-10-from-6-7-11-12-ops-as-upto-12.card.svg
       10      2     2  2 5 6 9    grade2-10-from-2-5-6-9-ops-as-upto-12.card.svg
    seed 1

    """
  with_tool(() => {
    expect run_command("cards --ops add,subtract --up-to 12 --seed 1 -o week")
      == CommandResult { stdout: expected }
  })
}

test "a seed keeps its pack though one of its hands could have given a repeat" with scenarios {
  expected = """
    price  grade  ways  tags       file
       11      1     1  2 3 4 5    grade1-11-from-2-3-4-5-ops-as-upto-12.card.svg
       12      1     3  3 4 5 11   grade1-12-from-3-4-5-11-ops-as-upto-12.card.svg
       11      2     1  3 6 7 9    grade2-11-from-3-6-7-9-ops-as-upto-12.card.svg
       11      2     2  2 5 8 12   grade2-11-from-2-5-8-12-ops-as-upto-12.card.svg
       12      2     2  5 6 10 11  grade2-12-from-5-6-10-11-ops-as-upto-12.card.svg
    seed 240

    """
  with_tool(() => {
    expect run_command("cards --ops add,subtract --up-to 12 --seed 240 -o week")
      == CommandResult { stdout: expected }
  })
}

test "limits that leave no puzzle aren't a wrong argument, but are named" with scenarios {
  hint = "{widening_hint}. You could also loosen"
  with_tool(() => {
    expect run_command("targets 2 3 7 --ops add --grade 3")
      == refusal(1, "no price fits. {hint} --grade, --ops")
    expect run_command("targets 2 3 4 --tables 2 --up-to 4 --ops add,subtract,multiply,divide")
      == refusal(1, "no price fits. {hint} --up-to, --tables")
    for (options, named) in [
      ("--up-to 1", "--up-to"),
      ("--up-to 4", "--up-to"),
      ("--ops add,subtract --grade 3", "--grade, --ops"),
    ] {
      expect run_command("cards {options} -o week")
        == refusal(1, "found 0 of 5 cards, so nothing was saved. {hint} {named}")
    }
  })
}

test "the advice names just the options that are in force, in a fixed order" with scenarios {
  set_time_limit(120s)
  given = [
    each(("", ""), ("-g 3", "--grade")),
    each(
      ("", ""),
      ("--ops divide,multiply,subtract,add", ""),
      ("--ops add,multiply,divide", "--ops"),
    ),
    each(("", ""), ("--up-to 1000", "--up-to")),
    each(("", ""), ("--tables 2-12", "--tables")),
  ]
  options = given.reversed().map(option => option.0).join(" ")
  named = given.map(option => option.1).filter(name => name != "")
  ending = if named.is_empty() { "" } else { ". You could also loosen {named.join(", ")}" }
  with_tool(() => {
    expect run_command("targets 5 {options}")
      == refusal(1, "no price fits. {widening_hint}{ending}")
    expect run_command("cards 5 {options} -o week")
      == refusal(1, "found 0 of 5 cards, so nothing was saved. {widening_hint}{ending}")
    expect run_command("cards 3 4 {options} -o week") == refusal(
      1,
      "found 1 of 5 cards, so nothing was saved. {widening_hint}, or a lower --count{ending}",
    )
  })
}
