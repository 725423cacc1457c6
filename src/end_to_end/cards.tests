// Which puzzles `cards` chooses and saves.
import server/scenarios { CommandResult, read_file, run_command }
import ../card
import ../helpers { solved }
import ../key
import ../main { refusal, try_widening, with_tool }
import ../puzzle { Positive }

test "cards saves a card and a key for each price that it lists" with scenarios {
  expected = """
    price  grade  ways  tags  file
       15      1     1  3 12  grade1-15-from-3-12.card.svg
       36      3     1  3 12  grade3-36-from-3-12.card.svg
    seed 7

    """
  with_tool(() => {
    expect run_command("cards 12 3 -n 2 --seed 7 -o week") == CommandResult { stdout: expected }
    expect read_file("week/grade1-15-from-3-12.key.svg") == key.draw(solved([3, 12], 15))
    expect read_file("week/grade3-36-from-3-12.card.svg") == card.draw(solved([3, 12], 36))
  })
}

test "cards deals what its options ask for, and saves each card that it lists" with scenarios {
  (option, size) = each(("--deal 3", 3), ("", 4))
  with_tool(() => {
    wishes = "-g 3 --max-ways 1 --min-price 50 --max-price 70"
    rows = run_command("cards {option} {wishes} -n 3 --seed 1 -o week").stdout.lines()
    expect rows.size == 5
    for row in rows[1..4] {
      numbers = row.words().filter_map(word => word.to_int())
      (price, tags) = (numbers[0], numbers[3..].map(tag => Positive(tag)))
      expect 50 <= price <= 70 and numbers[1..3] == [3, 1] and tags.size == size

      name = "grade3-{price}-from-{tags.map(tag => "{tag}").join("-")}"
      expect row.ends_with(" {name}.card.svg")
      expect read_file("week/{name}.card.svg") == card.draw(solved(tags, price))
      expect read_file("week/{name}.key.svg") == key.draw(solved(tags, price))
    }
  })
}

test "cards uses prices with as many ways as the request allows" with scenarios {
  expected = """
    price  grade  ways  tags   file
       12      1     1  2 3 7  grade1-12-from-2-3-7.card.svg
        8      2     2  2 3 7  grade2-8-from-2-3-7.card.svg
       11      3     1  2 3 7  grade3-11-from-2-3-7.card.svg
       13      3     1  2 3 7  grade3-13-from-2-3-7.card.svg
    seed 1

    """
  with_tool(() => {
    expect run_command("cards 2 3 7 --min-price 8 --max-price 13 -n 4 --seed 1 -o week")
      == CommandResult { stdout: expected }
    hint = "{try_widening}, or a lower --count. You could also loosen --grade"
    expect run_command("cards -g 2 --min-price 55 --max-price 55 --max-ways 4 -n 3 -o week")
      == refusal(1, "found 2 of 3 cards, so nothing was saved. {hint}")
  })
}

// Up to 10, the only sums of three or more tags are 2 + 3 + 4 and 2 + 3 + 5. With a fourth tag,
// 9 is one step away or has too many ways.
test "a week doesn't have the same sum twice" with scenarios {
  week = "cards --ops add,subtract --up-to 10 --seed 1 -o week"
  with_tool(() => {
    rows = run_command(week).stdout.lines()
    expect rows[1..6].filter_map(row => row.words().get(1)) == ["1", "2", "2", "2", "2"]

    refused = run_command("{week} --grade 1 -n 3")
    expect refused.exit_code == 1 and refused.stdout == ""
    expect refused.stderr.contains("found 1 of 3 cards")
  })
}
