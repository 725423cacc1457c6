// How --min-price and --max-price set the range of prices.
import server/scenarios { read_file, run_command }
import ../main { listing, refusal, try_widening, with_tool }

test "with only --max-price, at 10 or less, prices start from 1" with scenarios {
  with_tool(() => {
    expect run_command("targets 2 3 7 --max-price 9") == listing(["    8      2     2  3 − 2 + 7"])
    expect run_command("targets 4 7 13 --max-price 10") == listing([
      "    2      2     1  13 − 7 − 4",
      "   10      2     1  13 − 7 + 4",
      "    5      4     1  (7 + 13) ÷ 4",
    ])
    expect run_command("targets 4 7 13 --max-price 11")
      == listing(["   10      2     1  13 − 7 + 4"])
    expect run_command("cards 2 3 --max-price 1 -n 1 -o week").exit_code == 0
    expect read_file("week/grade2-1-from-2-3.card.svg") is not none
  })
}

test "with only --min-price, at 200 or more, prices go up to twice that" with scenarios {
  with_tool(() => {
    expect run_command("targets 4 12 25 --min-price 200") == listing([
      "  200      3     1  (12 − 4) × 25",
      "  252      3     1  12 × (25 − 4)",
      "  296      3     1  12 × 25 − 4",
      "  304      3     1  4 + 12 × 25",
      "  348      3     1  (4 + 25) × 12",
      "  400      3     1  (4 + 12) × 25",
    ])
    expect run_command("targets 4 12 25 --min-price 199")
      == listing(["  200      3     1  (12 − 4) × 25"])
    expect run_command("targets 4 12 25 --min-price 9223372036854775807")
      == refusal(1, "no price fits. {try_widening}")
    expect run_command("cards --deal 2 --min-price 400 -n 1 -o week").exit_code == 0
    expect read_file("week/grade3-500-from-20-25.card.svg") is not none
  })
}

test "two ends are taken as given, and refused if they cross" with scenarios {
  with_tool(() => {
    expect run_command("targets 4 7 13 --min-price 10 --max-price 10")
      == listing(["   10      2     1  13 − 7 + 4"])
    expect run_command("targets 4 12 25 --min-price 200 --max-price 200")
      == listing(["  200      3     1  (12 − 4) × 25"])
    for command in ["targets", "cards -o week"] {
      expect run_command("{command} 2 3 7 --min-price 10 --max-price 9")
        == refusal(2, "--min-price is above --max-price (see --help)")
    }
  })
}
