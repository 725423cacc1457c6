// What `targets` lists.
import server/scenarios { CommandResult, run_command }
import ../main { refusal, try_widening, with_tool }

test "targets lists the prices that fit" with scenarios {
  expected = """
    price  grade  ways  easiest
       12      1     1  2 + 3 + 7
        8      2     2  3 − 2 + 7
       11      3     1  2 × 7 − 3
       13      3     1  2 × 3 + 7

    """
  with_tool(() => {
    expect run_command("targets 7 3 2 --min-price 8 --max-price 13")
      == CommandResult { stdout: expected }
    expect run_command("targets 2 3") == refusal(1, "no price fits. {try_widening}")
    expect run_command("targets 2 3 --grade 5").exit_code == 2
    expect run_command("targets 2 3 --min-price 9 --max-price 8")
      == refusal(2, "--min-price is above --max-price (see --help)")
  })
}
