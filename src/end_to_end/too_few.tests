// What the teacher is told when too few puzzles fit.
import server/scenarios { read_file, run_command }
import ../main { refusal, try_widening, with_tool }

test "cards saves nothing if it can't make them all" with scenarios {
  with_tool(() => {
    expect run_command("cards 12 3 -n 3 -o week")
      == refusal(1, "found 2 of 3 cards, so nothing was saved. {try_widening}, or a lower --count")
    expect run_command("cards 5 -n 1 -o week")
      == refusal(1, "found 0 of 1 card, so nothing was saved. {try_widening}")
    expect read_file("week/grade1-15-from-3-12.key.svg") is none
  })
}

test "limits that leave no puzzle aren't a wrong argument, but are named" with scenarios {
  hint = "{try_widening}. You could also loosen"
  with_tool(() => {
    expect run_command("targets 2 3 7 --ops add --grade 3")
      == refusal(1, "no price fits. {hint} --grade, --ops")
    expect run_command("targets 2 3 4 --tables 2 --up-to 4 --ops add,subtract,multiply,divide")
      == refusal(1, "no price fits. {hint} --up-to, --tables")
    for (options, named) in [
      ("--up-to 1", "--up-to"),
      ("--up-to 4", "--up-to"),
      ("--ops add,subtract --grade 3", "--grade, --ops"),
    ] {
      expect run_command("cards {options} -o week")
        == refusal(1, "found 0 of 5 cards, so nothing was saved. {hint} {named}")
    }
  })
}

test "the advice names just the options that are in force, in a fixed order" with scenarios {
  set_time_limit(120s)
  given = [
    each(("", ""), ("-g 3", "--grade")),
    each(
      ("", ""),
      ("--ops divide,multiply,subtract,add", ""),
      ("--ops add,multiply,divide", "--ops"),
    ),
    each(("", ""), ("--up-to 1000", "--up-to")),
    each(("", ""), ("--tables 2-12", "--tables")),
  ]
  options = given.reversed().map(option => option.0).join(" ")
  named = given.map(option => option.1).filter(name => name != "")
  ending = if named.is_empty() { "" } else { ". You could also loosen {named.join(", ")}" }
  with_tool(() => {
    expect run_command("targets 5 {options}") == refusal(1, "no price fits. {try_widening}{ending}")
    expect run_command("cards 5 {options} -o week")
      == refusal(1, "found 0 of 5 cards, so nothing was saved. {try_widening}{ending}")
    expect run_command("cards 3 4 {options} -o week") == refusal(
      1,
      "found 1 of 5 cards, so nothing was saved. {try_widening}, or a lower --count{ending}",
    )
  })
}
