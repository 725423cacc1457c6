// What --help explains.
import server/scenarios { run_command }
import ../main { with_tool }

test "the help says how each default gives way" with scenarios {
  command = each("targets", "cards")
  with_tool(() => {
    help = run_command("{command} --help").stdout
    expect help.contains("(10 by default, or 1 if --max-price is 10 or less)")
    expect help.contains("(200 by default, or twice a --min-price of 200 or more)")
  })
}

test "the help explains the limits, with an example for a young class" with scenarios {
  command = each("solve", "targets", "cards")
  with_tool(() => {
    help = run_command("{command} --help").stdout
    expect ["--ops LIST", "--up-to N", "--tables LIST"].all(option => help.contains(option))
    expect help.contains("For a young class, try --ops add,subtract --up-to 20")
  })
}

test "the help explains --clue, for the commands that take it" with scenarios {
  with_tool(() => {
    for command in ["solve", "cards"] {
      help = run_command("{command} --help").stdout
      expect help.contains("--clue") and help.contains("the first step of the easiest way")
    }

    expect not run_command("targets --help").stdout.contains("--clue")
  })
}
