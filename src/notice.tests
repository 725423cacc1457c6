import tasks
import server/scenarios { CommandResult, run_command }

// Stands in for a deal in which each hand takes a tenth of a second.
fn deal_slowly() -> u8 {
  hands = Env.args()[0].to_int() else panic("the test gives a number")
  var notice = Notice()
  for _ in 0..hands {
    _ = tasks.sleep(100ms)
    notice.print_if_due()
  }

  0
}

test "a deal is silent for two seconds, and then says once that it's slow" with scenarios {
  said = CommandResult { stderr: "asking-price: still dealing, which may take a minute or two\n" }
  scenarios.run(deal_slowly, autostart: false, () => {
    expect run_command("19") == CommandResult {}
    expect run_command("21") == said
    expect run_command("100") == said
  })
}
