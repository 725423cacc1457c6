// Helpers for the tests in end_to_end/, which run the real main on a simulated machine.
import server/scenarios { CommandResult, main_host }

pub const try_widening = "Try other tags, a higher --max-ways or a wider range of prices"
pub const why_no_clue = "asking-price: one-step cards have no clue, as it would be the answer\n"

pub fn with_tool(scene: fn()) { scenarios.run(main, autostart: false, scene) }

pub fn refusal(exit_code: u8, message: Str) -> CommandResult {
  CommandResult { exit_code, stderr: "asking-price: {message}\n" }
}

pub fn listing(rows: [Str]) -> CommandResult {
  CommandResult { stdout: "price  grade  ways  easiest\n{rows.join("\n")}\n" }
}

pub fn saved_file_count() -> Int {
  var count = 0
  main_host().edit_disk(disk => { count = disk.files.size })
  count
}
