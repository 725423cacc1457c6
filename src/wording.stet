// The sentences that state a puzzle's limits, on its card and on its key.
import ./expression { Operation }
import ./limits { Limits, max_times }

pub fn signs(operations: [Operation]) -> Text {
  operations.map(operation => operation.sign).join(" ")
}

// A card's small print. It names the allowed operations even if they're all four.
pub fn card_rules(limits: Limits) -> Text {
  "Use {signs(limits.ops.listed)}, and each tag at most once. Every step must make a whole number above zero."
}

// A sentence for each limit. A key has no small print, so this includes a limit on the operations.
pub fn key_limits(limits: Limits) -> List<Text> {
  var sentences = number_limits(limits)
  if limits.ops.is_limit() { sentences.insert(0, "Use {signs(limits.ops.listed)} only.") }
  sentences
}

// A sentence for each limit on the numbers.
pub fn number_limits(limits: Limits) -> List<Text> {
  var sentences = List<Text>()
  if limits.up_to is some(highest) { sentences.push("No number may be above {highest}.") }
  if limits.tables is some(tables) {
    sentences.push("Times tables: {tables.joined(", ")} (up to {max_times} times).")
  }

  sentences
}
