// Refuses a list that was given in pieces. This needs the command line's own words, since cli
// keeps just the last use of an option, and takes a number for a tag wherever it stands.
import cli
import ./messages

pub fn check_whole(arguments: [Text]) {
  words = arguments[..arguments.find("--") else arguments.size]
  for at in 0..words.size {
    if word_after_tables(words[at..]) is some(next) and starts_like_a_tag(next) {
      fail refusal(
        "a number follows the value of --tables",
        "--tables 2,5,10. Any tags can go before --tables",
      )
    }
  }

  check_once("--ops", "add,subtract", words)
  check_once("--tables", "2,5,10", words)
}

fn check_once(option: Literal, example: Literal, words: [Text]) {
  if words.count(word => word.cut('=').0 == option) > 1 {
    fail refusal("{option} was given more than once", "{option} {example}")
  }
}

fn refusal(fault: LogLine, advice: LogLine) -> cli.Error {
  messages.wrong_argument("{fault}. Give one list with commas, as in {advice}")
}

// Returns none unless the words start with --tables and its value.
fn word_after_tables(words: [Text]) -> Text? {
  match words {
    ["--tables", value, next, ..] if not value.starts_with("-") => next
    [joined, next, ..] if joined.starts_with("--tables=") => next
    else => none
  }
}

// This takes in the rest of a list too, such as `5,10`.
fn starts_like_a_tag(word: Str) -> Bool {
  word.trim_prefix("+").get(0) is some(first) and first.is_digit()
}
