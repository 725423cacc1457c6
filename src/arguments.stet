// Checks the command line for the mistakes that cli can't find from its types alone.
import cli
import ./dealing { HandSize }
import ./limits { Limits, are_in_reach, is_in_reach }
import ./messages
import ./pack { TagSource }
import ./puzzle { Positive, max_tags }

const usual_hand_size = 4

pub type TagsOrNone = List<Positive> where it.size <= max_tags, "give at most five tags"

// Refuses tags that come with --deal.
pub fn tag_source(tags: TagsOrNone, deal: HandSize?) -> TagSource {
  if tags.is_empty() { return :dealt(deal else usual_hand_size) }
  if deal is not none {
    fail messages.wrong_argument("give tags or --deal, not both")
  }

  :given(tags.sorted())
}

// Refuses a tag or a price that's above --up-to. `option` is the one that gave the price.
pub fn check_reach(tags: [Int], price: Int?, option: Literal, limits: Limits) {
  claim succeeds == (are_in_reach(tags, limits) and is_in_reach(price else 1, limits))

  if not tags.all(tag => limits.reaches(tag)) {
    fail messages.wrong_argument("a tag is above --up-to")
  }

  if price is some(given) and not limits.reaches(given) {
    fail messages.wrong_argument("{option} is above --up-to")
  }
}

// Refuses a list that was given in pieces. This needs the command line's own words, since cli
// keeps just the last use of an option, and takes a number for a tag wherever it stands.
pub fn check_lists_are_whole(arguments: [Text]) {
  words = arguments[..arguments.find("--") else arguments.size]
  for at in 0..words.size {
    if word_after_tables(words[at..]) is some(next) and starts_like_a_tag(next) {
      fail refusal(
        "a number follows the value of --tables",
        "--tables 2,5,10. Any tags can go before --tables",
      )
    }
  }

  check_once("--ops", "add,subtract", words)
  check_once("--tables", "2,5,10", words)
}

fn check_once(option: Literal, example: Literal, words: [Text]) {
  if words.count(word => word.cut('=').0 == option) > 1 {
    fail refusal("{option} was given more than once", "{option} {example}")
  }
}

fn refusal(fault: LogLine, advice: LogLine) -> cli.Error {
  messages.wrong_argument("{fault}. Give one list with commas, as in {advice}")
}

// Returns none unless the words start with --tables and its value.
fn word_after_tables(words: [Text]) -> Text? {
  match words {
    ["--tables", value, next, ..] if not value.starts_with("-") => next
    [joined, next, ..] if joined.starts_with("--tables=") => next
    else => none
  }
}

// This takes in the rest of a list too, such as `5,10`.
fn starts_like_a_tag(word: Str) -> Bool {
  word.trim_prefix("+").get(0) is some(first) and first.is_digit()
}
