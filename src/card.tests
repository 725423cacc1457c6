import ./helpers { every_limit, shown, solved, with_ops, with_tables }
import ./limits { no_limits }
import ./puzzle { Tags }

test "a card shows the price, the tags and a hint, and nothing of the answer" {
  expect shown(draw(solved([2, 3, 7], 8))) == [
    "Make the asking price",
    "8",
    "2",
    "3",
    "7",
    "It can be done with + −",
    "Can you find both ways?",
    "Use + − × ÷, and each tag at most once. Every step must make a whole number above zero.",
    "Rearranging a sum or a product doesn't make a new way.",
  ]
}

test "the hint has the operations of the card's grade" {
  (price, signs) = each((15, "+"), (9, "+ −"), (36, "+ − ×"), (4, "+ − × ÷"))
  expect shown(draw(solved([3, 12], price))).has("It can be done with {signs}")
}

test "a card says how many ways there are" {
  (price, words) = each(
    (36, "There is just one way."),
    (22, "Can you find both ways?"),
    (33, "Can you find all 3 ways?"),
    (17, "Can you find all 8 ways?"),
  )
  expect shown(draw(solved([2, 3, 4, 7], price))).has(words)
}

test "a card with just one way says that rearranging it doesn't count" {
  words = shown(draw(solved([3, 8, 20, 25], 70)))
  expect words.has("There is just one way.")
  expect words.has("Rearranging a sum or a product doesn't make a new way.")
}

test "every card of a hand has its own words, and no others" {
  hands: List<Tags> = [[7], [4, 4], [2, 3, 7], [2, 3, 4, 7], [1, 1, 2, 2, 3]]
  tags = hands[each(0..5)]
  for asked in puzzle.puzzles_between(tags, no_limits, 1, Int.max_value()) {
    signs = ["+", "+ −", "+ − ×", "+ − × ÷"][asked.grade() - 1]
    ways = match asked.solutions.size {
      1 => "There is just one way."
      2 => "Can you find both ways?"
      else => "Can you find all {asked.solutions.size} ways?"
    }

    drawn = draw(asked)
    expect drawn.contains("<title>Make {asked.price}</title>")
    expect shown(drawn).join(" | ")
      == "Make the asking price | {asked.price} | {tags.map(tag => "{tag}").join(" | ")} | It can be done with {signs} | {ways} | Use + − × ÷, and each tag at most once. Every step must make a whole number above zero. | Rearranging a sum or a product doesn't make a new way."
  }
}

test "a card has a filled star for each grade" {
  (price, grade) = each((15, 1), (9, 2), (36, 3), (4, 4))
  stars = draw(solved([3, 12], price)).lines().filter(line => line.contains("M0-13"))
  expect stars.size == 4
  expect stars.count(star => not star.contains(`fill="white"`)) == grade
}

test "a card states every limit, and names only the allowed signs" {
  expect shown(draw(solved([3, 4, 5], 19, every_limit)))[5..] == [
    "It can be done with + ×",
    "There is just one way.",
    "No number may be above 30.",
    "Times tables: 2, 5, 10 (up to 12 times).",
    "Use + ×, and each tag at most once. Every step must make a whole number above zero.",
    "Rearranging a sum or a product doesn't make a new way.",
  ]
}

test "a limit on the numbers adds just its own sentence" {
  (limits, sentence) = each(
    (Limits { up_to: 20 }, "No number may be above 20."),
    (with_tables([7]), "Times tables: 7 (up to 12 times)."),
  )
  plain = shown(draw(solved([3, 12], 15)))
  expect shown(draw(solved([3, 12], 15, limits))) == plain[..6] + [sentence] + plain[6..]
}

test "the hint has the allowed signs of its grade, and goes if there are none" {
  limits = with_ops([:subtract, :divide])
  expect shown(draw(solved([3, 12], 9, limits))).has("It can be done with −")
  expect shown(draw(solved([3, 12], 4, limits))).has("It can be done with − ÷")
  expect not draw(solved([3, 12], 12, limits)).contains("It can be done")
}

test "a clue adds just its sentence, below the tags" {
  asked = solved([3, 4, 5], 19, each(no_limits, every_limit))
  plain = shown(draw(asked))
  expect shown(draw(asked, wants_clue: true)) == plain[..5] + ["Start with 3 × 5."] + plain[5..]
}

test "a card that a clue would give away stays plain" {
  asked = solved([3, 12], each(15, 9, 36, 4, 12))
  expect draw(asked, wants_clue: true) == draw(asked)
}
