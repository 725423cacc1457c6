import ./helpers { shown, solved }

test "a card shows the price, the tags and a hint, and nothing of the answer" {
  expect shown(draw(solved([2, 3, 7], 8))) == [
    "Make the asking price",
    "8",
    "2",
    "3",
    "7",
    "It can be done with + −",
    "Can you find both ways?",
    "Use + − × ÷, and each tag at most once. Every step must make a whole number above zero.",
  ]
}

test "a card has a filled star for each grade" {
  (price, grade) = each((15, 1), (9, 2), (36, 3), (4, 4))
  stars = draw(solved([3, 12], price)).lines().filter(line => line.contains("M0-13"))
  expect stars.size == 4
  expect stars.count(star => not star.contains(`fill="white"`)) == grade
}
