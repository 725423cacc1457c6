import ./helpers { with_ops, with_tables }
import ./limits { no_limits }

const any_price = Wishes {
  min_price: 1,
  max_price: Int.max_value(),
  max_ways: 3,
  grade: none,
  limits: no_limits,
}

fn prices(tags: Tags, wishes: Wishes) -> List<Int> { targets(tags, wishes).map(each => each.price) }

test "two tags give a price for each operation, from easy to hard" {
  expect prices([3, 12], any_price) == [15, 9, 36, 4]
  expect prices([3, 12], Wishes { ..any_price, grade: 3 }) == [36]
}

test "the range includes both of its ends" {
  expect prices([3, 12], Wishes { ..any_price, min_price: 9, max_price: 15 }) == [15, 9]
}

test "a price that's on a tag or one step away isn't chosen" {
  expect prices([7], any_price) == []
  expect prices([2, 4], any_price) == [6, 8]
  chosen = prices([2, 5, 9], any_price)
  expect chosen.has(16) and not [2, 5, 9, 7, 14, 45].any(price => chosen.has(price))
}

test "a price with too many ways isn't chosen" {
  // 12 is only 2 + 3 + 7, but 8 is both 7 + 3 − 2 and 2 × (7 − 3).
  expect prices([2, 3, 7], Wishes { ..any_price, max_ways: 2 }).has(8)
  expect not prices([2, 3, 7], Wishes { ..any_price, max_ways: 1 }).has(8)
  expect prices([2, 3, 7], Wishes { ..any_price, max_ways: 1 }).has(12)
}

test "only the ways within the limits count as too many" {
  one_way = Wishes { ..any_price, max_ways: 1, limits: with_ops([:add, :subtract]) }
  expect prices([2, 3, 7], one_way).has(8)
}

test "a step that breaks a limit doesn't bring a price one step away" {
  // 10 is 2 × 5, and also 7 − 2 + 5.
  expect not prices([2, 5, 7], any_price).has(10)
  expect not prices([2, 5, 7], Wishes { ..any_price, limits: with_tables([5]) }).has(10)
  expect prices([2, 5, 7], Wishes { ..any_price, limits: with_tables([3]) }).has(10)
  expect prices([2, 5, 7], Wishes { ..any_price, limits: with_ops([:add, :subtract]) }).has(10)
}
