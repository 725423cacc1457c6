// These are the defaults that README.md gives.
expect Request {}.wishes() == Wishes { min_price: 10, max_price: 200, max_ways: 3, grade: none }

test "any price can be the only end that's given" (price: Positive) {
  expect Request { min_price: price }.wishes().min_price == price
  expect Request { max_price: price }.wishes().max_price == price
}
