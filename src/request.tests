import ./limits { no_limits }

// These are the defaults that README.md gives.
expect Request {}.wishes(no_limits)
  == Wishes { min_price: 10, max_price: 200, max_ways: 3, grade: none, limits: no_limits }

test "any price can be the only end that's given" (price: Positive) {
  expect Request { min_price: price }.wishes(no_limits).min_price == price
  expect Request { max_price: price }.wishes(no_limits).max_price == price
}

test "an --up-to of 10 or less makes the lowest price 1, unless one was given" {
  expect Request {}.wishes(Limits { up_to: each(1, 10) }).min_price == 1
  expect Request { max_price: 50 }.wishes(Limits { up_to: 10 }).min_price == 1
  expect Request {}.wishes(Limits { up_to: 11 }).min_price == 10
  expect Request { min_price: 4 }.wishes(Limits { up_to: 10 }).min_price == 4
}
