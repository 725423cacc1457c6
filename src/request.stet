// What a teacher asks of the prices, and what the options that she leaves out come to.
import cli
import ./grade { Grade }
import ./limits { Limits, is_in_reach }
import ./puzzle { Positive }
import ./targets { Wishes }

const usual_min_price = 10
const usual_max_price = 200

pub data Request {
  // the lowest price to ask for (10 by default, or 1 if --max-price is 10 or less).
  // An --up-to of 10 or less makes the default 1 too
  min_price: Positive? = none,

  // the highest price to ask for (200 by default, or twice a --min-price of 200 or more).
  // It's never above 2⁶³ − 1
  max_price: Positive? = none,
  max_ways: Positive = 3,  // the most solutions that a price may have
  grade: Grade? = none,    // only this grade: 1 is +, 2 adds −, 3 adds × and 4 adds ÷
}
  where not (min_price is some(low) and max_price is some(high) and low > high),
    "--min-price is above --max-price"

pub Request is cli.Cli { grade as "-g --grade N" }

// Whether the price is within each end of the range that was given.
pub spec fn Request.allows(self, price: Int) -> Bool {
  (@min_price else price) <= price <= (@max_price else price)
}

spec fn stops_by_ten(limits: Limits) -> Bool { limits.up_to is some(highest) and highest <= 10 }

pub fn Request.wishes(self, limits: Limits) -> Wishes {
  claim result.max_ways == @max_ways and result.grade == @grade and result.limits == limits
  claim match (@min_price, @max_price) {
    (some(low), some(high)) => result.min_price == low and result.max_price == high
    (none, some(high)) => result.min_price
        == (if high <= 10 or stops_by_ten(limits) { 1 } else { 10 })
      and result.max_price == high
    (some(low), none) => result.min_price == low
      and result.max_price == (if low >= 200 { min(2 * low, Int.max_value()) } else { 200 })
    (none, none) =>
      result.min_price == (if stops_by_ten(limits) { 1 } else { 10 }) and result.max_price == 200
  }

  // A default never overrides an end that was given.
  claim @allows(result.min_price) and @allows(result.max_price)

  // Nor does it squeeze the range down to one price, unless there's no price beyond that one.
  claim if @min_price is none or @max_price is none {
    result.min_price < result.max_price or @max_price == 1 or @min_price == Int.max_value()
  }

  // The default for the lowest price is never out of the class's reach.
  claim if @min_price is none { is_in_reach(result.min_price, limits) }

  Wishes {
    min_price: @min_price else @default_min_price(limits),
    max_price: @max_price else @default_max_price(),
    max_ways: @max_ways,
    grade: @grade,
    limits,
  }
}

fn Request.default_min_price(self, limits: Limits) -> Positive {
  is_low = [@max_price, limits.up_to].any(end => end is some(high) and high <= usual_min_price)
  if is_low { 1 } else { usual_min_price }
}

fn Request.default_max_price(self) -> Positive {
  if @min_price is some(low) and low >= usual_max_price {
    low.checked_mul(2) else Int.max_value()
  } else {
    usual_max_price
  }
}
