// Exact amounts of money.

pub type Usd = Decimal(2)
pub type Amount = Usd where it >= 0, "can't be negative"

// Rates are published with more places than a cent.
pub type Precise = Decimal(6)
pub type Rate = Precise where it >= 0, "can't be negative"
pub type Percent = Precise where 0 <= it <= 100, "must be from 0 to 100"

// A Rate has four more places than an Amount.
pub const rate_units_per_cent = 10_000

// An amount, or the sum of all the amounts in a sale, doesn't fit in 64 bits of cents.
pub data TooLarge {}

TooLarge is Shown {
  fn text(self) -> LogLine { "the amounts add up to more than 92,233,720,368,547,758.07" }
}

// Sums and products are worked out in 128 bits, and come back through here.
pub fn from_cents(cents: i128) -> Amount fails TooLarge {
  require cents >= 0

  Usd.units(Int.of(cents) else fail TooLarge {})
}

// A key that isn't there has nothing.
pub spec fn cents_at(amounts: Map<Text, Amount>, key: Text) -> Int {
  (amounts.get(key) else 0).units
}

// Says that `cents` is the whole number nearest to the fraction, and that a half goes up.
pub spec fn is_rounded(cents: Int, numerator: Int, denominator: Int) -> Bool {
  (2 * cents - 1) * denominator <= 2 * numerator < (2 * cents + 1) * denominator
}

// The one number that `is_rounded` allows.
pub spec fn nearest(numerator: Int, denominator: Int) -> Int {
  claim if denominator > 0 { is_rounded(result, numerator, denominator) }
  claim if numerator >= 0 { result >= 0 }

  if denominator > 0 { (2 * numerator + denominator).floor_div(2 * denominator) } else { 0 }
}

pub fn rounded(numerator: i128, denominator: i128) -> i128 {
  require numerator >= 0, denominator > 0
  claim result == nearest(numerator, denominator)

  numerator.div_round(denominator, :half_up) else never
}

pub fn share(amount: Amount, part: Int, whole: Int) -> Amount {
  require 0 <= part <= whole, whole > 0
  claim is_rounded(result.units, amount.units * part, whole)
  claim result <= amount

  amount.mul_div(part, whole, :half_up) else never
}

pub fn percent_of(amount: Amount, percent: Percent) -> Amount {
  claim result.units == nearest(amount.units * percent.units, 100_000_000)
  claim result <= amount

  share(amount, percent.units, Precise(100).units)
}
