// Exact amounts of money.

pub type Usd = Decimal(2)
pub type Amount = Usd where it >= 0, "can't be negative"

// An amount, or the sum of all the amounts in a sale, doesn't fit in 64 bits of cents.
pub data TooLarge {}

TooLarge is Shown {
  fn text(self) -> LogLine { "the amounts add up to more than 92,233,720,368,547,758.07" }
}

// Sums and products are worked out in 128 bits, and come back through here.
pub fn from_cents(cents: i128) -> Amount fails TooLarge {
  require cents >= 0

  Usd.units(Int.of(cents) else fail TooLarge {})
}
