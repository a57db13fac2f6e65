// How a fee or a tax is worked out from its basis, which is the price or a loan.
import ./money { Amount, Percent, Rate, TooLarge, Usd }

pub type Charge = flat(Amount) | percent(Percent) | scale(Scale)

// A published rate card, such as "$0.55 for each $500 or part of it".
pub data Scale {
  brackets: Brackets,
  // Each rate is the dollars for this much of the basis, so 100 makes it a percent.
  per: Step = 100,
  round_up: Bool = false,  // A part of `per` is charged as a whole one.
  method: Method = :marginal,
  base: Amount = 0,  // This is added to what the brackets charge.
  minimum: Amount = 0,
  maximum: Amount? = none,
} where minimum <= (maximum else minimum), "has a minimum above its maximum"

pub type Step = Usd where it > 0, "must be more than 0"

// A bracket runs up to the next one's `from`. Nothing is charged below the first.
pub data Bracket { from: Amount = 0, rate: Rate }

pub type Brackets = List<Bracket>
  where not it.is_empty() and every i in 1..it.size { it[i - 1].from < it[i].from },
    "must have at least one bracket, in rising order of `from`"

pub type Method =
  | marginal  // Each rate applies to the part of the basis that's in its bracket.
  | whole  // The highest bracket that's reached sets the rate for all of it, as in a mansion tax.

pub fn Charge.on(self, basis: Amount) -> Amount fails TooLarge {
  claim if self is :flat(amount) { succeeds and result == amount }
  claim if self is :percent(percent) {
    succeeds and money.is_rounded(result.units, basis.units * percent.units, 100_000_000)
  }

  claim if succeeds and self is :scale(scale) {
    scale.minimum <= result and result <= (scale.maximum else result)
  }

  match self {
    :flat(amount) => amount
    :percent(percent) => money.percent_of(basis, percent)
    :scale(scale) => scale.on(basis)
  }
}

fn Scale.on(self, basis: Amount) -> Amount fails TooLarge {
  per = i128(@per.units)
  cents = i128(basis.units)
  charged = if @round_up { (cents + per - 1) / per * per } else { cents }

  // With `whole`, the true basis picks the bracket, so that rounding can't push it over a cliff.
  weighted = match @method {
    :marginal => marginal_sum(@brackets, charged)
    :whole => charged * (@brackets.last_where(bracket => bracket.from <= basis)?.rate else 0).units
  }

  // The limits come first, since a charge that's held to its maximum is never too large.
  by_rate = money.rounded(weighted, per * money.rate_units_per_cent)
  at_least = max(by_rate + @base.units, @minimum.units)
  money.from_cents(if @maximum is some(most) { min(at_least, most.units) } else { at_least })
}

// Adds up the cents in each bracket times its rate, with nothing rounded.
fn marginal_sum(brackets: [Bracket], cents: i128) -> i128 {
  var sum: i128 = 0, left = cents
  for bracket in reverse brackets {
    if left <= bracket.from.units { continue }
    sum += (left - bracket.from.units) * bracket.rate.units
    left = bracket.from.units
  }

  sum
}
