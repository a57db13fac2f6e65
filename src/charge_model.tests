// A model of a charge that's quick enough for any basis. It calls none of the library's code.
import ./charges { Bracket, Charge, Method, Scale }
import ./money { Amount, Precise, TooLarge, Usd }

pub type Cents = Int where 0 <= it <= 1_000_000_000     // Ten million dollars.
pub type Millionths = Int where 0 <= it <= 100_000_000  // A percent, or a scale's rate.

// A scale with the sizes that real ones have. Any value of this type makes a valid one.
pub data Card {
  first: (Cents, Millionths),
  later: List<(Cents, Millionths)>,  // Each has its distance from the bracket before.
  per: Per,
  round_up: Bool,
  method: Method,
  base: u16,
  minimum: u16,
  headroom: Cents?,  // How far the maximum is above the minimum.
}

pub table Per  | dollars: Int {
  hundred      | 100
  five_hundred | 500
  thousand     | 1000
}

pub fn Card.scale(self) -> Scale {
  // A marginal scale that rounds up has to have its brackets whole steps apart.
  grain = if @round_up and @method is :marginal { @per.dollars * 100 } else { 1 }
  var brackets = List<Bracket>(), from = -1
  for at, (distance, rate) in [@first] + @later {
    from += (distance + 1).round_up(if at == 0 { 1 } else { grain })
    brackets.push(Bracket { from: Usd.units(from), rate: Precise.units(rate) })
  }

  Scale {
    brackets,
    per: Usd(@per.dollars),
    round_up: @round_up,
    method: @method,
    base: Usd.units(@base),
    minimum: Usd.units(@minimum),
    maximum: @headroom.map(cents => Amount(Usd.units(@minimum + cents))),
  }
}

pub fn nearest(numerator: i128, denominator: i128) -> i128 {
  numerator / denominator + if numerator % denominator * 2 >= denominator { 1 } else { 0 }
}

pub fn cents_charged(charge: Charge, basis: Int) -> i128 {
  match charge {
    :flat(amount) => amount.units
    :percent(percent) => nearest(i128(basis) * percent.units, 100_000_000)
    :scale(scale) => cents_by_scale(scale, basis)
  }
}

// Goes up through the brackets, and charges each one's change of rate on all that's above it.
fn cents_by_scale(scale: Scale, basis: Int) -> i128 {
  per = i128(scale.per.units)
  var charged = i128(basis), weighted: i128 = 0, rate = 0
  over = if scale.method is :whole { basis } else { max(basis - scale.brackets[0].from.units, 0) }
  if scale.round_up and over % per != 0 { charged += per - over % per }
  for bracket in scale.brackets {
    if scale.method is :whole and basis >= bracket.from.units {
      weighted = charged * bracket.rate.units
    } else if scale.method is :marginal and charged > bracket.from.units {
      weighted += (charged - bracket.from.units) * (bracket.rate.units - rate)
    }

    rate = bracket.rate.units
  }

  cents = scale.base.units + nearest(weighted, per * 10_000)
  if cents < scale.minimum.units { return scale.minimum.units }
  if scale.maximum is some(most) and cents > most.units { return most.units }
  cents
}

test "a scale matches the model at real prices, and on each side of every bracket" (
  card: Card,
  price: Cents,
) {
  scale = card.scale()
  edges = scale.brackets.flat_map(bracket => [-1, 0, 1].map(by => max(bracket.from.units + by, 0)))
  for basis in [Int(price)] + edges {
    expect i128(Charge.scale(scale).on(Usd.units(basis)).units) == cents_by_scale(scale, basis)
  }
}

test "any charge matches the model, and is refused only if it doesn't fit" (
  charge: Charge,
  basis: Amount,
) {
  if Int.of(cents_charged(charge, basis.units)) is some(cents) {
    expect charge.on(basis).units == cents
  } else {
    expect charge.on(basis) fails TooLarge {}
  }
}
