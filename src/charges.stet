// How a fee or a tax is worked out from its basis, which is the price or a loan.
import ./money { Amount, Percent, Rate, TooLarge, Usd }

pub type Charge = flat(Amount) | percent(Percent) | scale(Scale)

// A published rate card, such as "$0.55 for each $500 or part of it".
pub data Scale {
  brackets: Brackets,
  // Each rate is the dollars for this much of the basis, so 100 makes it a percent.
  per: Step = 100,
  round_up: Bool = false,  // A part of `per` is charged as a whole one.
  method: Method = :marginal,
  base: Amount = 0,  // This is added to what the brackets charge.
  minimum: Amount = 0,
  maximum: Amount? = none,
}
  where minimum <= (maximum else minimum), "has a minimum above its maximum",
    // Nothing says which rate a card means for a step that two brackets share.
    not round_up or method is :whole or every bracket in brackets {
      (bracket.from.units - brackets[0].from.units) % per.units == 0
    }, "rounds up, so its brackets must be whole steps apart (\"from 100,001\" is typed as 100000)"

pub type Step = Usd where it > 0, "must be more than 0"

// A bracket runs up to the next one's `from`. No rate is charged below the first.
pub data Bracket { from: Amount = 0, rate: Rate }

pub type Brackets = List<Bracket>
  where not it.is_empty() and every i in 1..it.size { it[i - 1].from < it[i].from },
    "must have at least one bracket, in rising order of `from`"

pub type Method =
  | marginal  // Each rate applies to the part of the basis that's in its bracket.
  | whole  // The highest bracket that's reached sets the rate for all of it, as in a mansion tax.

// What the charge comes to on a basis, in cents, however large that is.
pub spec fn Charge.cents_on(self, basis: Int) -> Int {
  claim if basis >= 0 { result >= 0 }

  match self {
    :flat(amount) => amount.units
    :percent(percent) => money.nearest(basis * percent.units, 100_000_000)
    :scale(scale) => scale.cents_on(basis)
  }
}

spec fn Scale.cents_on(self, basis: Int) -> Int {
  per = @per.units
  start = if @method is :marginal { min(@brackets[0].from.units, basis) } else { 0 }
  charged = if @round_up { start + (basis - start).ceil_div(per) * per } else { basis }
  weighted = match @method {
    :marginal => by_parts(@brackets, charged)
    :whole => charged * rate_reached(@brackets, basis)
  }

  cents = max(@base.units + money.nearest(weighted, per * 10_000), @minimum.units)
  if @maximum is some(most) { min(cents, most.units) } else { cents }
}

// Each bracket's rate, times the cents that lie between its `from` and the next one's.
spec fn by_parts(brackets: [Bracket], cents: Int) -> Int {
  if brackets.is_empty() { return 0 }
  top = if brackets.size > 1 { min(cents, brackets[1].from.units) } else { cents }
  max(top - brackets[0].from.units, 0) * brackets[0].rate.units + by_parts(brackets[1..], cents)
}

// The rate of the highest bracket that the basis reaches, or 0 if it's below them all.
spec fn rate_reached(brackets: [Bracket], basis: Int) -> Int {
  highest = brackets.last() else return 0
  if highest.from.units <= basis { return highest.rate.units }
  rate_reached(brackets[..brackets.size - 1], basis)
}

// What a clerk would charge, in cents, by counting the steps that the basis enters and giving each
// one rate. A marginal scale goes by where the step begins, and a whole one by the basis.
spec fn Scale.cents_by_steps(self, basis: Int) -> Int {
  rates = match @method {
    :marginal => @step_rates(@brackets[0].from.units, basis)
    :whole => basis.ceil_div(@per.units) * rate_reached(@brackets, basis)
  }

  cents = max(@base.units + money.nearest(rates, 10_000), @minimum.units)
  if @maximum is some(most) { min(cents, most.units) } else { cents }
}

// Adds up one rate for each step from `start` on that begins below the basis.
spec fn Scale.step_rates(self, start: Int, basis: Int) -> Int {
  decreases basis - start

  if start >= basis { return 0 }
  rate_reached(@brackets, start) + @step_rates(start + @per.units, basis)
}

pub fn Charge.on(self, basis: Amount) -> Amount fails TooLarge {
  claim fails == (@cents_on(basis.units) > Int.max_value())
  claim if succeeds { result.units == @cents_on(basis.units) }
  claim never panics

  claim if self is :flat(amount) { succeeds and result == amount }
  claim if self is :percent(percent) {
    succeeds and money.is_rounded(result.units, basis.units * percent.units, 100_000_000)
  }

  claim if succeeds and self is :scale(scale) {
    scale.minimum <= result and result <= (scale.maximum else result)
  }

  // Nobody pays a scale's rates on a basis that's below all of its brackets.
  claim if succeeds and self is :scale(scale) and basis < scale.brackets[0].from {
    result <= max(scale.base, scale.minimum)
  }

  // With `round_up`, only whole steps are charged, each at the rate of one bracket that was
  // reached.
  claim if succeeds and self is :scale(scale) and scale.round_up {
    result.units == scale.cents_by_steps(basis.units)
  }

  match self {
    :flat(amount) => amount
    :percent(percent) => money.percent_of(basis, percent)
    :scale(scale) => {
      proof steps_are_whole(scale, basis.units)
      scale.on(basis)
    }
  }
}

fn Scale.on(self, basis: Amount) -> Amount fails TooLarge {
  claim fails == (@cents_on(basis.units) > Int.max_value())
  claim if succeeds { result.units == @cents_on(basis.units) }

  per = i128(@per.units)
  cents = i128(basis.units)

  // Steps are counted from where the charging begins, as in "each $500 or part of it over $100".
  free: i128 = if @method is :marginal { min(@brackets[0].from, basis).units } else { 0 }
  charged = if @round_up { free + (cents - free + per - 1) / per * per } else { cents }

  prove 0 <= charged < 1 << 64

  // With `whole`, the true basis picks the bracket, so that rounding can't push it over a cliff.
  weighted = match @method {
    :marginal => marginal_sum(@brackets, charged)
    :whole => charged * rate_at(@brackets, basis).units
  }

  // The limits come first, since a charge that's held to its maximum is never too large.
  by_rate = money.rounded(weighted, per * money.rate_units_per_cent)
  at_least = max(by_rate + @base.units, @minimum.units)
  money.from_cents(if @maximum is some(most) { min(at_least, most.units) } else { at_least })
}

// Adds up the cents in each bracket times its rate, with nothing rounded.
fn marginal_sum(brackets: Brackets, cents: i128) -> i128 {
  proved require 0 <= cents < 1 << 64
  claim result == by_parts(brackets, cents) and result >= 0

  var sum: i128 = 0, left = cents
  for at, bracket in reverse brackets {
    invariant left == if at < brackets.size { min(cents, brackets[at].from.units) } else { cents }

    // The brackets from here up have been charged, and `left` is what lies below them.
    invariant sum == by_parts(brackets[at..], cents)

    // No rate is more than an Int, so the sum fits in 128 bits.
    invariant 0 <= sum <= (cents - left) * Int.max_value()

    if left <= bracket.from.units { continue }
    sum += (left - bracket.from.units) * bracket.rate.units
    left = bracket.from.units
  }

  sum
}

fn rate_at(brackets: [Bracket], basis: Amount) -> Rate {
  claim result.units == rate_reached(brackets, basis.units)

  brackets.last_where(bracket => bracket.from <= basis)?.rate else 0
}

// Rounding the basis up and charging it by brackets comes to the same as counting its steps.
proof fn steps_are_whole(scale: Scale, basis: Int) {
  require basis >= 0
  claim if scale.round_up { scale.cents_on(basis) == scale.cents_by_steps(basis) }

  spec per = scale.per.units
  spec first = scale.brackets[0].from.units
  if scale.round_up and scale.method is :marginal {
    if basis > first { steps_add_up(scale, 0, (basis - first).ceil_div(per), basis) }
    nothing_below(scale.brackets, min(first, basis))
  } else {
    per_cancels(basis.ceil_div(per) * rate_reached(scale.brackets, basis), per)
  }
}

proof fn per_cancels(rates: Int, per: Int) {
  require per > 0
  claim money.nearest(rates * per, per * 10_000) == money.nearest(rates, 10_000)
}

proof fn nothing_below(brackets: [Bracket], cents: Int) {
  require every bracket in brackets { cents <= bracket.from.units }
  claim by_parts(brackets, cents) == 0
}

// Of the `count` steps that the basis enters, those after the first `done` cost one rate each.
proof fn steps_add_up(scale: Scale, done: Int, count: Int, basis: Int) {
  spec per = scale.per.units
  spec first = scale.brackets[0].from.units

  require scale.round_up, scale.method is :marginal, 0 <= done <= count
  require first + (count - 1) * per < basis <= first + count * per
  decreases count - done

  claim by_parts(scale.brackets, first + count * per) - by_parts(scale.brackets, first + done * per)
    == scale.step_rates(first + done * per, basis) * per

  if done < count {
    spec start = first + done * per

    // The brackets are whole steps apart, so none begins inside this step.
    prove every bracket in scale.brackets { not start < bracket.from.units < start + per }

    has_one_rate(scale.brackets, start, per)
    steps_add_up(scale, done + 1, count, basis)
  }
}

// A stretch that no bracket begins inside is all charged at the rate of its start.
proof fn has_one_rate(brackets: [Bracket], start: Int, width: Int) {
  require width > 0, every i in 1..brackets.size { brackets[i - 1].from < brackets[i].from }
  require every bracket in brackets { not start < bracket.from.units < start + width }
  claim by_parts(brackets, start + width) - by_parts(brackets, start)
    == rate_reached(brackets, start) * width

  if not brackets.is_empty() {
    has_one_rate(brackets[1..], start, width)
    rate_from_front(brackets, start)
  }
}

// `rate_reached` goes down from the last bracket, and `by_parts` goes up from the first.
proof fn rate_from_front(brackets: [Bracket], basis: Int) {
  require brackets.size > 0, every i in 1..brackets.size { brackets[i - 1].from < brackets[i].from }
  claim if brackets.size > 1 and brackets[1].from.units <= basis {
    rate_reached(brackets, basis) == rate_reached(brackets[1..], basis)
  } else {
    rate_reached(brackets[1..], basis) == 0
      and rate_reached(brackets, basis)
        == if brackets[0].from.units <= basis { brackets[0].rate.units } else { 0 }
  }

  if brackets.size > 1 { rate_from_front(brackets[..brackets.size - 1], basis) }
}
