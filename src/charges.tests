import json { Json }
import sim
import tasks

data Wrapper is Json { scale: Scale }

fn scale(fields: Str) -> Charge {
  :scale(json.decode_strict<Wrapper>("\{\"scale\": \{{fields}}}").scale)
}

test "a percent is rounded to the nearest cent, and a half goes up" {
  expect Charge.percent(2.5).on(333_333.33) == 8333.33
  expect Charge.percent(0.5).on(1) == 0.01
  expect Charge.percent(0.499999).on(1) == 0
}

test "a tax on each $500 or part of it" {
  tax = scale(`"per": 500, "round_up": true, "brackets": [{"rate": 0.55}]`)
  expect tax.on(0) == 0
  expect tax.on(300_000) == 330
  expect tax.on(300_000.01) == 330.55
}

test "a marginal scale charges each part at its own rate" {
  premium = scale(`"per": 1000, "brackets": [{"rate": 5.75}, {"from": 100000, "rate": 5}]`)
  expect premium.on(100_000) == 575
  expect premium.on(250_000) == 1325
}

test "a fee of $400, and $20 for each $10,000 or part of it over $25,000" {
  fee = scale(`
    "base": 400, "per": 10000, "round_up": true, "brackets": [{"from": 25000, "rate": 20}]
    `)
  expect [fee.on(21_000), fee.on(25_000), fee.on(25_000.01)] == [400, 400, 420]
  expect [fee.on(300_000), fee.on(305_000), fee.on(305_000.01)] == [960, 960, 980]
}

test "$1 for each $100 or part of it, and $2 from $100,001" {
  tax = scale(`"round_up": true, "brackets": [{"rate": 1}, {"from": 100000, "rate": 2}]`)
  expect [tax.on(100_000), tax.on(100_000.01), tax.on(425_000)] == [1000, 1002, 7500]
}

test "later brackets are whole steps above the first, which may begin anywhere" {
  card = `
    "base": 400, "per": 10000, "round_up": true,
    "brackets": [{"from": 25000, "rate": 20}, {"from": 105000, "rate": 10}]
    `
  fee = scale(card)
  expect [fee.on(21_000), fee.on(96_000), fee.on(105_000)] == [400, 560, 560]
  expect [fee.on(105_000.01), fee.on(300_000)] == [570, 760]
  expect scale(card.replace("105000", "100000")) fails json.Error { path: "scale", .. }
  expect scale(card.replace("]", `, {"from": 500000, "rate": 5}]`)) fails json.Error {
    path: "scale",
    ..,
  }
}

test "code can't build a scale with a step that two brackets share" {
  sim.allow_panics(1)
  from: Amount = each(25_000, 100_001)
  brackets = [Bracket { rate: 10 }, Bracket { from, rate: 20 }]
  expect tasks.isolated(() => Scale {
    brackets,
    per: 10_000,
    round_up: true,
  }) fails tasks.StopReport { .. }
}

test "a whole scale, or one that doesn't round up, may have its brackets anywhere" {
  card = `"per": 10000, "brackets": [{"rate": 10}, {"from": 25000, "rate": 20}]`
  expect scale(card).on(26_000) == 27

  whole = scale(card + `, "round_up": true, "method": "whole"`)
  expect [whole.on(21_000), whole.on(26_000)] == [30, 60]
}

test "a mansion tax begins exactly at its threshold, even when the basis is rounded up" {
  tax = scale(`"method": "whole", "round_up": true, "brackets": [{"from": 1000000, "rate": 1}]`)
  expect tax.on(999_999.99) == 0
  expect tax.on(1_000_000) == 10_000
}

test "the minimum and the maximum apply after the base is added" {
  fee = scale(`"base": 50, "minimum": 100, "maximum": 500, "brackets": [{"rate": 1}]`)
  expect [fee.on(1000), fee.on(10_000), fee.on(100_000)] == [100, 150, 500]
}

test "a scale that makes no sense is refused" {
  fields = each(
    `"brackets": []`,
    `"brackets": [{"from": 5, "rate": 1}, {"from": 5, "rate": 2}]`,
    `"brackets": [{"from": 5, "rate": 1}, {"rate": 2}]`,
    `"brackets": [{"rate": -1}]`,
    `"brackets": [{"rate": 1}], "per": 0`,
    `"brackets": [{"rate": 1}, {"from": 5, "rate": 2}], "per": 0, "round_up": true`,
    `"brackets": [], "round_up": true`,
    `"brackets": [{"rate": 1}], "minimum": 2, "maximum": 1`,
  )
  expect scale(fields) fails json.Error { .. }
}

test "the largest numbers are refused, and don't overflow" {
  most: Amount = Usd.units(Int.max_value())
  brackets = [Bracket { rate: money.Precise.units(Int.max_value()) }]
  largest = Scale { brackets, per: most - 0.01, round_up: true, method: each(Method.all) }
  expect largest.on(most) == 18_446_744_073_709.55
  expect Scale { ..largest, per: 0.01 }.on(most) fails TooLarge {}
}

test "a charge that's held to its maximum isn't too large" {
  fee = scale(`"per": 0.01, "maximum": 500, "brackets": [{"rate": 0.278986}]`)
  expect fee.on(3_306_034_007_747_620.25) == 500
}

// Reads a card as a clerk would, a step at a time. Its first bracket may begin anywhere, and each
// tier is a count of steps and the cents that one of them costs.
test "a marginal scale that rounds up charges in full for each step that the basis enters" (
  start: u16,
  per: u8,
  tiers: List<(u8, u8)>,
  cents: u16,
) {
  step = Int(per) + 1
  var brackets = List<Bracket>(), at = Int(start), expected = 0
  for (steps, cost) in tiers {
    brackets.push(Bracket { from: Usd.units(at), rate: money.Precise.units(Int(cost) * 10_000) })
    for _ in 0..=steps {
      if cents > at { expected += cost }
      at += step
    }
  }

  brackets.push(Bracket { from: Usd.units(at), rate: 0 })
  charge = Charge.scale(Scale { brackets, per: Usd.units(step), round_up: true })
  expect charge.on(Usd.units(cents)).units == expected
}

type FewCents = Int where 1 <= it <= 6  // So small that brackets often begin on a step.

test "a scale is refused if two of its rates would share a step, and only then" (
  start: u8,
  widths: List<FewCents>,
  per: FewCents,
  round_up: Bool,
  method: Method,
) {
  var brackets: List<Text> = [], from = Int(start), next_step = Int(start), shares_a_step = false
  for width in [0] + widths.map(cents => Int(cents)) {
    from += width
    while next_step < from { next_step += per }
    if next_step != from { shares_a_step = true }
    brackets.push("\{\"from\": {Usd.units(from)}, \"rate\": {brackets.size}}")
  }

  terms = "\"per\": {Usd.units(per)}, \"round_up\": {round_up}, \"method\": \"{method}\""
  card = "{terms}, \"brackets\": [{brackets.join(", ")}]"
  if shares_a_step and round_up and method is :marginal {
    expect scale(card) fails json.Error { path: "scale", .. }
  } else {
    expect scale(card) succeeds
  }
}

// The model goes through the basis a cent at a time.
test "a scale matches a slow model" (
  steps: List<(u8, u16)>,
  cents: u8,
  per: u8,
  round_up: Bool,
  method: Method,
  base: u8,
  minimum: u8,
  headroom: u8?,
) {
  // A marginal scale that rounds up has to have its brackets whole steps apart.
  step = Int(per) + 1
  grain = if round_up and method is :marginal { step } else { 1 }
  var brackets = List<Bracket>(), from = -1
  for at, (width, rate) in steps {
    from += (Int(width) % 50 + 1).round_up(if at == 0 { 1 } else { grain })
    brackets.push(Bracket { from: Usd.units(from), rate: money.Precise.units(Int(rate) * 7) })
  }

  if brackets.is_empty() { return }
  var charged = Int(cents), millionths = 0
  start = if method is :whole { 0 } else { brackets[0].from.units }
  while round_up and charged > start and (charged - start) % step != 0 { charged += 1 }
  for cent in 0..charged {
    position = if method is :whole { Int(cents) } else { cent }
    var rate = 0
    for bracket in brackets {
      if bracket.from.units <= position { rate = bracket.rate.units }
    }

    millionths += rate
  }

  maximum = headroom.map(above => Int(minimum) + above)
  var expected = base + (millionths + step * 5000) / (step * 10_000)
  if expected < minimum { expected = minimum }
  if maximum is some(most) and expected > most { expected = most }

  charge = Charge.scale(Scale {
    brackets,
    per: Usd.units(step),
    round_up,
    method,
    base: Usd.units(base),
    minimum: Usd.units(minimum),
    maximum: maximum.map(most => Amount(Usd.units(most))),
  })

  expect charge.on(Usd.units(cents)).units == expected
}
