# Home sale closing statement

A library that turns a sale's price, deposits, loans, payoffs, fees, transfer taxes, shared bills and
credits into the buyer's statement, the seller's statement and a list of payees. A small command
drives it.

## The command

    stet build
    tmp/main examples/elm-street.json
    tmp/main --json < examples/elm-street.json

[That sale](examples/elm-street.json) has most kinds of item, and
[this](examples/elm-street.txt) is what it prints. [Another](examples/prairie-lane.json) has credits
and fees paid before the closing, and prints [this](examples/prairie-lane.txt). The command exits
with 1 for a mistake in the sale, 2 for a wrong option or a file that can't be read, and 3 if the
output was lost.

## The library

Call `settle` in src/closing.stet. It fails with `TooLarge`, if the amounts don't fit in 64 bits of
cents, with `UnknownGiver`, if a credit's lender or agent isn't in the sale or its lender is the
seller, or with `NoFeeToLender`, if a net-funded loan lists no fee to its lender. From a file in
src/:

```stet
import time
import ./closing { Deposit, Sale }
import ./report

fn main() {
  sale = Sale {
    property: "1 Elm St",
    buyer: "Bo",
    seller: "Sam",
    closing_date: time.Date { year: 2027, month: 6, day: 15 },
    price: 300_000,
    deposits: [Deposit { amount: 9000 }],
  }
  settlement = closing.settle(sale)
  Console.print("Bo brings {settlement.buyer.brings}")  // Bo brings 291000.00
  Console.print(report.text(settlement))
}
```

## A sale

The JSON and the library's records have the same fields. Those in brackets may be left out, and an
unknown one is refused. Amounts are dollars with up to two places, and rates have up to six.

| Field | What it holds |
|-|-|
| `property`, `buyer`, `seller`, `closing_date`, `price` | Three names, a date such as `"2027-06-15"`, and an amount |
| [`deposits`] | Each has `amount`, [`label`] and [`held_by`]: `"escrow"` (the default) or `"seller"` |
| [`loans`] | Each has `lender`, `amount`, [`fees`], which are worked out on that loan, and [`net_funded`]. See [Net-funded loans](#net-funded-loans) |
| [`payoffs`] | Each has `payee`, `balance` and [`interest`]: `good_through`, `per_day` and [`days_to_arrive`] after the closing |
| [`fees`] | Each has `label`, `payee`, `charge`, `paid_by`, [`kind`] and [`paid_before`], and is worked out on the price |
| [`transfer_taxes`] | Each has `label`, `payee`, `charge`, `paid_by` and [`exempt`], the part of the price that isn't taxed |
| [`bills`] | Each has `label`, `amount`, `period` (`first` and `last`, both included), `paid_by` and [`day_count`] |
| [`day_count`] | `"actual"` (the default), `"365"`, which skips February 29, or `"360"`, where each month has 30 days. Here and on a bill, the numbers may be typed without quotes. `--json` prints them in quotes |
| [`closing_day_owner`] | `"buyer"` (the default) or `"seller"` |
| [`seller_contribution`] | `amount` (a charge on the price), `covers` (a list of kinds) and [`cap`]: a `percent` of the price, or of a lower [`appraised_value`] |
| [`credits`] | Each has `label`, `from`, `amount` (a charge) and `covers` (a list of kinds). See [Credits](#credits) |

- A fee or a tax is **paid by** `"buyer"`, `"seller"` or both, as in `{"seller_percent": 50}`.
- A fee is **paid before** the closing by `"buyer"` or `"seller"` if that party has already paid all
  of it. `paid_by` still says whose cost it is. The closing pays its payee nothing, and the other
  party's part is debited to them and credited to the payer. Credits and the contribution may still
  cover the buyer's part. The settlement's `paid_before` has each one's `label`, `payee`, `by` and `amount`.
- A bill is **paid by** `"buyer"` or `"seller"` if that party has paid or will pay all of it
  outside the closing. With `{"closing_to": "County"}`, the closing pays it. Unlike a fee's
  `paid_by`, this isn't whose cost it is, which goes by the days. The text says who pays each bill in
  a line after its shares, and each of the settlement's `prorations` has the bill's `paid_by`.
- An **unpaid tax** is a bill that the closing pays. This one for last year is all debited to the
  seller, and County is paid. Typed as paid by `"seller"`, it would be on neither statement.

      "bills": [{"label": "2026 tax", "amount": 6200, "paid_by": {"closing_to": "County"},
        "period": {"first": "2026-01-01", "last": "2026-12-31"}}]

- **`exempt`** only lowers the price that a tax is worked out on, so a flat tax, a base or a minimum
  is still charged. Leave a tax that isn't owed at all out of the sale.
- **Payees** go by spelling, and all that's owed to one name is one payment. For separate payments,
  as for two loans that are paid off to one lender, put the loan number in the name:
  `"Harbor Mortgage, loan 1042"` and `"Harbor Mortgage, loan 2210"`.
- A **loan from the seller** is one whose `lender` matches the seller's name, as payees' names match.
  It's credited to the buyer and debited to the seller, and no money comes in for it. Its fees are
  worked out and paid as usual, and none is kept back. A seller who will really wire the loan needs
  another spelling as its lender, such as `"Sam (lender)"`, and then counts as any other lender.
- A **kind** is `loan`, `title`, `recording`, `transfer_tax`, `prepaid`, `commission` or `other`. A
  fee that gives none is `loan` if it's listed under a loan, and `other` among the sale's own fees.
- A **charge** is `{"flat": 900}`, `{"percent": 2.5}` or `{"scale": {…}}`, where a scale has:

| Field | What it holds |
|-|-|
| `brackets` | Each has a `rate` and begins at [`from`], in rising order. No rate is charged below the first |
| [`per`] | A rate is the dollars for this much. The default is 100, which makes it a percent |
| [`round_up`] | If true, a part of `per` is charged as a whole one. A marginal scale counts these steps from its first bracket |
| [`method`] | `"marginal"` (the default) charges each part at its bracket's rate. `"whole"` charges it all at the highest bracket reached |
| [`base`], [`minimum`], [`maximum`] | An amount to add, and then limits on the result. They apply below the first bracket too |

In a marginal scale with `round_up`, the first bracket may begin anywhere, and every later one must
begin a whole number of `per` above it. Otherwise two rates would share a step, so the scale is
refused, whatever the price. A `whole` scale, or one without `round_up`, may have its brackets anywhere.

In a marginal scale, type "from $100,001" or "over $100,000" as `"from": 100000`, since the rate
applies to what's above that. Do so for the first bracket too: it may begin anywhere, so `100001`
isn't refused there, but the charging would begin a dollar late.

## Credits

| `from` | It's worked out on | It comes from |
|-|-|-|
| `{"lender": NAME}` | That lender's loans, added together | The lender, in their one receipt |
| `"seller"` | The price | A debit to the seller |
| `{"agent": NAME}` | The price | That name's commission, and nothing else that it's owed. The statements still charge the whole commission |

Names match as payees' do. A lender must have a loan in the sale, and an agent must be the payee of a
`commission` fee, or the sale is refused. So is one with a credit from the seller's name as a lender.
Type that as `"from": "seller"`, which counts toward the cap.

Credits take turns: the lenders', the seller's contribution, the seller's, and then the agents'. Like
ones go in the order listed. Each gets as much of its offer as these limits allow:

- **`costs`.** It covers only the buyer's part of the kinds that it lists, and no dollar is covered
  twice. Earlier credits keep their amounts, but are spread over their own kinds in whatever way
  leaves it the most. The contribution reports this limit as its `allowed_costs`.
- **`cap`.** The contribution's cap limits the total of the contribution and the seller's and agents'
  credits. A cap with no contribution is typed as a contribution of 0:
  `"seller_contribution": {"amount": {"flat": 0}, "covers": [], "cap": {"percent": 3}}`.
- **`commission`.** An agent's credits together can't pass the `commission` fees that the closing
  would pay them, so one that was paid before doesn't count. One that they keep back as a lender does.

The settlement's `credits` has each one's `label`, `from`, `offered`, `credited` and `unused`, which
the giver keeps. If any is unused, `limited_by` names the limit, and the first of those above in a tie.

## Net-funded loans

If a lender keeps its own fees back from its wire, type `"net_funded": true` on the loan. It's false
if it's left out.

    "loans": [{"lender": "Prairie Bank", "amount": 240000, "net_funded": true, "fees": [
      {"label": "Points", "payee": "Prairie Bank", "paid_by": "buyer", "charge": {"percent": 1}}]}]

The bank isn't paid its points at the closing, and "Money in" has:

    Prairie Bank  237,600.00  Loan from Prairie Bank; Less Points

- It keeps back the fees under that loan whose payee is that lender, of any kind and whoever's cost
  they are, unless they were paid before the closing. Names match as payees' do.
- A net-funded loan that lists no fee to its lender is refused. A fee counts even if it's for nothing
  or was paid before. This has limits. Turkish dotted and dotless i can make two names, as in
  "Yıldız Bank" and "YILDIZ BANK", and so can the two apostrophes, as in "People's Bank" and
  "People’s Bank". And one misspelled fee among several isn't caught: it's listed to be paid.
- Anything else that's owed to that name is still one payment.
- The statements still show the whole loan and each fee, and neither party's cash changes.
- It can't keep back more than its one receipt would be, and the closing pays it any more.
- If it gives credits as an agent too, they come first out of any commission that it wouldn't keep
  back, and then out of the rest, so that it keeps back that much less. A payoff, or anything else
  that it's owed, is paid in full. Its payment names a credit only if some of it comes out of that
  payment. One that lowers what's kept back is named on the receipt, after the fees:

      Prairie Bank  237,000.00  Loan from Prairie Bank; Less Points; Less Broker; Rebate

## What's proved

`settle` never panics. It refuses a credit from a lender with no loan or with the seller's name, or
from an agent with no commission fee, and a net-funded loan that lists no fee to its lender.
Otherwise it only refuses a sale whose price, deposits, loans, payoffs, fees, taxes, bills and
offers add up to more than 64 bits of cents, about $92 quadrillion. For every settlement that it
returns:

- **The books.** The money in equals the money out, to the cent. Each party's cash is what the lines
  of their statement add up to.
- **The statements.** The price and each deposit, loan and payoff is counted once, on the right
  statement and in the right column. A payoff includes its interest up to the day that it arrives.
  The property, the date and the parties' names are the sale's.
- **Fees and taxes.** Each is exactly what its amount, percent or scale says, rounded once. It's
  worked out on its loan, the price or the part of the price that's taxed, and each party is charged
  their agreed part of it, once, under its own kind or the default for where it's listed. Below its
  first bracket, a scale charges only its base, within its minimum and maximum. With `round_up`, it
  charges only for whole steps, each at one rate, and never at the rate of a bracket that the amount
  didn't reach.
- **Fees paid before the closing.** The closing doesn't pay one again. The other party's part is
  debited to them and credited to the payer, whose own part is in neither column. Counting what they
  paid before, each party is charged exactly their agreed part of each kind of cost.
- **Payees.** Each gets one payment, of exactly the payoffs, unpaid fees, taxes and bills that the
  sale has in their name, less their credits as an agent and what they keep back as a lender. Nobody
  else is paid, apart from the parties' cash. Each lender but the seller sends their loans and
  credits less what they keep back, and the escrow account the deposits that it holds.
- **A loan from the seller** is debited to the seller. No loan or credit comes in under their name,
  and they keep nothing back.
- **Net-funded loans.** A lender keeps back its own unpaid fees on its net-funded loans, in order,
  but never more than it would otherwise send. It keeps back less by as much of its credits as an
  agent as is over the commission that it wouldn't keep back. The same amount comes off its receipt
  and its payment, and nobody else keeps anything back. Net funding doesn't change what either party
  is charged. That their statements are the same line for line is only tested.
- **A payoff is never sent short.** Whatever a name keeps back or gives as an agent, its payment is
  at least the payoffs, with their interest, and the bills and transfer taxes that it's owed.
- **Bills.** Every day of a bill is in the share of the party who owns the house that day, and not in
  the other's. The shares add up to the bill, and are in proportion to the days, to the nearest cent.
  The days are counted by the bill's method, or else the sale's, and each method counts them as
  this page and NOTES.md say. Each proration has its bill's `paid_by`.
- **Credit for bills.** Counting the bills that they pay outside the closing, each party pays exactly
  the total of their own shares. So whoever pays for the other's days is credited for them.
- **The seller's contribution** is the same on both statements. It's the least of the offer, the cap,
  and what the lenders' credits leave of the buyer's part of the kinds of cost that it covers. The cap
  is its percent of the price, or of a lower appraisal, rounded down. The rest of the offer is
  reported as unused.
- **Credits.** Each offer is worked out on the lender's loans or the price, and what's reported as
  credited goes from its giver to the buyer. A credit is only cut if one of these limits runs out at
  its turn, and `limited_by` names the first that does:
  - **Costs.** Pick any kinds of cost. The credits and the contribution that may cover only those
    kinds never add up to more than the buyer's part of them.
  - **Cap.** The contribution and the seller's and agents' credits together never pass the cap, and
    the seller can't give one as a lender. The seller's own part of a fee or a tax doesn't count
    toward it.
  - **Commission.** An agent never gives more than their unpaid commission.

The claims are at the top of `settle`, and src/dues.stet says what they expect of each item.
src/pools.stet does that for the credits' turns and limits. The claims about a scale's steps and its
first bracket are on `Charge.on`, in src/charges.stet, and those about day counts are in src/days.stet.

### Where the proofs stop

- They're about totals, and the separate lines are only tested. So a party's title fees are proved to
  add up to the right amount, but not that each line shows its own fee. The totals are each column of
  each section of a statement, and what each name sends or is paid. For bills and the contribution,
  only the section's debits less its credits is proved.
- What's proved of "no dollar is covered twice" is the limit on costs above. Hall's theorem says that
  the two are the same. Here that's only tested, against a model that puts every cent of each credit
  on a kind of cost (src/spread_model.tests).
- They begin at a `Sale` and end at a `Settlement`, so they don't cover reading the JSON, or what's
  printed.
- Two names are one payee if Stet's `unicode.name_key` says so. The proofs take that function's
  answer as given, and assume that it doesn't panic.
- Running out of memory isn't ruled out.

## What's checked at run time

A sale's own limits are checked when it's built or read: no blank name or negative amount, no percent
over 100, no period that ends before it begins, brackets in rising order, a `per` above 0, no
minimum above its maximum, and brackets whole steps apart in a marginal scale with `round_up`. The
command reports a mistake, and code that builds such a value panics before `settle` is called.

## What's only tested

- The statements' separate lines, with their labels and order, each payment's purposes, that nothing
  is listed for a zero amount, and that each sender has one receipt. Generated sales, with every
  kind of item and term, are compared in full with a separate, slow model (src/model.tests).
- The settlement's `paid_before` list, against the same model, and which credit or loan a refusal names.
- That a sale's statements, cash and credits are the same, line for line, with and without net funding.
  Generated sales are settled both ways (src/net_funding.tests).
- That a scale is refused for its steps only if two brackets would share one.
- Reading JSON, the text and JSON that are printed, the exit codes, and that none of those crashes.
- Size: a sale with 100,000 fees and 100,000 bills goes through the built program (test/large_fees_and_bills.sh),
  and so do ones with 90,000 credits (test/large_credits.sh), 50,000 net-funded loans
  (test/large_net_funding.sh), and 30,000 each of rebates, payoffs and seller's loans (test/large_rebates.sh).
