# Home sale closing statement

Before a house changes hands, a closing agent has to account for every dollar on both sides. This
program does that arithmetic. The agent enters the price, deposits, loans, payoffs, fees, transfer
taxes, shared bills and credits. The program works out the buyer's statement, the seller's statement,
who sends money to the closing and who is paid from it.

It's a library, for programmers who write software for closing agents in Stet. It comes with a small
command, which settles a sale that's typed as JSON.

## Settle a sale

In this folder, build the command and give it a sale:

```sh
stet build
tmp/main <<'END'
{"property": "1 Elm St", "buyer": "Bo", "seller": "Sam", "closing_date": "2027-06-15",
 "price": 300000,
 "deposits": [{"amount": 9000}],
 "loans": [{"lender": "Bank", "amount": 240000}],
 "fees": [{"label": "Commission", "payee": "Oak Realty", "kind": "commission",
   "charge": {"percent": 5}, "paid_by": "seller"}]}
END
```

It prints this:

```text
Closing of 1 Elm St on 2027-06-15

Buyer's statement: Bo       Debit      Credit
  Sale price           300,000.00
  Deposit                            9,000.00
  Loan from Bank                   240,000.00
Totals                 300,000.00  249,000.00
Buyer brings                        51,000.00

Seller's statement: Sam       Debit      Credit
  Sale price                         300,000.00
  Commission              15,000.00
Totals                    15,000.00  300,000.00
Seller receives          285,000.00

Money in
  Escrow account    9,000.00  Deposit
  Bank            240,000.00  Loan from Bank
  Bo               51,000.00  Cash from buyer
Total             300,000.00

Payees
  Oak Realty   15,000.00  Commission
  Sam         285,000.00  Cash to seller
Total         300,000.00
```

The command also reads a sale from a file, as in `tmp/main examples/elm-street.json`, and `--json`
makes it print JSON. It exits with 1 for a mistake in the sale, 2 for a wrong option or a file that
can't be read, and 3 if the output was lost.

There are two larger examples. [One](examples/elm-street.json) has most kinds of item, and prints
[this](examples/elm-street.txt). [The other](examples/prairie-lane.json) has credits and fees paid
before the closing, and prints [this](examples/prairie-lane.txt).

## Use the library from another project

The library isn't a package that `stet add` can add, so copy its sources into your project. You need
every `.stet` file in src/ but main.stet, and the folder src/proofs too, since the library doesn't
compile without it. Run this at the top of your project, where `$CLOSING` is this folder:

```sh
mkdir src/closing
cp "$CLOSING"/src/*.stet src/closing/
cp -R "$CLOSING"/src/proofs src/closing/
rm src/closing/main.stet
```

Then build a `Sale` and call `settle`. With this as your src/main.stet, `stet run src/main.stet`
prints what the buyer brings, and then the whole settlement:

```stet
import time
import ./closing/closing { Deposit, Sale }
import ./closing/report

fn main() {
  sale = Sale {
    property: "1 Elm St",
    buyer: "Bo",
    seller: "Sam",
    closing_date: time.Date { year: 2027, month: 6, day: 15 },
    price: 300_000,
    deposits: [Deposit { amount: 9000 }],
  }

  settlement = closing.settle(sale)
  Console.print("Bo brings {settlement.buyer.brings}")  // Bo brings 291000.00
  Console.print(report.text(settlement))
}
```

`settle` can fail in three ways. It fails with `UnknownGiver` if a credit's lender or agent isn't in
the sale, or its lender is the seller. It fails with `NoFeeToLender` if a net-funded loan lists no fee
to its lender. It fails with `TooLarge` if the amounts don't fit in 64 bits of cents, which hold about
$92 quadrillion.

## What's proved and what's only tested

Stet proves that `settle` never panics, and that it refuses a sale only for one of those three
reasons. It also proves these things of every settlement that `settle` returns:

- The money in equals the money out, to the cent, and each party's cash is what their statement adds
  up to.
- The price, deposits, loans, payoffs, fees and taxes are each counted once, for the right party and
  at the amount that the rules give.
- Each day of a bill belongs to exactly one party, and each party pays for just their own days, as
  the chosen method counts them.
- The contribution and the credits never pass their limits, and are only cut when a limit runs out.
- Each name sends and is paid exactly what it should, and a payoff is never sent short. A lender keeps
  back only its own fees, and a seller's loan brings no money in.

The claims are at the top of `settle` in src/closing.stet. They're about totals, such as all of a
party's title fees, or all that one name is paid. They take Stet's `unicode.name_key` on trust to say
which names are the same and not to panic, and they don't rule out running out of memory.

These things are only tested:

- Generated sales are compared in full with a slow model (src/model.tests). That checks the separate
  lines with their labels and order, the payments' purposes, that each sender has one receipt, and the
  list of fees paid before the closing.
- It's proved that the credits for any set of kinds never pass those costs. That this leaves no dollar
  covered twice is Hall's theorem, which is only tested here (src/spread_model.tests).
- Generated sales are settled with and without net funding, to see that the statements are the same
  line for line.
- Tests cover reading the JSON, what's printed, which item a refusal names, when a scale is refused and
  the exit codes. Scripts in test/ run sales of up to 200,000 items through the built program.

Run `stet prove` to check the proofs, and `stet test --scripts` to run the tests. The rest of this page
is the reference, and [NOTES.md](NOTES.md) has the finer rules.

## A sale

The JSON and the library's records have the same fields. Those in brackets may be left out, and an
unknown one is refused. Amounts are dollars with up to two places, and rates have up to six.

A sale's own limits are checked when it's built or read: no blank name or negative amount, no percent
over 100, no period that ends before it begins, brackets in rising order, a `per` above 0, no
minimum above its maximum, and brackets whole steps apart in a marginal scale with `round_up`. The
command reports a mistake, and code that builds such a value panics before `settle` is called.

| Field | What it holds |
|-|-|
| `property`, `buyer`, `seller`, `closing_date`, `price` | Three names, a date such as `"2027-06-15"`, and an amount |
| [`deposits`] | Each has `amount`, [`label`] and [`held_by`]: `"escrow"` (the default) or `"seller"` |
| [`loans`] | Each has `lender`, `amount`, [`fees`], which are worked out on that loan, and [`net_funded`]. See [Net-funded loans](#net-funded-loans) |
| [`payoffs`] | Each has `payee`, `balance` and [`interest`]: `good_through`, `per_day` and [`days_to_arrive`] after the closing |
| [`fees`] | Each has `label`, `payee`, `charge`, `paid_by`, [`kind`] and [`paid_before`], and is worked out on the price |
| [`transfer_taxes`] | Each has `label`, `payee`, `charge`, `paid_by` and [`exempt`], the part of the price that isn't taxed |
| [`bills`] | Each has `label`, `amount`, `period` (`first` and `last`, both included), `paid_by` and [`day_count`] |
| [`day_count`] | `"actual"` (the default), `"365"`, which skips February 29, or `"360"`, where each month has 30 days. Here and on a bill, the numbers may be typed without quotes. `--json` prints them in quotes |
| [`closing_day_owner`] | `"buyer"` (the default) or `"seller"` |
| [`seller_contribution`] | `amount` (a charge on the price), `covers` (a list of kinds) and [`cap`]: a `percent` of the price, or of a lower [`appraised_value`] |
| [`credits`] | Each has `label`, `from`, `amount` (a charge) and `covers` (a list of kinds). See [Credits](#credits) |

- A fee or a tax is **paid by** `"buyer"`, `"seller"` or both, as in `{"seller_percent": 50}`.
- A fee is **paid before** the closing by `"buyer"` or `"seller"` if that party has already paid all
  of it. `paid_by` still says whose cost it is. The closing pays its payee nothing, and the other
  party's part is debited to them and credited to the payer. Credits and the contribution may still
  cover the buyer's part. The settlement's `paid_before` has each one's `label`, `payee`, `by` and `amount`.
- A bill is **paid by** `"buyer"` or `"seller"` if that party has paid or will pay all of it
  outside the closing. With `{"closing_to": "County"}`, the closing pays it. Unlike a fee's
  `paid_by`, this isn't whose cost it is, which goes by the days. The text says who pays each bill in
  a line after its shares, and each of the settlement's `prorations` has the bill's `paid_by`.
- An **unpaid tax** is a bill that the closing pays. This one for last year is all debited to the
  seller, and County is paid. Typed as paid by `"seller"`, it would be on neither statement.

      "bills": [{"label": "2026 tax", "amount": 6200, "paid_by": {"closing_to": "County"},
        "period": {"first": "2026-01-01", "last": "2026-12-31"}}]

- **`exempt`** only lowers the price that a tax is worked out on, so a flat tax, a base or a minimum
  is still charged. Leave a tax that isn't owed at all out of the sale.
- **Payees** go by spelling, and all that's owed to one name is one payment. For separate payments,
  as for two loans that are paid off to one lender, put the loan number in the name:
  `"Harbor Mortgage, loan 1042"` and `"Harbor Mortgage, loan 2210"`.
- A **loan from the seller** is one whose `lender` matches the seller's name, as payees' names match.
  It's credited to the buyer and debited to the seller, and no money comes in for it. Its fees are
  worked out and paid as usual, and none is kept back. A seller who will really wire the loan needs
  another spelling as its lender, such as `"Sam Smith"` for the seller `"Sam"`, and then counts as
  any other lender.
- A **kind** is `loan`, `title`, `recording`, `transfer_tax`, `prepaid`, `commission` or `other`. A
  fee that gives none is `loan` if it's listed under a loan, and `other` among the sale's own fees.
- A **charge** is `{"flat": 900}`, `{"percent": 2.5}` or `{"scale": {…}}`, where a scale has:

| Field | What it holds |
|-|-|
| `brackets` | Each has a `rate` and begins at [`from`], in rising order. No rate is charged below the first |
| [`per`] | A rate is the dollars for this much. The default is 100, which makes it a percent |
| [`round_up`] | If true, a part of `per` is charged as a whole one. A marginal scale counts these steps from its first bracket |
| [`method`] | `"marginal"` (the default) charges each part at its bracket's rate. `"whole"` charges it all at the highest bracket reached |
| [`base`], [`minimum`], [`maximum`] | An amount to add, and then limits on the result. They apply below the first bracket too |

In a marginal scale with `round_up`, the first bracket may begin anywhere, and every later one must
begin a whole number of `per` above it. Otherwise two rates would share a step, so the scale is
refused, whatever the price. A `whole` scale, or one without `round_up`, may have its brackets anywhere.

In a marginal scale, type "from $100,001" or "over $100,000" as `"from": 100000`, since the rate
applies to what's above that. Do so for the first bracket too: it may begin anywhere, so `100001`
isn't refused there, but the charging would begin a dollar late.

## Credits

| `from` | It's worked out on | It comes from |
|-|-|-|
| `{"lender": NAME}` | That lender's loans, added together | The lender, in their one receipt |
| `"seller"` | The price | A debit to the seller |
| `{"agent": NAME}` | The price | That name's commission, and nothing else that it's owed. The statements still charge the whole commission |

Names match as payees' do. A lender must have a loan in the sale, and an agent must be the payee of a
`commission` fee, or the sale is refused. So is one with a credit from the seller's name as a lender.
Type that as `"from": "seller"`, which counts toward the cap.

Credits take turns: the lenders', the seller's contribution, the seller's, and then the agents'. Like
ones go in the order listed. Each gets as much of its offer as these limits allow:

- **`costs`.** It covers only the buyer's part of the kinds that it lists, and no dollar is covered
  twice. Earlier credits keep their amounts, but are spread over their own kinds in whatever way
  leaves it the most. The contribution reports this limit as its `allowed_costs`.
- **`cap`.** The contribution's cap limits the total of the contribution and the seller's and agents'
  credits. A cap with no contribution is typed as a contribution of 0:
  `"seller_contribution": {"amount": {"flat": 0}, "covers": [], "cap": {"percent": 3}}`.
- **`commission`.** An agent's credits together can't pass the `commission` fees that the closing
  would pay them, so one that was paid before doesn't count. One that they keep back as a lender does.

The settlement's `credits` has each one's `label`, `from`, `offered`, `credited` and `unused`, which
the giver keeps. If any is unused, `limited_by` names the limit, and the first of those above in a tie.

## Net-funded loans

If a lender keeps its own fees back from its wire, type `"net_funded": true` on the loan. It's false
if it's left out.

    "loans": [{"lender": "Prairie Bank", "amount": 240000, "net_funded": true, "fees": [
      {"label": "Points", "payee": "Prairie Bank", "paid_by": "buyer", "charge": {"percent": 1}}]}]

The bank isn't paid its points at the closing, and "Money in" has:

    Prairie Bank  237,600.00  Loan from Prairie Bank; Less Points

- It keeps back the fees under that loan whose payee is that lender, of any kind and whoever's cost
  they are, unless they were paid before the closing. Names match as payees' do.
- A net-funded loan that lists no fee to its lender is refused. A fee counts even if it's for nothing
  or was paid before. This has limits. Turkish dotted and dotless i can make two names, as in
  "Yıldız Bank" and "YILDIZ BANK", and so can the two apostrophes, as in "People's Bank" and
  "People’s Bank". And one misspelled fee among several isn't caught: it's listed to be paid.
- Anything else that's owed to that name is still one payment.
- The statements still show the whole loan and each fee, and neither party's cash changes.
- It can't keep back more than its one receipt would be, and the closing pays it any more.
- If it gives credits as an agent too, they come first out of any commission that it wouldn't keep
  back, and then out of the rest, so that it keeps back that much less. A payoff, or anything else
  that it's owed, is paid in full. Its payment names a credit only if some of it comes out of that
  payment. One that lowers what's kept back is named on the receipt, after the fees:

      Prairie Bank  237,000.00  Loan from Prairie Bank; Less Points; Less Broker; Rebate
