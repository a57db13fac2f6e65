# Home sale closing statement

A library that turns a sale's price, deposits, loans, payoffs, fees, transfer taxes and shared bills
into the buyer's statement, the seller's statement and a list of payees. A small command drives it.

## The command

    stet build
    tmp/main examples/elm-street.json
    tmp/main --json < examples/elm-street.json

[That sale](examples/elm-street.json) has every kind of item, and
[this](examples/elm-street.txt) is what it prints. The command exits with 1 for a mistake in the
sale, 2 for a wrong option or a file that can't be read, and 3 if the output was lost.

## The library

Call `settle` in src/closing.stet. It fails only with `TooLarge`, if the amounts don't fit in 64
bits of cents. From a file in src/:

```stet
import time
import ./closing { Deposit, Sale }
import ./report

fn main() {
  sale = Sale {
    property: "1 Elm St",
    buyer: "Bo",
    seller: "Sam",
    closing_date: time.Date { year: 2027, month: 6, day: 15 },
    price: 300_000,
    deposits: [Deposit { amount: 9000 }],
  }
  settlement = closing.settle(sale)
  Console.print("Bo brings {settlement.buyer.brings}")  // Bo brings 291000.00
  Console.print(report.text(settlement))
}
```

## A sale

The JSON and the library's records have the same fields. Those in brackets may be left out, and an
unknown one is refused. Amounts are dollars with up to two places, and rates have up to six.

| Field | What it holds |
|-|-|
| `property`, `buyer`, `seller`, `closing_date`, `price` | Three names, a date such as `"2027-06-15"`, and an amount |
| [`deposits`] | Each has `amount`, [`label`] and [`held_by`]: `"escrow"` (the default) or `"seller"` |
| [`loans`] | Each has `lender`, `amount` and [`fees`], which are worked out on that loan |
| [`payoffs`] | Each has `payee`, `balance` and [`interest`]: `good_through`, `per_day` and [`days_to_arrive`] after the closing |
| [`fees`] | Each has `label`, `payee`, `charge`, `paid_by` and [`kind`], and is worked out on the price |
| [`transfer_taxes`] | Each has `label`, `payee`, `charge`, `paid_by` and [`exempt`], the part of the price that isn't taxed |
| [`bills`] | Each has `label`, `amount`, `period` (`first` and `last`, both included), `paid_by` and [`day_count`] |
| [`day_count`] | `"actual"` (the default), `"365"`, which skips February 29, or `"360"`, where each month has 30 days |
| [`closing_day_owner`] | `"buyer"` (the default) or `"seller"` |
| [`seller_contribution`] | `amount` (a charge on the price), `covers` (a list of kinds) and [`cap`]: a `percent` of the price, or of a lower [`appraised_value`] |

- A fee or a tax is **paid by** `"buyer"`, `"seller"` or both, as in `{"seller_percent": 50}`.
- A bill is **paid by** `"buyer"` or `"seller"` if that party has paid or will pay all of it
  outside the closing. With `{"closing_to": "County"}`, the closing pays it.
- A **kind** is `loan`, `title`, `recording`, `transfer_tax`, `prepaid`, `commission` or `other`
  (the default).
- A **charge** is `{"flat": 900}`, `{"percent": 2.5}` or `{"scale": {…}}`, where a scale has:

| Field | What it holds |
|-|-|
| `brackets` | Each has a `rate` and begins at [`from`], in rising order. Nothing is charged below the first |
| [`per`] | A rate is the dollars for this much. The default is 100, which makes it a percent |
| [`round_up`] | If true, a part of `per` is charged as a whole one |
| [`method`] | `"marginal"` (the default) charges each part at its bracket's rate. `"whole"` charges it all at the highest bracket reached |
| [`base`], [`minimum`], [`maximum`] | An amount to add, and then limits on the result |

## What's proved

For every settlement that `settle` returns:

- The money in equals the money out, to the cent.
- Each party's cash is what the lines of their statement add up to.
- Every day of a bill is in the share of the party who owns the house that day, and not in the
  other's. The two shares add up to the bill, and a party with no days has no share.
- Counting the bills that they pay outside the closing, each party pays exactly the total of their
  own shares. So whoever pays for the other's days is credited for them.
- The seller's contribution is the same on both statements. It's never more than the offer, the cap,
  or what the buyer's statement charges for the kinds of cost that it covers.

For the functions that `settle` is made of:

- A bill's shares are in proportion to the days counted, to the nearest cent, and splitting a period
  never changes its count.
- A percent is right to the nearest cent, and a scale stays within its minimum and maximum.
- The two parts of a fee add up to it, and a party who isn't to pay it is charged nothing.
- A contribution is as large as its three limits allow.
- Each payee gets the total of the ledger's entries in their name, or is a party getting their cash.

## What's only tested

- That each deposit, loan, payoff, fee and tax reaches the right statement and payee, on the right
  basis. Generated sales are compared with a separate, slow model.
- The arithmetic of a scale's brackets, a payoff's interest, and which days the 365-day and 360-day
  methods count.
- Reading JSON, and the text and JSON that are printed.
- That nothing crashes. Arithmetic that isn't proved to fit is checked as it runs.
