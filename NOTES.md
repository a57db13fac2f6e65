# Notes

## Rules that must always hold

1. The money that comes in equals the money that goes out, to the cent.
2. I bring or receive exactly what the lines of my statement add up to.
3. Each payee gets exactly what the two statements charge for them, less the credits that they give
   as an agent. What a lender keeps back counts as paid to it.
4. A payoff is never sent short.
5. Every day of a shared bill is either mine or the other party's, never both and never neither, and
   our two shares add up to the bill. I pay for just my own days, so if I paid for the other party's,
   I get the credit.
6. A fee or a transfer tax is what its scale says, rounded once, and is paid once. Counting what we
   paid before the closing, each of us is charged exactly our agreed part. So a fee that was paid
   before is owed to the party who paid it, and not to its payee.
7. I never pay a scale's rate for a bracket that my amount didn't reach, so I pay none below the
   first. With `round_up`, I'm charged only for whole steps, each at one rate.
8. No dollar of my costs is covered twice, or by a credit or a contribution that may not cover it.
   Neither is ever more than was offered, or is cut while its limits leave room.
9. The seller and the agents together never give more than the cap, even if the seller also lends.
10. An agent's credits come only out of the commission that the closing would pay them, counting any
    that they keep back as a lender, and never come to more than it.
11. A loan from the seller brings no money into the closing.
12. A lender keeps back only its own fees on a loan that's net funded, and that changes neither
    party's statement or cash.

## Other rules that a user would notice

### Amounts and scales

- Amounts are rounded once, to the nearest cent, and a half goes up. A contribution's cap is
  rounded down.
- In a split fee or a shared bill, the seller's part is rounded and the buyer has the rest.
- A bracket includes its `from`, so "over $500,000" in a `whole` scale is `500000.01`. There the
  basis picks its bracket before it's rounded up, but after `exempt` is taken off, so an exemption
  can take a sale under a mansion tax's threshold.
- A payoff's interest includes the day that the money arrives. A quote that's good past that day is
  paid in full, and any refund is the lender's to make.

### Bills

- A bill is divided by the days that its method counts in its own period, which may lie wholly before
  or after the closing. No daily rate is rounded, so a share can differ by cents from one worked out
  with a rounded rate.
- The 365-day method charges neither party for February 29. In the 360-day method a 31st counts as
  nothing, and February's last day fills the month to 30.
- A bill for a single day that its method doesn't count goes whole to that day's owner.

### The contribution and the credits

- They can cover only fees and transfer taxes, and never the price or the buyer's share of a bill.
- They may cover a fee that the buyer has already paid, even if the buyer then gets cash back.
- The seller keeps any of the contribution that's unused, and the settlement says how much that was.
- The seller's own part of a fee or a tax doesn't count toward the cap.
- A loan for nothing makes its lender one who may give a credit. A `commission` fee makes its payee
  an agent even if it's for nothing, is a loan's fee or is the buyer's to pay.

### Net funding

- A lender's one receipt includes its other loans and its credits as a lender, so it may keep a fee
  back from those too, as on a credit line with nothing drawn.
- A lender that can't keep back all of its fees keeps them in the statements' order. That's settled
  before its credits as an agent, so a commission that its receipt has no room for is one that it
  wouldn't keep back.
- A lender keeps back no other fee in place of a commission that its credit lowers. Say it lends
  3,000, with a commission of 1,000 and then points of 2,400, and gives 400 as an agent. It sends 400,
  and is paid the last 400 of its points.

### Statements and payments

- A seller who is short brings cash, and a buyer who has overpaid gets cash back. A party's cash is
  always a payment of its own.
- A line or a payment for nothing is left out. An item is a purpose of a receipt or a payment only if
  it changes that amount, and two in a row with the same label are one purpose.
- A fee that's kept back in part is a purpose of both the lender's receipt and its payment. An agent's
  credits draw on its commission in the order listed, and one of those may be on both too. A
  commission that a credit wholly cancels is still named as kept back.
- Names that differ only in case, or in spaces at either end, get one payment, as do namesakes, and
  "Weiß" and "Weiss". A doubled space, a no-break space or an invisible mark inside a name makes two.
- A payment keeps the first spelling that had money in it, while a credit's `from` is reported as it
  was typed.

### Input and refusals

- A name or a label is blank, and so refused, if it has only spaces and invisible characters.
- A day count is spelled just as it would be in quotes, so `360.0` is refused, as `"360.0"` is.
- A fee's `kind` or a bill's `day_count` of `null` is one that's left out.
- Only a fee can be paid before the closing, so `paid_before` on a transfer tax is refused.
- A credit from an unknown lender or agent is refused even if it offers nothing. One from the seller's
  name as a lender gets the message to type it as the seller's, even if they have no loan in the sale.
- A net-funded loan needs a fee to its lender under that same loan, even if the lender is the seller.
- The message names the first credit that's refused, or else the first such loan.
- A settlement's JSON from before prorations had `paid_by` can still be read, so in the library that
  field is optional. It's then none, and the text names no payer. `settle` always fills it in.
