# Notes

## Open questions about the spec

- **Should a lender keep back another fee in place of a commission that its credit lowers?** It only
  matters if its fees come to more than it sends. Say it lends 3,000, with a commission of 1,000 and
  then points of 2,400, and gives 400 as an agent. For now it "keeps back that much less", so it sends
  400 and is paid the last 400 of its points. Otherwise it would send nothing and be paid nothing.

## Rules that must always hold

1. The money that comes in equals the money that goes out, to the cent.
2. I bring or receive exactly what the lines of my statement add up to, and each payee gets exactly
   what the two statements charge for them, less the credits that they give as an agent. A fee that
   was paid before the closing is owed to the party who paid it, and not to its payee. What a lender
   keeps back counts as paid to it.
3. Every day of a shared bill is either mine or the other party's, never both and never neither,
   and our two shares add up to the bill.
4. If I paid for the other party's days, I get the credit. I never pay for days that aren't mine.
5. The seller's contribution is never more than the costs that it may cover, the amount that was
   offered or the cap.
6. A fee or a transfer tax is what its scale says, rounded once, and is charged once between us.
7. I never pay a scale's rates on an amount that's below all of its brackets.
8. With `round_up`, I'm charged only for whole steps, each at one rate, and never at the rate of a
   bracket that my amount didn't reach.
9. No dollar of my costs is covered twice, or by a credit or a contribution that may not cover it,
   and no credit is cut while its limits leave room.
10. The seller and the agents together never give more than the cap, nor an agent more than the
    commission that the closing would pay them, counting any that they keep back as a lender.
11. A fee is paid once, and counting what we paid before the closing, each of us is charged exactly
    our agreed part.
12. Neither party's statement or cash changes because a loan is net funded.
13. A lender keeps back only its own fees on a loan that's net funded.
14. A loan from the seller brings no money into the closing, and never lets the seller give more than
    the cap.
15. A payoff is never sent short. An agent's credits come only out of its commission.

## Other rules that a user would notice

- Amounts are rounded once, to the nearest cent, and a half goes up. A contribution's cap is
  rounded down.
- In a split fee or a shared bill, the seller's part is rounded and the buyer has the rest.
- There are three day counts: calendar days, a 365-day year and a 360-day year. Each divides a bill
  by the days that it counts in that bill's own period.
- The buyer owns the day of closing, unless the sale says otherwise.
- No daily rate is rounded, so a share can differ by cents from one worked out with a rounded rate.
- The 365-day method leaves February 29 out of both parties' counts. It doesn't charge 1/365 of the
  bill for it, since the two shares would then come to more than the bill.
- In the 360-day method a 31st counts as nothing, and February's last day fills the month to 30.
- A day count is spelled just as it would be in quotes, so `360.0` is refused, as `"360.0"` is.
- A bill for a single day that its method doesn't count goes whole to that day's owner.
- A bill may lie wholly before or after the closing, as last year's unpaid tax does.
- A settlement's JSON from before prorations had `paid_by` can still be read, so in the library that
  field is optional. It's then none, and the text names no payer. `settle` always fills it in.
- A bracket includes its `from`, so "over $500,000" in a `whole` scale is `500000.01`. There the
  basis picks its bracket before it's rounded up.
- `exempt` only lowers the price that a tax is worked out on. So a wholly exempt sale still pays a
  flat tax, a base or a minimum, and an exemption can take a sale under a mansion tax's threshold.
- The sale lists the kinds of cost that the seller's contribution and each credit cover. Only the
  buyer's part of fees and transfer taxes can count, and never the price or the buyer's share of a bill.
- The seller keeps any of the contribution that's unused, and the statement says how much that was.
- A credit's `from` is reported as it was typed, while a payment keeps the first spelling that had
  money in it.
- A loan for nothing still makes its lender one who may give a credit. A `commission` fee makes its
  payee an agent even if it's for nothing, is a loan's fee or is the buyer's to pay.
- A credit from an unknown lender or agent is refused even if it offers nothing. The message names
  the first such credit.
- A lender's credit in the seller's name gets the message to type it as the seller's, even if they
  have no loan in the sale.
- A credit that gets nothing adds no purpose to a receipt or a payment. Two in a row with the same
  label are one purpose, as two such fees are.
- A credit may cover a fee that the buyer has already paid, even if the buyer then gets cash back.
- A fee's `kind` of `null` is one that's left out, as a bill's `day_count` of `null` is.
- Only a fee can be paid before the closing, so `paid_before` on a transfer tax is refused.
- A payoff's interest includes the day that the money arrives. A quote that's good past that day is
  paid in full, and any refund is the lender's to make.
- A seller who is short brings cash, and a buyer who has overpaid gets cash back.
- Payees go by spelling. Names that differ only in case, or in spaces at either end, get one payment,
  as do namesakes, and "Weiß" and "Weiss". A doubled space, a no-break space or an invisible mark
  inside a name makes two, and so can a Turkish i in another case, or the other apostrophe.
- Only its own fees on a net-funded loan are netted against what a lender sends, and a party's cash is
  always a payment of its own.
- A net-funded loan needs a fee to its lender under that same loan, even if the lender is the seller.
  The message names the first loan without one, and a refused credit is reported before it.
- A fee that was paid before the closing isn't kept back, since it would then be paid twice.
- A wire can't be negative. If a net-funded lender's fees come to more than it sends, as on a credit
  line with nothing drawn, it keeps back all of its one receipt, its other loans and its credits as a
  lender included, and the closing pays it the rest.
- A lender that can't keep back all of its fees keeps them in the statements' order. A fee that's
  kept in part is a purpose of both its receipt and its payment, whichever isn't for nothing.
- What a lender would keep back is settled before its credits as an agent. So a commission that its
  receipt has no room for is one that it wouldn't keep back. And if a credit lowers what's kept back,
  the lender sends that much, even if it had no room for a later fee (see the open question).
- An agent's credits draw on its commission in the order listed, and one may be named on both its
  payment and its receipt. A commission that a credit wholly cancels is still named as kept back.
- A fee of which nothing is kept back adds no "Less " purpose, and two that are kept back in a row
  with the same label add one.
- A line or a payment for nothing is left out.
- A name or a label is blank, and so refused, if it has only spaces and invisible characters.
