# Notes

## Open questions about the spec

- **Which day-count methods?** The spec names none. There are three: calendar days, a 365-day year
  and a 360-day year. Each divides a bill by the days that it counts in that bill's own period, so
  the two shares always add up to the bill.
- **Who owns the day of closing?** Custom differs by state. The buyer does, unless the sale says
  otherwise.
- **Which costs may the seller's contribution cover?** That depends on the contract and the loan,
  so the sale has to list the kinds. Only the buyer's part of fees and transfer taxes can count,
  and never the price or the buyer's share of a bill.
- **What happens to a contribution that isn't used up?** The seller keeps it, and the statement
  says how much that was.

## Rules that must always hold

1. The money that comes in equals the money that goes out, to the cent.
2. I bring or receive exactly what the lines of my statement add up to, and each payee gets exactly
   what the two statements charge for them.
3. Every day of a shared bill is either mine or the other party's, never both and never neither,
   and our two shares add up to the bill.
4. If I paid for the other party's days, I get the credit. I never pay for days that aren't mine.
5. The seller's contribution is never more than the costs that it may cover, the amount that was
   offered or the cap.
6. A fee or a transfer tax is what its scale says, rounded once, and is charged once between us.
