# Reviews

## 2027-01-07, at 231801f (net-funded loans)

**No bug found.**

### What I tried

- 20,000 random sales through the built program, as JSON and as text, against a separate exact model
  that counts days one by one and spreads credits by maximum flow. They mixed net funding, credits,
  fees paid before the closing, scales, leap days, month ends and names with several roles. The cash,
  receipts, payees, credits and each receipt's "Less " purposes all agreed.
- About 110 odd inputs (numbers, dates, nulls, repeated keys, encodings, control characters, the
  largest amounts), a sale cut short at every byte, and 5,000 with bytes changed. None crashed it.
- Links, a folder, a slow pipe, closed and full streams, and piping the program into itself.
- README.md's library example, with a net-funded loan added, and its sale and settlement through JSON.
- 200,000 fees, payoffs or brackets, and 100,000 lenders who are also agents. None took 2 seconds.

### For the owner to decide

README.md or NOTES.md allows each of these, but each could hurt someone, and none prints a warning.
The price is 300,000 unless it's given.

1. **A payoff can be sent short.** Bank lends 240,000, net funded, with its own Points of 2,400 and a
   `commission` fee of 1,000. It gives 400 as an agent, and the seller has a payoff of 150,000 to it.
   It keeps back the whole commission, and the payoff goes out as 149,600.00, for "Payoff to Bank; Less
   Rebate". The bank's total is right, but a short payoff may not release the lien. Should the credit
   come out of the commission that's kept back? This is NOTES.md's second open question.
2. **A wire's purposes may not explain its amount.** Without that payoff, the bank sends 237,000.00,
   for "Loan from Bank; Less Points; Less Broker". Those come to 236,600, and the receipt doesn't name
   the 400. Likewise, Points on two net-funded loans from one bank are a single "Less Points".
3. **A fee on one loan can be taken from another's wire.** Bank lends 240,000, not net funded, and has
   a net-funded credit line of 0 with a Setup fee of 250. It's shown as sending 239,750.00, and is paid
   nothing. If it funds the first loan in full, as typed, 240,000 arrives and the 250 is never sent.
   This is NOTES.md's first open question.
4. **`net_funded` does nothing if the fee's payee is spelled differently.** With the lender
   "Bank, loan 1" and Points of 2,400 to "Bank", it shows 240,000.00 in and 2,400.00 to pay, so the
   points could be paid twice. A no-break space in one name does the same. README.md suggests loan
   numbers in payees' names. Should a net-funded loan that keeps nothing back be pointed out?
5. **The cap doesn't count fees that are the seller's to pay.** With a cap of 3% (9,000), a `title` fee
   of 30,000 that's `paid_by` the seller passes untouched. A lender may count a buyer's usual cost that
   the seller agreed to pay toward its cap.
6. **A buyer can leave with the seller's contribution as cash.** With a loan of 300,000, an appraisal
   of 600 that the buyer paid before, and a contribution of 600, the buyer receives 600.00.

These still behave as the owner has already ruled: two payees named John Smith share one payment, an
`exempt` of 100,000 takes a sale of 1,050,000 under a mansion tax that begins at 1,000,000, and a first
bracket typed as 100001 can charge one step too few.
