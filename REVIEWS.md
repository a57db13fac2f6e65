# Reviews

## 2027-01-07, at 231801f (net-funded loans)

**No bug found.**

### What I tried

- 20,000 random sales through the built program, as JSON and as text, against a separate exact model
  that counts days one by one and spreads credits by maximum flow. They mixed net funding, credits,
  fees paid before the closing, scales, leap days, month ends and names with several roles. The cash,
  receipts, payees, credits and each receipt's "Less " purposes all agreed.
- About 110 odd inputs (numbers, dates, nulls, repeated keys, encodings, control characters, the
  largest amounts), a sale cut short at every byte, and 5,000 with bytes changed. None crashed it.
- Links, a folder, a slow pipe, closed and full streams, and piping the program into itself.
- README.md's library example, with a net-funded loan added, and its sale and settlement through JSON.
- 200,000 fees, payoffs or brackets, and 100,000 lenders who are also agents. None took 2 seconds.

### For the owner to decide

README.md or NOTES.md allows each of these, but each could hurt someone, and none prints a warning.
The price is 300,000 unless it's given.

1. **A payoff can be sent short.** Bank lends 240,000, net funded, with its own Points of 2,400 and a
   `commission` fee of 1,000. It gives 400 as an agent, and the seller has a payoff of 150,000 to it.
   It keeps back the whole commission, and the payoff goes out as 149,600.00, for "Payoff to Bank; Less
   Rebate". The bank's total is right, but a short payoff may not release the lien. Should the credit
   come out of the commission that's kept back? This is NOTES.md's second open question.
2. **A wire's purposes may not explain its amount.** Without that payoff, the bank sends 237,000.00,
   for "Loan from Bank; Less Points; Less Broker". Those come to 236,600, and the receipt doesn't name
   the 400. Likewise, Points on two net-funded loans from one bank are a single "Less Points".
3. **A fee on one loan can be taken from another's wire.** Bank lends 240,000, not net funded, and has
   a net-funded credit line of 0 with a Setup fee of 250. It's shown as sending 239,750.00, and is paid
   nothing. If it funds the first loan in full, as typed, 240,000 arrives and the 250 is never sent.
   This is NOTES.md's first open question.
4. **`net_funded` does nothing if the fee's payee is spelled differently.** With the lender
   "Bank, loan 1" and Points of 2,400 to "Bank", it shows 240,000.00 in and 2,400.00 to pay, so the
   points could be paid twice. A no-break space in one name does the same. README.md suggests loan
   numbers in payees' names. Should a net-funded loan that keeps nothing back be pointed out?
5. **The cap doesn't count fees that are the seller's to pay.** With a cap of 3% (9,000), a `title` fee
   of 30,000 that's `paid_by` the seller passes untouched. A lender may count a buyer's usual cost that
   the seller agreed to pay toward its cap.
6. **A buyer can leave with the seller's contribution as cash.** With a loan of 300,000, an appraisal
   of 600 that the buyer paid before, and a contribution of 600, the buyer receives 600.00.

These still behave as the owner has already ruled: two payees named John Smith share one payment, an
`exempt` of 100,000 takes a sale of 1,050,000 under a mansion tax that begins at 1,000,000, and a first
bracket typed as 100001 can charge one step too few.

## 2027-01-07, at d23248e (a second look)

**One minor bug, in matching names. No amount on a statement was wrong.**

### The bug

**Turkish names that differ only in case are two payees.**

    {"property": "1 Elm", "buyer": "Bo", "seller": "Sam", "closing_date": "2027-06-15", "price": 300000,
     "loans": [{"lender": "Yıldız Bank", "amount": 240000, "net_funded": true, "fees": [
       {"label": "Points", "payee": "YILDIZ BANK", "paid_by": "buyer", "charge": {"percent": 1}}]}]}

- **The right answer:** the bank sends 237,600.00 and isn't among the payees. NOTES.md says that names
  that differ only in case get one payment, with no exception, and a lender's name matches as a payee's does.
- **What it did:** it showed 240,000.00 from "Yıldız Bank" and a payment of 2,400.00 to "YILDIZ BANK",
  with no warning, so the points could be paid twice.
- Likewise, fees to "İpek Title" and "ipek title" make two payments, and a credit from the agent
  "YILDIZ REALTY" is refused when the commission is to "Yıldız Realty". I found no other letters that do this.

### What I tried

I looked where the review above didn't.

- Real sales that the input has no field for, and fields that are easy to misread. See below.
- The library from a separate project, and `stet release --scripts` on a copy, which passed.
- 4,000 random sales, each settled again with its items shuffled (but not its credits), and again a day
  earlier with the seller owning the day of closing. No amount changed. The text's statements had the
  JSON's lines in the right columns, and the release printed the same bytes as `stet build`'s program.
- 30,000 spellings of amounts and percents, with exponents and long runs of zeros, against exact
  fractions. None was misread. The only valid ones refused had an exponent inside quotes.
- 15,495 pairs of a letter and its other case or its decomposed form, as payees' names. Wide letters,
  emoji, line separators and labels such as "Totals" in the text.
- Choices typed in the wrong shape, such as `{"seller": 50}`, nesting a million deep, two sales in one
  file, a sale inside another, non-blocking pipes, and a limit on the output file's size.
- Large sales that are all in one name, such as 200,000 fees under one net-funded loan and 100,000
  credits from one agent, and names of up to 2 MB. None took a second.

### For the owner to decide

README.md or NOTES.md allows each of these. The price is 300,000, and the closing is on 2027-06-15.

1. **Nothing printed says who has to pay a bill.** On a fee, `paid_by` is whose cost it is, but on a
   bill it's who pays the collector. Type 2026's unpaid tax of 6,200 as `"paid_by": "seller"`, and it's
   on neither statement and has no payee, so the buyer takes the house with the tax unpaid. Type 2027's
   that way when the buyer will get the bill, and the buyer is debited 3,397.26 instead of being credited
   2,802.74. Both show the same shares as the right sale would, in the text and the JSON. Should each
   bill say who is taken to pay it?
2. **A seller's loan to the buyer shows as money that arrives.** Sam, the seller, carries a note for
   240,000, typed as a loan from Sam, and has a payoff of 100,000. It shows 240,000.00 in from Sam, and
   "Seller receives 200,000.00". Only the buyer's 60,000 would really arrive, and Sam has to bring
   40,000. The note isn't on Sam's statement, and `net_funded` doesn't help. Should this be supported,
   refused, or named in README.md as something that it can't do?
3. **A seller who is also a lender can give more than the cap.** The cap is 3% (9,000), the buyer has
   12,000 of title costs, and Sam lends 20,000 behind the bank. Sam's contribution of 9,000 and a credit
   of 3,000 from `{"lender": "Sam"}` are both given in full. Lenders' credits don't count toward the cap,
   but NOTES.md's rule 10 says that the seller never gives more than it.
4. **Another project can't add the library.** `stet add` on this project says that it has no
   `closing.stet`, and on its src/ that no module is marked `pub module`. Importing it by path is refused
   too. It works from a file in src/, as README.md says, or if its sources are copied. Is that enough
   for the spec's "a library"?
5. **A loan's fee isn't of the kind `loan` unless it says so.** With Points of 2,400 typed as in
   README.md's net-funded example, a contribution of 2,000 that covers `loan` gives the buyer nothing.
   It's reported as unused, but the text shows no fee's kind, so it doesn't say why.

The first review's fourth case is easier to hit than it says: "People's Bank" and "People’s Bank", with
a straight and a curly apostrophe, are two names, so nothing is kept back.
