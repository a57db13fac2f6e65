// Fees and transfer taxes: what each comes to, and how the parties share it.
import ./charges { Charge }
import ./dues
import ./ledger { CostKind, Entry, Party, Total }
import ./money { Amount, Percent, TooLarge }
import ./names { Name }

// A fee with no `kind` is a `loan` cost if it's listed under a loan, and otherwise `other`.
pub data Fee {
  label: Name,
  payee: Name,
  kind: CostKind? = none,
  charge: Charge,
  paid_by: Payer,              // Whose cost it is.
  paid_before: Party? = none,  // Who has already paid all of it.
}

// A fee that was paid before the closing, with its whole amount.
pub data PaidFee { label: Name, payee: Name, by: Party, amount: Amount }

// `exempt` is the part of the price that isn't taxed.
pub data TransferTax {
  label: Name,
  payee: Name,
  charge: Charge,
  paid_by: Payer,
  exempt: Amount = 0,
}

// With `seller_percent`, the buyer pays the rest.
pub type Payer = buyer | seller | seller_percent(Percent)

// `usual_kind` is for the fees that give none.
pub fn fee_entries(fees: [Fee], basis: Amount, usual_kind: CostKind) -> List<Entry> fails TooLarge {
  claim if fails {
    dues.of_fees(fees, basis, usual_kind, :everything) > Int.max_value()
  }

  claim if succeeds {
    every entry in result { entry.section is :cost(_) }
  }

  claim if succeeds {
    every total: Total {
      ledger.tally(result, total) == dues.of_fees(fees, basis, usual_kind, total)
    }
  }

  var entries = List<Entry>()
  for at, fee in fees {
    invariant every total: Total {
      ledger.tally(entries, total) == dues.of_fees(fees[..at], basis, usual_kind, total)
    }

    entries.append(fee.entries(basis, usual_kind))
  }

  entries
}

// Returns the buyer's entry and the seller's, either of which may be for nothing.
pub fn Fee.entries(self, basis: Amount, usual_kind: CostKind) -> List<Entry> fails TooLarge {
  claim if fails {
    dues.of_fee(self, basis, usual_kind, :everything) > Int.max_value()
  }

  claim if succeeds {
    every total: Total {
      ledger.tally(result, total) == dues.of_fee(self, basis, usual_kind, total)
    }
  }

  claim if succeeds {
    every entry in result {
      entry.section == :cost(@kind else usual_kind) and entry.debit is :party(_)
    }
  }

  // Counting what they've already paid, the fee is charged once between them.
  claim if succeeds {
    @outlay(:buyer, basis, result) + @outlay(:seller, basis, result) == @charge.on(basis).units
  }

  // All of it goes to its payee, or none if they've been paid.
  claim if succeeds {
    every entry in result {
      (entry.credit == :outsider(@payee)) == (@paid_before is none)
    }
  }

  // Nobody is left paying for a fee that the other party agreed to pay.
  claim if succeeds and @paid_by is :buyer { @outlay(:seller, basis, result) == 0 }
  claim if succeeds and @paid_by is :seller { @outlay(:buyer, basis, result) == 0 }

  amount = @charge.on(basis)
  sellers_part: Amount = match @paid_by {
    :buyer => 0
    :seller => amount
    :seller_percent(percent) => money.percent_of(amount, percent)
  }

  kind = @kind else usual_kind
  [@entry(kind, :buyer, amount - sellers_part), @entry(kind, :seller, sellers_part)]
}

// What a party pays for the fee in all, before the closing and by these entries.
spec fn Fee.outlay(self, party: Party, basis: Amount, entries: [Entry]) -> Int {
  ledger.owed(entries, party)
    + if @paid_before == party { @charge.cents_on(basis.units) } else { 0 }
}

// A party who has already paid the fee takes its payee's place. They owe their own part to
// themselves, which keeps it a cost of theirs but puts it on no statement.
fn Fee.entry(self, kind: CostKind, party: Party, amount: Amount) -> Entry {
  Entry {
    section: :cost(kind),
    label: @label,
    amount,
    debit: :party(party),
    credit: if @paid_before is some(payer) { :party(payer) } else { :outsider(@payee) },
  }
}

pub fn paid_before(fees: [Fee], basis: Amount) -> List<PaidFee> fails TooLarge {
  claim if fails {
    every kind: CostKind {
      dues.of_fees(fees, basis, kind, :everything) > Int.max_value()
    }
  }

  var paid = List<PaidFee>()
  for fee in fees {
    payer = fee.paid_before else continue
    amount = fee.charge.on(basis)
    if amount > 0 {
      paid.push(PaidFee { label: fee.label, payee: fee.payee, by: payer, amount })
    }
  }

  paid
}

pub fn tax_entries(taxes: [TransferTax], price: Amount) -> List<Entry> fails TooLarge {
  claim if fails { dues.of_taxes(taxes, price, :everything) > Int.max_value() }
  claim if succeeds {
    every entry in result { entry.section is :cost(_) }
  }

  claim if succeeds {
    every total: Total {
      ledger.tally(result, total) == dues.of_taxes(taxes, price, total)
    }
  }

  var entries = List<Entry>()
  for tax in taxes { entries.append(tax.entries(price)) }
  entries
}

fn TransferTax.entries(self, price: Amount) -> List<Entry> fails TooLarge {
  claim if fails { dues.of_tax(self, price, :everything) > Int.max_value() }
  claim if succeeds {
    every entry in result { entry.section == :cost(:transfer_tax) }
  }

  claim if succeeds {
    every total: Total {
      ledger.tally(result, total) == dues.of_tax(self, price, total)
    }
  }

  fee = Fee { label: @label, payee: @payee, charge: @charge, paid_by: @paid_by }
  fee.entries(max(price - @exempt, 0), :transfer_tax)
}
