// Fees and transfer taxes: what each comes to, and how the parties share it.
import ./charges { Charge }
import ./dues
import ./ledger { CostKind, Entry, Name, Party, Total }
import ./money { Amount, Percent, TooLarge }

pub data Fee { label: Name, payee: Name, kind: CostKind = :other, charge: Charge, paid_by: Payer }

// `exempt` is the part of the price that isn't taxed.
pub data TransferTax {
  label: Name,
  payee: Name,
  charge: Charge,
  paid_by: Payer,
  exempt: Amount = 0,
}

// With `seller_percent`, the buyer pays the rest.
pub type Payer = buyer | seller | seller_percent(Percent)

// Returns the buyer's entry and the seller's, either of which may be for nothing.
pub fn Fee.entries(self, basis: Amount) -> List<Entry> fails TooLarge {
  claim if fails { dues.of_fee(self, basis, :everything) > Int.max_value() }
  claim if succeeds {
    every total: Total {
      ledger.tally(result, total) == dues.of_fee(self, basis, total)
    }
  }

  // The fee is charged once between them, and all of it goes to its payee.
  claim if succeeds {
    ledger.owed(result, :buyer) + ledger.owed(result, :seller) == @charge.on(basis).units
      and every entry in result {
        entry.credit == :outsider(@payee) and entry.section == :cost(@kind)
      }
  }

  // Nobody is charged for a fee that the other party agreed to pay.
  claim if succeeds and @paid_by is :buyer { ledger.owed(result, :seller) == 0 }
  claim if succeeds and @paid_by is :seller { ledger.owed(result, :buyer) == 0 }

  amount = @charge.on(basis)
  sellers_part: Amount = match @paid_by {
    :buyer => 0
    :seller => amount
    :seller_percent(percent) => money.percent_of(amount, percent)
  }

  [@entry(:buyer, amount - sellers_part), @entry(:seller, sellers_part)]
}

fn Fee.entry(self, party: Party, amount: Amount) -> Entry {
  Entry {
    section: :cost(@kind),
    label: @label,
    amount,
    debit: :party(party),
    credit: :outsider(@payee),
  }
}

pub fn TransferTax.entries(self, price: Amount) -> List<Entry> fails TooLarge {
  claim if fails { dues.of_tax(self, price, :everything) > Int.max_value() }
  claim if succeeds {
    every entry in result { entry.section == :cost(:transfer_tax) }
  }

  claim if succeeds {
    every total: Total {
      ledger.tally(result, total) == dues.of_tax(self, price, total)
    }
  }

  fee = Fee {
    label: @label,
    payee: @payee,
    kind: :transfer_tax,
    charge: @charge,
    paid_by: @paid_by,
  }

  fee.entries(max(price - @exempt, 0))
}
