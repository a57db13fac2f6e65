// New loans to the buyer: who sends each one, and which of its fees the lender may keep back.
import unicode
import ./costs { Fee }
import ./dues
import ./ledger { Entry, Total }
import ./money { Amount, TooLarge }
import ./names { Name }
import ./wires { Wire }

// A loan's fees are worked out on its amount. If it's net funded, the lender keeps back those that
// it would be paid, and sends the rest.
pub data Loan { lender: Name, amount: Amount, fees: List<Fee> = [], net_funded: Bool = false }

// A net-funded loan lists no fee to its lender. If that's a misspelling, the fee would be paid
// twice. `at` is the loan's position in the sale's list.
pub data NoFeeToLender { at: Size, lender: Name }

NoFeeToLender is Shown {
  fn text(self) -> LogLine {
    "\"loans[{@at}].net_funded\": none of this loan's fees has its lender {@lender} as its payee, so nothing would be kept back"
  }
}

pub fn check_net_funding(loans: [Loan]) fails NoFeeToLender {
  claim never panics
  claim succeeds == dues.net_funders_have_fees(loans)

  for at, loan in loans {
    if not loan.net_funded { continue }
    key = unicode.name_key(loan.lender)
    if not loan.fees.any(fee => unicode.name_key(fee.payee) == key) {
      fail NoFeeToLender { at, lender: loan.lender }
    }
  }
}

// A loan in the seller's name is the seller's own, so nothing is sent or kept back.
fn Loan.is_sellers(self, seller: Name) -> Bool { names.is_same_name(@lender, seller) }

// A seller who lends gets that much less at the closing.
pub fn Loan.entry(self, seller: Name) -> Entry {
  claim every total: Total { result.toward(total) == dues.of_loan(self, seller, total) }

  Entry {
    section: :loan,
    label: "Loan from {@lender}",
    amount: @amount,
    debit: if @is_sellers(seller) { :party(:seller) } else { :outsider(@lender) },
    credit: :party(:buyer),
  }
}

// Lists the fees under each loan, in order.
pub fn fee_entries(loans: [Loan], seller: Name) -> List<Entry> fails TooLarge {
  claim if fails {
    dues.of_loan_fees(loans, seller, :everything) > Int.max_value()
  }

  claim if succeeds {
    every entry in result { entry.section is :cost(_) }
  }

  claim if succeeds {
    every total: Total {
      ledger.tally(result, total) == dues.of_loan_fees(loans, seller, total)
    }
  }

  claim if succeeds { wires.keeps_in_order(result, loans, seller) }

  var entries = List<Entry>()
  for at, loan in loans {
    invariant wires.keeps_in_order(entries, loans[..at], seller)
    invariant every total: Total {
      ledger.tally(entries, total) == dues.of_loan_fees(loans[..at], seller, total)
    }

    added = loan.fee_entries(seller)
    proof wires.commissions_add(entries, added)
    entries.append(added)
  }

  entries
}

// Lists this loan's fees, which are `loan` costs unless they give another kind. If it's net funded,
// those that are to the lender are marked as keepable.
fn Loan.fee_entries(self, seller: Name) -> List<Entry> fails TooLarge {
  claim if fails {
    dues.of_fees_under(self, seller, :everything) > Int.max_value()
  }

  claim if succeeds {
    every entry in result { entry.section is :cost(_) }
  }

  claim if succeeds {
    every total: Total {
      ledger.tally(result, total) == dues.of_fees_under(self, seller, total)
    }
  }

  claim if succeeds {
    every wire: Wire {
      wires.kept_commission(result, wire) == dues.kept_commission_under(self, seller, wire)
    }
  }

  if not @net_funded or @is_sellers(seller) { return costs.fee_entries(@fees, @amount, :loan) }

  lender = unicode.name_key(@lender)
  var entries = List<Entry>()
  for at, fee in @fees {
    invariant every total: Total {
      ledger.tally(entries, total)
        == if total == :keepable_by(lender) {
          dues.of_fees(@fees[..at], @amount, :loan, :paid_to(lender))
        } else {
          dues.of_fees(@fees[..at], @amount, :loan, total)
        }
    }

    invariant every wire: Wire {
      if wire.key == lender {
        wires.kept_commission(entries, wire)
          == dues.kept_commission_among(@fees[..at], @amount, wire)
      }
    }

    var added = fee.entries(@amount, :loan)
    if fee.paid_before is none and unicode.name_key(fee.payee) == lender {
      for edit entry in added { entry.is_keepable = true }
    }

    proof wires.commissions_add(entries, added)
    entries.append(added)
  }

  entries
}
