// Credits toward the buyer's costs, and who may give one.
import unicode
import ./charges { Charge }
import ./closing { Sale }
import ./ledger { CostKind, Entry, Name }
import ./money { Amount }

// A lender's is worked out on all of their loans, and any other on the price.
pub data Credit { label: Name, from: Giver, amount: Charge, covers: List<CostKind> }

pub type Giver = lender(Name) | seller

// What a credit came to. The giver keeps what's `unused`, and if there's any, `limited_by` says
// why.
pub data Grant {
  label: Name,
  from: Giver,
  offered: Amount,
  credited: Amount,
  unused: Amount,
  limited_by: Limit?,
}

pub type Limit = costs | cap

// `at` is the credit's position in the sale's list.
pub type UnknownGiver = lender(at: Size, name: Name)

UnknownGiver is Shown {
  fn text(self) -> LogLine {
    match self {
      :lender(at, name) => "\"credits[{at}].from\": the lender {name} has no loan in the sale"
    }
  }
}

pub fn check_givers(sale: Sale) fails UnknownGiver {
  lenders = Set.of(sale.loans.map(loan => unicode.name_key(loan.lender)))
  for at, credit in sale.credits {
    match credit.from {
      :lender(name) => if not lenders.has(unicode.name_key(name)) { fail :lender(at, name) }
      :seller => {}
    }
  }
}

pub fn Grant.entry(self) -> Entry {
  debit: ledger.Account = match @from {
    :lender(name) => :outsider(name)
    :seller => :party(:seller)
  }

  Entry { section: :credit, label: @label, amount: @credited, debit, credit: :party(:buyer) }
}
