// Credits toward the buyer's costs, and who may give one.
import unicode
import ./charges { Charge }
import ./closing { Sale }
import ./costs { Fee }
import ./ledger { CostKind, Entry, Name }
import ./money { Amount }

// A lender's is worked out on all of their loans, and any other on the price.
pub data Credit { label: Name, from: Giver, amount: Charge, covers: List<CostKind> }

pub type Giver = lender(Name) | seller | agent(Name)

// What a credit came to. The giver keeps what's `unused`, and if there's any, `limited_by` says
// why.
pub data Grant {
  label: Name,
  from: Giver,
  offered: Amount,
  credited: Amount,
  unused: Amount,
  limited_by: Limit?,
}

pub type Limit = costs | cap | commission

// `at` is the credit's position in the sale's list.
pub type UnknownGiver = lender(at: Size, name: Name) | agent(at: Size, name: Name)

UnknownGiver is Shown {
  fn text(self) -> LogLine {
    match self {
      :lender(at, name) => "\"credits[{at}].from\": the lender {name} has no loan in the sale"
      :agent(at, name) =>
        "\"credits[{at}].from\": the agent {name} isn't the payee of a commission fee"
    }
  }
}

pub fn check_givers(sale: Sale) fails UnknownGiver {
  lenders = Set.of(sale.loans.map(loan => unicode.name_key(loan.lender)))
  var agents = Set<Text>()
  for loan in sale.loans { add_agents(edit agents, loan.fees) }
  add_agents(edit agents, sale.fees)
  for at, credit in sale.credits {
    match credit.from {
      :lender(name) => if not lenders.has(unicode.name_key(name)) { fail :lender(at, name) }
      :seller => {}
      :agent(name) => if not agents.has(unicode.name_key(name)) { fail :agent(at, name) }
    }
  }
}

// A commission that was paid before the closing still makes its payee an agent.
fn add_agents(edit agents: Set<Text>, fees: [Fee]) {
  for fee in fees {
    if fee.kind is :commission { agents.add(unicode.name_key(fee.payee)) }
  }
}

pub fn Grant.entry(self) -> Entry {
  debit: ledger.Account = match @from {
    :lender(name) => :outsider(name)
    :seller => :party(:seller)
    :agent(name) => :withheld(name)
  }

  Entry { section: :credit, label: @label, amount: @credited, debit, credit: :party(:buyer) }
}
