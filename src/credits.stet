// Credits toward the buyer's costs, and who may give one.
import unicode
import ./charges { Charge }
import ./closing { Sale }
import ./costs { Fee }
import ./dues
import ./ledger { CostKind, Entry, Total }
import ./money { Amount }
import ./names { Name }
import ./pools

// A lender's is worked out on all of their loans, and any other on the price.
pub data Credit { label: Name, from: Giver, amount: Charge, covers: List<CostKind> }

pub type Giver = lender(Name) | seller | agent(Name)

// What a credit came to. The giver keeps what's `unused`, and if there's any, `limited_by` says
// why.
pub data Grant {
  label: Name,
  from: Giver,
  offered: Amount,
  credited: Amount,
  unused: Amount,
  limited_by: Limit?,
}

pub type Limit = costs | cap | commission

// `at` is the credit's position in the sale's list.
pub type UnknownGiver =
  | lender(at: Size, name: Name)
  | agent(at: Size, name: Name)
  // A lender's credit wouldn't count toward the cap.
  | seller_as_lender(at: Size, name: Name)

UnknownGiver is Shown {
  fn text(self) -> LogLine {
    match self {
      :lender(at, name) => "\"credits[{at}].from\": the lender {name} has no loan in the sale"
      :agent(at, name) =>
        "\"credits[{at}].from\": the agent {name} isn't the payee of a commission fee"
      :seller_as_lender(at, name) => "\"credits[{at}].from\": the lender {name} is the seller, so type it as \"from\": \"seller\""
    }
  }
}

pub spec fn are_givers_known(sale: Sale) -> Bool {
  every credit in sale.credits { is_known(sale, credit.from) }
}

spec fn is_known(sale: Sale, giver: Giver) -> Bool {
  match giver {
    :lender(name) => unicode.name_key(name) != unicode.name_key(sale.seller)
      and any loan in sale.loans { unicode.name_key(loan.lender) == unicode.name_key(name) }
    :seller => true
    :agent(name) => has_commission(sale.fees, unicode.name_key(name))
      or any loan in sale.loans { has_commission(loan.fees, unicode.name_key(name)) }
  }
}

spec fn has_commission(fees: [Fee], key: Text) -> Bool {
  any fee in fees {
    fee.kind == :commission and unicode.name_key(fee.payee) == key
  }
}

pub proof fn seller_sends_no_credit(sale: Sale, grants: [Grant]) {
  require are_givers_known(sale), pools.are_offered(sale, grants)
  claim every key: Text {
    if unicode.name_key(sale.seller) == key { dues.of_grants(grants, :sent_by(key)) == 0 }
  }
}

pub fn check_givers(sale: Sale) fails UnknownGiver {
  claim never panics
  claim succeeds == are_givers_known(sale)

  lenders = Set.of(sale.loans.map(loan => unicode.name_key(loan.lender)))
  var agents = Set<Text>()
  for at, loan in sale.loans {
    invariant every key: Text {
      agents.has(key) == any done in sale.loans[..at] { has_commission(done.fees, key) }
    }

    add_agents(edit agents, loan.fees)
  }

  add_agents(edit agents, sale.fees)
  for at, credit in sale.credits {
    match credit.from {
      :lender(name) if names.is_same_name(name, sale.seller) => fail :seller_as_lender(at, name)
      :lender(name) => if not lenders.has(unicode.name_key(name)) { fail :lender(at, name) }
      :seller => {}
      :agent(name) => if not agents.has(unicode.name_key(name)) { fail :agent(at, name) }
    }
  }
}

// A commission that was paid before the closing still makes its payee an agent.
fn add_agents(edit agents: Set<Text>, fees: [Fee]) {
  claim every key: Text {
    agents.has(key) == ((old agents).has(key) or has_commission(fees, key))
  }

  for fee in fees {
    if fee.kind == :commission { agents.add(unicode.name_key(fee.payee)) }
  }
}

pub fn Grant.entry(self) -> Entry {
  claim every total: Total { result.toward(total) == dues.of_grant(self, total) }

  debit: ledger.Account = match @from {
    :lender(name) => :outsider(name)
    :seller => :party(:seller)
    :agent(name) => :agent(name)
  }

  Entry { section: :credit, label: @label, amount: @credited, debit, credit: :party(:buyer) }
}
