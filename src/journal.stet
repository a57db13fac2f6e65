// Writes a sale as the ledger's entries, in the order of a statement.
import ./bills
import ./closing { Deposit, Sale }
import ./contribution { Contribution }
import ./costs
import ./credits { Grant }
import ./dues
import ./ledger { Account, CostKind, Entry, Party, Section, Total }
import ./loans
import ./money { TooLarge }
import ./payoffs
import ./turns
import ./wires { Wire }

// Lists everything but the contribution and the credits, which are limited by these.
pub fn of_items(sale: Sale, bill_entries: [Entry]) -> List<Entry> fails TooLarge {
  proved require bills.are_entries_of(bill_entries, sale.bills)
  claim if fails { dues.of_sale(sale, :everything) > Int.max_value() }
  claim if succeeds {
    every party: Party {
      ledger.owed_for(result, party, :proration) == ledger.owed(bill_entries, party)
        and ledger.owed_for(result, party, :contribution) == 0
    }
  }

  claim if succeeds {
    every total: Total {
      ledger.tally(result, total) == dues.of_sale(sale, total) + ledger.tally(bill_entries, total)
    }
  }

  claim if succeeds { wires.keeps_in_order(result, sale.loans, sale.seller) }
  claim if succeeds { turns.has_limits_of(result, sale) }
  claim if succeeds {
    every party: Party, kind: CostKind {
      ledger.owed_for(result, party, :cost(kind)) + dues.of_sale(sale, :paid_before(party, kind))
        == dues.of_sale(sale, :part_of(party, kind))
    }
  }

  before_costs =
    purchase_entries(sale) + payoffs.entries(sale.payoffs, sale.closing_date) + bill_entries
  charged = cost_entries(sale)
  prove every key: Text { ledger.tally(before_costs, :keepable_by(key)) == 0 }
  proof wires.commissions_add(before_costs, charged)
  entries = before_costs + charged
  proof dues.only_loans_are_lent(sale)
  proof ledger.parts_are_owed_or_paid(entries)
  prove every total: Total {
    if total is :part_of(_, _) | :paid_before(_, _) | :lent_by(_) | :commission_to(_) {
      ledger.tally(bill_entries, total) == 0
    }
  }

  entries
}

pub fn with_credits(
  take entries: List<Entry>,
  contribution: Contribution?,
  grants: [Grant],
) -> List<Entry> {
  spec contributed = (contribution?.credited else 0).units

  claim every total: Total {
    ledger.tally(result, total)
      == ledger.tally(old entries, total)
        + dues.of_grants(grants, total)
        + if contribution is some(made) { made.entry().toward(total) } else { 0 }
  }

  claim every party: Party, section: Section {
    if section is not :contribution | :credit {
      ledger.owed_for(result, party, section) == ledger.owed_for(old entries, party, section)
    }
  }

  claim ledger.owed_for(result, :seller, :contribution)
    == ledger.owed_for(old entries, :seller, :contribution) + contributed
  claim ledger.owed_for(result, :buyer, :contribution)
    == ledger.owed_for(old entries, :buyer, :contribution) - contributed

  claim every wire: Wire {
    wires.kept_commission(result, wire) == wires.kept_commission(old entries, wire)
  }

  if contribution is some(made) { entries.push(made.entry()) }
  granted = grants.map(grant => grant.entry())
  prove every total: Total {
    ledger.tally(granted, total) == dues.of_grants(grants, total)
  }

  proof wires.commissions_add(entries, granted)
  entries + granted
}

// The price, and the money that has been put toward it.
fn purchase_entries(sale: Sale) -> List<Entry> {
  claim every entry in result { entry.section is :price | :deposit | :loan }
  claim every total: Total { ledger.tally(result, total) == dues.of_purchase(sale, total) }

  price = Entry {
    section: :price,
    label: "Sale price",
    amount: sale.price,
    debit: :party(:buyer),
    credit: :party(:seller),
  }

  deposits = sale.deposits.map(deposit => deposit_entry(deposit))
  lent = sale.loans.map(loan => loan.entry(sale.seller))

  prove every total: Total {
    ledger.tally(lent, total) == sale.loans.sum(loan => dues.of_loan(loan, sale.seller, total))
  }

  [price] + deposits + lent
}

// A seller who already has the deposit gets that much less at the closing.
fn deposit_entry(deposit: Deposit) -> Entry {
  claim every total: Total { result.toward(total) == dues.of_deposit(deposit, total) }

  debit: Account = match deposit.held_by {
    :escrow => :outsider("Escrow account")
    :seller => :party(:seller)
  }

  Entry {
    section: :deposit,
    label: deposit.label,
    amount: deposit.amount,
    debit,
    credit: :party(:buyer),
  }
}

fn cost_entries(sale: Sale) -> List<Entry> fails TooLarge {
  claim if fails { dues.of_costs(sale, :everything) > Int.max_value() }
  claim if succeeds {
    every entry in result { entry.section is :cost(_) }
  }

  claim if succeeds {
    every total: Total { ledger.tally(result, total) == dues.of_costs(sale, total) }
  }

  claim if succeeds { wires.keeps_in_order(result, sale.loans, sale.seller) }

  entries = loans.fee_entries(sale.loans, sale.seller)
  others = costs.fee_entries(sale.fees, sale.price, :other)
    + costs.tax_entries(sale.transfer_taxes, sale.price)
  prove every key: Text { ledger.tally(others, :keepable_by(key)) == 0 }
  proof wires.commissions_add(entries, others)
  entries + others
}
