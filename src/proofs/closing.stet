// Why what `books.balance` claims of the entries is what `settle` claims of the sale.
part of closing

proof fn entries_match_the_sale(
  sale: Sale,
  bill_entries: [Entry],
  contribution: Contribution?,
  grants: [Grant],
  entries: [Entry],
) {
  require bills.are_entries_of(bill_entries, sale.bills)
  require every key: Text {
    dues.of_grants(grants, :given_by_agent(key)) <= dues.of_sale(sale, :commission_to(key))
  }

  require wires.keeps_in_order(entries, sale.loans, sale.seller)
  require every total: Total {
    ledger.tally(entries, total)
      == dues.of_sale(sale, total)
        + ledger.tally(bill_entries, total)
        + dues.of_grants(grants, total)
        + if contribution is some(made) { made.entry().toward(total) } else { 0 }
  }

  // Bills and the contribution stay in their own sections, so they add nothing to the others.
  claim every party: Party, section: Section {
    if section is not :proration | :contribution {
      ledger.tally(entries, :debits(party, section))
          == dues.of_sale(sale, :debits(party, section))
            + dues.of_grants(grants, :debits(party, section))
        and ledger.tally(entries, :credits(party, section))
          == dues.of_sale(sale, :credits(party, section))
            + dues.of_grants(grants, :credits(party, section))
    }
  }

  // Each outsider has the same totals in the entries as in the sale, and so keeps back the same.
  claim every key: Text {
    outsiders.payable(entries, key) == dues.to_payee(sale, grants, key)
  }

  claim every key: Text {
    ledger.tally(entries, :sent_by(key)) == dues.from_sender(sale, grants, key)
      and ledger.tally(entries, :keepable_by(key)) == dues.keepable_fees(sale, key)
      and ledger.tally(entries, :commission_to(key)) == dues.of_sale(sale, :commission_to(key))
      and ledger.tally(entries, :given_by_agent(key))
        == dues.of_grants(grants, :given_by_agent(key))
  }

  claim every key: Text {
    outsiders.kept_back(entries, key) == dues.kept_back(sale, grants, key)
  }

  // An agent gives no more than their commission, so no credit takes what's kept back below zero.
  claim every key: Text { dues.kept_back(sale, grants, key) >= 0 }

  dues.no_item_is_an_agents_credit(sale)
  dues.only_loan_fees_are_keepable(sale)
  prove every key: Text { outsiders.kept_back(entries, key) >= 0 }
  prove every party: Party, section: Section {
    if section is not :proration {
      ledger.tally(bill_entries, :debits(party, section)) == 0
        and ledger.tally(bill_entries, :credits(party, section)) == 0
    }
  }
}
