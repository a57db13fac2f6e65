// Balances the ledger's entries: both statements, the money in and the payees.
import unicode
import ./ledger { Entry, tally }
import ./money { Amount, TooLarge }
import ./names { Name, if_named }
import ./outsiders { Outsiders, kept_back, payable }
import ./payments { Payment, total, total_named }
import ./statements { Statement }

pub data Books {
  buyer: Statement,
  seller: Statement,
  receipts: List<Payment>,
  payees: List<Payment>,
}

pub fn balance(entries: [Entry], buyer_name: Name, seller_name: Name) -> Books fails TooLarge {
  proved require agents_can_give(entries)
  claim fails == (tally(entries, :everything) > Int.max_value())

  // The money that comes in equals the money that goes out.
  claim if succeeds { total(result.receipts) == total(result.payees) }

  claim if succeeds {
    result.buyer.name == buyer_name and result.seller.name == seller_name
  }

  // Each party's cash settles their own entries, and is what their statement adds up to.
  claim if succeeds {
    result.buyer.adds_up()
      and result.buyer.shows(entries, :buyer)
      and result.seller.adds_up()
      and result.seller.shows(entries, :seller)
  }

  // A payee gets the entries in their name less what they give or keep back, or is a party who is
  // owed that cash.
  claim if succeeds {
    every payee in result.payees {
      payee.amount.units
          == payable(entries, unicode.name_key(payee.name))
            - kept_back(entries, unicode.name_key(payee.name))
        or payee.name == buyer_name and payee.amount == result.buyer.receives
        or payee.name == seller_name and payee.amount == result.seller.receives
    }
  }

  // Nobody is left out or listed twice, among the payees or among those who send money.
  claim if succeeds {
    every key: Text {
      total_named(result.payees, key)
        == payable(entries, key)
          - kept_back(entries, key)
          + if_named(buyer_name, key, result.buyer.receives.units)
          + if_named(seller_name, key, result.seller.receives.units)
    }
  }

  claim if succeeds {
    every key: Text {
      total_named(result.receipts, key)
        == tally(entries, :sent_by(key))
          - kept_back(entries, key)
          + if_named(buyer_name, key, result.buyer.brings.units)
          + if_named(seller_name, key, result.seller.brings.units)
    }
  }

  proof outsiders.debits_equal_credits(entries)

  ledger.check_size(entries)
  buyer = statements.of(entries, :buyer, buyer_name)
  seller = statements.of(entries, :seller, seller_name)
  Outsiders { receipts: sent, payees: paid, .. } = outsiders.of(entries)
  receipts = sent.into_list()
    + cash(buyer.name, buyer.brings, "Cash from buyer")
    + cash(seller.name, seller.brings, "Cash from seller")
  payees = paid.into_list()
    + cash(buyer.name, buyer.receives, "Cash to buyer")
    + cash(seller.name, seller.receives, "Cash to seller")
  Books { buyer, seller, receipts, payees }
}

fn cash(name: Name, amount: Amount, purpose: Str) -> List<Payment> {
  if amount > 0 { [Payment { name, amount, purposes: [purpose] }] } else { [] }
}

// No agent gives more than their commission.
pub spec fn agents_can_give(entries: [Entry]) -> Bool {
  every key: Text {
    tally(entries, :given_by_agent(key)) <= tally(entries, :commission_to(key))
  }
}
