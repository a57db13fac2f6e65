// The longer of `settle`'s claims, spelled out. No code calls these.
import unicode
import ./bills
import ./closing { Sale, Settlement }
import ./coverage { Kinds, set_of }
import ./dues
import ./names { if_named }
import ./payments { total_named }
import ./pools

// The settlement has the sale's property and date, and each statement has its own party's name.
pub spec fn is_headed_as_the_sale(sale: Sale, settled: Settlement) -> Bool {
  settled.property == sale.property
    and settled.closing_date == sale.closing_date
    and settled.buyer.name == sale.buyer
    and settled.seller.name == sale.seller
}

// The price and each deposit, loan, payoff, fee, tax and credit is on the right statement, once, in
// the right section and column. Those sections have nothing else.
pub spec fn shows_each_item_once(sale: Sale, settled: Settlement) -> Bool {
  dues.is_shown(sale, settled.credits, :buyer, settled.buyer)
    and dues.is_shown(sale, settled.credits, :seller, settled.seller)
}

// Counting what they paid before the closing, each party is charged just their agreed part.
pub spec fn each_pays_their_agreed_part(sale: Sale, settled: Settlement) -> Bool {
  dues.is_charged_their_part(sale, :buyer, settled.buyer)
    and dues.is_charged_their_part(sale, :seller, settled.seller)
}

// Counting the bills that they pay outside the closing, each party pays for just their own days.
pub spec fn each_pays_for_their_own_days(sale: Sale, settled: Settlement) -> Bool {
  settled.buyer.owed_for(:proration) + bills.paid_directly(sale.bills, :buyer)
      == bills.shares(settled.prorations, :buyer)
    and settled.seller.owed_for(:proration) + bills.paid_directly(sale.bills, :seller)
      == bills.shares(settled.prorations, :seller)
}

// What's paid to the name with this key, apart from any cash that it's owed as a party.
spec fn paid_to(sale: Sale, settled: Settlement, key: Text) -> Int {
  total_named(settled.payees, key)
    - if_named(sale.buyer, key, settled.buyer.receives.units)
    - if_named(sale.seller, key, settled.seller.receives.units)
}

// What comes in from the name with this key, apart from any cash that it brings as a party.
spec fn sent_by(sale: Sale, settled: Settlement, key: Text) -> Int {
  total_named(settled.receipts, key)
    - if_named(sale.buyer, key, settled.buyer.brings.units)
    - if_named(sale.seller, key, settled.seller.brings.units)
}

// Each name is paid what the sale's items charge for it, less its credits as an agent and what it
// keeps back as a lender.
pub spec fn each_payee_gets_their_due(sale: Sale, settled: Settlement) -> Bool {
  every key: Text {
    paid_to(sale, settled, key)
      == dues.to_payee(sale, settled.credits, key) - dues.kept_back(sale, settled.credits, key)
  }
}

// A payment is either all that its name is due, or a party's cash.
pub spec fn each_payee_gets_one_payment(sale: Sale, settled: Settlement) -> Bool {
  every payee in settled.payees {
    payee.amount.units
        == dues.to_payee(sale, settled.credits, unicode.name_key(payee.name))
          - dues.kept_back(sale, settled.credits, unicode.name_key(payee.name))
      or payee.name == sale.buyer and payee.amount == settled.buyer.receives
      or payee.name == sale.seller and payee.amount == settled.seller.receives
  }
}

// Whatever a name keeps back or gives, it's paid all of its payoffs, bills and transfer taxes.
pub spec fn no_payoff_is_short(sale: Sale, settled: Settlement) -> Bool {
  every key: Text {
    paid_to(sale, settled, key)
      >= dues.of_payoffs(sale.payoffs, sale.closing_date, :paid_to(key))
        + dues.bills_to(sale.bills, key)
        + dues.of_taxes(sale.transfer_taxes, sale.price, :paid_to(key))
  }
}

// Each lender sends their loans and credits less what they keep back, and the escrow account its
// deposits.
pub spec fn each_sender_sends_their_due(sale: Sale, settled: Settlement) -> Bool {
  every key: Text {
    sent_by(sale, settled, key)
      == dues.from_sender(sale, settled.credits, key) - dues.kept_back(sale, settled.credits, key)
  }
}

// No loan or credit comes in under the seller's name. The escrow account may have that name too.
pub spec fn seller_sends_only_cash(sale: Sale, settled: Settlement, sellers_key: Text) -> Bool {
  sent_by(sale, settled, sellers_key) <= dues.of_deposits(sale.deposits, :sent_by(sellers_key))
}

// Nobody's wire is short by more than their own unpaid fees on their net-funded loans.
pub spec fn only_own_fees_are_kept_back(sale: Sale, settled: Settlement) -> Bool {
  every key: Text {
    dues.from_sender(sale, settled.credits, key) - total_named(settled.receipts, key)
      <= dues.keepable_fees(sale, key)
  }
}

// Nobody gains or loses a cent by what's kept back.
pub spec fn keeping_back_costs_nobody(sale: Sale, settled: Settlement) -> Bool {
  every key: Text {
    sent_by(sale, settled, key) - paid_to(sale, settled, key)
      == dues.from_sender(sale, settled.credits, key) - dues.to_payee(sale, settled.credits, key)
  }
}

// Both statements show the contribution that's reported, and none if none was offered.
pub spec fn shows_the_contribution(sale: Sale, settled: Settlement) -> Bool {
  settled.seller.owed_for(:contribution) == (settled.seller_contribution?.credited else 0).units
    and settled.buyer.owed_for(:contribution) == -settled.seller.owed_for(:contribution)
    and (settled.seller_contribution is none) == (sale.seller_contribution is none)
}

// The seller never contributes more than was offered, or than the buyer's part of the allowed
// costs.
pub spec fn contribution_is_within_offer_and_costs(sale: Sale, settled: Settlement) -> Bool {
  offer = sale.seller_contribution else return true
  contributed = settled.seller.owed_for(:contribution)
  contributed <= offer.amount.cents_on(sale.price.units)
    and contributed <= dues.buyers_costs(sale, set_of(offer.covers))
}

// The contribution is the least of the offer, the cap and what the lenders' credits leave of the
// costs.
pub spec fn contribution_gets_all_that_fits(sale: Sale, settled: Settlement) -> Bool {
  pools.is_contributed(sale, settled.seller_contribution, settled.credits)
}

// Each credit gets as much of its offer as its limits leave at its turn.
pub spec fn each_credit_gets_all_that_fits(sale: Sale, settled: Settlement) -> Bool {
  pools.are_offered(sale, settled.credits) and every at in 0..sale.credits.size {
    pools.is_cut_fairly(sale, settled.seller_contribution, settled.credits, at)
  }
}

// Whichever kinds are picked, the credits and the contribution that can cover only those never add
// up to more than the buyer's part of them.
pub spec fn no_cost_is_covered_twice(sale: Sale, settled: Settlement) -> Bool {
  every set: Kinds {
    pools.drawn_in_all(sale, settled.seller_contribution, settled.credits, :costs(set))
      <= dues.buyers_costs(sale, set)
  }
}

// The seller and the agents together never give more than the cap, counting the contribution and
// any credit in the seller's name as a lender.
pub spec fn seller_and_agents_keep_to_the_cap(
  sale: Sale,
  settled: Settlement,
  sellers_key: Text,
) -> Bool {
  offer = sale.seller_contribution else return true
  offer.is_within_cap(
    sale.price,
    settled.seller.owed_for(:contribution)
      + dues.capped(settled.credits)
      + dues.of_grants(settled.credits, :sent_by(sellers_key)),
  )
}

// An agent never gives more than the commission that the closing would pay if none were kept back.
pub spec fn agents_keep_to_their_commission(sale: Sale, settled: Settlement) -> Bool {
  every key: Text {
    dues.of_grants(settled.credits, :given_by_agent(key)) <= dues.of_sale(sale, :commission_to(key))
  }
}
