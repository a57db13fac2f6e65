// The library's front door: `settle` turns a Sale into a Settlement.
import json { Json }
import time
import unicode
import ./bills { Bill, Proration }
import ./books
import ./contribution { Contribution, Offer }
import ./costs { Fee, PaidFee, TransferTax }
import ./coverage { Kinds, set_of }
import ./credits { Credit, Grant, UnknownGiver }
import ./days { DayCount, Handover }
import ./dues
import ./journal
import ./ledger { CostKind, Entry, Party, Section, Total }
import ./loans
import ./money { Amount, TooLarge }
import ./outsiders
import ./payments { Payment }
import ./payoffs { Payoff }
import ./pools
import ./turns
import ./names { Name, if_named }
import ./statements { Statement }
import ./wires { Wire }

pub data Sale {
  property: Name,
  buyer: Name,
  seller: Name,
  closing_date: time.Date,
  price: Amount,
  deposits: List<Deposit> = [],
  loans: List<Loan> = [],
  payoffs: List<Payoff> = [],
  fees: List<Fee> = [],
  transfer_taxes: List<TransferTax> = [],
  bills: List<Bill> = [],
  day_count: DayCount = :actual,
  closing_day_owner: Party = :buyer,
  seller_contribution: Offer? = none,
  credits: List<Credit> = [],
}

pub data Deposit { label: Name = "Deposit", amount: Amount, held_by: Holder = :escrow }
pub type Holder = escrow | seller

// Callers of the library may import these from here too.
pub type Loan = loans.Loan
pub type NoFeeToLender = loans.NoFeeToLender

pub data Settlement {
  property: Name,
  closing_date: time.Date,
  buyer: Statement,
  seller: Statement,
  receipts: List<Payment>,
  payees: List<Payment>,
  prorations: List<Proration>,  // There's one for each of the sale's bills, in order.
  seller_contribution: Contribution?,
  credits: List<Grant> = [],  // There's one for each of the sale's credits, in order.
  paid_before: List<PaidFee> = [],
}

pub Sale is Json
pub Settlement is Json

pub fn settle(sale: Sale) -> Settlement fails TooLarge | UnknownGiver | NoFeeToLender {
  // A sale is only refused as too large if its amounts add up to more than 64 bits of cents.
  claim if fails TooLarge(_) { dues.gross(sale) > Int.max_value() }
  claim never panics

  // A credit from a lender who has no loan or is the seller, or from an agent with no commission
  // fee, is refused.
  claim (fails UnknownGiver(_)) == not credits.are_givers_known(sale)

  // So is a net-funded loan that lists no fee to its lender, and no other loan.
  claim if succeeds { dues.net_funders_have_fees(sale.loans) }
  claim if fails NoFeeToLender(_) { not dues.net_funders_have_fees(sale.loans) }

  // The money that comes in equals the money that goes out.
  claim if succeeds {
    payments.total(result.receipts) == payments.total(result.payees)
  }

  // The settlement is headed with the sale's property and date.
  claim if succeeds {
    result.property == sale.property and result.closing_date == sale.closing_date
  }

  // Each statement is headed with its own party's name, and their cash is what it adds up to.
  claim if succeeds {
    result.buyer.name == sale.buyer and result.seller.name == sale.seller
  }

  claim if succeeds { result.buyer.adds_up() and result.seller.adds_up() }

  // The price and each deposit, loan, payoff, fee, tax and credit is on the right statement, once,
  // in the right section and column. Those sections have nothing else.
  claim if succeeds { dues.is_shown(sale, result.credits, :buyer, result.buyer) }
  claim if succeeds { dues.is_shown(sale, result.credits, :seller, result.seller) }

  // Counting what they paid before the closing, each party is charged just their agreed part.
  claim if succeeds { dues.is_charged_their_part(sale, :buyer, result.buyer) }
  claim if succeeds { dues.is_charged_their_part(sale, :seller, result.seller) }

  // Each name is paid what the sale's items charge for it, less its credits as an agent and what it
  // keeps back as a lender, and any cash that it's owed as a party.
  claim if succeeds {
    every key: Text {
      payments.total_named(result.payees, key)
        == dues.to_payee(sale, result.credits, key)
          - dues.kept_back(sale, result.credits, key)
          + if_named(sale.buyer, key, result.buyer.receives.units)
          + if_named(sale.seller, key, result.seller.receives.units)
    }
  }

  // That comes as one payment, apart from a party's cash.
  claim if succeeds {
    every payee in result.payees {
      payee.amount.units
          == dues.to_payee(sale, result.credits, unicode.name_key(payee.name))
            - dues.kept_back(sale, result.credits, unicode.name_key(payee.name))
        or payee.name == sale.buyer and payee.amount == result.buyer.receives
        or payee.name == sale.seller and payee.amount == result.seller.receives
    }
  }

  // A payoff is never sent short, and nor is a bill or a transfer tax.
  claim if succeeds {
    every key: Text {
      payments.total_named(result.payees, key)
        >= dues.of_payoffs(sale.payoffs, sale.closing_date, :paid_to(key))
          + dues.bills_to(sale.bills, key)
          + dues.of_taxes(sale.transfer_taxes, sale.price, :paid_to(key))
          + if_named(sale.buyer, key, result.buyer.receives.units)
          + if_named(sale.seller, key, result.seller.receives.units)
    }
  }

  // Each lender sends their loans and credits less what they keep back, the escrow account its
  // deposits, and each party their cash.
  claim if succeeds {
    every key: Text {
      payments.total_named(result.receipts, key)
        == dues.from_sender(sale, result.credits, key)
          - dues.kept_back(sale, result.credits, key)
          + if_named(sale.buyer, key, result.buyer.brings.units)
          + if_named(sale.seller, key, result.seller.brings.units)
    }
  }

  // No loan or credit comes in under the seller's name, since the seller wires only their cash. The
  // buyer or the escrow account may have that name too.
  claim if succeeds and unicode.name_key(sale.seller) returns key {
    payments.total_named(result.receipts, key)
      <= result.seller.brings.units
        + if_named(sale.buyer, key, result.buyer.brings.units)
        + dues.of_deposits(sale.deposits, :sent_by(key))
  }

  // Nobody's wire is short by more than their own unpaid fees on their net-funded loans.
  claim if succeeds {
    every key: Text {
      dues.from_sender(sale, result.credits, key) - payments.total_named(result.receipts, key)
        <= dues.keepable_fees(sale, key)
    }
  }

  // Nobody gains or loses a cent by what's kept back.
  claim if succeeds {
    every key: Text {
      payments.total_named(result.receipts, key) - payments.total_named(result.payees, key)
        == dues.from_sender(sale, result.credits, key)
          - dues.to_payee(sale, result.credits, key)
          + if_named(sale.buyer, key, result.buyer.owed())
          + if_named(sale.seller, key, result.seller.owed())
    }
  }

  // Each bill's days and dollars are divided between the parties, with none lost or shared, by the
  // day count that was chosen.
  claim if succeeds { bills.are_prorated(sale, result.prorations) }

  // Counting the bills that they pay outside the closing, each party pays for just their own days.
  claim if succeeds {
    result.buyer.owed_for(:proration) + bills.paid_directly(sale.bills, :buyer)
        == bills.shares(result.prorations, :buyer)
      and result.seller.owed_for(:proration) + bills.paid_directly(sale.bills, :seller)
        == bills.shares(result.prorations, :seller)
  }

  // Both statements show the contribution that's reported, and none if none was offered.
  claim if succeeds {
    result.seller.owed_for(:contribution) == (result.seller_contribution?.credited else 0).units
      and result.buyer.owed_for(:contribution) == -result.seller.owed_for(:contribution)
      and (result.seller_contribution is none) == (sale.seller_contribution is none)
  }

  // The seller never contributes more than the buyer's part of the allowed costs.
  claim if succeeds and sale.seller_contribution is some(offer) {
    result.seller.owed_for(:contribution) <= dues.buyers_costs(sale, set_of(offer.covers))
  }

  // Nor more than was offered, or than the cap.
  claim if succeeds and sale.seller_contribution is some(offer) {
    result.seller.owed_for(:contribution) <= offer.amount.on(sale.price).units
      and offer.is_within_cap(sale.price, result.seller.owed_for(:contribution))
  }

  // Within those limits, and what the lenders' credits leave of the costs, the buyer gets all of
  // it.
  claim if succeeds
      and (sale.seller_contribution, result.seller_contribution) is (some(offer), some(limited)) {
    limited.follows(offer, sale.price)
      and limited.offered == offer.amount.on(sale.price)
      and pools.has_allowed_costs(sale, offer, limited, result.credits)
  }

  // Each credit gets as much of its offer as its limits leave at its turn.
  claim if succeeds { pools.are_offered(sale, result.credits) }
  claim if succeeds {
    every at in 0..sale.credits.size {
      pools.is_cut_fairly(sale, result.seller_contribution, result.credits, at)
    }
  }

  // Whichever kinds are picked, the credits and the contribution that can cover only those never
  // add up to more than the buyer's part of them.
  claim if succeeds {
    every set: Kinds {
      pools.drawn_in_all(sale, result.seller_contribution, result.credits, :costs(set))
        <= dues.buyers_costs(sale, set)
    }
  }

  // The seller and the agents together never give more than the cap, counting any credit in the
  // seller's name as a lender.
  claim if succeeds and sale.seller_contribution is some(offer) {
    offer.is_within_cap(
      sale.price,
      result.seller.owed_for(:contribution)
        + dues.capped(result.credits)
        + dues.of_grants(result.credits, :sent_by(unicode.name_key(sale.seller))),
    )
  }

  // An agent never gives more than the commission that the closing would pay them.
  claim if succeeds {
    every key: Text {
      dues.of_grants(result.credits, :given_by_agent(key))
        <= dues.of_sale(sale, :commission_to(key))
    }
  }

  credits.check_givers(sale)
  loans.check_net_funding(sale.loans)
  (prorations, bill_entries) = bills.prorate_all(sale)
  var entries = journal.of_items(sale, bill_entries)
  (seller_contribution, grants) = turns.take_all(sale, entries)
  proof pools.limits_hold(sale, seller_contribution, grants)
  entries = journal.with_credits(entries, seller_contribution, grants)
  prove wires.keeps_in_order(entries, sale.loans, sale.seller)
  proof dues.no_item_is_an_agents_credit(sale)
  proof dues.only_loan_fees_are_keepable(sale)
  proof dues.seller_sends_no_loan(sale)
  proof credits.seller_sends_no_credit(sale, grants)

  prove every party: Party, section: Section {
    if section is not :proration {
      ledger.tally(bill_entries, :debits(party, section)) == 0
        and ledger.tally(bill_entries, :credits(party, section)) == 0
    }
  }

  prove every party: Party, section: Section {
    if section is not :proration | :contribution {
      ledger.tally(entries, :debits(party, section))
          == dues.of_sale(sale, :debits(party, section))
            + dues.of_grants(grants, :debits(party, section))
        and ledger.tally(entries, :credits(party, section))
          == dues.of_sale(sale, :credits(party, section))
            + dues.of_grants(grants, :credits(party, section))
    }
  }

  prove every key: Text {
    outsiders.payable(entries, key) == dues.to_payee(sale, grants, key)
  }

  prove every key: Text {
    ledger.tally(entries, :sent_by(key)) == dues.from_sender(sale, grants, key)
      and ledger.tally(entries, :keepable_by(key)) == dues.keepable_fees(sale, key)
      and ledger.tally(entries, :commission_to(key)) == dues.of_sale(sale, :commission_to(key))
      and ledger.tally(entries, :given_by_agent(key))
        == dues.of_grants(grants, :given_by_agent(key))
  }

  prove every key: Text {
    outsiders.kept_back(entries, key) == dues.kept_back(sale, grants, key)
  }

  prove every key: Text { outsiders.kept_back(entries, key) >= 0 }
  proof dues.only_fees_are_short(sale, grants)

  balanced = books.balance(entries, sale.buyer, sale.seller)
  Settlement {
    property: sale.property,
    closing_date: sale.closing_date,
    buyer: balanced.buyer,
    seller: balanced.seller,
    receipts: balanced.receipts,
    payees: balanced.payees,
    prorations,
    seller_contribution,
    credits: grants,
    paid_before: fees_paid_before(sale),
  }
}

fn fees_paid_before(sale: Sale) -> List<PaidFee> fails TooLarge {
  claim if fails { dues.of_sale(sale, :everything) > Int.max_value() }

  var paid = List<PaidFee>()
  for loan in sale.loans { paid.append(costs.paid_before(loan.fees, loan.amount)) }
  paid + costs.paid_before(sale.fees, sale.price)
}
