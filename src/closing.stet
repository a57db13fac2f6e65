// The library's front door: `settle` turns a Sale into a Settlement.
part proofs/closing

import json { Json }
import time
import unicode { name_key }
import ./bills { Bill, Proration }
import ./books
import ./contribution { Contribution, Offer }
import ./costs { Fee, PaidFee, TransferTax }
import ./credits { Credit, Grant, UnknownGiver }
import ./days { DayCount }
import ./dues
import ./journal
import ./ledger { Entry, Party, Section, Total }
import ./loans
import ./money { Amount, TooLarge }
import ./names { Name }
import ./outsiders
import ./payments { Payment }
import ./payoffs { Payoff }
import ./pools
import ./promises
import ./statements { Statement }
import ./turns
import ./wires

pub data Sale {
  property: Name,
  buyer: Name,
  seller: Name,
  closing_date: time.Date,
  price: Amount,
  deposits: List<Deposit> = [],
  loans: List<Loan> = [],
  payoffs: List<Payoff> = [],
  fees: List<Fee> = [],
  transfer_taxes: List<TransferTax> = [],
  bills: List<Bill> = [],
  day_count: DayCount = :actual,
  closing_day_owner: Party = :buyer,
  seller_contribution: Offer? = none,
  credits: List<Credit> = [],
}

pub data Deposit { label: Name = "Deposit", amount: Amount, held_by: Holder = :escrow }
pub type Holder = escrow | seller

// Callers of the library may import these from here too.
pub type Loan = loans.Loan
pub type NoFeeToLender = loans.NoFeeToLender

pub data Settlement {
  property: Name,
  closing_date: time.Date,
  buyer: Statement,
  seller: Statement,
  receipts: List<Payment>,
  payees: List<Payment>,
  prorations: List<Proration>,  // There's one for each of the sale's bills, in order.
  seller_contribution: Contribution?,
  credits: List<Grant> = [],  // There's one for each of the sale's credits, in order.
  paid_before: List<PaidFee> = [],
}

pub Sale is Json
pub Settlement is Json

// Works out both statements, the money in and the payees. src/promises.stet spells out the longer
// claims, and those about a scale's brackets and steps are on `Charge.on`.
pub fn settle(sale: Sale) -> Settlement fails TooLarge | UnknownGiver | NoFeeToLender {
  // Refusals.
  claim never panics
  claim (fails UnknownGiver(_)) == not credits.are_givers_known(sale)
  claim if succeeds { dues.net_funders_have_fees(sale.loans) }
  claim if fails NoFeeToLender(_) { not dues.net_funders_have_fees(sale.loans) }
  claim if fails TooLarge(_) { dues.gross(sale) > Int.max_value() }

  // The statements.
  claim if succeeds { promises.is_headed_as_the_sale(sale, result) }
  claim if succeeds { result.buyer.adds_up() and result.seller.adds_up() }
  claim if succeeds { promises.shows_each_item_once(sale, result) }
  claim if succeeds { promises.each_pays_their_agreed_part(sale, result) }

  // Bills.
  claim if succeeds { bills.are_prorated(sale, result.prorations) }
  claim if succeeds { promises.each_pays_for_their_own_days(sale, result) }

  // The money in and out.
  claim if succeeds {
    payments.total(result.receipts) == payments.total(result.payees)
  }

  claim if succeeds { promises.each_sender_sends_their_due(sale, result) }
  claim if succeeds { promises.each_payee_gets_their_due(sale, result) }
  claim if succeeds { promises.each_payee_gets_one_payment(sale, result) }
  claim if succeeds { promises.no_payoff_is_short(sale, result) }

  // Loans.
  claim if succeeds and name_key(sale.seller) returns sellers_key {
    promises.seller_sends_only_cash(sale, result, sellers_key)
  }

  claim if succeeds { promises.only_own_fees_are_kept_back(sale, result) }
  claim if succeeds { promises.keeping_back_costs_nobody(sale, result) }

  // The contribution and the credits.
  claim if succeeds { promises.shows_the_contribution(sale, result) }
  claim if succeeds {
    promises.contribution_is_within_offer_and_costs(sale, result)
  }

  claim if succeeds { promises.contribution_gets_all_that_fits(sale, result) }
  claim if succeeds { promises.each_credit_gets_all_that_fits(sale, result) }
  claim if succeeds { promises.no_cost_is_covered_twice(sale, result) }
  claim if succeeds {
    promises.seller_and_agents_keep_to_the_cap(sale, result, name_key(sale.seller))
  }

  claim if succeeds { promises.agents_keep_to_their_commission(sale, result) }

  credits.check_givers(sale)
  loans.check_net_funding(sale.loans)

  (prorations, bill_entries) = bills.prorate_all(sale)
  items = journal.of_items(sale, bill_entries)
  (seller_contribution, grants) = turns.take_all(sale, items)
  entries = journal.with_credits(items, seller_contribution, grants)

  // These turn what the steps claim of pools and entries into facts about the sale.
  proof pools.limits_hold(sale, seller_contribution, grants)
  proof entries_match_the_sale(sale, bill_entries, seller_contribution, grants, entries)

  // These show that the exact amounts do no harm: the seller wires nothing, and no payoff is short.
  proof dues.seller_sends_no_loan(sale)
  proof credits.seller_sends_no_credit(sale, grants)
  proof dues.only_fees_are_short(sale, grants)

  balanced = books.balance(entries, sale.buyer, sale.seller)
  Settlement {
    property: sale.property,
    closing_date: sale.closing_date,
    buyer: balanced.buyer,
    seller: balanced.seller,
    receipts: balanced.receipts,
    payees: balanced.payees,
    prorations,
    seller_contribution,
    credits: grants,
    paid_before: fees_paid_before(sale),
  }
}

fn fees_paid_before(sale: Sale) -> List<PaidFee> fails TooLarge {
  claim if fails { dues.of_sale(sale, :everything) > Int.max_value() }

  var paid = List<PaidFee>()
  for loan in sale.loans { paid.append(costs.paid_before(loan.fees, loan.amount)) }
  paid + costs.paid_before(sale.fees, sale.price)
}
