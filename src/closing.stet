// The library's front door: `settle` turns a Sale into a Settlement.
import json { Json }
import time
import unicode
import ./bills { Bill, Proration }
import ./books
import ./contribution { Contribution, Offer }
import ./costs { Fee, PaidFee, TransferTax }
import ./coverage { Kinds, set_of }
import ./credits { Credit, Grant, UnknownGiver }
import ./days { DayCount, Handover }
import ./dues
import ./ledger { CostKind, Entry, Party, Section, Total }
import ./loans
import ./money { Amount, TooLarge }
import ./outsiders
import ./payments { Payment }
import ./payoffs { Payoff }
import ./pools
import ./turns
import ./names { Name, if_named }
import ./statements { Statement }
import ./wires { Wire }

pub data Sale {
  property: Name,
  buyer: Name,
  seller: Name,
  closing_date: time.Date,
  price: Amount,
  deposits: List<Deposit> = [],
  loans: List<Loan> = [],
  payoffs: List<Payoff> = [],
  fees: List<Fee> = [],
  transfer_taxes: List<TransferTax> = [],
  bills: List<Bill> = [],
  day_count: DayCount = :actual,
  closing_day_owner: Party = :buyer,
  seller_contribution: Offer? = none,
  credits: List<Credit> = [],
}

pub data Deposit { label: Name = "Deposit", amount: Amount, held_by: Holder = :escrow }
pub type Holder = escrow | seller

// Callers of the library may import these from here too.
pub type Loan = loans.Loan
pub type NoFeeToLender = loans.NoFeeToLender

pub data Settlement {
  property: Name,
  closing_date: time.Date,
  buyer: Statement,
  seller: Statement,
  receipts: List<Payment>,
  payees: List<Payment>,
  prorations: List<Proration>,  // There's one for each of the sale's bills, in order.
  seller_contribution: Contribution?,
  credits: List<Grant> = [],  // There's one for each of the sale's credits, in order.
  paid_before: List<PaidFee> = [],
}

pub Sale is Json
pub Settlement is Json

pub fn settle(sale: Sale) -> Settlement fails TooLarge | UnknownGiver | NoFeeToLender {
  // A sale is only refused as too large if its amounts add up to more than 64 bits of cents.
  claim if fails TooLarge(_) { dues.gross(sale) > Int.max_value() }
  claim never panics

  // A credit from a lender who has no loan or is the seller, or from an agent with no commission
  // fee, is refused.
  claim (fails UnknownGiver(_)) == not credits.are_givers_known(sale)

  // So is a net-funded loan that lists no fee to its lender, and no other loan.
  claim if succeeds { dues.net_funders_have_fees(sale.loans) }
  claim if fails NoFeeToLender(_) { not dues.net_funders_have_fees(sale.loans) }

  // The money that comes in equals the money that goes out.
  claim if succeeds {
    payments.total(result.receipts) == payments.total(result.payees)
  }

  // The settlement is headed with the sale's property and date.
  claim if succeeds {
    result.property == sale.property and result.closing_date == sale.closing_date
  }

  // Each statement is headed with its own party's name, and their cash is what it adds up to.
  claim if succeeds {
    result.buyer.name == sale.buyer and result.seller.name == sale.seller
  }

  claim if succeeds { result.buyer.adds_up() and result.seller.adds_up() }

  // The price and each deposit, loan, payoff, fee, tax and credit is on the right statement, once,
  // in the right section and column. Those sections have nothing else.
  claim if succeeds { dues.is_shown(sale, result.credits, :buyer, result.buyer) }
  claim if succeeds { dues.is_shown(sale, result.credits, :seller, result.seller) }

  // Counting what they paid before the closing, each party is charged just their agreed part.
  claim if succeeds { dues.is_charged_their_part(sale, :buyer, result.buyer) }
  claim if succeeds { dues.is_charged_their_part(sale, :seller, result.seller) }

  // Each name is paid what the sale's items charge for it, less its credits as an agent and what it
  // keeps back as a lender, and any cash that it's owed as a party.
  claim if succeeds {
    every key: Text {
      payments.total_named(result.payees, key)
        == dues.to_payee(sale, result.credits, key)
          - dues.kept_back(sale, result.credits, key)
          + if_named(sale.buyer, key, result.buyer.receives.units)
          + if_named(sale.seller, key, result.seller.receives.units)
    }
  }

  // That comes as one payment, apart from a party's cash.
  claim if succeeds {
    every payee in result.payees {
      payee.amount.units
          == dues.to_payee(sale, result.credits, unicode.name_key(payee.name))
            - dues.kept_back(sale, result.credits, unicode.name_key(payee.name))
        or payee.name == sale.buyer and payee.amount == result.buyer.receives
        or payee.name == sale.seller and payee.amount == result.seller.receives
    }
  }

  // A payoff is never sent short, and nor is a bill or a transfer tax.
  claim if succeeds {
    every key: Text {
      payments.total_named(result.payees, key)
        >= dues.of_payoffs(sale.payoffs, sale.closing_date, :paid_to(key))
          + dues.bills_to(sale.bills, key)
          + dues.of_taxes(sale.transfer_taxes, sale.price, :paid_to(key))
          + if_named(sale.buyer, key, result.buyer.receives.units)
          + if_named(sale.seller, key, result.seller.receives.units)
    }
  }

  // Each lender sends their loans and credits less what they keep back, the escrow account its
  // deposits, and each party their cash.
  claim if succeeds {
    every key: Text {
      payments.total_named(result.receipts, key)
        == dues.from_sender(sale, result.credits, key)
          - dues.kept_back(sale, result.credits, key)
          + if_named(sale.buyer, key, result.buyer.brings.units)
          + if_named(sale.seller, key, result.seller.brings.units)
    }
  }

  // No loan or credit comes in under the seller's name, since the seller wires only their cash. The
  // buyer or the escrow account may have that name too.
  claim if succeeds and unicode.name_key(sale.seller) returns key {
    payments.total_named(result.receipts, key)
      <= result.seller.brings.units
        + if_named(sale.buyer, key, result.buyer.brings.units)
        + dues.of_deposits(sale.deposits, :sent_by(key))
  }

  // Nobody's wire is short by more than their own unpaid fees on their net-funded loans.
  claim if succeeds {
    every key: Text {
      dues.from_sender(sale, result.credits, key) - payments.total_named(result.receipts, key)
        <= dues.keepable_fees(sale, key)
    }
  }

  // Nobody gains or loses a cent by what's kept back.
  claim if succeeds {
    every key: Text {
      payments.total_named(result.receipts, key) - payments.total_named(result.payees, key)
        == dues.from_sender(sale, result.credits, key)
          - dues.to_payee(sale, result.credits, key)
          + if_named(sale.buyer, key, result.buyer.owed())
          + if_named(sale.seller, key, result.seller.owed())
    }
  }

  // Each bill's days and dollars are divided between the parties, with none lost or shared, by the
  // day count that was chosen.
  claim if succeeds { sale.is_prorated_as(result.prorations) }

  // Counting the bills that they pay outside the closing, each party pays for just their own days.
  claim if succeeds {
    result.buyer.owed_for(:proration) + paid_directly(sale.bills, :buyer)
        == shares(result.prorations, :buyer)
      and result.seller.owed_for(:proration) + paid_directly(sale.bills, :seller)
        == shares(result.prorations, :seller)
  }

  // Both statements show the contribution that's reported, and none if none was offered.
  claim if succeeds {
    result.seller.owed_for(:contribution) == (result.seller_contribution?.credited else 0).units
      and result.buyer.owed_for(:contribution) == -result.seller.owed_for(:contribution)
      and (result.seller_contribution is none) == (sale.seller_contribution is none)
  }

  // The seller never contributes more than the buyer's part of the allowed costs.
  claim if succeeds and sale.seller_contribution is some(offer) {
    result.seller.owed_for(:contribution) <= dues.buyers_costs(sale, set_of(offer.covers))
  }

  // Nor more than was offered, or than the cap.
  claim if succeeds and sale.seller_contribution is some(offer) {
    result.seller.owed_for(:contribution) <= offer.amount.on(sale.price).units
      and offer.is_within_cap(sale.price, result.seller.owed_for(:contribution))
  }

  // Within those limits, and what the lenders' credits leave of the costs, the buyer gets all of
  // it.
  claim if succeeds
      and (sale.seller_contribution, result.seller_contribution) is (some(offer), some(limited)) {
    limited.follows(offer, sale.price)
      and limited.offered == offer.amount.on(sale.price)
      and pools.has_allowed_costs(sale, offer, limited, result.credits)
  }

  // Each credit gets as much of its offer as its limits leave at its turn.
  claim if succeeds { pools.are_offered(sale, result.credits) }
  claim if succeeds {
    every at in 0..sale.credits.size {
      pools.is_cut_fairly(sale, result.seller_contribution, result.credits, at)
    }
  }

  // Whichever kinds are picked, the credits and the contribution that can cover only those never
  // add up to more than the buyer's part of them.
  claim if succeeds {
    every set: Kinds {
      pools.drawn_in_all(sale, result.seller_contribution, result.credits, :costs(set))
        <= dues.buyers_costs(sale, set)
    }
  }

  // The seller and the agents together never give more than the cap, counting any credit in the
  // seller's name as a lender.
  claim if succeeds and sale.seller_contribution is some(offer) {
    offer.is_within_cap(
      sale.price,
      result.seller.owed_for(:contribution)
        + dues.capped(result.credits)
        + dues.of_grants(result.credits, :sent_by(unicode.name_key(sale.seller))),
    )
  }

  // An agent never gives more than the commission that the closing would pay them.
  claim if succeeds {
    every key: Text {
      dues.of_grants(result.credits, :given_by_agent(key))
        <= dues.of_sale(sale, :commission_to(key))
    }
  }

  credits.check_givers(sale)
  loans.check_net_funding(sale.loans)
  (prorations, bill_entries) = prorate_bills(sale)
  var entries = all_entries(sale, bill_entries)
  (seller_contribution, grants) = turns.take_all(sale, entries)
  proof pools.limits_hold(sale, seller_contribution, grants)
  entries = with_credits(entries, seller_contribution, grants)
  prove wires.keeps_in_order(entries, sale.loans, sale.seller)
  proof dues.no_item_is_an_agents_credit(sale)
  proof dues.only_loan_fees_are_keepable(sale)
  proof dues.seller_sends_no_loan(sale)
  proof credits.seller_sends_no_credit(sale, grants)

  prove every party: Party, section: Section {
    if section is not :proration {
      ledger.tally(bill_entries, :debits(party, section)) == 0
        and ledger.tally(bill_entries, :credits(party, section)) == 0
    }
  }

  prove every party: Party, section: Section {
    if section is not :proration | :contribution {
      ledger.tally(entries, :debits(party, section))
          == dues.of_sale(sale, :debits(party, section))
            + dues.of_grants(grants, :debits(party, section))
        and ledger.tally(entries, :credits(party, section))
          == dues.of_sale(sale, :credits(party, section))
            + dues.of_grants(grants, :credits(party, section))
    }
  }

  prove every key: Text {
    outsiders.payable(entries, key) == dues.to_payee(sale, grants, key)
  }

  prove every key: Text {
    ledger.tally(entries, :sent_by(key)) == dues.from_sender(sale, grants, key)
      and ledger.tally(entries, :keepable_by(key)) == dues.keepable_fees(sale, key)
      and ledger.tally(entries, :commission_to(key)) == dues.of_sale(sale, :commission_to(key))
      and ledger.tally(entries, :given_by_agent(key))
        == dues.of_grants(grants, :given_by_agent(key))
  }

  prove every key: Text {
    outsiders.kept_back(entries, key) == dues.kept_back(sale, grants, key)
  }

  prove every key: Text { outsiders.kept_back(entries, key) >= 0 }
  proof dues.only_fees_are_short(sale, grants)

  balanced = books.balance(entries, sale.buyer, sale.seller)
  Settlement {
    property: sale.property,
    closing_date: sale.closing_date,
    buyer: balanced.buyer,
    seller: balanced.seller,
    receipts: balanced.receipts,
    payees: balanced.payees,
    prorations,
    seller_contribution,
    credits: grants,
    paid_before: fees_paid_before(sale),
  }
}

// Lists everything but the contribution and the credits, in the order of a statement.
fn all_entries(sale: Sale, bill_entries: [Entry]) -> List<Entry> fails TooLarge {
  proved require every entry in bill_entries { entry.section == :proration }
  proved require every key: Text { ledger.tally(bill_entries, :keepable_by(key)) == 0 }
  claim if fails { dues.of_sale(sale, :everything) > Int.max_value() }
  claim if succeeds {
    every party: Party {
      ledger.owed_for(result, party, :proration) == ledger.owed(bill_entries, party)
        and ledger.owed_for(result, party, :contribution) == 0
    }
  }

  claim if succeeds {
    every total: Total {
      ledger.tally(result, total) == dues.of_sale(sale, total) + ledger.tally(bill_entries, total)
    }
  }

  claim if succeeds { wires.keeps_in_order(result, sale.loans, sale.seller) }
  claim if succeeds { turns.has_limits_of(result, sale) }
  claim if succeeds {
    every party: Party, kind: CostKind {
      ledger.owed_for(result, party, :cost(kind)) + dues.of_sale(sale, :paid_before(party, kind))
        == dues.of_sale(sale, :part_of(party, kind))
    }
  }

  before_costs = purchase_entries(sale) + payoff_entries(sale) + bill_entries
  charged = cost_entries(sale)
  prove every key: Text { ledger.tally(before_costs, :keepable_by(key)) == 0 }
  proof wires.commissions_add(before_costs, charged)
  entries = before_costs + charged
  proof dues.only_loans_are_lent(sale)
  proof ledger.parts_are_owed_or_paid(entries)
  prove every total: Total {
    if total is :part_of(_, _) | :paid_before(_, _) | :lent_by(_) | :commission_to(_) {
      ledger.tally(bill_entries, total) == 0
    }
  }

  entries
}

fn with_credits(take entries: List<Entry>, limited: Contribution?, grants: [Grant]) -> List<Entry> {
  spec contributed = (limited?.credited else 0).units

  claim every total: Total {
    ledger.tally(result, total)
      == ledger.tally(old entries, total)
        + dues.of_grants(grants, total)
        + if limited is some(given) { given.entry().toward(total) } else { 0 }
  }

  claim every party: Party, section: Section {
    if section is not :contribution | :credit {
      ledger.owed_for(result, party, section) == ledger.owed_for(old entries, party, section)
    }
  }

  claim ledger.owed_for(result, :seller, :contribution)
    == ledger.owed_for(old entries, :seller, :contribution) + contributed
  claim ledger.owed_for(result, :buyer, :contribution)
    == ledger.owed_for(old entries, :buyer, :contribution) - contributed

  claim every wire: Wire {
    wires.kept_commission(result, wire) == wires.kept_commission(old entries, wire)
  }

  if limited is some(given) { entries.push(given.entry()) }
  granted = grants.map(grant => grant.entry())
  prove every total: Total {
    ledger.tally(granted, total) == dues.of_grants(grants, total)
  }

  proof wires.commissions_add(entries, granted)
  entries + granted
}

// The price, and the money that has been put toward it.
fn purchase_entries(sale: Sale) -> List<Entry> {
  claim every entry in result { entry.section is :price | :deposit | :loan }
  claim every total: Total { ledger.tally(result, total) == dues.of_purchase(sale, total) }

  price = Entry {
    section: :price,
    label: "Sale price",
    amount: sale.price,
    debit: :party(:buyer),
    credit: :party(:seller),
  }

  deposits = sale.deposits.map(deposit => deposit.entry())
  lent = sale.loans.map(loan => loan.entry(sale.seller))

  prove every total: Total {
    ledger.tally(lent, total) == sale.loans.sum(loan => dues.of_loan(loan, sale.seller, total))
  }

  [price] + deposits + lent
}

fn payoff_entries(sale: Sale) -> List<Entry> fails TooLarge {
  claim if fails {
    dues.of_payoffs(sale.payoffs, sale.closing_date, :everything) > Int.max_value()
  }

  claim if succeeds {
    every entry in result { entry.section == :payoff }
  }

  claim if succeeds {
    every total: Total {
      ledger.tally(result, total) == dues.of_payoffs(sale.payoffs, sale.closing_date, total)
    }
  }

  var entries = List<Entry>()
  for at, payoff in sale.payoffs {
    invariant every total: Total {
      ledger.tally(entries, total) == dues.of_payoffs(sale.payoffs[..at], sale.closing_date, total)
    }

    entries.append(payoff.entries(sale.closing_date))
  }

  entries
}

spec fn paid_directly(bills: [Bill], party: Party) -> Int {
  bills.sum(bill => bill.paid_directly_by(party))
}

spec fn shares(prorations: [Proration], party: Party) -> Int {
  prorations.sum(each => if party is :buyer {
    each.buyer.amount.units
  } else {
    each.seller.amount.units
  })
}

spec fn Sale.is_prorated_as(self, prorations: [Proration]) -> Bool {
  handover = Handover { date: @closing_date, day_owner: @closing_day_owner }
  prorations.size == @bills.size and every i, bill in @bills {
    prorations[i].label == bill.label
      and prorations[i].amount == bill.amount
      and prorations[i].paid_by == bill.paid_by
      and prorations[i].divides(bill, handover)
      and prorations[i].is_in_proportion(bill, @day_count)
  }
}

fn prorate_bills(sale: Sale) -> (List<Proration>, List<Entry>) {
  claim sale.is_prorated_as(result.0)
  claim every entry in result.1 { entry.section == :proration }
  claim ledger.owed(result.1, :buyer) + paid_directly(sale.bills, :buyer)
    == shares(result.0, :buyer)
  claim ledger.owed(result.1, :seller) + paid_directly(sale.bills, :seller)
    == shares(result.0, :seller)
  claim ledger.tally(result.1, :everything) <= dues.billed(sale.bills)
  claim every key: Text {
    ledger.tally(result.1, :paid_to(key)) == dues.bills_to(sale.bills, key)
      and ledger.tally(result.1, :sent_by(key)) == 0
      and ledger.tally(result.1, :given_by_agent(key)) == 0
      and ledger.tally(result.1, :keepable_by(key)) == 0
  }

  handover = Handover { date: sale.closing_date, day_owner: sale.closing_day_owner }
  var prorations = List<Proration>(), entries = List<Entry>()
  for at, bill in sale.bills {
    invariant ledger.tally(entries, :everything) <= dues.billed(sale.bills[..at])
    invariant every key: Text {
      ledger.tally(entries, :paid_to(key)) == dues.bills_to(sale.bills[..at], key)
        and ledger.tally(entries, :sent_by(key)) == 0
        and ledger.tally(entries, :given_by_agent(key)) == 0
        and ledger.tally(entries, :keepable_by(key)) == 0
    }

    proration = bill.prorate(handover, sale.day_count)
    added = bill.entries(proration)
    proof ledger.tallies_add(entries, added)
    entries.append(added)
    prove every key: Text {
      dues.bills_to(sale.bills[..at + 1], key)
        == dues.bills_to(sale.bills[..at], key) + dues.bill_to(bill, key)
    }

    prorations.push(proration)
  }

  (prorations, entries)
}

fn cost_entries(sale: Sale) -> List<Entry> fails TooLarge {
  claim if fails { dues.of_costs(sale, :everything) > Int.max_value() }
  claim if succeeds {
    every entry in result { entry.section is :cost(_) }
  }

  claim if succeeds {
    every total: Total { ledger.tally(result, total) == dues.of_costs(sale, total) }
  }

  claim if succeeds { wires.keeps_in_order(result, sale.loans, sale.seller) }

  entries = loans.fee_entries(sale.loans, sale.seller)
  others = costs.fee_entries(sale.fees, sale.price, :other)
    + costs.tax_entries(sale.transfer_taxes, sale.price)
  prove every key: Text { ledger.tally(others, :keepable_by(key)) == 0 }
  proof wires.commissions_add(entries, others)
  entries + others
}

fn fees_paid_before(sale: Sale) -> List<PaidFee> fails TooLarge {
  claim if fails { dues.of_sale(sale, :everything) > Int.max_value() }

  var paid = List<PaidFee>()
  for loan in sale.loans { paid.append(costs.paid_before(loan.fees, loan.amount)) }
  paid + costs.paid_before(sale.fees, sale.price)
}

// A seller who already has the deposit gets that much less at the closing.
fn Deposit.entry(self) -> Entry {
  claim every total: Total { result.toward(total) == dues.of_deposit(self, total) }

  debit: ledger.Account = match @held_by {
    :escrow => :outsider("Escrow account")
    :seller => :party(:seller)
  }

  Entry { section: :deposit, label: @label, amount: @amount, debit, credit: :party(:buyer) }
}
