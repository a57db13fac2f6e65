// The library's front door: `settle` turns a Sale into a Settlement.
import json { Json }
import time
import ./bills { Bill, Proration }
import ./contribution { Contribution, Offer }
import ./costs { Fee, TransferTax }
import ./days { DayCount, Handover }
import ./ledger { Entry, Name, Party, Payment, Statement }
import ./money { Amount, TooLarge }
import ./payoffs { Payoff }

pub data Sale {
  property: Name,
  buyer: Name,
  seller: Name,
  closing_date: time.Date,
  price: Amount,
  deposits: List<Deposit> = [],
  loans: List<Loan> = [],
  payoffs: List<Payoff> = [],
  fees: List<Fee> = [],
  transfer_taxes: List<TransferTax> = [],
  bills: List<Bill> = [],
  day_count: DayCount = :actual,
  closing_day_owner: Party = :buyer,
  seller_contribution: Offer? = none,
}

pub data Deposit { label: Name = "Deposit", amount: Amount, held_by: Holder = :escrow }
pub type Holder = escrow | seller

// A new loan to the buyer, which the lender sends to the closing in full. Its own fees are worked
// out on its amount, and all other fees on the price.
pub data Loan { lender: Name, amount: Amount, fees: List<Fee> = [] }

pub data Settlement {
  property: Name,
  closing_date: time.Date,
  buyer: Statement,
  seller: Statement,
  receipts: List<Payment>,
  payees: List<Payment>,
  prorations: List<Proration>,  // There's one for each of the sale's bills, in order.
  seller_contribution: Contribution?,
}

pub Sale is Json
pub Settlement is Json

pub fn settle(sale: Sale) -> Settlement fails TooLarge {
  // The money that comes in equals the money that goes out.
  claim if succeeds { ledger.total(result.receipts) == ledger.total(result.payees) }

  // Each party's cash is what their statement adds up to.
  claim if succeeds { result.buyer.adds_up() and result.seller.adds_up() }

  // Each bill's days and dollars are divided between the parties, with none lost or shared, by the
  // day count that was chosen.
  claim if succeeds { sale.is_prorated_as(result.prorations) }

  // Counting the bills that they pay outside the closing, each party pays for just their own days.
  claim if succeeds {
    result.buyer.owed_for(:proration) + paid_directly(sale.bills, :buyer)
        == shares(result.prorations, :buyer)
      and result.seller.owed_for(:proration) + paid_directly(sale.bills, :seller)
        == shares(result.prorations, :seller)
  }

  // Both statements show the contribution that's reported, and none if none was offered.
  claim if succeeds {
    result.seller.owed_for(:contribution) == (result.seller_contribution?.credited else 0).units
      and result.buyer.owed_for(:contribution) == -result.seller.owed_for(:contribution)
      and (result.seller_contribution is none) == (sale.seller_contribution is none)
  }

  // The seller never contributes more than the buyer's statement charges for the allowed costs.
  claim if succeeds and sale.seller_contribution is some(offer) {
    result.seller.owed_for(:contribution) <= result.buyer.costs_of(offer.covers)
  }

  // Nor more than was offered, or than the cap.
  claim if succeeds and sale.seller_contribution is some(offer) {
    result.seller.owed_for(:contribution) <= offer.amount.on(sale.price).units
      and offer.is_within_cap(sale.price, result.seller.owed_for(:contribution))
  }

  // Within those three limits, the buyer gets all of it.
  claim if succeeds
      and (sale.seller_contribution, result.seller_contribution) is (some(offer), some(limited)) {
    limited.follows(offer, sale.price)
      and limited.offered == offer.amount.on(sale.price)
      and limited.allowed_costs.units == result.buyer.costs_of(offer.covers)
  }

  (prorations, bill_entries) = prorate_bills(sale)
  var entries = all_entries(sale, bill_entries)
  seller_contribution = sale.seller_contribution.map(offer => offer.limit(sale.price, entries))
  if seller_contribution is some(limited) { entries.push(limited.entry()) }

  books = ledger.balance(entries, sale.buyer, sale.seller)
  Settlement {
    property: sale.property,
    closing_date: sale.closing_date,
    buyer: books.buyer,
    seller: books.seller,
    receipts: books.receipts,
    payees: books.payees,
    prorations,
    seller_contribution,
  }
}

// Lists everything but the contribution, in the order of a statement.
fn all_entries(sale: Sale, bill_entries: [Entry]) -> List<Entry> fails TooLarge {
  proved require every entry in bill_entries { entry.section == :proration }
  claim if succeeds {
    every party: Party {
      ledger.owed_for(result, party, :proration) == ledger.owed(bill_entries, party)
        and ledger.owed_for(result, party, :contribution) == 0
    }
  }

  purchase_entries(sale) + payoff_entries(sale) + bill_entries + cost_entries(sale)
}

// The price, and the money that has been put toward it.
fn purchase_entries(sale: Sale) -> List<Entry> {
  claim every entry in result { entry.section is :price | :deposit | :loan }

  price = Entry {
    section: :price,
    label: "Sale price",
    amount: sale.price,
    debit: :party(:buyer),
    credit: :party(:seller),
  }

  [price] + sale.deposits.map(deposit => deposit.entry()) + sale.loans.map(loan => loan.entry())
}

fn payoff_entries(sale: Sale) -> List<Entry> fails TooLarge {
  claim if succeeds {
    every entry in result { entry.section == :payoff }
  }

  sale.payoffs.flat_map(payoff => payoff.entries(sale.closing_date))
}

spec fn paid_directly(bills: [Bill], party: Party) -> Int {
  bills.sum(bill => bill.paid_directly_by(party))
}

spec fn shares(prorations: [Proration], party: Party) -> Int {
  prorations.sum(each => if party is :buyer {
    each.buyer.amount.units
  } else {
    each.seller.amount.units
  })
}

spec fn Sale.is_prorated_as(self, prorations: [Proration]) -> Bool {
  handover = Handover { date: @closing_date, day_owner: @closing_day_owner }
  prorations.size == @bills.size and every i, bill in @bills {
    prorations[i].label == bill.label
      and prorations[i].amount == bill.amount
      and prorations[i].divides(bill, handover)
      and prorations[i].is_in_proportion(bill, @day_count)
  }
}

fn prorate_bills(sale: Sale) -> (List<Proration>, List<Entry>) {
  claim sale.is_prorated_as(result.0)
  claim every entry in result.1 { entry.section == :proration }
  claim ledger.owed(result.1, :buyer) + paid_directly(sale.bills, :buyer)
    == shares(result.0, :buyer)
  claim ledger.owed(result.1, :seller) + paid_directly(sale.bills, :seller)
    == shares(result.0, :seller)

  handover = Handover { date: sale.closing_date, day_owner: sale.closing_day_owner }
  var prorations = List<Proration>(), entries = List<Entry>()
  for bill in sale.bills {
    proration = bill.prorate(handover, sale.day_count)
    entries.append(bill.entries(proration))
    prorations.push(proration)
  }

  (prorations, entries)
}

fn cost_entries(sale: Sale) -> List<Entry> fails TooLarge {
  claim if succeeds {
    every entry in result { entry.section is :cost(_) }
  }

  var entries = List<Entry>()
  for loan in sale.loans {
    for fee in loan.fees { entries.append(fee.entries(loan.amount)) }
  }

  for fee in sale.fees { entries.append(fee.entries(sale.price)) }
  for tax in sale.transfer_taxes { entries.append(tax.entries(sale.price)) }
  entries
}

// A seller who already has the deposit gets that much less at the closing.
fn Deposit.entry(self) -> Entry {
  debit: ledger.Account = match @held_by {
    :escrow => :outsider("Escrow account")
    :seller => :party(:seller)
  }

  Entry { section: :deposit, label: @label, amount: @amount, debit, credit: :party(:buyer) }
}

fn Loan.entry(self) -> Entry {
  Entry {
    section: :loan,
    label: "Loan from {@lender}",
    amount: @amount,
    debit: :outsider(@lender),
    credit: :party(:buyer),
  }
}
