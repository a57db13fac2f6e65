// The library's front door: `settle` turns a Sale into a Settlement.
import json { Json }
import time
import ./bills { Bill, Proration }
import ./contribution { Contribution, Offer }
import ./costs { Fee, TransferTax }
import ./days { DayCount, Handover }
import ./ledger { Entry, Name, Party, Payment, Statement }
import ./money { Amount, TooLarge }
import ./payoffs { Payoff }

pub data Sale {
  property: Name,
  buyer: Name,
  seller: Name,
  closing_date: time.Date,
  price: Amount,
  deposits: List<Deposit> = [],
  loans: List<Loan> = [],
  payoffs: List<Payoff> = [],
  fees: List<Fee> = [],
  transfer_taxes: List<TransferTax> = [],
  bills: List<Bill> = [],
  day_count: DayCount = :actual,
  closing_day_owner: Party = :buyer,
  seller_contribution: Offer? = none,
}

pub data Deposit { label: Name = "Deposit", amount: Amount, held_by: Holder = :escrow }
pub type Holder = escrow | seller

// A new loan to the buyer, which the lender sends to the closing in full. Its own fees are worked
// out on its amount, and all other fees on the price.
pub data Loan { lender: Name, amount: Amount, fees: List<Fee> = [] }

pub data Settlement {
  property: Name,
  closing_date: time.Date,
  buyer: Statement,
  seller: Statement,
  receipts: List<Payment>,
  payees: List<Payment>,
  prorations: List<Proration>,  // There's one for each of the sale's bills, in order.
  seller_contribution: Contribution?,
}

pub Sale is Json
pub Settlement is Json

pub fn settle(sale: Sale) -> Settlement fails TooLarge {
  // The money that comes in equals the money that goes out.
  claim if succeeds { ledger.total(result.receipts) == ledger.total(result.payees) }

  // Each party's cash is what their statement adds up to.
  claim if succeeds { result.buyer.adds_up() and result.seller.adds_up() }

  // Each bill's days and dollars are divided between the parties, with none lost or shared.
  claim if succeeds {
    result.prorations.size == sale.bills.size
      and every i, bill in sale.bills { result.prorations[i].divides(bill, sale.handover()) }
  }

  var prorations = List<Proration>(), bill_entries = List<Entry>()
  for bill in sale.bills {
    proration = bill.prorate(sale.handover(), sale.day_count)
    bill_entries.append(bill.entries(proration))
    prorations.push(proration)
  }

  var entries = purchase_entries(sale)
    + sale.payoffs.flat_map(payoff => payoff.entries(sale.closing_date))
    + bill_entries
    + cost_entries(sale)
  seller_contribution = sale.seller_contribution.map(offer => offer.limit(sale.price, entries))
  if seller_contribution is some(limited) { entries.push(limited.entry()) }

  books = ledger.balance(entries, sale.buyer, sale.seller)
  Settlement {
    property: sale.property,
    closing_date: sale.closing_date,
    buyer: books.buyer,
    seller: books.seller,
    receipts: books.receipts,
    payees: books.payees,
    prorations,
    seller_contribution,
  }
}

fn Sale.handover(self) -> Handover {
  Handover { date: @closing_date, day_owner: @closing_day_owner }
}

// The price, and the money that has been put toward it.
fn purchase_entries(sale: Sale) -> List<Entry> {
  price = Entry {
    section: :price,
    label: "Sale price",
    amount: sale.price,
    debit: :party(:buyer),
    credit: :party(:seller),
  }

  [price] + sale.deposits.map(deposit => deposit.entry()) + sale.loans.map(loan => loan.entry())
}

fn cost_entries(sale: Sale) -> List<Entry> fails TooLarge {
  sale.loans.flat_map(loan => loan.fees.flat_map(fee => fee.entries(loan.amount)))
    + sale.fees.flat_map(fee => fee.entries(sale.price))
    + sale.transfer_taxes.flat_map(tax => tax.entries(sale.price))
}

// A seller who already has the deposit gets that much less at the closing.
fn Deposit.entry(self) -> Entry {
  debit: ledger.Account = match @held_by {
    :escrow => :outsider("Escrow account")
    :seller => :party(:seller)
  }

  Entry { section: :deposit, label: @label, amount: @amount, debit, credit: :party(:buyer) }
}

fn Loan.entry(self) -> Entry {
  Entry {
    section: :loan,
    label: "Loan from {@lender}",
    amount: @amount,
    debit: :outsider(@lender),
    credit: :party(:buyer),
  }
}
