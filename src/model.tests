// Compares `settle` with a slow model, which keeps each person's cash in cents and goes through a
// bill a day at a time. The model calls none of the library's code.
import json
import time { Date }
import ./bills { Bill, BillPayer }
import ./closing { Sale }
import ./contribution { Cap, Offer }
import ./costs { Fee, TransferTax }
import ./days { DayCount, Period }
import ./ledger { CostKind, Party }
import ./money { Precise, TooLarge, Usd }
import ./payoffs { Interest, Payoff }
import ./report

type Cents = Int where 0 <= it <= 100_000_000
type WholePercent = Int where 0 <= it <= 100
type Offset = Int where 0 <= it <= 500  // Days from the start of 2028, which is a leap year.
type Firm = acme | zenith

type Item =
  | deposit(Cents, closing.Holder)
  | loan(Cents, points: WholePercent, Firm)
  | payoff(Cents, per_day: u16, good_through: Offset, Firm)
  | fee(Cents, CostKind, seller_percent: WholePercent, Firm)
  | tax(WholePercent, exempt: Cents, seller_percent: WholePercent, Firm)
  | bill(Cents, Offset, Offset, paid_by: Party?, Firm)

data Terms { price: Cents, closing: Offset, day_owner: Party, day_count: DayCount }
data Promise { cents: Cents, covers: List<CostKind>, cap: WholePercent? }

fn date(offset: Int) -> Date {
  Date { year: 2028, month: 1, day: 1 }.plus_days(offset) else panic("that's in the calendar")
}

fn sale_of(terms: Terms, items: [Item], promise: Promise) -> Sale {
  var sale = Sale {
    property: "1 Elm St",
    buyer: "Bo",
    seller: "Sam",
    closing_date: date(terms.closing),
    price: Usd.units(terms.price),
    day_count: terms.day_count,
    closing_day_owner: terms.day_owner,
    seller_contribution: Offer {
      amount: :flat(Usd.units(promise.cents)),
      covers: promise.covers,
      cap: promise.cap.map(percent => Cap { percent: Precise(percent) }),
    },
  }

  for item in items {
    match item {
      :deposit(cents, held_by) =>
        sale.deposits.push(closing.Deposit { amount: Usd.units(cents), held_by })
      :loan(cents, points, firm) => {
        fee = Fee {
          label: "Points",
          payee: firm.name,
          kind: :loan,
          charge: :percent(Precise(points)),
          paid_by: :buyer,
        }

        sale.loans.push(closing.Loan { lender: firm.name, amount: Usd.units(cents), fees: [fee] })
      }
      :payoff(cents, per_day, through, firm) => {
        interest = Interest {
          good_through: date(through),
          per_day: Precise.units(Int(per_day) * 100),
        }

        sale.payoffs.push(Payoff { payee: firm.name, balance: Usd.units(cents), interest })
      }
      :fee(cents, kind, split, firm) => sale.fees.push(Fee {
        label: "Fee",
        payee: firm.name,
        kind,
        charge: :flat(Usd.units(cents)),
        paid_by: :seller_percent(Precise(split)),
      })
      :tax(percent, exempt, split, firm) => sale.transfer_taxes.push(TransferTax {
        label: "Tax",
        payee: firm.name,
        charge: :percent(Precise(percent)),
        paid_by: :seller_percent(Precise(split)),
        exempt: Usd.units(exempt),
      })
      :bill(cents, a, b, payer, firm) => {
        paid_by: BillPayer = match payer {
          some(:buyer) => :buyer
          some(:seller) => :seller
          none => :closing_to(firm.name)
        }

        period = Period { first: date(min(a, b)), last: date(max(a, b)) }
        sale.bills.push(Bill { label: "Bill", amount: Usd.units(cents), period, paid_by })
      }
    }
  }

  sale
}

fn nearest(numerator: Int, denominator: Int) -> Int {
  (2 * numerator + denominator) / (2 * denominator)
}

fn counts_as(offset: Int, method: DayCount) -> Int {
  day = date(offset)
  if method is :year_365 and day.month == 2 and day.day == 29 { return 0 }
  if method is :year_360 and day.day == 31 { return 0 }
  if method is :year_360 and day.month == 2 and date(offset + 1).month == 3 {
    return if day.day == 28 { 3 } else { 2 }
  }

  1
}

fn sellers_share(terms: Terms, cents: Int, first: Int, last: Int) -> Int {
  var sellers = 0, all = 0
  for day in first..=last {
    weight = if first == last { 1 } else { counts_as(day, terms.day_count) }
    all += weight
    if day < terms.closing or day == terms.closing and terms.day_owner is :seller {
      sellers += weight
    }
  }

  nearest(cents * sellers, all)
}

// What each person leaves with, which is negative if they bring it.
data Model { buyer: Int, seller: Int, firms: [Int; 2] = [0, 0], covered: Int = 0 }

fn Model.pay(edit self, firm: Firm, cents: Int, sellers: Int, is_covered: Bool) {
  @firms[Int(firm)] += cents
  @seller -= sellers
  @buyer -= cents - sellers
  if is_covered { @covered += cents - sellers }
}

fn model_of(terms: Terms, items: [Item], promise: Promise) -> Model {
  var model = Model { buyer: -terms.price, seller: terms.price }
  for item in items {
    match item {
      :deposit(cents, holder) => {
        model.buyer += cents
        if holder is :seller { model.seller -= cents }
      }
      :loan(cents, points, firm) => {
        model.buyer += cents
        model.pay(firm, nearest(cents * points, 100), 0, promise.covers.has(:loan))
      }
      :payoff(cents, per_day, through, firm) => {
        owed = cents + nearest(Int(per_day) * max(terms.closing - through, 0), 100)
        model.pay(firm, owed, owed, false)
      }
      :fee(cents, kind, split, firm) =>
        model.pay(firm, cents, nearest(cents * split, 100), promise.covers.has(kind))
      :tax(percent, exempt, split, firm) => {
        tax = nearest(max(terms.price - exempt, 0) * percent, 100)
        model.pay(firm, tax, nearest(tax * split, 100), promise.covers.has(:transfer_tax))
      }
      :bill(cents, a, b, payer, firm) => {
        sellers = sellers_share(terms, cents, min(a, b), max(a, b))
        if payer is some(party) {
          to_buyer = if party is :buyer { sellers } else { sellers - cents }
          model.buyer += to_buyer
          model.seller -= to_buyer
        } else {
          model.pay(firm, cents, sellers, false)
        }
      }
    }
  }

  var credit: Int = min(promise.cents, model.covered)
  if promise.cap is some(percent) { credit = min(credit, terms.price * percent / 100) }
  model.buyer += credit
  model.seller -= credit
  model
}

fn cents_of(payments: [ledger.Payment], name: Str) -> List<Int> {
  payments.filter(payment => payment.name == name).map(payment => payment.amount.units)
}

fn one_payment(cents: Int) -> List<Int> {
  if cents > 0 { [cents] } else { [] }
}

test "everyone's cash matches the model" (terms: Terms, items: List<Item>, promise: Promise) {
  settlement = closing.settle(sale_of(terms, items, promise))
  model = model_of(terms, items, promise)
  for (name, cents) in [("Bo", model.buyer), ("Sam", model.seller)] {
    expect cents_of(settlement.payees, name) == one_payment(cents)
    expect cents_of(settlement.receipts, name) == one_payment(-cents)
  }

  for firm in Firm.all {
    expect cents_of(settlement.payees, firm.name) == one_payment(model.firms[Int(firm)])
  }
}

test "any sale is settled and printed, or is refused as too large" (sale: Sale) {
  settlement = closing.settle(sale) catch TooLarge(_) { return }
  expect report.text(settlement).starts_with("Closing of ")
  expect json.decode_strict<closing.Settlement>(json.encode(settlement)) == settlement
}
