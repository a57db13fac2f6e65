// Generated sales of the sizes that real ones have, with dates and names that often meet.
import time { Date }
import ./bills { Bill, BillPayer }
import ./charge_model { Card, Cents, Millionths }
import ./charges { Charge }
import ./closing { Deposit, Holder, Sale }
import ./contribution { Cap, Offer }
import ./costs { Fee, Payer, TransferTax }
import ./credits { Credit, Giver }
import ./days { DayCount, Period }
import ./ledger { CostKind, Party }
import ./loans { Loan }
import ./money { Amount, Percent, Precise, Usd }
import ./names
import ./payoffs { Interest, Payoff }
import ./fixtures

pub type Offset = Int where 0 <= it <= 500  // Days from the start of 2028, which is a leap year.

// Two of these are one payee, and the last two have the buyer's and the seller's names.
pub table Firm | spelling: Str {
  acme         | "Acme"
  acme_shouted | " ACME "
  zenith       | "Zenith"
  namesake     | "Bo"
  seller       | "SAM"
}

pub type Pricing = flat(Cents) | percent(Millionths) | scale(Card)
pub data Cost { pricing: Pricing, kind: CostKind?, paid_by: Payer, paid_before: Party?, firm: Firm }
pub data Quote { per_day: Millionths, good_through: Offset, days_to_arrive: u8 }

pub type Item =
  | deposit(Cents, Holder)
  | loan(Cents, Firm, List<Cost>, net_funded: Bool)
  | payoff(Cents, Firm, Quote?)
  | fee(Cost)
  | tax(Cost, exempt: Cents)
  | bill(Cents, Offset, Offset, paid_by: Party?, Firm, DayCount?)

pub data Promise { pricing: Pricing, covers: List<CostKind>, cap: Millionths?, appraisal: Cents? }

// `giver` picks one of those who may give a credit in the sale.
pub data Gift { giver: u8, is_shouted: Bool, pricing: Pricing, covers: List<CostKind> }

pub data Sample {
  price: Cents,
  closing: Offset,
  day_owner: Party,
  day_count: DayCount,
  items: List<Item>,
  promise: Promise?,
  gifts: List<Gift>,
}

// Each item has a label of its own, so that one can't pass for another.
pub fn Sample.sale(self) -> Sale {
  var sale = Sale {
    ..fixtures.elm_street(),
    closing_date: date(@closing),
    price: amount(@price),
    day_count: @day_count,
    closing_day_owner: @day_owner,
    seller_contribution: @promise.map(promise => promise.offer()),
  }

  for at, item in @items { add_item(edit sale, item, "Item {at}") }
  for at, gift in @gifts {
    allowed = givers(sale, gift.is_shouted)
    from = allowed[gift.giver % allowed.size]
    sale.credits.push(Credit {
      label: "Credit {at}",
      from,
      amount: gift.pricing.charge(),
      covers: gift.covers,
    })
  }

  sale
}

pub type Few = Int where 0 <= it <= 6

pub table Contested | kind: CostKind {
  loan              | :loan
  title             | :title
  commission        | :commission
}

fn Contested.cost(self, dollars: Few, firm: Firm) -> Cost {
  Cost { pricing: :flat(dollars * 100), kind: @kind, paid_by: :buyer, paid_before: none, firm }
}

fn kinds_of(covers: [Contested]) -> List<CostKind> { covers.map(contested => contested.kind) }

fn flat_gift(giver: u8, cents: Cents, covers: [Contested]) -> Gift {
  Gift { giver, is_shouted: false, pricing: :flat(cents), covers: kinds_of(covers) }
}

// A sale for $100, in which the dates don't matter.
fn small_sale(items: List<Item>, gifts: List<Gift>, promise: Promise? = none) -> Sale {
  Sample {
    price: 100_00,
    closing: 0,
    day_owner: :buyer,
    day_count: :actual,
    items,
    promise,
    gifts,
  }.sale()
}

// A sale with so few dollars and kinds of cost that the credits' limits are often reached, and tie.
pub data Contest {
  fees: [(Few, Contested, Firm, Party?); 6],
  offer: (Few, [Contested; 2], Few?)?,  // The last part is its cap.
  gifts: [(u8, Few, [Contested; 2]); 5],
}

pub fn Contest.sale(self) -> Sale {
  var items: List<Item> = [:loan(100, :acme, [], false)]
  for (dollars, contested, firm, paid_before) in @fees {
    items.push(:fee(Cost { ..contested.cost(dollars, firm), paid_before }))
  }

  promise = @offer.map(((dollars, covers, cap)) => Promise {
    pricing: :flat(dollars * 50),
    covers: kinds_of(covers),
    cap: cap.map(most => most * 1_000_000),
    appraisal: none,
  })

  gifts = @gifts.map(((giver, dollars, covers)) => flat_gift(giver, dollars * 100, covers))
  small_sale(items, gifts, promise)
}

// A sale whose loans are as small as their fees, and whose lenders are often agents too, so that
// they often can't keep everything back. A fee with no firm is the lender's own.
pub data Squeeze {
  loans: [(Few, Firm, Bool, [(Few, Contested, Firm?, Payer); 4]); 2],
  payoff: (Few, Firm),
  gifts: [(u8, Few); 4],
}

pub fn Squeeze.sale(self) -> Sale {
  var items: List<Item> = [:payoff(@payoff.0 * 100, @payoff.1, none)]
  for (lent, lender, net_funded, fees) in @loans {
    loan_costs = fees.map(((dollars, contested, firm, paid_by)) => Cost {
      ..contested.cost(dollars, firm else lender),
      paid_by,
    })

    items.push(:loan(lent * 200, lender, loan_costs, net_funded))
  }

  small_sale(items, @gifts.map(((giver, dollars)) => flat_gift(giver, dollars * 50, Contested.all)))
}

pub fn givers(sale: Sale, is_shouted: Bool = false) -> List<Giver> {
  var found: List<Giver> = [:seller]
  for loan in sale.loans {
    if names.is_same_name(loan.lender, sale.seller) { continue }
    found.push(:lender(spelled(loan.lender, is_shouted)))
  }

  for fee in sale.loans.flat_map(loan => loan.fees) + sale.fees {
    if fee.kind == :commission { found.push(:agent(spelled(fee.payee, is_shouted))) }
  }

  found
}

// A net-funded loan is refused without a fee to its lender, so this adds one for nothing.
pub fn with_own_fee(loan: Loan) -> Loan {
  has_one = loan.fees.any(fee => names.is_same_name(fee.payee, loan.lender))
  if has_one or not loan.net_funded { return loan }
  waived = Fee { label: "Waived", payee: loan.lender, charge: :flat(0), paid_by: :buyer }
  Loan { ..loan, fees: loan.fees + [waived] }
}

fn spelled(name: Str, is_shouted: Bool) -> Text {
  if is_shouted { name.upper_ascii() } else { name }
}

fn add_item(edit sale: Sale, item: Item, label: Str) {
  match item {
    :deposit(cents, held_by) =>
      sale.deposits.push(Deposit { label, amount: amount(cents), held_by })
    :loan(cents, firm, loan_costs, net_funded) => {
      fees = loan_costs.map(cost => cost.fee("{label}, {cost.kind?.name else "no kind"}"))
      loan = Loan { lender: firm.spelling, amount: amount(cents), fees, net_funded }
      sale.loans.push(with_own_fee(loan))
    }
    :payoff(cents, firm, quote) => sale.payoffs.push(Payoff {
      payee: firm.spelling,
      balance: amount(cents),
      interest: quote.map(terms => terms.interest()),
    })
    :fee(cost) => sale.fees.push(cost.fee(label))
    :tax(cost, exempt) => sale.transfer_taxes.push(TransferTax {
      label,
      payee: cost.firm.spelling,
      charge: cost.pricing.charge(),
      paid_by: cost.paid_by,
      exempt: amount(exempt),
    })
    :bill(cents, a, b, payer, firm, day_count) => {
      paid_by: BillPayer = match payer {
        some(:buyer) => :buyer
        some(:seller) => :seller
        none => :closing_to(firm.spelling)
      }

      period = Period { first: date(min(a, b)), last: date(max(a, b)) }
      sale.bills.push(Bill { label, amount: amount(cents), period, paid_by, day_count })
    }
  }
}

fn Pricing.charge(self) -> Charge {
  match self {
    :flat(cents) => :flat(amount(cents))
    :percent(millionths) => :percent(percent(millionths))
    :scale(card) => :scale(card.scale())
  }
}

fn Cost.fee(self, label: Str) -> Fee {
  Fee {
    label,
    payee: @firm.spelling,
    kind: @kind,
    charge: @pricing.charge(),
    paid_by: @paid_by,
    paid_before: @paid_before,
  }
}

fn Quote.interest(self) -> Interest {
  Interest {
    good_through: date(@good_through),
    per_day: Precise.units(@per_day),
    days_to_arrive: @days_to_arrive,
  }
}

fn Promise.offer(self) -> Offer {
  appraised_value = @appraisal.map(cents => amount(cents))
  Offer {
    amount: @pricing.charge(),
    covers: @covers,
    cap: @cap.map(millionths => Cap { percent: percent(millionths), appraised_value }),
  }
}

fn amount(cents: Cents) -> Amount { Usd.units(cents) }

fn percent(millionths: Millionths) -> Percent { Precise.units(millionths) }

fn date(offset: Offset) -> Date {
  Date { year: 2028, month: 1, day: 1 }.plus_days(offset) else panic("that's in the calendar")
}
