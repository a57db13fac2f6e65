// Compares `settle` with a slow model, which writes each statement by hand and goes through a bill
// a day at a time. The model uses the library's types, but calls none of its code.
import json
import time { Date }
import ./bills { Bill, Proration, Share }
import ./charge_model { cents_charged, nearest }
import ./closing { Sale, Settlement }
import ./contribution { Contribution, Offer }
import ./costs { Fee, PaidFee }
import ./credits { Grant, Limit }
import ./days { DayCount, Period }
import ./ledger { CostKind, Party, Section }
import ./money { Amount, TooLarge, Usd }
import ./payments { Payment }
import ./payoffs { Payoff }
import ./report
import ./samples { Contest, Sample, Squeeze }
import ./spread_model { Spread }
import ./statements { Line, Statement }

fn dollars(cents: i128) -> Amount { Usd.units(Int(cents)) }

fn next_day(day: Date) -> Date { day.plus_days(1) else panic("that's in the calendar") }

fn counts_as(day: Date, method: DayCount) -> Int {
  if method is :year_365 and day.month == 2 and day.day == 29 { return 0 }
  if method is :year_360 and day.day == 31 { return 0 }
  if method is :year_360 and day.month == 2 and next_day(day).month == 3 {
    return if day.day == 28 { 3 } else { 2 }
  }

  1
}

fn proration_of(bill: Bill, sale: Sale) -> Proration {
  day_count = bill.day_count else sale.day_count
  var seller = Share { period: none, days: 0, amount: 0 }, buyer = copy seller
  for day in bill.period.first.through(bill.period.last) {
    is_sellers =
      day < sale.closing_date or day == sale.closing_date and sale.closing_day_owner is :seller
    edit share = if is_sellers { seller } else { buyer }
    share.period = Period { first: share.period?.first else day, last: day }
    share.days += counts_as(day, day_count)
  }

  if seller.days + buyer.days > 0 {
    seller.amount = dollars(nearest(bill.amount.units * seller.days, seller.days + buyer.days))
  } else if seller.period is not none {
    seller.amount = bill.amount
  }

  buyer.amount = bill.amount - seller.amount
  Proration {
    label: bill.label,
    amount: bill.amount,
    paid_by: bill.paid_by,
    day_count,
    seller,
    buyer,
  }
}

fn is_same(a: Str, b: Str) -> Bool { a.trim().equals_no_case_ascii(b.trim()) }

fn add_payment(edit payments: List<Payment>, name: Str, amount: Amount, purpose: Str) {
  if amount == 0 { return }
  for edit payment in payments {
    if not is_same(payment.name, name) { continue }
    payment.amount += amount
    payment.purposes.push(purpose)
    payment.purposes.dedup()
    return
  }

  payments.push(Payment { name, amount, purposes: [purpose] })
}

fn take_off(edit payments: List<Payment>, name: Str, amount: Amount, label: Str) {
  for edit payment in payments {
    if amount == 0 or not is_same(payment.name, name) { continue }
    payment.amount -= amount
    payment.purposes.push("Less {label}")
    payment.purposes.dedup()
  }
}

// What the closing owes to an outsider for one item.
data Debt {
  payee: Text,
  label: Text,
  amount: Amount,
  is_commission: Bool = false,
  is_keepable: Bool = false,  // It's a lender's own fee, under its net-funded loan.
}

// The items are written down in full, and `payments` then works out what's kept back.
data Model {
  lines: [List<Line>; 2] = [[], []],  // The buyer's and the seller's.
  receipts: List<Payment> = [],
  debts: List<Debt> = [],
  buyers_costs: List<(CostKind, Amount)> = [],
  paid_before: List<PaidFee> = [],
}

fn Model.debit(edit self, party: Party, section: Section, label: Str, amount: Amount) {
  if amount > 0 {
    @lines[Int(party)].push(Line { section, label, debit: amount, credit: 0 })
  }
}

fn Model.credit(edit self, party: Party, section: Section, label: Str, amount: Amount) {
  if amount > 0 {
    @lines[Int(party)].push(Line { section, label, debit: 0, credit: amount })
  }
}

fn Model.pay(edit self, party: Party, payee: Str, section: Section, label: Str, amount: Amount) {
  @debit(party, section, label, amount)
  @debts.push(Debt { payee, label, amount })
}

fn Model.add_purchase(edit self, sale: Sale) {
  @debit(:buyer, :price, "Sale price", sale.price)
  @credit(:seller, :price, "Sale price", sale.price)
  for deposit in sale.deposits {
    @credit(:buyer, :deposit, deposit.label, deposit.amount)
    match deposit.held_by {
      :escrow => add_payment(edit @receipts, "Escrow account", deposit.amount, deposit.label)
      :seller => @debit(:seller, :deposit, deposit.label, deposit.amount)
    }
  }

  for loan in sale.loans {
    @credit(:buyer, :loan, "Loan from {loan.lender}", loan.amount)
    if is_same(loan.lender, sale.seller) {
      @debit(:seller, :loan, "Loan from {loan.lender}", loan.amount)
    } else {
      add_payment(edit @receipts, loan.lender, loan.amount, "Loan from {loan.lender}")
    }
  }
}

fn Model.add_payoff(edit self, payoff: Payoff, closing_date: Date) {
  @pay(:seller, payoff.payee, :payoff, "Payoff to {payoff.payee}", payoff.balance)
  interest = payoff.interest else return
  var arrives = closing_date, paid_through = interest.good_through, late_days = 0
  for _ in 0..interest.days_to_arrive { arrives = next_day(arrives) }
  while paid_through < arrives {
    paid_through = next_day(paid_through)
    late_days += 1
  }

  label = "Interest to {payoff.payee}, {late_days} {if late_days == 1 { "day" } else { "days" }}"
  amount = dollars(nearest(interest.per_day.units * late_days, 10_000))
  @pay(:seller, payoff.payee, :payoff, label, amount)
}

fn Model.add_share(edit self, bill: Bill, owner: Party, share: Share) {
  period = share.period else return
  label = "{bill.label}, {period.first} to {period.last}"
  payer: Party = match bill.paid_by {
    :buyer => :buyer
    :seller => :seller
    :closing_to(payee) => return @pay(owner, payee, :proration, label, share.amount)
  }

  if payer != owner {
    @debit(owner, :proration, label, share.amount)
    @credit(payer, :proration, label, share.amount)
  }
}

// `net_funder` is the lender, if the fee is under a loan that's net funded.
fn Model.add_fee(edit self, fee: Fee, basis: Usd, net_funder: Text? = none) {
  cents = cents_charged(fee.charge, basis.units)
  sellers: i128 = match fee.paid_by {
    :buyer => 0
    :seller => cents
    :seller_percent(percent) => nearest(cents * percent.units, 100_000_000)
  }

  kind = fee.kind else :other
  section = Section.cost(kind)
  @buyers_costs.push((kind, dollars(cents - sellers)))
  match fee.paid_before {
    none => {
      @debit(:buyer, section, fee.label, dollars(cents - sellers))
      @debit(:seller, section, fee.label, dollars(sellers))
      @debts.push(Debt {
        payee: fee.payee,
        label: fee.label,
        amount: dollars(cents),
        is_commission: kind is :commission,
        is_keepable: net_funder is some(lender) and is_same(lender, fee.payee),
      })
    }
    some(:buyer) => {
      @debit(:seller, section, fee.label, dollars(sellers))
      @credit(:buyer, section, fee.label, dollars(sellers))
    }
    some(:seller) => {
      @debit(:buyer, section, fee.label, dollars(cents - sellers))
      @credit(:seller, section, fee.label, dollars(cents - sellers))
    }
  }

  if fee.paid_before is some(payer) and cents > 0 {
    paid = PaidFee { label: fee.label, payee: fee.payee, by: payer, amount: dollars(cents) }
    @paid_before.push(paid)
  }
}

fn Model.add_costs(edit self, sale: Sale) {
  for loan in sale.loans {
    keeps_fees = loan.net_funded and not is_same(loan.lender, sale.seller)
    net_funder: Text? = if keeps_fees { loan.lender } else { none }
    for fee in loan.fees {
      @add_fee(Fee { ..fee, kind: fee.kind else :loan }, loan.amount, net_funder)
    }
  }

  for fee in sale.fees { @add_fee(fee, sale.price) }
  for tax in sale.transfer_taxes {
    fee = Fee {
      label: tax.label,
      payee: tax.payee,
      kind: :transfer_tax,
      charge: tax.charge,
      paid_by: tax.paid_by,
    }

    @add_fee(fee, max(sale.price - tax.exempt, 0))
  }
}

fn commission_to(name: Str, debts: [Debt]) -> Amount {
  debts.filter(debt => debt.is_commission and is_same(debt.payee, name)).sum(debt => debt.amount)
}

fn given_by_agent(name: Str, grants: [Grant]) -> Amount {
  own = grants.filter(grant => grant.from is :agent(agent) and is_same(agent, name))
  own.sum(grant => grant.credited)
}

fn cap_of(sale: Sale) -> Amount? {
  limit = try sale.seller_contribution?.cap
  value = if limit.appraised_value is some(appraisal) and appraisal < sale.price {
    appraisal
  } else {
    sale.price
  }

  dollars(value.units * limit.percent.units / 100_000_000)
}

// The contribution and the credits, which are each none until their turn.
data Turns { spread: Spread, contribution: Contribution? = none, grants: List<Grant?> }

fn Turns.granted(self) -> List<Grant> { @grants.filter_map(grant => grant) }

fn Turns.contribute(edit self, offer: Offer, sale: Sale) {
  offered = dollars(cents_charged(offer.amount, sale.price.units))
  cap = cap_of(sale)
  allowed_costs = @spread.room_for(offer.covers)
  credited = @spread.place(offer.covers, min(offered, cap else offered))
  @contribution = Contribution { offered, cap, allowed_costs, credited, unused: offered - credited }
}

fn Turns.grant(edit self, at: Int, sale: Sale, debts: [Debt]) {
  credit = sale.credits[at]
  var basis = sale.price
  var limits: List<(Limit, Amount)> = [(:costs, @spread.room_for(credit.covers))]
  if credit.from is :lender(name) {
    basis = sale.loans.filter(loan => is_same(loan.lender, name)).sum(loan => loan.amount)
  } else if cap_of(sale) is some(cap) {
    capped = @granted().filter(grant => grant.from is not :lender(_)).sum(grant => grant.credited)
    limits.push((:cap, cap - (@contribution?.credited else 0) - capped))
  }

  if credit.from is :agent(name) {
    limits.push((:commission, commission_to(name, debts) - given_by_agent(name, @granted())))
  }

  offered = dollars(cents_charged(credit.amount, basis.units))
  var credited = offered, limited_by: Limit? = none
  for (limit, left) in limits {
    if left >= credited { continue }
    credited = left
    limited_by = limit
  }

  _ = @spread.place(credit.covers, credited)
  @grants[at] = Grant {
    label: credit.label,
    from: credit.from,
    offered,
    credited,
    unused: offered - credited,
    limited_by,
  }
}

fn Model.take_turns(self, sale: Sale) -> Turns {
  var turns = Turns { spread: Spread.new(@buyers_costs), grants: sale.credits.map(_ => none) }
  for at, credit in sale.credits {
    if credit.from is :lender(_) { turns.grant(at, sale, @debts) }
  }

  if sale.seller_contribution is some(offer) { turns.contribute(offer, sale) }
  for at, credit in sale.credits {
    if credit.from is :seller { turns.grant(at, sale, @debts) }
  }

  for at, credit in sale.credits {
    if credit.from is :agent(_) { turns.grant(at, sale, @debts) }
  }

  turns
}

fn Model.add_credits(edit self, turns: Turns) {
  contributed = turns.contribution?.credited else 0
  @debit(:seller, :contribution, "Seller's contribution", contributed)
  @credit(:buyer, :contribution, "Seller's contribution", contributed)
  for grant in turns.granted() {
    @credit(:buyer, :credit, grant.label, grant.credited)
    match grant.from {
      :lender(name) => add_payment(edit @receipts, name, grant.credited, grant.label)
      :seller => @debit(:seller, :credit, grant.label, grant.credited)
      :agent(_) => {}  // `payments` finds where it comes from.
    }
  }
}

// A lender keeps back as much of this debt as its earlier fees leave of its receipt.
fn Model.kept_back(self, at: Int) -> Amount {
  debt = @debts[at]
  if not debt.is_keepable { return 0 }
  sent = @receipts.first_where(receipt => is_same(receipt.name, debt.payee))?.amount else 0
  earlier = @debts[..at].filter(other => other.is_keepable and is_same(other.payee, debt.payee))
  min(debt.amount, max(sent - earlier.sum(other => other.amount), 0))
}

// Returns the receipts and the payees, without the parties' cash.
fn Model.payments(self, grants: [Grant]) -> (List<Payment>, List<Payment>) {
  var receipts = copy @receipts, payees = List<Payment>(), paid = List<Debt>()
  for at, debt in @debts {
    take_off(edit receipts, debt.payee, @kept_back(at), debt.label)
    paid.push(Debt { ..debt, amount: debt.amount - @kept_back(at) })
  }

  for debt in paid {
    add_payment(edit payees, debt.payee, debt.amount, debt.label)
  }

  // An agent's credits come out of the commission that's paid, and the agent sends the rest.
  for at, grant in grants {
    :agent(name) = grant.from else continue
    commission = max(commission_to(name, paid) - given_by_agent(name, grants[..at]), 0)
    take_off(edit payees, name, min(grant.credited, commission), grant.label)
    add_payment(edit receipts, name, max(grant.credited - commission, 0), grant.label)
  }

  (receipts, payees)
}

fn Model.statement(self, party: Party, name: Str) -> Statement {
  lines = @lines[Int(party)]
  debits = lines.sum(line => line.debit)
  credits = lines.sum(line => line.credit)
  var statement = Statement { name, lines, debits, credits, brings: 0, receives: 0 }
  if debits > credits {
    statement.brings = debits - credits
  } else {
    statement.receives = credits - debits
  }

  statement
}

fn settled_by_hand(sale: Sale) -> Settlement {
  var model = Model {}
  model.add_purchase(sale)
  for payoff in sale.payoffs { model.add_payoff(payoff, sale.closing_date) }

  prorations = sale.bills.map(bill => proration_of(bill, sale))
  for at, bill in sale.bills {
    model.add_share(bill, :seller, prorations[at].seller)
    model.add_share(bill, :buyer, prorations[at].buyer)
  }

  model.add_costs(sale)
  turns = model.take_turns(sale)
  model.add_credits(turns)

  buyer = model.statement(:buyer, sale.buyer)
  seller = model.statement(:seller, sale.seller)
  var (receipts, payees) = model.payments(turns.granted())
  for (party, statement) in [(Party.buyer, buyer), (Party.seller, seller)] {
    name = statement.name
    receipts.push(Payment { name, amount: statement.brings, purposes: ["Cash from {party}"] })
    payees.push(Payment { name, amount: statement.receives, purposes: ["Cash to {party}"] })
  }

  Settlement {
    property: sale.property,
    closing_date: sale.closing_date,
    buyer,
    seller,
    receipts: receipts.filter(receipt => receipt.amount > 0),
    payees: payees.filter(payee => payee.amount > 0),
    prorations,
    seller_contribution: turns.contribution,
    credits: turns.granted(),
    paid_before: model.paid_before,
  }
}

test "every line, payment, proration and limit matches the model" (sample: Sample) {
  sale = sample.sale()
  expect closing.settle(sale) == settled_by_hand(sale)
}

test "credits that compete for a few dollars match the model" (contest: Contest) {
  sale = contest.sale()
  expect closing.settle(sale) == settled_by_hand(sale)
}

test "lenders with little to keep their fees back from match the model" (squeeze: Squeeze) {
  sale = squeeze.sale()
  expect closing.settle(sale) == settled_by_hand(sale)
}

test "any sale is settled and printed, or is refused as too large" (drawn: Sale) {
  // A drawn giver would seldom be in the sale, or a lender among its loan's payees, and then
  // nothing else would be tried.
  allowed = samples.givers(drawn)
  var sale = Sale { ..drawn, loans: drawn.loans.map(samples.with_own_fee) }
  for at in 0..sale.credits.size { sale.credits[at].from = allowed[at % allowed.size] }
  settlement = closing.settle(sale) catch TooLarge(_) { return }
  expect report.text(settlement).starts_with("Closing of ")
  expect json.decode_strict<closing.Settlement>(json.encode(settlement)) == settlement
}
