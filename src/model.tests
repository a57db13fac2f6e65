// Compares `settle` with a slow model, which writes each statement by hand and goes through a bill
// a day at a time. The model uses the library's types, but calls none of its code.
import json
import time { Date }
import ./bills { Bill, Proration, Share }
import ./charge_model { cents_charged, nearest }
import ./closing { Sale, Settlement }
import ./contribution { Contribution, Offer }
import ./costs { Fee, PaidFee }
import ./credits { Credit, Giver, Grant, Limit }
import ./days { DayCount, Period }
import ./ledger { CostKind, Line, Party, Payment, Section, Statement }
import ./money { Amount, TooLarge, Usd }
import ./payoffs { Payoff }
import ./report
import ./samples { Contest, Sample, Squeeze }
import ./spread_model { Spread }

fn dollars(cents: i128) -> Amount { Usd.units(Int(cents)) }

fn next_day(day: Date) -> Date { day.plus_days(1) else panic("that's in the calendar") }

fn counts_as(day: Date, method: DayCount) -> Int {
  if method is :year_365 and day.month == 2 and day.day == 29 { return 0 }
  if method is :year_360 and day.day == 31 { return 0 }
  if method is :year_360 and day.month == 2 and next_day(day).month == 3 {
    return if day.day == 28 { 3 } else { 2 }
  }

  1
}

fn proration_of(bill: Bill, sale: Sale) -> Proration {
  day_count = bill.day_count else sale.day_count
  var seller = Share { period: none, days: 0, amount: 0 }, buyer = copy seller
  for day in bill.period.first.through(bill.period.last) {
    is_sellers =
      day < sale.closing_date or day == sale.closing_date and sale.closing_day_owner is :seller
    edit share = if is_sellers { seller } else { buyer }
    share.period = Period { first: share.period?.first else day, last: day }
    share.days += counts_as(day, day_count)
  }

  if seller.days + buyer.days > 0 {
    seller.amount = dollars(nearest(bill.amount.units * seller.days, seller.days + buyer.days))
  } else if seller.period is not none {
    seller.amount = bill.amount
  }

  buyer.amount = bill.amount - seller.amount
  Proration {
    label: bill.label,
    amount: bill.amount,
    paid_by: bill.paid_by,
    day_count,
    seller,
    buyer,
  }
}

fn is_same(a: Str, b: Str) -> Bool { a.trim().equals_no_case_ascii(b.trim()) }

fn add_payment(edit payments: List<Payment>, name: Str, amount: Amount, purpose: Str) {
  if amount == 0 { return }
  for edit payment in payments {
    if not is_same(payment.name, name) { continue }
    payment.amount += amount
    payment.purposes.push(purpose)
    payment.purposes.dedup()
    return
  }

  payments.push(Payment { name, amount, purposes: [purpose] })
}

data Model {
  lines: [List<Line>; 2] = [[], []],  // The buyer's and the seller's.
  receipts: List<Payment> = [],
  payees: List<Payment> = [],
  buyers_costs: List<(CostKind, Amount)> = [],
  paid_before: List<PaidFee> = [],
  commissions: List<(Text, Amount)> = [],  // Those that the closing pays.
  unkept: List<(Text, Amount)> = [],       // What's left of those that aren't kept back.
  given: List<(Giver, Amount)> = [],
  may_keep: List<(Text, Amount)> = [],        // The most that each name can still keep back.
  kept: List<(Text, Amount, Text)> = [],      // Who kept back how much, and of which fee.
  released: List<(Text, Amount, Text)> = [],  // Who keeps back how much less, and for which credit.
}

fn Model.debit(edit self, party: Party, section: Section, label: Str, amount: Amount) {
  if amount > 0 {
    @lines[Int(party)].push(Line { section, label, debit: amount, credit: 0 })
  }
}

fn Model.credit(edit self, party: Party, section: Section, label: Str, amount: Amount) {
  if amount > 0 {
    @lines[Int(party)].push(Line { section, label, debit: 0, credit: amount })
  }
}

fn Model.pay(edit self, party: Party, payee: Str, section: Section, label: Str, amount: Amount) {
  @debit(party, section, label, amount)
  add_payment(edit @payees, payee, amount, label)
}

fn Model.add_purchase(edit self, sale: Sale) {
  @debit(:buyer, :price, "Sale price", sale.price)
  @credit(:seller, :price, "Sale price", sale.price)
  for deposit in sale.deposits {
    @credit(:buyer, :deposit, deposit.label, deposit.amount)
    match deposit.held_by {
      :escrow => add_payment(edit @receipts, "Escrow account", deposit.amount, deposit.label)
      :seller => @debit(:seller, :deposit, deposit.label, deposit.amount)
    }
  }

  for loan in sale.loans {
    @credit(:buyer, :loan, "Loan from {loan.lender}", loan.amount)
    if is_same(loan.lender, sale.seller) {
      @debit(:seller, :loan, "Loan from {loan.lender}", loan.amount)
    } else {
      add_payment(edit @receipts, loan.lender, loan.amount, "Loan from {loan.lender}")
    }
  }
}

fn Model.add_payoff(edit self, payoff: Payoff, closing_date: Date) {
  @pay(:seller, payoff.payee, :payoff, "Payoff to {payoff.payee}", payoff.balance)
  interest = payoff.interest else return
  var arrives = closing_date, paid_through = interest.good_through, late_days = 0
  for _ in 0..interest.days_to_arrive { arrives = next_day(arrives) }
  while paid_through < arrives {
    paid_through = next_day(paid_through)
    late_days += 1
  }

  label = "Interest to {payoff.payee}, {late_days} {if late_days == 1 { "day" } else { "days" }}"
  amount = dollars(nearest(interest.per_day.units * late_days, 10_000))
  @pay(:seller, payoff.payee, :payoff, label, amount)
}

fn Model.add_share(edit self, bill: Bill, owner: Party, share: Share) {
  period = share.period else return
  label = "{bill.label}, {period.first} to {period.last}"
  payer: Party = match bill.paid_by {
    :buyer => :buyer
    :seller => :seller
    :closing_to(payee) => return @pay(owner, payee, :proration, label, share.amount)
  }

  if payer != owner {
    @debit(owner, :proration, label, share.amount)
    @credit(payer, :proration, label, share.amount)
  }
}

// Returns how much of the amount the fee's payee keeps back.
fn Model.keep_back(edit self, fee: Fee, amount: Amount) -> Amount {
  edit limit = @may_keep.first_where(((name, _)) => is_same(name, fee.payee)) else return 0
  kept = min(amount, limit.1)
  limit.1 -= kept
  @kept.push((fee.payee, kept, fee.label))
  kept
}

// `net_funder` is the lender, if the fee is under a loan that's net funded.
fn Model.add_fee(edit self, fee: Fee, basis: Usd, net_funder: Text? = none) {
  cents = cents_charged(fee.charge, basis.units)
  sellers: i128 = match fee.paid_by {
    :buyer => 0
    :seller => cents
    :seller_percent(percent) => nearest(cents * percent.units, 100_000_000)
  }

  kind = fee.kind else :other
  section = Section.cost(kind)
  @buyers_costs.push((kind, dollars(cents - sellers)))
  match fee.paid_before {
    none => {
      @debit(:buyer, section, fee.label, dollars(cents - sellers))
      @debit(:seller, section, fee.label, dollars(sellers))
      is_funders = net_funder is some(lender) and is_same(lender, fee.payee)
      kept: Amount = if is_funders { @keep_back(fee, dollars(cents)) } else { 0 }
      add_payment(edit @payees, fee.payee, dollars(cents) - kept, fee.label)
      if kind is :commission {
        @commissions.push((fee.payee, dollars(cents)))
        @unkept.push((fee.payee, dollars(cents) - kept))
      }
    }
    some(:buyer) => {
      @debit(:seller, section, fee.label, dollars(sellers))
      @credit(:buyer, section, fee.label, dollars(sellers))
    }
    some(:seller) => {
      @debit(:buyer, section, fee.label, dollars(cents - sellers))
      @credit(:seller, section, fee.label, dollars(cents - sellers))
    }
  }

  if fee.paid_before is some(payer) and cents > 0 {
    paid = PaidFee { label: fee.label, payee: fee.payee, by: payer, amount: dollars(cents) }
    @paid_before.push(paid)
  }
}

fn cap_of(sale: Sale) -> Amount? {
  limit = try sale.seller_contribution?.cap
  value = if limit.appraised_value is some(appraisal) and appraisal < sale.price {
    appraisal
  } else {
    sale.price
  }

  dollars(value.units * limit.percent.units / 100_000_000)
}

fn Model.add_offer(edit self, offer: Offer, sale: Sale, edit spread: Spread) -> Contribution {
  offered = dollars(cents_charged(offer.amount, sale.price.units))
  cap = cap_of(sale)
  allowed_costs = spread.room_for(offer.covers)
  credited = spread.place(offer.covers, min(offered, cap else offered))
  @given.push((:seller, credited))
  @debit(:seller, :contribution, "Seller's contribution", credited)
  @credit(:buyer, :contribution, "Seller's contribution", credited)
  Contribution { offered, cap, allowed_costs, credited, unused: offered - credited }
}

fn Model.take_turn(edit self, credit: Credit, sale: Sale, edit spread: Spread) -> Grant {
  var basis = sale.price
  var limits: List<(Limit, Amount)> = [(:costs, spread.room_for(credit.covers))]
  if credit.from is :lender(name) {
    basis = sale.loans.filter(loan => is_same(loan.lender, name)).sum(loan => loan.amount)
  } else if cap_of(sale) is some(cap) {
    capped = @given.filter(((from, _)) => from is not :lender(_))
    limits.push((:cap, cap - capped.sum(((_, amount)) => amount)))
  }

  if credit.from is :agent(name) {
    earned = @commissions.filter(((payee, _)) => is_same(payee, name))
    own = @given.filter(((from, _)) => from is :agent(other) and is_same(other, name))
    limits.push(
      (:commission, earned.sum(((_, amount)) => amount) - own.sum(((_, amount)) => amount))
    )
  }

  offered = dollars(cents_charged(credit.amount, basis.units))
  var credited = offered, limited_by: Limit? = none
  for (limit, left) in limits {
    if left >= credited { continue }
    credited = left
    limited_by = limit
  }

  _ = spread.place(credit.covers, credited)
  @given.push((credit.from, credited))
  Grant {
    label: credit.label,
    from: credit.from,
    offered,
    credited,
    unused: offered - credited,
    limited_by,
  }
}

fn Model.add_credits(edit self, sale: Sale) -> (Contribution?, List<Grant>) {
  var spread = Spread.new(@buyers_costs), taken = List<(Int, Grant)>()
  for at, credit in sale.credits {
    if credit.from is :lender(_) { taken.push((at, @take_turn(credit, sale, edit spread))) }
  }

  var limited: Contribution? = none
  if sale.seller_contribution is some(offer) { limited = @add_offer(offer, sale, edit spread) }
  for at, credit in sale.credits {
    if credit.from is :seller { taken.push((at, @take_turn(credit, sale, edit spread))) }
  }

  for at, credit in sale.credits {
    if credit.from is :agent(_) { taken.push((at, @take_turn(credit, sale, edit spread))) }
  }

  grants = taken.sorted_by(((at, _)) => at).map(((_, grant)) => grant)
  for grant in grants {
    @credit(:buyer, :credit, grant.label, grant.credited)
    match grant.from {
      :lender(name) => add_payment(edit @receipts, name, grant.credited, grant.label)
      :seller => @debit(:seller, :credit, grant.label, grant.credited)
      :agent(name) => @give_as_agent(name, grant)
    }
  }

  (limited, grants)
}

// A credit comes out of the commissions that aren't kept back, and then out of those that are.
fn Model.give_as_agent(edit self, name: Str, grant: Grant) {
  var rest = grant.credited
  for edit commission in @unkept {
    if not is_same(commission.0, name) { continue }
    taken = min(rest, commission.1)
    commission.1 -= taken
    rest -= taken
  }

  take_off(edit @payees, name, grant.credited - rest, grant.label)
  @released.push((name, rest, grant.label))
}

fn take_off(edit payments: List<Payment>, name: Str, amount: Amount, label: Str) {
  for edit payment in payments {
    if amount == 0 or not is_same(payment.name, name) { continue }
    payment.amount -= amount
    payment.purposes.push("Less {label}")
    payment.purposes.dedup()
  }
}

// Adds up a party's lines, and lists their cash as a payment of its own.
fn Model.close(edit self, party: Party, name: Str) -> Statement {
  lines = copy @lines[Int(party)]
  debits = lines.sum(line => line.debit)
  credits = lines.sum(line => line.credit)
  var statement = Statement { name, lines, debits, credits, brings: 0, receives: 0 }
  if debits > credits {
    statement.brings = debits - credits
    @receipts.push(Payment { name, amount: statement.brings, purposes: ["Cash from {party}"] })
  } else if credits > debits {
    statement.receives = credits - debits
    @payees.push(Payment { name, amount: statement.receives, purposes: ["Cash to {party}"] })
  }

  statement
}

// The sale is first settled with nothing kept back, to see what each name would send.
fn settled_by_hand(sale: Sale) -> Settlement {
  in_full = settled_keeping(sale, [])
  wires = in_full.receipts.filter(is_outsiders)
  settled_keeping(sale, wires.map(receipt => (receipt.name, receipt.amount)))
}

fn is_outsiders(payment: Payment) -> Bool { not payment.purposes[0].starts_with("Cash ") }

fn settled_keeping(sale: Sale, take may_keep: List<(Text, Amount)>) -> Settlement {
  var model = Model { may_keep }
  model.add_purchase(sale)
  for payoff in sale.payoffs { model.add_payoff(payoff, sale.closing_date) }

  prorations = sale.bills.map(bill => proration_of(bill, sale))
  for at, bill in sale.bills {
    model.add_share(bill, :seller, prorations[at].seller)
    model.add_share(bill, :buyer, prorations[at].buyer)
  }

  for loan in sale.loans {
    is_netted = loan.net_funded and not is_same(loan.lender, sale.seller)
    net_funder: Text? = if is_netted { loan.lender } else { none }
    for fee in loan.fees {
      model.add_fee(Fee { ..fee, kind: fee.kind else :loan }, loan.amount, net_funder)
    }
  }

  for fee in sale.fees { model.add_fee(fee, sale.price) }
  for tax in sale.transfer_taxes {
    fee = Fee {
      label: tax.label,
      payee: tax.payee,
      kind: :transfer_tax,
      charge: tax.charge,
      paid_by: tax.paid_by,
    }

    model.add_fee(fee, max(sale.price - tax.exempt, 0))
  }

  (seller_contribution, grants) = model.add_credits(sale)
  for (lender, amount, label) in model.kept { take_off(edit model.receipts, lender, amount, label) }
  for (lender, amount, label) in model.released {
    add_payment(edit model.receipts, lender, amount, label)
  }

  model.receipts.retain(receipt => receipt.amount > 0)
  model.payees.retain(payee => payee.amount > 0)
  buyer = model.close(:buyer, sale.buyer)
  seller = model.close(:seller, sale.seller)
  Settlement {
    property: sale.property,
    closing_date: sale.closing_date,
    buyer,
    seller,
    receipts: model.receipts,
    payees: model.payees,
    prorations,
    seller_contribution,
    credits: grants,
    paid_before: model.paid_before,
  }
}

test "every line, payment, proration and limit matches the model" (sample: Sample) {
  sale = sample.sale()
  expect closing.settle(sale) == settled_by_hand(sale)
}

test "credits that compete for a few dollars match the model" (contest: Contest) {
  sale = contest.sale()
  expect closing.settle(sale) == settled_by_hand(sale)
}

test "lenders with little to keep their fees back from match the model" (squeeze: Squeeze) {
  sale = squeeze.sale()
  expect closing.settle(sale) == settled_by_hand(sale)
}

test "any sale is settled and printed, or is refused as too large" (drawn: Sale) {
  // A drawn giver would seldom be in the sale, or a lender among its loan's payees, and then
  // nothing else would be tried.
  allowed = samples.givers(drawn)
  var sale = Sale { ..drawn, loans: drawn.loans.map(samples.with_own_fee) }
  for at in 0..sale.credits.size { sale.credits[at].from = allowed[at % allowed.size] }
  settlement = closing.settle(sale) catch TooLarge(_) { return }
  expect report.text(settlement).starts_with("Closing of ")
  expect json.decode_strict<closing.Settlement>(json.encode(settlement)) == settlement
}
