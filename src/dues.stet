// What each item of a sale adds to each total, in exact cents. `settle` is proved to agree with
// this. It's worked out from the sale alone, and no code calls it.
import time { Date, epoch_day }
import unicode
import ./bills { Bill }
import ./closing { Deposit, Sale }
import ./costs { Fee, Payer, TransferTax }
import ./coverage { Kinds }
import ./credits { Credit, Grant }
import ./ledger { CostKind, Party, Section, Total }
import ./loans { Loan }
import ./money { Amount }
import ./names { if_named }
import ./payoffs { Payoff }
import ./statements { Statement }
import ./wires { Wire }

// Bills and the contribution have claims of their own.
pub spec fn is_shown(sale: Sale, grants: [Grant], party: Party, statement: Statement) -> Bool {
  every section: Section {
    if section is not :proration | :contribution {
      statement.debits_for(section)
          == of_sale(sale, :debits(party, section)) + of_grants(grants, :debits(party, section))
        and statement.credits_for(section)
          == of_sale(sale, :credits(party, section)) + of_grants(grants, :credits(party, section))
    }
  }
}

pub spec fn is_charged_their_part(sale: Sale, party: Party, statement: Statement) -> Bool {
  every kind: CostKind {
    statement.owed_for(:cost(kind)) + of_sale(sale, :paid_before(party, kind))
      == of_sale(sale, :part_of(party, kind))
  }
}

// All that the closing owes to the outsider whose name has this key, less their credits as an
// agent.
pub spec fn to_payee(sale: Sale, grants: [Grant], key: Text) -> Int {
  of_sale(sale, :paid_to(key)) + bills_to(sale.bills, key) - of_grants(grants, :given_by_agent(key))
}

// All that the outsider whose name has this key owes to the closing.
pub spec fn from_sender(sale: Sale, grants: [Grant], key: Text) -> Int {
  of_sale(sale, :sent_by(key)) + of_grants(grants, :sent_by(key))
}

// A lender would keep back all of its keepable fees, unless it owes less than that. Its credits as
// an agent come out of the commission that it wouldn't keep back, and it keeps back less by the
// rest.
pub spec fn kept_back(sale: Sale, grants: [Grant], key: Text) -> Int {
  wire = Wire { key, cents: from_sender(sale, grants, key) }
  paid = of_sale(sale, :commission_to(key)) - kept_commission(sale.loans, sale.seller, wire)
  min(keepable_fees(sale, key), wire.cents) - max(of_grants(grants, :given_by_agent(key)) - paid, 0)
}

// The commission that would be kept back from a wire, which takes its sender's fees in order (see
// src/wires.stet). The next three functions give the same for one loan, a list of fees and one fee.
// Their claims say that whatever else is kept back is some other fee, and so never a payoff.
pub spec fn kept_commission(loans: [Loan], seller: Str, wire: Wire) -> Int {
  claim min(of_loan_fees(loans, seller, :keepable_by(wire.key)), wire.cents) - result
    <= of_loan_fees(loans, seller, :paid_to(wire.key))
      - of_loan_fees(loans, seller, :commission_to(wire.key))

  last = loans.last() else return 0
  earlier = loans[..loans.size - 1]
  left = wire.less(of_loan_fees(earlier, seller, :keepable_by(wire.key)))
  kept_commission(earlier, seller, wire) + kept_commission_under(last, seller, left)
}

pub spec fn kept_commission_under(loan: Loan, seller: Str, wire: Wire) -> Int {
  claim min(of_fees_under(loan, seller, :keepable_by(wire.key)), max(wire.cents, 0)) - result
    <= of_fees_under(loan, seller, :paid_to(wire.key))
      - of_fees_under(loan, seller, :commission_to(wire.key))

  if not loan.net_funded or is_sellers(loan, seller) { return 0 }
  if_named(loan.lender, wire.key, kept_commission_among(loan.fees, loan.amount, wire))
}

pub spec fn kept_commission_among(fees: [Fee], basis: Amount, wire: Wire) -> Int {
  claim min(of_fees(fees, basis, :loan, :paid_to(wire.key)), max(wire.cents, 0)) - result
    <= of_fees(fees, basis, :loan, :paid_to(wire.key))
      - of_fees(fees, basis, :loan, :commission_to(wire.key))

  last = fees.last() else return 0
  earlier = fees[..fees.size - 1]
  left = wire.less(of_fees(earlier, basis, :loan, :paid_to(wire.key)))
  kept_commission_among(earlier, basis, wire) + kept_commission_of(last, basis, left)
}

pub spec fn kept_commission_of(fee: Fee, basis: Amount, wire: Wire) -> Int {
  min(of_fee(fee, basis, :loan, :commission_to(wire.key)), max(wire.cents, 0))
}

// The unpaid fees to this name that are listed under its own net-funded loans.
pub spec fn keepable_fees(sale: Sale, key: Text) -> Int {
  sale.loans.sum(loan => of_fees_under(loan, sale.seller, :keepable_by(key)))
}

// A fee counts even if it's for nothing, or was paid before the closing.
pub spec fn net_funders_have_fees(loans: [Loan]) -> Bool {
  every loan in loans {
    if loan.net_funded {
      any fee in loan.fees { unicode.name_key(fee.payee) == unicode.name_key(loan.lender) }
    }
  }
}

// The buyer's agreed part of these kinds of cost, whoever paid it.
pub spec fn buyers_costs(sale: Sale, set: Kinds) -> Int {
  CostKind.all.sum(kind => if coverage.is_in(kind, set) {
    of_sale(sale, :part_of(:buyer, kind))
  } else {
    0
  })
}

pub spec fn bills_to(bills: [Bill], key: Str) -> Int { bills.sum(bill => bill_to(bill, key)) }

pub spec fn bill_to(bill: Bill, key: Str) -> Int {
  if bill.paid_by is :closing_to(payee) { if_named(payee, key, bill.amount.units) } else { 0 }
}

// The price and every deposit, loan, payoff, fee, tax, bill and offer, added up.
pub spec fn gross(sale: Sale) -> Int {
  contribution = if sale.seller_contribution is some(offer) {
    offer.amount.cents_on(sale.price.units)
  } else {
    0
  }

  of_sale(sale, :everything)
    + billed(sale.bills)
    + contribution
    + sale.credits.sum(credit => offered(sale, credit))
}

pub spec fn offered(sale: Sale, credit: Credit) -> Int {
  opaque

  claim result >= 0

  basis = if credit.from is :lender(name) {
    lent_by(sale, unicode.name_key(name))
  } else {
    sale.price.units
  }

  credit.amount.cents_on(basis)
}

pub spec fn lent_by(sale: Sale, key: Text) -> Int {
  claim result >= 0

  sale.loans.sum(loan => of_loan(loan, sale.seller, :lent_by(key)))
}

pub spec fn of_grants(grants: [Grant], total: Total) -> Int {
  grants.sum(grant => of_grant(grant, total))
}

pub spec fn of_grant(grant: Grant, total: Total) -> Int {
  cents = grant.credited.units
  match (total, grant.from) {
    (:credits(:buyer, :credit) | :everything, _) | (:debits(:seller, :credit), :seller) => cents
    (:sent_by(key), :lender(name)) | (:given_by_agent(key), :agent(name)) =>
      if_named(name, key, cents)
    else => 0
  }
}

// What the seller's and the agents' credits come to.
pub spec fn capped(grants: [Grant]) -> Int {
  grants.sum(grant => if grant.from is :seller | :agent(_) { grant.credited.units } else { 0 })
}

pub spec fn billed(bills: [Bill]) -> Int { bills.sum(bill => bill.amount.units) }

// Each item is counted once.
pub spec fn of_sale(sale: Sale, total: Total) -> Int {
  opaque

  claim if total is :everything { result >= 0 }

  of_purchase(sale, total)
    + of_payoffs(sale.payoffs, sale.closing_date, total)
    + of_costs(sale, total)
}

pub spec fn of_purchase(sale: Sale, total: Total) -> Int {
  claim if total is :everything { result >= 0 }

  of_price(sale.price, total)
    + of_deposits(sale.deposits, total)
    + sale.loans.sum(loan => of_loan(loan, sale.seller, total))
}

pub spec fn of_deposits(deposits: [Deposit], total: Total) -> Int {
  deposits.sum(deposit => of_deposit(deposit, total))
}

pub spec fn of_payoffs(payoffs: [Payoff], closing_date: Date, total: Total) -> Int {
  claim if total is :everything { result >= 0 }

  payoffs.sum(payoff => of_payoff(payoff, closing_date, total))
}

pub spec fn of_costs(sale: Sale, total: Total) -> Int {
  claim if total is :everything { result >= 0 }

  of_loan_fees(sale.loans, sale.seller, total)
    + of_fees(sale.fees, sale.price, :other, total)
    + of_taxes(sale.transfer_taxes, sale.price, total)
}

pub spec fn of_loan_fees(loans: [Loan], seller: Str, total: Total) -> Int {
  claim if total is :everything { result >= 0 }

  loans.sum(loan => of_fees_under(loan, seller, total))
}

// A loan's fees are worked out on that loan, and not on the price. They're `loan` costs unless they
// give another kind.
pub spec fn of_fees_under(loan: Loan, seller: Str, total: Total) -> Int {
  claim if total is :everything { result >= 0 }

  if total is :keepable_by(key) and loan.net_funded and not is_sellers(loan, seller) {
    if_named(loan.lender, key, of_fees(loan.fees, loan.amount, :loan, :paid_to(key)))
  } else {
    of_fees(loan.fees, loan.amount, :loan, total)
  }
}

pub spec fn of_fees(fees: [Fee], basis: Amount, usual_kind: CostKind, total: Total) -> Int {
  claim if total is :everything { result >= 0 }

  fees.sum(fee => of_fee(fee, basis, usual_kind, total))
}

pub spec fn of_taxes(taxes: [TransferTax], price: Amount, total: Total) -> Int {
  claim if total is :everything { result >= 0 }

  taxes.sum(tax => of_tax(tax, price, total))
}

spec fn of_price(price: Amount, total: Total) -> Int {
  match total {
    :debits(:buyer, :price) | :credits(:seller, :price) | :everything => price.units
    else => 0
  }
}

pub spec fn of_deposit(deposit: Deposit, total: Total) -> Int {
  match total {
    :credits(:buyer, :deposit) | :everything => deposit.amount.units
    :debits(:seller, :deposit) if deposit.held_by is :seller => deposit.amount.units
    :sent_by(key) if deposit.held_by is :escrow =>
      if_named("Escrow account", key, deposit.amount.units)
    else => 0
  }
}

spec fn is_sellers(loan: Loan, seller: Str) -> Bool {
  unicode.name_key(loan.lender) == unicode.name_key(seller)
}

pub spec fn of_loan(loan: Loan, seller: Str, total: Total) -> Int {
  match total {
    :credits(:buyer, :loan) | :everything => loan.amount.units
    :debits(:seller, :loan) if is_sellers(loan, seller) => loan.amount.units
    :sent_by(key) | :lent_by(key) if not is_sellers(loan, seller) =>
      if_named(loan.lender, key, loan.amount.units)
    else => 0
  }
}

pub spec fn of_payoff(payoff: Payoff, closing_date: Date, total: Total) -> Int {
  claim if total is :everything { result >= 0 }

  cents = payoff.balance.units + interest_on(payoff, closing_date)
  match total {
    :debits(:seller, :payoff) | :everything => cents
    :paid_to(key) => if_named(payoff.payee, key, cents)
    else => 0
  }
}

// Interest is due for each day after the quote, up to and including the one that the money arrives.
spec fn interest_on(payoff: Payoff, closing_date: Date) -> Int {
  interest = payoff.interest else return 0
  arrives = epoch_day(closing_date) + interest.days_to_arrive
  late_days = max(arrives - epoch_day(interest.good_through), 0)
  money.nearest(interest.per_day.units * late_days, 10_000)
}

pub spec fn of_fee(fee: Fee, basis: Amount, usual_kind: CostKind, total: Total) -> Int {
  claim if total is :everything { result >= 0 }

  of_cost(
    fee.charge.cents_on(basis.units),
    fee.kind else usual_kind,
    fee.paid_by,
    fee.paid_before,
    fee.payee,
    total,
  )
}

pub spec fn of_tax(tax: TransferTax, price: Amount, total: Total) -> Int {
  claim if total is :everything { result >= 0 }

  cents = tax.charge.cents_on(max(price.units - tax.exempt.units, 0))
  of_cost(cents, :transfer_tax, tax.paid_by, none, tax.payee, total)
}

// The seller's part is rounded, and the buyer has the rest.
spec fn of_cost(
  cents: Int,
  kind: CostKind,
  paid_by: Payer,
  paid_before: Party?,
  payee: Str,
  total: Total,
) -> Int {
  sellers_part = match paid_by {
    :buyer => 0
    :seller => cents
    :seller_percent(percent) => money.nearest(cents * percent.units, 100_000_000)
  }

  buyers_part = cents - sellers_part
  match total {
    :part_of(:seller, asked) if asked == kind => sellers_part
    :part_of(:buyer, asked) if asked == kind => buyers_part
    :paid_before(party, asked) if asked == kind and paid_before == party => cents
    :debits(:seller, :cost(asked)) if asked == kind and paid_before != :seller => sellers_part
    :debits(:buyer, :cost(asked)) if asked == kind and paid_before != :buyer => buyers_part
    :credits(:seller, :cost(asked)) if asked == kind and paid_before == :seller => buyers_part
    :credits(:buyer, :cost(asked)) if asked == kind and paid_before == :buyer => sellers_part
    :paid_to(key) if paid_before is none => if_named(payee, key, cents)
    :commission_to(key) if paid_before is none and kind is :commission =>
      if_named(payee, key, cents)
    :everything => cents
    else => 0
  }
}

pub proof fn no_item_is_an_agents_credit(sale: Sale) {
  claim every key: Text { of_sale(sale, :given_by_agent(key)) == 0 }
}

pub proof fn only_loans_are_lent(sale: Sale) {
  claim every key: Text { of_sale(sale, :lent_by(key)) == lent_by(sale, key) }
}

pub proof fn seller_sends_no_loan(sale: Sale) {
  claim every key: Text {
    if unicode.name_key(sale.seller) == key {
      of_sale(sale, :sent_by(key)) == of_deposits(sale.deposits, :sent_by(key))
    }
  }
}

pub proof fn only_fees_are_short(sale: Sale, grants: [Grant]) {
  claim every key: Text {
    to_payee(sale, grants, key) - kept_back(sale, grants, key)
      >= of_payoffs(sale.payoffs, sale.closing_date, :paid_to(key))
        + bills_to(sale.bills, key)
        + of_taxes(sale.transfer_taxes, sale.price, :paid_to(key))
  }

  prove every key: Text {
    of_sale(sale, :commission_to(key))
      <= of_loan_fees(sale.loans, sale.seller, :commission_to(key))
        + of_fees(sale.fees, sale.price, :other, :paid_to(key))
  }
}

pub proof fn only_loan_fees_are_keepable(sale: Sale) {
  claim every key: Text { of_sale(sale, :keepable_by(key)) == keepable_fees(sale, key) }
}

// Net funding changes none of the totals that the statements and the credits' limits go by.
pub proof fn net_funding_changes_no_other_total(sale: Sale, loans: List<Loan>, total: Total) {
  require total is not :keepable_by(_), loans.size == sale.loans.size
  require every at, loan in sale.loans {
    loans[at] == Loan { ..loan, net_funded: loans[at].net_funded }
  }

  claim of_sale(Sale { ..sale, loans }, total) == of_sale(sale, total)
}
