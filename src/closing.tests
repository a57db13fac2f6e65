import ./fixtures { amounts, cash, prairie_sale, settled }

test "deposits and loans count toward the price" {
  settlement =
    settled(`"deposits": [{"amount": 9000}], "loans": [{"lender": "Bank", "amount": 240000}]`)
  expect amounts(settlement.receipts) == ["Escrow account 9000.00", "Bank 240000.00", "Bo 51000.00"]
  expect amounts(settlement.payees) == ["Sam 300000.00"]
}

test "a seller who holds the deposit isn't paid it twice" {
  settlement = settled(`"deposits": [{"amount": 9000, "held_by": "seller"}]`)
  expect amounts(settlement.receipts) == ["Bo 291000.00"]
  expect amounts(settlement.payees) == ["Sam 291000.00"]
}

test "a loan from the seller is debited to the seller, and no money comes in for it" {
  settlement = settled(`
    "loans": [{"lender": "Sam", "amount": 240000}],
    "payoffs": [{"payee": "Harbor", "balance": 100000}]
    `)
  expect amounts(settlement.receipts) == ["Bo 60000.00", "Sam 40000.00"]
  expect amounts(settlement.payees) == ["Harbor 100000.00"]
  expect (settlement.buyer.brings, settlement.seller.brings) == (60_000, 40_000)
  expect settlement.buyer.lines[1]
    == ledger.Line { section: :loan, label: "Loan from Sam", debit: 0, credit: 240_000 }
  expect settlement.seller.lines[1]
    == ledger.Line { section: :loan, label: "Loan from Sam", debit: 240_000, credit: 0 }
}

const sellers_second_loan = `
  "loans": [
    {"lender": "Bank", "amount": 240000},
    {"lender": "SAM", "amount": 20000, "fees": [
      {"label": "Note fee", "payee": "Lake Law", "charge": {"percent": 1}, "paid_by": "buyer"}]}],
  "fees": [{"label": "Title", "payee": "Lake Title", "kind": "title", "charge": {"flat": 12000},
    "paid_by": "buyer"}],
  "seller_contribution": {"amount": {"flat": 9000}, "covers": ["title"], "cap": {"percent": 3}}
  `

test "the fees on a seller's loan are worked out on it, and paid as usual" {
  settlement = settled(sellers_second_loan)
  expect amounts(settlement.receipts) == ["Bank 240000.00", "Bo 43200.00"]
  expect amounts(settlement.payees) == ["Lake Law 200.00", "Lake Title 12000.00", "Sam 271000.00"]
}

test "a seller who lends can't give more than the cap" {
  fields = sellers_second_loan + `
    , "credits": [
      {"label": "Gift", "from": "seller", "amount": {"flat": 3000}, "covers": ["title"]}]
    `
  grant = settled(fields).credits[0]
  expect grant.credited == 0 and grant.limited_by == :cap
  expect settled(fields.replace(`"seller",`, `{"lender": "Sam"},`)) fails UnknownGiver(_)
}

test "a seller keeps no fee back from their own loan" {
  settlement = settled(`
    "loans": [{"lender": "Sam", "amount": 240000, "net_funded": true, "fees": [
      {"label": "Points", "payee": "Sam", "charge": {"percent": 1}, "paid_by": "buyer"}]}]
    `)
  expect amounts(settlement.receipts) == ["Bo 62400.00"]
  expect amounts(settlement.payees) == ["Sam 2400.00", "Sam 60000.00"]
}

test "a loan's fees go by that loan, and other fees by the price" {
  settlement = settled(`
    "loans": [
      {"lender": "Bank", "amount": 200000, "fees": [
        {"label": "Points", "payee": "Bank", "charge": {"percent": 1}, "paid_by": "buyer"}]},
      {"lender": "Aunt", "amount": 50000}],
    "fees": [{"label": "Commission", "payee": "Agent", "charge": {"percent": 5}, "paid_by": "seller"}]
    `)
  expect amounts(settlement.payees) == ["Bank 2000.00", "Agent 15000.00", "Sam 285000.00"]
  expect settlement.buyer.brings == 52_000
}

test "the seller pays the odd cent of a fee that's split evenly" {
  settlement = settled(`
    "fees": [{"label": "Escrow", "payee": "Title Co", "charge": {"flat": 100.01},
      "paid_by": {"seller_percent": 50}}]
    `)
  expect settlement.buyer.brings == 300_050
  expect settlement.payees[0] == Payment { name: "Title Co", amount: 100.01, purposes: ["Escrow"] }
}

test "a transfer tax is on the part of the price that isn't exempt" {
  (exempt, tax) = each((0, 3000), (100_000, 2000), (400_000, 0))
  fields = `"label": "Tax", "payee": "County", "charge": {"percent": 1}, "paid_by": "seller"`
  settlement = settled("\"transfer_taxes\": [\{{fields}, \"exempt\": {exempt}}]")
  expect settlement.seller.debits == Amount(tax)
}

test "a wholly exempt sale still pays a flat tax" {
  settlement = settled(`
    "transfer_taxes": [
      {"label": "Tax", "payee": "County", "charge": {"flat": 25}, "paid_by": "seller",
       "exempt": 300000}]
    `)
  expect settlement.seller.debits == 25
}

test "two payoffs to one lender are one payment, unless their names have the loan numbers" {
  payoffs = `"payoffs": [{"payee": "Bank@1", "balance": 100}, {"payee": "Bank@2", "balance": 20}]`
  expect amounts(settled(payoffs.replace("@1", "").replace("@2", "")).payees)
    == ["Bank 120.00", "Sam 299880.00"]
  expect amounts(settled(payoffs.replace("@", ", loan ")).payees)
    == ["Bank, loan 1 100.00", "Bank, loan 2 20.00", "Sam 299880.00"]
}

test "a payoff has interest for each day after its quote, rounded once" {
  (dates, expected) = each(
    (`"good_through": "2027-05-31"`, "Bank 100307.91"),
    (`"good_through": "2027-05-31", "days_to_arrive": 2`, "Bank 100348.97"),
    (`"good_through": "2027-06-15"`, "Bank 100000.00"),
    (`"good_through": "2027-06-30", "days_to_arrive": 2`, "Bank 100000.00"),
  )
  interest = "\"interest\": \{\"per_day\": 20.5274, {dates}}"
  settlement = settled("\"payoffs\": [\{\"payee\": \"Bank\", \"balance\": 100000, {interest}}]")
  expect amounts(settlement.payees)[0] == expected
}

test "a seller who owes more than the price brings the difference" {
  settlement = settled(`"payoffs": [{"payee": "Bank", "balance": 310000}]`)
  expect amounts(settlement.receipts) == ["Bo 300000.00", "Sam 10000.00"]
  expect amounts(settlement.payees) == ["Bank 310000.00"]
}

// A tax bill of $3,650, with the period and the payer that are given as JSON.
fn tax_bill(first: Str, last: Str, paid_by: Str) -> Text {
  period = "\"period\": \{\"first\": \"{first}\", \"last\": \"{last}\"}"
  "\"bills\": [\{\"label\": \"Tax\", \"amount\": 3650, {period}, \"paid_by\": {paid_by}}]"
}

test "whoever pays for the other's days gets the credit" {
  expect cash(settled(tax_bill("2027-01-01", "2027-12-31", `"seller"`))) == (302_000, 302_000)
  expect cash(settled(tax_bill("2027-01-01", "2027-12-31", `"buyer"`))) == (298_350, 298_350)
}

test "a bill that's paid at the closing is charged to each party for their days" {
  settlement = settled(tax_bill("2027-01-01", "2027-12-31", `{"closing_to": "County"}`))
  expect amounts(settlement.payees) == ["County 3650.00", "Sam 298350.00"]
  expect settlement.buyer.lines[1].label == "Tax, 2027-06-15 to 2027-12-31"
}

test "a bill that ends before the closing or begins after it is all one party's" {
  expect cash(settled(tax_bill("2026-01-01", "2026-12-31", `"buyer"`))) == (296_350, 296_350)
  expect cash(settled(tax_bill("2026-01-01", "2026-12-31", `"seller"`))) == (300_000, 300_000)
  expect cash(settled(tax_bill("2028-01-01", "2028-12-31", `"seller"`))) == (303_650, 303_650)
}

test "the sale chooses the day count and the closing day's owner, and a bill may have its own count" {
  bill = tax_bill("2027-01-01", "2027-12-31", `"buyer"`)
  own_count = tax_bill("2027-01-01", "2027-12-31", `"buyer", "day_count": "actual"`)
  expect settled(bill + `, "closing_day_owner": "seller"`).seller.debits == 1660
  expect settled(bill + `, "day_count": "360"`).seller.debits == 1662.78
  expect settled(own_count + `, "day_count": "360"`).seller.debits == 1650
}

test "a bill whose day count is null goes by the sale's" {
  bill = tax_bill("2027-01-01", "2027-12-31", `"buyer", "day_count": null`)
  expect settled(bill + `, "day_count": 360`).prorations[0].day_count == :year_360
}

test "a bill for one day that isn't counted goes to that day's owner" {
  settlement = settled(tax_bill("2027-05-31", "2027-05-31", `"buyer", "day_count": "360"`))
  expect settlement.seller.debits == 3650
}

test "a bill that ends before it begins is refused" {
  expect settled(tax_bill("2027-01-02", "2027-01-01", `"buyer"`)) fails json.Error {
    path: "bills[0].period",
    ..,
  }
}

// The buyer's costs are $4,000 for the loan, half of $2,000 for title, and $3,000 of transfer tax.
fn with_offer(offer: Str) -> Settlement {
  buyers_costs = `
    "fees": [
      {"label": "Points", "payee": "Bank", "kind": "loan", "charge": {"flat": 4000},
       "paid_by": "buyer"},
      {"label": "Policy", "payee": "Title Co", "kind": "title", "charge": {"flat": 2000},
       "paid_by": {"seller_percent": 50}}],
    "transfer_taxes": [
      {"label": "Tax", "payee": "State", "charge": {"percent": 1}, "paid_by": "buyer"}]
    `
  settled("{buyers_costs}, \"seller_contribution\": \{{offer}}")
}

test "a contribution is the least of the offer, the cap and the costs that it may cover" {
  (offer, credited) = each(
    (`"amount": {"flat": 2500}, "covers": ["loan"]`, "2500.00"),
    (`"amount": {"flat": 9000}, "covers": ["loan"]`, "4000.00"),
    (`"amount": {"flat": 9000}, "covers": ["title", "title"]`, "1000.00"),
    (`"amount": {"percent": 3}, "covers": ["loan", "title", "transfer_tax"]`, "8000.00"),
    (`"amount": {"flat": 9000}, "covers": []`, "0.00"),
    (`"amount": {"flat": 9000}, "covers": ["loan"], "cap": {"percent": 1}`, "3000.00"),
  )
  settlement = with_offer(offer)
  expect settlement.buyer.credits.text() == credited
  expect (settlement.seller.debits - 1000).text() == credited
}

const points = `{"label": "Points", "payee": "Bank", "charge": {"flat": 2400}, "paid_by": "buyer"}`

fn with_loan_offer(loan_fees: Str, own_fees: Str) -> Settlement {
  fields = `
    "loans": [{"lender": "Bank", "amount": 240000, "fees": [LOAN]}], "fees": [OWN],
    "seller_contribution": {"amount": {"flat": 2000}, "covers": ["loan"]}
    `
  settled(fields.replace("LOAN", loan_fees).replace("OWN", own_fees))
}

test "a loan's fee with no kind is a loan cost" {
  kind = each("", `"kind": null, `)
  settlement = with_loan_offer(points.replace(`"charge"`, kind + `"charge"`), "")
  expect settlement.seller_contribution?.allowed_costs == 2400
  expect settlement.seller_contribution?.credited == 2000
  expect cash(settlement) == (60_400, 298_000)
}

test "a loan's fee may give another kind, and the sale's own fees are `other` if they give none" {
  other = points.replace(`"charge"`, `"kind": "other", "charge"`)
  for settlement in [with_loan_offer(other, ""), with_loan_offer("", points)] {
    expect settlement.buyer.lines[2].section == :cost(:other)
    expect settlement.seller_contribution?.credited == 0
    expect cash(settlement) == (62_400, 300_000)
  }
}

test "in the library too, a fee with no kind goes by where it's listed" {
  fee = Fee { label: "Points", payee: "Bank", charge: :flat(2400), paid_by: :buyer }
  loan = Loan { lender: "Bank", amount: 0, fees: [fee] }
  settlement = settle(Sale { ..prairie_sale(), loans: [loan], fees: [fee] })
  expect settlement.buyer.lines[1..].map(line => line.section) == [:cost(:loan), :cost(:other)]
}

test "the cap goes by the appraisal if that's lower, and is rounded down" {
  offer =
    `"amount": {"flat": 9000}, "covers": ["loan"], "cap": {"percent": 1, "appraised_value": X}`
  expect with_offer(offer.replace("X", "350000")).buyer.credits == 3000
  expect with_offer(offer.replace("X", "289999.99")).seller_contribution == Contribution {
    offered: 9000,
    cap: 2899.99,
    allowed_costs: 4000,
    credited: 2899.99,
    unused: 6100.01,
  }
}
