import ./closing { Sale, Settlement, settle }
import ./credits { UnknownGiver }
import ./fixtures { amounts, cash, prairie_sale, settled }
import ./statements { Line }

test "a loan's fees go by that loan, and other fees by the price" {
  settlement = settled(`
    "loans": [
      {"lender": "Bank", "amount": 200000, "fees": [
        {"label": "Points", "payee": "Bank", "charge": {"percent": 1}, "paid_by": "buyer"}]},
      {"lender": "Aunt", "amount": 50000}],
    "fees": [{"label": "Commission", "payee": "Agent", "charge": {"percent": 5}, "paid_by": "seller"}]
    `)
  expect amounts(settlement.payees) == ["Bank 2000.00", "Agent 15000.00", "Sam 285000.00"]
  expect settlement.buyer.brings == 52_000
}

const points = `{"label": "Points", "payee": "Bank", "charge": {"flat": 2400}, "paid_by": "buyer"}`

fn with_loan_offer(loan_fees: Str, own_fees: Str) -> Settlement {
  fields = `
    "loans": [{"lender": "Bank", "amount": 240000, "fees": [LOAN]}], "fees": [OWN],
    "seller_contribution": {"amount": {"flat": 2000}, "covers": ["loan"]}
    `
  settled(fields.replace("LOAN", loan_fees).replace("OWN", own_fees))
}

test "a loan's fee with no kind is a loan cost" {
  kind = each("", `"kind": null, `)
  settlement = with_loan_offer(points.replace(`"charge"`, kind + `"charge"`), "")
  expect settlement.seller_contribution?.allowed_costs == 2400
  expect settlement.seller_contribution?.credited == 2000
  expect cash(settlement) == (60_400, 298_000)
}

test "a loan's fee may give another kind, and the sale's own fees are `other` if they give none" {
  other = points.replace(`"charge"`, `"kind": "other", "charge"`)
  for settlement in [with_loan_offer(other, ""), with_loan_offer("", points)] {
    expect settlement.buyer.lines[2].section == :cost(:other)
    expect settlement.seller_contribution?.credited == 0
    expect cash(settlement) == (62_400, 300_000)
  }
}

test "in the library too, a fee with no kind goes by where it's listed" {
  fee = Fee { label: "Points", payee: "Bank", charge: :flat(2400), paid_by: :buyer }
  loan = Loan { lender: "Bank", amount: 0, fees: [fee] }
  settlement = settle(Sale { ..prairie_sale(), loans: [loan], fees: [fee] })
  expect settlement.buyer.lines[1..].map(line => line.section) == [:cost(:loan), :cost(:other)]
}

test "a loan from the seller is debited to the seller, and no money comes in for it" {
  settlement = settled(`
    "loans": [{"lender": "Sam", "amount": 240000}],
    "payoffs": [{"payee": "Harbor", "balance": 100000}]
    `)
  expect amounts(settlement.receipts) == ["Bo 60000.00", "Sam 40000.00"]
  expect amounts(settlement.payees) == ["Harbor 100000.00"]
  expect (settlement.buyer.brings, settlement.seller.brings) == (60_000, 40_000)
  expect settlement.buyer.lines[1]
    == Line { section: :loan, label: "Loan from Sam", debit: 0, credit: 240_000 }
  expect settlement.seller.lines[1]
    == Line { section: :loan, label: "Loan from Sam", debit: 240_000, credit: 0 }
}

const sellers_second_loan = `
  "loans": [
    {"lender": "Bank", "amount": 240000},
    {"lender": "SAM", "amount": 20000, "fees": [
      {"label": "Note fee", "payee": "Lake Law", "charge": {"percent": 1}, "paid_by": "buyer"}]}],
  "fees": [{"label": "Title", "payee": "Lake Title", "kind": "title", "charge": {"flat": 12000},
    "paid_by": "buyer"}],
  "seller_contribution": {"amount": {"flat": 9000}, "covers": ["title"], "cap": {"percent": 3}}
  `

test "the fees on a seller's loan are worked out on it, and paid as usual" {
  settlement = settled(sellers_second_loan)
  expect amounts(settlement.receipts) == ["Bank 240000.00", "Bo 43200.00"]
  expect amounts(settlement.payees) == ["Lake Law 200.00", "Lake Title 12000.00", "Sam 271000.00"]
}

test "a seller who lends can't give more than the cap" {
  fields = sellers_second_loan + `
    , "credits": [
      {"label": "Gift", "from": "seller", "amount": {"flat": 3000}, "covers": ["title"]}]
    `
  grant = settled(fields).credits[0]
  expect grant.credited == 0 and grant.limited_by == :cap
  expect settled(fields.replace(`"seller",`, `{"lender": "Sam"},`)) fails UnknownGiver(_)
}

test "a seller's loan under another spelling is any other lender's, and so is its credit" {
  settlement = settled(`
    "loans": [{"lender": "Sam Smith", "amount": 20000}],
    "fees": [{"label": "Title", "payee": "Lake Title", "kind": "title", "charge": {"flat": 12000},
      "paid_by": "buyer"}],
    "seller_contribution": {"amount": {"flat": 9000}, "covers": ["title"], "cap": {"percent": 3}},
    "credits": [
      {"label": "Gift", "from": {"lender": "Sam Smith"}, "amount": {"flat": 3000},
       "covers": ["title"]}]
    `)
  expect settlement.seller_contribution?.credited == 9000
  expect settlement.credits[0].credited == 3000
  expect amounts(settlement.receipts) == ["Sam Smith 23000.00", "Bo 280000.00"]
  expect cash(settlement) == (280_000, 291_000)
}

test "a seller keeps no fee back from their own loan" {
  settlement = settled(`
    "loans": [{"lender": "Sam", "amount": 240000, "net_funded": true, "fees": [
      {"label": "Points", "payee": "Sam", "charge": {"percent": 1}, "paid_by": "buyer"}]}]
    `)
  expect amounts(settlement.receipts) == ["Bo 62400.00"]
  expect amounts(settlement.payees) == ["Sam 2400.00", "Sam 60000.00"]
}
