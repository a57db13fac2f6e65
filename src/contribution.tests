import ./closing { Settlement }
import ./fixtures { amounts, cash, offer, prairie_sale, settled }
import ./ledger { Party }

// The buyer's costs are $4,000 for the loan, half of $2,000 for title, and $3,000 of transfer tax.
fn with_offer(terms: Str) -> Settlement {
  buyers_costs = `
    "fees": [
      {"label": "Points", "payee": "Bank", "kind": "loan", "charge": {"flat": 4000},
       "paid_by": "buyer"},
      {"label": "Policy", "payee": "Title Co", "kind": "title", "charge": {"flat": 2000},
       "paid_by": {"seller_percent": 50}}],
    "transfer_taxes": [
      {"label": "Tax", "payee": "State", "charge": {"percent": 1}, "paid_by": "buyer"}]
    `
  settled("{buyers_costs}, \"seller_contribution\": \{{terms}}")
}

test "a contribution is the least of the offer, the cap and the costs that it may cover" {
  (terms, credited) = each(
    (`"amount": {"flat": 2500}, "covers": ["loan"]`, "2500.00"),
    (`"amount": {"flat": 9000}, "covers": ["loan"]`, "4000.00"),
    (`"amount": {"flat": 9000}, "covers": ["title", "title"]`, "1000.00"),
    (`"amount": {"percent": 3}, "covers": ["loan", "title", "transfer_tax"]`, "8000.00"),
    (`"amount": {"flat": 9000}, "covers": []`, "0.00"),
    (`"amount": {"flat": 9000}, "covers": ["loan"], "cap": {"percent": 1}`, "3000.00"),
  )
  settlement = with_offer(terms)
  expect settlement.buyer.credits.text() == credited
  expect (settlement.seller.debits - 1000).text() == credited
}

test "the cap goes by the appraisal if that's lower, and is rounded down" {
  terms =
    `"amount": {"flat": 9000}, "covers": ["loan"], "cap": {"percent": 1, "appraised_value": X}`
  expect with_offer(terms.replace("X", "350000")).buyer.credits == 3000
  expect with_offer(terms.replace("X", "289999.99")).seller_contribution == Contribution {
    offered: 9000,
    cap: 2899.99,
    allowed_costs: 4000,
    credited: 2899.99,
    unused: 6100.01,
  }
}

test "a contribution covers the buyer's part of a fee once, whoever paid it" {
  (payer, brings, receives) = each((Party.buyer, 57_400, 292_000), (Party.seller, 60_000, 294_600))
  var sale = prairie_sale()
  sale.loans[0].fees[1].paid_before = payer
  sale.fees[0].paid_before = payer
  sale.seller_contribution = offer(5000)
  settlement = closing.settle(sale)
  expect settlement.seller_contribution?.credited == 4500
  expect cash(settlement) == (Amount(brings), Amount(receives))
}

test "a contribution covers a fee that the buyer has paid, even if they then get cash back" {
  settlement = settled(`
    "loans": [{"lender": "Bank", "amount": 300000, "fees": [
      {"label": "Appraisal", "payee": "Valley", "charge": {"flat": 600}, "paid_by": "buyer",
       "paid_before": "buyer"}]}],
    "seller_contribution": {"amount": {"flat": 1000}, "covers": ["loan"]}
    `)
  expect settlement.seller_contribution
    == Contribution { offered: 1000, cap: none, allowed_costs: 600, credited: 600, unused: 400 }
  expect (settlement.buyer.receives, settlement.seller.receives) == (600, 299_400)
  expect amounts(settlement.receipts) == ["Bank 300000.00"]
}
