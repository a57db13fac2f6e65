// The sale that the cases of credits and of fees paid before the closing begin from.
import json
import ./closing { Sale, Settlement }
import ./contribution { Offer }
import ./ledger { CostKind, Payment }
import ./money { Amount }

// The buyer has $3,000 of `loan` costs and $1,500 of `title` costs.
pub fn sale() -> Sale {
  json.decode_strict<Sale>(`
    {"property": "1 Elm St", "buyer": "Bo", "seller": "Sam", "closing_date": "2027-06-15",
     "price": 300000,
     "loans": [{"lender": "Prairie Bank", "amount": 240000, "fees": [
       {"label": "Points", "payee": "Prairie Bank", "kind": "loan", "paid_by": "buyer",
        "charge": {"percent": 1}},
       {"label": "Appraisal", "payee": "Valley Appraisal", "kind": "loan", "paid_by": "buyer",
        "charge": {"flat": 600}}]}],
     "fees": [
       {"label": "Title", "payee": "Lake Title", "kind": "title", "paid_by": {"seller_percent": 25},
        "charge": {"flat": 2000}},
       {"label": "Commission", "payee": "Oak Realty", "kind": "commission", "paid_by": "seller",
        "charge": {"percent": 1}}]}
    `)
}

pub fn offer(amount: Amount, covers: List<CostKind> = [:loan, :title]) -> Offer {
  Offer { amount: :flat(amount), covers }
}

pub fn cash(settlement: Settlement) -> (Amount, Amount) {
  (settlement.buyer.brings, settlement.seller.receives)
}

pub fn amounts(payments: [Payment]) -> List<Text> { payments.map(p => "{p.name} {p.amount}") }

expect cash(closing.settle(sale())) == (64_500, 296_500)
