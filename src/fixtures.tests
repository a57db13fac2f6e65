// The sales that the hand-written tests begin from, and the helpers that read their settlements.
import json
import ./closing { Sale, Settlement }
import ./contribution { Offer }
import ./ledger { CostKind }
import ./money { Amount }
import ./payments { Payment }

// Bo buys 1 Elm St from Sam. `fields` is the rest of the sale as JSON, with no braces around it.
pub fn elm_street_json(
  fields: Str = "",
  price: Str = "300000",
  closing_date: Str = "2027-06-15",
) -> Text {
  rest: Text = if fields.is_empty() { "" } else { ", {fields}" }
  """
    \{"property": "1 Elm St", "buyer": "Bo", "seller": "Sam",
     "closing_date": "{closing_date}", "price": {price}{rest}}
    """
}

pub fn elm_street(fields: Str = "") -> Sale { json.decode_strict<Sale>(elm_street_json(fields)) }

pub fn settled(fields: Str) -> Settlement { closing.settle(elm_street(fields)) }

// Elm St with a loan from Prairie Bank, and fees that leave the buyer with $3,000 of `loan` costs
// and $1,500 of `title` costs.
pub fn prairie_sale() -> Sale {
  elm_street(`
    "loans": [{"lender": "Prairie Bank", "amount": 240000, "fees": [
      {"label": "Points", "payee": "Prairie Bank", "kind": "loan", "paid_by": "buyer",
       "charge": {"percent": 1}},
      {"label": "Appraisal", "payee": "Valley Appraisal", "kind": "loan", "paid_by": "buyer",
       "charge": {"flat": 600}}]}],
    "fees": [
      {"label": "Title", "payee": "Lake Title", "kind": "title", "paid_by": {"seller_percent": 25},
       "charge": {"flat": 2000}},
      {"label": "Commission", "payee": "Oak Realty", "kind": "commission", "paid_by": "seller",
       "charge": {"percent": 1}}]
    `)
}

pub fn offer(amount: Amount, covers: List<CostKind> = [:loan, :title]) -> Offer {
  Offer { amount: :flat(amount), covers }
}

// What the buyer brings, and what the seller receives.
pub fn cash(settlement: Settlement) -> (Amount, Amount) {
  (settlement.buyer.brings, settlement.seller.receives)
}

pub fn amounts(payments: [Payment]) -> List<Text> { payments.map(p => "{p.name} {p.amount}") }

expect cash(closing.settle(prairie_sale())) == (64_500, 296_500)
