import ./closing
import ./ledger { Line }
import ./fixtures { amounts, cash, offer, prairie_sale }

test "the closing doesn't pay a fee again, and the other party's part goes to whoever paid it" {
  var sale = prairie_sale()
  sale.loans[0].fees[1].paid_before = :buyer
  sale.fees[0].paid_before = :buyer
  settlement = closing.settle(sale)
  expect amounts(settlement.payees)
    == ["Prairie Bank 2400.00", "Oak Realty 3000.00", "Sam 296500.00"]
  expect settlement.paid_before == [
    PaidFee { label: "Appraisal", payee: "Valley Appraisal", by: :buyer, amount: 600 },
    PaidFee { label: "Title", payee: "Lake Title", by: :buyer, amount: 2000 },
  ]
  expect settlement.buyer.lines[2..] == [
    Line { section: :cost(:loan), label: "Points", debit: 2400, credit: 0 },
    Line { section: :cost(:title), label: "Title", debit: 0, credit: 500 },
  ]
  expect settlement.seller.lines[1..] == [
    Line { section: :cost(:title), label: "Title", debit: 500, credit: 0 },
    Line { section: :cost(:commission), label: "Commission", debit: 3000, credit: 0 },
  ]
  expect cash(settlement) == (61_900, 296_500)
}

test "a contribution covers the buyer's part of a fee once, whoever paid it" {
  (payer, brings, receives) = each((Party.buyer, 57_400, 292_000), (Party.seller, 60_000, 294_600))
  var sale = prairie_sale()
  sale.loans[0].fees[1].paid_before = payer
  sale.fees[0].paid_before = payer
  sale.seller_contribution = offer(5000)
  settlement = closing.settle(sale)
  expect settlement.seller_contribution?.credited == 4500
  expect cash(settlement) == (Amount(brings), Amount(receives))
}

test "a fee for nothing isn't listed as paid" {
  var sale = prairie_sale()
  sale.fees[0].charge = :flat(0)
  sale.fees[0].paid_before = :seller
  expect closing.settle(sale).paid_before == []
}
