import ./closing
import ./fixtures { amounts, cash, elm_street, prairie_sale, settled }
import ./payments { Payment }
import ./statements { Line }

test "the seller pays the odd cent of a fee that's split evenly" {
  settlement = settled(`
    "fees": [{"label": "Escrow", "payee": "Title Co", "charge": {"flat": 100.01},
      "paid_by": {"seller_percent": 50}}]
    `)
  expect settlement.buyer.brings == 300_050
  expect settlement.payees[0] == Payment { name: "Title Co", amount: 100.01, purposes: ["Escrow"] }
}

test "the closing doesn't pay a fee again, and the other party's part goes to whoever paid it" {
  var sale = prairie_sale()
  sale.loans[0].fees[1].paid_before = :buyer
  sale.fees[0].paid_before = :buyer
  settlement = closing.settle(sale)
  expect amounts(settlement.payees)
    == ["Prairie Bank 2400.00", "Oak Realty 3000.00", "Sam 296500.00"]
  expect settlement.paid_before == [
    PaidFee { label: "Appraisal", payee: "Valley Appraisal", by: :buyer, amount: 600 },
    PaidFee { label: "Title", payee: "Lake Title", by: :buyer, amount: 2000 },
  ]
  expect settlement.buyer.lines[2..] == [
    Line { section: :cost(:loan), label: "Points", debit: 2400, credit: 0 },
    Line { section: :cost(:title), label: "Title", debit: 0, credit: 500 },
  ]
  expect settlement.seller.lines[1..] == [
    Line { section: :cost(:title), label: "Title", debit: 500, credit: 0 },
    Line { section: :cost(:commission), label: "Commission", debit: 3000, credit: 0 },
  ]
  expect cash(settlement) == (61_900, 296_500)
}

test "a fee for nothing isn't listed as paid" {
  var sale = prairie_sale()
  sale.fees[0].charge = :flat(0)
  sale.fees[0].paid_before = :seller
  expect closing.settle(sale).paid_before == []
}

test "a transfer tax is on the part of the price that isn't exempt" {
  (exempt, tax) = each((0, 3000), (100_000, 2000), (400_000, 0))
  fields = `"label": "Tax", "payee": "County", "charge": {"percent": 1}, "paid_by": "seller"`
  settlement = settled("\"transfer_taxes\": [\{{fields}, \"exempt\": {exempt}}]")
  expect settlement.seller.debits == Amount(tax)
}

test "a wholly exempt sale still pays a flat tax" {
  settlement = settled(`
    "transfer_taxes": [
      {"label": "Tax", "payee": "County", "charge": {"flat": 25}, "paid_by": "seller",
       "exempt": 300000}]
    `)
  expect settlement.seller.debits == 25
}

test "an exemption can take a sale under a mansion tax's threshold" {
  var sale = elm_street(`
    "transfer_taxes": [{"label": "Tax", "payee": "State", "paid_by": "buyer", "exempt": 50000,
      "charge": {"scale": {"method": "whole", "brackets": [{"from": 1000000, "rate": 1}]}}}]
    `)
  sale.price = 1_050_000
  expect amounts(closing.settle(sale).payees) == ["State 10000.00", "Sam 1050000.00"]

  sale.transfer_taxes[0].exempt = 50_000.01
  untaxed = closing.settle(sale)
  expect amounts(untaxed.payees) == ["Sam 1050000.00"]
  expect untaxed.buyer.brings == 1_050_000
}
