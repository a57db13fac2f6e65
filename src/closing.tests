import ./fixtures { amounts, settled }

test "deposits and loans count toward the price" {
  settlement =
    settled(`"deposits": [{"amount": 9000}], "loans": [{"lender": "Bank", "amount": 240000}]`)
  expect amounts(settlement.receipts) == ["Escrow account 9000.00", "Bank 240000.00", "Bo 51000.00"]
  expect amounts(settlement.payees) == ["Sam 300000.00"]
}

test "a seller who holds the deposit isn't paid it twice" {
  settlement = settled(`"deposits": [{"amount": 9000, "held_by": "seller"}]`)
  expect amounts(settlement.receipts) == ["Bo 291000.00"]
  expect amounts(settlement.payees) == ["Sam 291000.00"]
}
