import ./fixtures { amounts, settled }

test "deposits and loans count toward the price" {
  settlement =
    settled(`"deposits": [{"amount": 9000}], "loans": [{"lender": "Bank", "amount": 240000}]`)
  expect amounts(settlement.receipts) == ["Escrow account 9000.00", "Bank 240000.00", "Bo 51000.00"]
  expect amounts(settlement.payees) == ["Sam 300000.00"]
}

test "a seller who holds the deposit isn't paid it twice" {
  settlement = settled(`"deposits": [{"amount": 9000, "held_by": "seller"}]`)
  expect amounts(settlement.receipts) == ["Bo 291000.00"]
  expect amounts(settlement.payees) == ["Sam 291000.00"]
}

test "names that differ only in case are one payee, but a doubled space makes two" {
  settlement = settled(`
    "fees": [
      {"label": "Search", "payee": "Weiß Title", "charge": {"flat": 100}, "paid_by": "buyer"},
      {"label": "Policy", "payee": "WEISS TITLE", "charge": {"flat": 900}, "paid_by": "buyer"},
      {"label": "Courier", "payee": "Weiss  Title", "charge": {"flat": 25}, "paid_by": "buyer"}]
    `)
  expect amounts(settlement.payees) == ["Weiß Title 1000.00", "Weiss  Title 25.00", "Sam 300000.00"]
  expect settlement.payees[0].purposes == ["Search", "Policy"]
}
