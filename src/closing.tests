// Settles a sale for $300,000 on June 15, 2027, with these further JSON fields.
fn settled(fields: Str) -> Settlement {
  basics = `"property": "1 Elm St", "buyer": "Bo", "seller": "Sam", "closing_date": "2027-06-15"`
  settle(json.decode_strict<Sale>("\{{basics}, \"price\": 300000, {fields}}"))
}

fn amounts(payments: [Payment]) -> List<Text> { payments.map(p => "{p.name} {p.amount}") }

test "deposits and loans count toward the price" {
  settlement =
    settled(`"deposits": [{"amount": 9000}], "loans": [{"lender": "Bank", "amount": 240000}]`)
  expect amounts(settlement.receipts) == ["Escrow account 9000.00", "Bank 240000.00", "Bo 51000.00"]
  expect amounts(settlement.payees) == ["Sam 300000.00"]
}

test "a seller who holds the deposit isn't paid it twice" {
  settlement = settled(`"deposits": [{"amount": 9000, "held_by": "seller"}]`)
  expect amounts(settlement.receipts) == ["Bo 291000.00"]
  expect amounts(settlement.payees) == ["Sam 291000.00"]
}
