import ./fixtures { amounts, settled }

test "two payoffs to one lender are one payment, unless their names have the loan numbers" {
  payoffs = `"payoffs": [{"payee": "Bank@1", "balance": 100}, {"payee": "Bank@2", "balance": 20}]`
  expect amounts(settled(payoffs.replace("@1", "").replace("@2", "")).payees)
    == ["Bank 120.00", "Sam 299880.00"]
  expect amounts(settled(payoffs.replace("@", ", loan ")).payees)
    == ["Bank, loan 1 100.00", "Bank, loan 2 20.00", "Sam 299880.00"]
}

test "a payoff has interest for each day after its quote, rounded once" {
  (dates, expected) = each(
    (`"good_through": "2027-05-31"`, "Bank 100307.91"),
    (`"good_through": "2027-05-31", "days_to_arrive": 2`, "Bank 100348.97"),
    (`"good_through": "2027-06-15"`, "Bank 100000.00"),
    (`"good_through": "2027-06-30", "days_to_arrive": 2`, "Bank 100000.00"),
  )
  interest = "\"interest\": \{\"per_day\": 20.5274, {dates}}"
  settlement = settled("\"payoffs\": [\{\"payee\": \"Bank\", \"balance\": 100000, {interest}}]")
  expect amounts(settlement.payees)[0] == expected
}

test "a seller who owes more than the price brings the difference" {
  settlement = settled(`"payoffs": [{"payee": "Bank", "balance": 310000}]`)
  expect amounts(settlement.receipts) == ["Bo 300000.00", "Sam 10000.00"]
  expect amounts(settlement.payees) == ["Bank 310000.00"]
}
