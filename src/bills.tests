import json
import ./fixtures { amounts, cash, settled }

// A tax bill of $3,650, with the period and the payer that are given as JSON.
fn tax_bill(first: Str, last: Str, paid_by: Str) -> Text {
  period = "\"period\": \{\"first\": \"{first}\", \"last\": \"{last}\"}"
  "\"bills\": [\{\"label\": \"Tax\", \"amount\": 3650, {period}, \"paid_by\": {paid_by}}]"
}

test "whoever pays for the other's days gets the credit" {
  expect cash(settled(tax_bill("2027-01-01", "2027-12-31", `"seller"`))) == (302_000, 302_000)
  expect cash(settled(tax_bill("2027-01-01", "2027-12-31", `"buyer"`))) == (298_350, 298_350)
}

test "a bill that's paid at the closing is charged to each party for their days" {
  settlement = settled(tax_bill("2027-01-01", "2027-12-31", `{"closing_to": "County"}`))
  expect amounts(settlement.payees) == ["County 3650.00", "Sam 298350.00"]
  expect settlement.buyer.lines[1].label == "Tax, 2027-06-15 to 2027-12-31"
}

test "a bill that ends before the closing or begins after it is all one party's" {
  expect cash(settled(tax_bill("2026-01-01", "2026-12-31", `"buyer"`))) == (296_350, 296_350)
  expect cash(settled(tax_bill("2026-01-01", "2026-12-31", `"seller"`))) == (300_000, 300_000)
  expect cash(settled(tax_bill("2028-01-01", "2028-12-31", `"seller"`))) == (303_650, 303_650)
}

test "the sale chooses the day count and the closing day's owner, and a bill may have its own count" {
  bill = tax_bill("2027-01-01", "2027-12-31", `"buyer"`)
  own_count = tax_bill("2027-01-01", "2027-12-31", `"buyer", "day_count": "actual"`)
  expect settled(bill + `, "closing_day_owner": "seller"`).seller.debits == 1660
  expect settled(bill + `, "day_count": "360"`).seller.debits == 1662.78
  expect settled(own_count + `, "day_count": "360"`).seller.debits == 1650
}

test "a bill whose day count is null goes by the sale's" {
  bill = tax_bill("2027-01-01", "2027-12-31", `"buyer", "day_count": null`)
  expect settled(bill + `, "day_count": 360`).prorations[0].day_count == :year_360
}

test "a bill for one day that isn't counted goes to that day's owner" {
  settlement = settled(tax_bill("2027-05-31", "2027-05-31", `"buyer", "day_count": "360"`))
  expect settlement.seller.debits == 3650
}

test "a bill that ends before it begins is refused" {
  expect settled(tax_bill("2027-01-02", "2027-01-01", `"buyer"`)) fails json.Error {
    path: "bills[0].period",
    ..,
  }
}
