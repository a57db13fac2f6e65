import json
import ./fixtures { elm_street_json, settled }
import ./samples { Sample }

fn report_of(sale_json: Str) -> Text {
  text(closing.settle(json.decode_strict<closing.Sale>(sale_json)))
}

const deposit = `"deposits": [{"amount": 9000}]`

// The Elm St sale with a deposit of $9,000, and these further fields.
fn report_with(fields: Str) -> Text { text(settled("{deposit}, {fields}")) }

test "a report has both statements, the money in and the payees" {
  expect text(settled(deposit)) == """
    Closing of 1 Elm St on 2027-06-15

    Buyer's statement: Bo       Debit      Credit
      Sale price           300,000.00
      Deposit                            9,000.00
    Totals                 300,000.00    9,000.00
    Buyer brings                       291,000.00

    Seller's statement: Sam       Debit      Credit
      Sale price                         300,000.00
    Totals                         0.00  300,000.00
    Seller receives          300,000.00

    Money in
      Escrow account    9,000.00  Deposit
      Bo              291,000.00  Cash from buyer
    Total             300,000.00

    Payees
      Sam  300,000.00  Cash to seller
    Total  300,000.00

    """
}

test "a name can't forge a line" {
  sale = elm_street_json(deposit)
  forged = report_of(sale.replace("Elm", `Elm\nTotal`).replace("Sam", `Sam\n  Eve`))
  expect forged.lines().size == report_of(sale).lines().size
}

test "a report shows how each bill was divided" {
  bills = `
    "bills": [{"label": "Dues", "amount": 90, "paid_by": "seller",
      "period": {"first": "2027-06-01", "last": "2027-06-30"}}]
    `
  expect report_with(bills).ends_with("""
    Dues: 90.00, divided by actual days
      Seller  2027-06-01 to 2027-06-14  14 days  42.00
      Buyer   2027-06-15 to 2027-06-30  16 days  48.00
      The seller pays this bill outside the closing

    """)
}

const unpaid_tax = `
  "bills": [{"label": "2026 tax", "amount": 6200, "paid_by": {"closing_to": "County"},
    "period": {"first": "2026-01-01", "last": "2026-12-31"}}]
  `

test "last year's unpaid tax is debited to the seller and paid, and its payee can't forge a line" {
  printed = report_with(unpaid_tax)
  expect printed.contains("  County    6,200.00  2026 tax, 2026-01-01 to 2026-12-31\n")
  expect printed.contains("  Sam     293,800.00  Cash to seller\n")
  expect report_with(unpaid_tax.replace("County", `County\n  Eve`)).lines().size
    == printed.lines().size
}

test "a settlement that was printed before bills named their payers is still read, and names none" {
  settlement = settled("{deposit}, {unpaid_tax}")
  older = json.encode(settlement).replace(`"paid_by":{"closing_to":"County"},`, "")
  expect text(json.decode_strict<Settlement>(older)) + "  The closing pays this bill to County\n"
    == text(settlement)
}

test "every bill is printed with whoever has to pay it, even if it's on no statement" (
  sample: Sample,
) {
  drawn = sample.sale()
  settlement = closing.settle(drawn)
  printed = text(settlement)
  sections = printed.split_text("\n\n").filter(section => section.contains(", divided by "))
  as_json = json.parse(json.encode(settlement))
  as_typed = json.parse(json.encode(drawn))
  expect sections.size == drawn.bills.size
  for at, bill in drawn.bills {
    payer: Text = match bill.paid_by {
      :buyer => "The buyer pays this bill outside the closing"
      :seller => "The seller pays this bill outside the closing"
      :closing_to(payee) => "The closing pays this bill to {payee}"
    }

    expect sections[at].lines()[3..] == ["  {payer}"]
    expect as_json.at("prorations").item(at).at("paid_by").tree()
      == as_typed.at("bills").item(at).at("paid_by").tree()
  }
}

test "a report shows what limited the contribution" {
  offer = `"seller_contribution": {"amount": {"flat": 500}, "covers": [], "cap": {"percent": 3}}`
  expect report_with(offer).ends_with("""
    Seller's contribution
      Offered                           500.00
      Cap                             9,000.00
      Costs that it may cover             0.00
      Credited to the buyer               0.00
      Unused, and kept by the seller    500.00

    """)
}

test "a seller who is short brings cash, and a buyer who has overpaid receives it" {
  items = `
    "loans": [{"lender": "Bank", "amount": 292000}],
    "payoffs": [{"payee": "Bank", "balance": 302000}]
    `
  expect report_with(items) == """
    Closing of 1 Elm St on 2027-06-15

    Buyer's statement: Bo       Debit      Credit
      Sale price           300,000.00
      Deposit                            9,000.00
      Loan from Bank                   292,000.00
    Totals                 300,000.00  301,000.00
    Buyer receives           1,000.00

    Seller's statement: Sam       Debit      Credit
      Sale price                         300,000.00
      Payoff to Bank         302,000.00
    Totals                   302,000.00  300,000.00
    Seller brings                          2,000.00

    Money in
      Escrow account    9,000.00  Deposit
      Bank            292,000.00  Loan from Bank
      Sam               2,000.00  Cash from seller
    Total             303,000.00

    Payees
      Bank  302,000.00  Payoff to Bank
      Bo      1,000.00  Cash to buyer
    Total   303,000.00

    """
}

test "a report names the 365-day method, and has no dates for a party with no days" {
  bills = `
    "bills": [{"label": "Tax", "amount": 730, "paid_by": "buyer", "day_count": "365",
      "period": {"first": "2024-01-01", "last": "2024-12-31"}}]
    `
  expect report_with(bills).ends_with("""
    Tax: 730.00, divided by a 365-day year
      Seller  2024-01-01 to 2024-12-31  365 days  730.00
      Buyer                               0 days    0.00
      The buyer pays this bill outside the closing

    """)
}

test "a report leaves out the cap if there's none" {
  offer = `"seller_contribution": {"amount": {"percent": 1}, "covers": []}`
  expect report_with(offer).ends_with("""
    Seller's contribution
      Offered                         3,000.00
      Costs that it may cover             0.00
      Credited to the buyer               0.00
      Unused, and kept by the seller  3,000.00

    """)
}

test "a report ends with the fees that were paid before the closing" {
  fees = `
    "fees": [
      {"label": "Appraisal", "payee": "Valley", "charge": {"flat": 600}, "paid_by": "buyer",
       "paid_before": "buyer"},
      {"label": "Survey", "payee": "Acme", "charge": {"flat": 1200}, "paid_by": "buyer",
       "paid_before": "seller"}]
    `
  expect report_with(fees).ends_with("""

    Paid before the closing
      Appraisal    600.00  Paid by the buyer to Valley
      Survey     1,200.00  Paid by the seller to Acme

    """)
}
