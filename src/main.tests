// These tests run the real main on a simulated machine.
import server/scenarios { CommandResult, run_command, start_command }
import ./fixtures { elm_street_json }

// The price has cents, so that they have to survive being read and printed.
const price_with_cents = "300000.50"
const sale = elm_street_json(price: price_with_cents)

fn with_tool(scene: fn()) {
  scenarios.run(main, autostart: false, files: [("sale.json", sale)], scene)
}

fn refusal(message: Str) -> CommandResult {
  CommandResult { exit_code: 1, stderr: "closing: {message}\n" }
}

// Runs the command on the Elm St sale, with these further fields.
fn run_with(fields: Str = "", price: Str = price_with_cents) -> CommandResult {
  run_command("", input: elm_street_json(fields, price))
}

test "a sale is read from a file or from standard input" with scenarios {
  with_tool(() => {
    expect run_command("sale.json").stdout.starts_with("Closing of 1 Elm St on 2027-06-15\n")
    expect run_command("--json sale.json").stdout.contains(`"brings": 300000.50`)
    expect run_command("", input: sale) == run_command("sale.json")
  })
}

test "a mistake in the sale is named, and nothing is printed" with scenarios {
  with_tool(() => {
    expect run_with(price: "-1") == refusal(`"price": can't be negative`)
    expect run_with(price: "1.005")
      == refusal(`"price": must have at most 2 digits after the point`)
    expect run_command("", input: elm_street_json(closing_date: "2027-02-29"))
      == refusal(`"closing_date": must be a date, such as 2026-01-02`)
    expect run_with(`"day_count": null`) == refusal(`"day_count": is null`)
    expect run_command("", input: sale.replace("Bo", " ")) == refusal(`"buyer": can't be blank`)
    expect run_with(`"deposit": 5`)
      == refusal("line 2: deposit isn't allowed here. Did you mean deposits?")
    expect run_with(`"deposits": [{"amount": 92233720368547758}]`)
      == refusal("the amounts add up to more than 92,233,720,368,547,758.07")
  })
}

test "a name that prints as nothing is refused" with scenarios {
  invisible = each(`\u200e`, `\u200b`, ` \ufeff `)
  with_tool(() => {
    expect run_command("", input: sale.replace("Sam", invisible))
      == refusal(`"seller": can't be blank`)
  })
}

test "a missing file or a wrong option exits with 2" with scenarios {
  with_tool(() => {
    expect run_command("x")
      == CommandResult { exit_code: 2, stderr: "closing: \"x\": no such file or folder\n" }
    expect run_command("--what").exit_code == 2
    expect run_command("--help").stdout.contains("usage")
  })
}

test "a reader that goes away ends the tool with 141" with scenarios {
  with_tool(() => {
    process = start_command("sale.json")
    process.close_output()
    expect process.wait_for_exit(1m) == 141
  })
}

// The refusal of a scale, at this place in the sale, with a step that two brackets share.
fn shared_step_refusal(place: Str) -> CommandResult {
  rule = "rounds up, so its brackets must be whole steps apart"
  refusal("\"{place}\": {rule} (\"from 100,001\" is typed as 100000)")
}

test "a card that's typed as from 100001 is refused" with scenarios {
  tax = `
    "transfer_taxes": [{"label": "Tax", "payee": "County", "paid_by": "seller",
    "charge": {"scale": {"per": 100, "round_up": true,
      "brackets": [{"rate": 1}, {"from": 100001, "rate": 2}]}}}]
    `
  with_tool(() => {
    expect run_with(tax, "425000") == shared_step_refusal("transfer_taxes[0].charge.scale")
    expect run_with(tax.replace("100001", "100000"), "425000").stdout.contains(" 7,500.00")
  })
}

test "a step that two brackets share is refused at any price, wherever the scale is"
    with scenarios {
  charge = `
    {"scale": {"per": 10000, "round_up": true,
    "brackets": [{"rate": 10}, {"from": 25000, "rate": 20}]}}
    `
  fees = `"fees": [{"label": "Fee", "payee": "Acme", "paid_by": "buyer", "charge": CHARGE}]`
  price = each("21000", "15000")
  (field, place) = each(
    (`FEES`, "fees[0].charge.scale"),
    (`"loans": [{"lender": "Bank", "amount": 9000, FEES}]`, "loans[0].fees[0].charge.scale"),
    (`"seller_contribution": {"amount": CHARGE, "covers": []}`, "seller_contribution.amount.scale"),
  )
  item = field.replace("FEES", fees).replace("CHARGE", charge)
  with_tool(() => { expect run_with(item, price) == shared_step_refusal(place) })
}

test "a transfer tax can't be paid before the closing" with scenarios {
  tax = `
    "transfer_taxes": [{"label": "Tax", "payee": "State", "charge": {"flat": 25}, "paid_by": "buyer",
      "paid_before": "buyer"}]
    `
  reason = "line 3: the name at column 3 isn't allowed here. Did you mean paid_by?"
  with_tool(() => {
    expect run_with(tax) == refusal("\"transfer_taxes[0]\": {reason}")
  })
}

test "a day count of 360 needs no quotes" with scenarios {
  bill = `
    "day_count": 360, "bills": [{"label": "Dues", "amount": 450, "paid_by": "seller",
      "period": {"first": "2027-04-01", "last": "2027-06-30"}}]
    `
  bare = elm_street_json(bill, price_with_cents)
  quoted = bare.replace("360", `"360"`)
  with_tool(() => {
    printed = run_command("", input: bare)
    expect printed.stdout.contains("  Seller  2027-04-01 to 2027-06-14  74 days  370.00\n")
    expect printed.stdout.contains("  Buyer   2027-06-15 to 2027-06-30  16 days   80.00\n")
    expect printed == run_command("", input: quoted)

    as_json = run_command("--json", input: bare)
    expect as_json.stdout.contains(`"day_count": "360"`)
    expect as_json == run_command("--json", input: quoted)
  })
}

test "a bill's own day count of 365 needs no quotes" with scenarios {
  bill = `
    "day_count": 360, "bills": [{"label": "Tax", "amount": 3650, "paid_by": "seller",
      "period": {"first": "2028-01-01", "last": "2028-12-31"}, "day_count": 365}]
    `
  with_tool(() => {
    printed = run_command("", input: elm_street_json(bill, price_with_cents, "2028-03-01"))
    expect printed.stdout.contains("  Seller  2028-01-01 to 2028-02-29   59 days    590.00\n")
    expect printed.stdout.contains("  Buyer   2028-03-01 to 2028-12-31  306 days  3,060.00\n")
  })
}

test "any other day count is refused, on a sale and on a bill" with scenarios {
  count = each("364", `"364"`, "-360", "360.0", "360.5", `"year_360"`, "true", "[360]")
  bill = `
    "bills": [{"label": "Tax", "amount": 1, "paid_by": "seller",
      "period": {"first": "2027-01-01", "last": "2027-12-31"}, "day_count": COUNT}]
    `
  with_tool(() => {
    expect run_with("\"day_count\": {count}") == refusal(`"day_count": must be actual, 365 or 360`)
    expect run_with(bill.replace("COUNT", count))
      == refusal(`"bills[0].day_count": must be actual, 365 or 360`)
  })
}

test "a bill says who has to pay it, in the text and in the JSON" with scenarios {
  (paid_by, line, brings) = each(
    (`"seller"`, "The seller pays this bill outside the closing", "303397.26"),
    (`"buyer"`, "The buyer pays this bill outside the closing", "297197.26"),
    (`{"closing_to":"County"}`, "The closing pays this bill to County", "303397.26"),
  )
  bill = `
    "bills": [{"label": "2027 tax", "amount": 6200, "paid_by": PAYER,
      "period": {"first": "2027-01-01", "last": "2027-12-31"}}]
    `
  input = elm_street_json(bill.replace("PAYER", paid_by))
  with_tool(() => {
    printed = run_command("", input: input).stdout
    expect printed.ends_with("""
      2027 tax: 6,200.00, divided by actual days
        Seller  2027-01-01 to 2027-06-14  165 days  2,802.74
        Buyer   2027-06-15 to 2027-12-31  200 days  3,397.26
        {line}

      """)
    expect printed.contains("Payees\n  County    6,200.00  ") == paid_by.contains("County")

    as_json = run_command("--json", input: input).stdout.words().list().join("")
    expect as_json.contains("\"amount\":6200.00,\"paid_by\":{paid_by},")
    expect as_json.contains("\"brings\":{brings},")
  })
}

test "a credit from a lender with no loan is refused" with scenarios {
  items = `
    "loans": [{"lender": "Prairie Bank", "amount": 240000}], "credits": [
      {"label": "Repairs", "from": "seller", "amount": {"flat": 1}, "covers": []},
      {"label": "Rebate", "from": {"lender": "Prarie Bank"}, "amount": {"flat": 0}, "covers": []}]
    `
  with_tool(() => {
    expect run_with(items)
      == refusal(`"credits[1].from": the lender "Prarie Bank" has no loan in the sale`)
    expect run_with(items.replace("Prarie", " PRAIRIE").replace("240000", "0")).exit_code == 0
  })
}

test "a credit from the seller as a lender is refused" with scenarios {
  items = `
    "loans": [{"lender": "SAM", "amount": 20000}], "credits": [
      {"label": "Gift", "from": {"lender": "Sam"}, "amount": {"flat": 3000}, "covers": ["title"]}]
    `
  lender = each("SAM", "Bank")
  with_tool(() => {
    expect run_with(items.replace("SAM", lender))
      == refusal(`"credits[0].from": the lender Sam is the seller, so type it as "from": "seller"`)
  })
}

test "a credit from an agent with no commission is refused" with scenarios {
  items = `
    "fees": [{"label": "Title", "payee": "Lake Title", "kind": "title", "paid_by": "buyer",
      "charge": {"flat": 2000}}], "credits": [
      {"label": "Rebate", "from": {"agent": "Lake Title"}, "amount": {"flat": 1}, "covers": []}]
    `
  with_tool(() => {
    expect run_with(items)
      == refusal(`"credits[0].from": the agent "Lake Title" isn't the payee of a commission fee`)
  })
}

test "`net_funded` is true or false, and false if it's left out" with scenarios {
  loan = `
    "loans": [{"lender": "Prairie Bank", "amount": 240000, "net_funded": true, "fees": [
      {"label": "Points", "payee": "Prairie Bank", "paid_by": "buyer", "charge": {"percent": 1}}]}]
    `
  with_tool(() => {
    net = run_with(loan).stdout
    expect net.contains("  Prairie Bank  237,600.00  Loan from Prairie Bank; Less Points\n")
    expect net.contains("Payees\n  Sam  300,000.50  Cash to seller\n")

    in_full = run_with(loan.replace("true", "false"))
    expect in_full.stdout.contains("  Prairie Bank  240,000.00  Loan from Prairie Bank\n")
    expect in_full.stdout.contains("Payees\n  Prairie Bank    2,400.00  Points\n")
    expect run_with(loan.replace(`"net_funded": true,`, "")) == in_full
    expect run_with(loan.replace("true", `"yes"`))
      == refusal(`"loans[0].net_funded": must be true or false`)
  })
}

const net_funded_loans = `
  "loans": [{"lender": "Aunt", "amount": 0},
    {"lender": "LENDER", "amount": 240000, "net_funded": true, "fees": [FEES]}]
  `
const points = `{"label": "Points", "payee": "PAYEE", "paid_by": "buyer", "charge": {"flat": 2400}}`

fn run_net_funded(lender: Str, fees: Str) -> CommandResult {
  run_with(net_funded_loans.replace("LENDER", lender).replace("FEES", fees), "300000")
}

test "a net-funded loan that lists no fee to its lender is refused" with scenarios {
  (lender, fees) = each(
    ("People's Bank", points.replace("PAYEE", "People’s Bank")),
    ("Yıldız Bank", points.replace("PAYEE", "YILDIZ BANK")),
    ("First Bank", ""),
  )
  reason = "none of this loan's fees has its lender \"{lender}\" as its payee"
  with_tool(() => {
    expect run_net_funded(lender, fees)
      == refusal("\"loans[1].net_funded\": {reason}, so nothing would be kept back")
  })
}

test "a refusal names a credit before a loan, and the first loan even if it's the seller's"
    with scenarios {
  loans = `
    "loans": [{"lender": "Sam", "amount": 20000, "net_funded": true},
      {"lender": "Bank", "amount": 240000, "net_funded": true}]
    `
  credits = `
    "credits": [{"label": "Rebate", "from": {"agent": "Oak Realty"}, "amount": {"flat": 0},
      "covers": []}]
    `
  reason = "none of this loan's fees has its lender Sam as its payee"
  with_tool(() => {
    expect run_with(loans)
      == refusal("\"loans[0].net_funded\": {reason}, so nothing would be kept back")
    expect run_with("{loans}, {credits}")
      == refusal(`"credits[0].from": the agent "Oak Realty" isn't the payee of a commission fee`)
  })
}

test "a net-funded loan's fee counts even if it's for nothing or was paid before" with scenarios {
  (piece, replacement) = each(("2400", "0"), ("}}", `}, "paid_before": "buyer"}`))
  fee = points.replace("PAYEE", "BANK").replace(piece, replacement)
  with_tool(() => {
    expect run_net_funded("Bank", fee).stdout.contains("""
      Money in
        Bank  240,000.00  Loan from Bank
        Bo     60,000.00  Cash from buyer
      """)
  })
}

const readme: [u8] = embed "../README.md"

// The text of README.md between the first `start` and the `end` that follows it.
fn readme_between(start: Str, end: Str) -> Text {
  (_, some(rest)) = readme.utf8_lossy().cut_text(start) else panic("README.md has that")
  rest.cut_text(end).0
}

test "README.md's small sale prints what it shows" with scenarios {
  with_tool(() => {
    expect run_command("", input: readme_between("<<'END'\n", "END\n"))
      == CommandResult { stdout: readme_between("```text\n", "```") }
  })
}

const example: [u8] = embed "../examples/elm-street.json"
const example_report: [u8] = embed "../examples/elm-street.txt"

test "the example with no credits and nothing paid before" with scenarios {
  with_tool(() => {
    expect run_command("", input: example.utf8_lossy())
      == CommandResult { stdout: example_report.utf8_lossy() }
  })
}

const credits_example: [u8] = embed "../examples/prairie-lane.json"
const credits_report: [u8] = embed "../examples/prairie-lane.txt"

test "the example with credits and fees paid before the closing" with scenarios {
  with_tool(() => {
    expect run_command("", input: credits_example.utf8_lossy())
      == CommandResult { stdout: credits_report.utf8_lossy() }
  })
}

test "--json prints all that the library returns" with scenarios {
  with_tool(() => {
    printed = run_command("--json", input: example.utf8_lossy()).stdout
    expect json.decode_strict<closing.Settlement>(printed)
      == closing.settle(json.decode_strict<closing.Sale>(example))
  })
}

test "a sale with no credits and nothing paid before has two empty lists" with scenarios {
  with_tool(() => {
    printed = run_command("--json sale.json").stdout
    lists = ",\n  \"credits\": [],\n  \"paid_before\": []"
    expect printed.ends_with("{lists}\n}\n")

    // A settlement that was printed before there were such lists can still be read.
    expect json.decode_strict<closing.Settlement>(printed.replace(lists, ""))
      == json.decode_strict<closing.Settlement>(printed)
  })
}

test "--json has each credit and paid fee, with `limited_by` only if some is unused"
    with scenarios {
  with_tool(() => {
    printed = run_command("--json", input: credits_example.utf8_lossy()).stdout
    ending = `
      "credits": [
        {"label": "Agent's rebate", "from": {"agent": "Oak Realty"},
         "offered": 1000.00, "credited": 400.00, "unused": 600.00, "limited_by": "cap"},
        {"label": "Repair credit", "from": "seller",
         "offered": 600.00, "credited": 600.00, "unused": 0.00},
        {"label": "Lender's credit", "from": {"lender": "Prairie Bank"},
         "offered": 1200.00, "credited": 1200.00, "unused": 0.00}],
      "paid_before": [
        {"label": "Appraisal", "payee": "Valley Appraisal", "by": "buyer", "amount": 600.00},
        {"label": "Title", "payee": "Lake Title", "by": "seller", "amount": 2000.00}]}
      `
    expect printed.words().list().join("").ends_with(ending.words().list().join(""))
  })
}
