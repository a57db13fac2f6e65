import ./fixtures { amounts }
import ./ledger { Account }
import ./money { Usd }

fn entry(label: Str, amount: Amount, debit: Account, credit: Account) -> Entry {
  Entry { section: :price, label, amount, debit, credit }
}

const buyer = Account.party(:buyer)
const seller = Account.party(:seller)

test "the buyer brings the rest of the price, and the seller receives what isn't paid out" {
  entries = [
    entry("Price", 1000, buyer, seller),
    entry("Loan", 800, :outsider("Bank"), buyer),
    entry("Fee", 50, seller, :outsider("Title Co")),
  ]
  books = balance(entries, "Bo", "Sam")
  expect books.buyer.lines.map(line => (line.debit, line.credit)) == [(1000, 0), (0, 800)]
  expect amounts(books.receipts) == ["Bank 800.00", "Bo 200.00"]
  expect amounts(books.payees) == ["Title Co 50.00", "Sam 950.00"]
}

test "a seller who is short brings cash, and a buyer who has overpaid gets it back" {
  entries = [
    entry("Price", 1000, buyer, seller),
    entry("Loan", 1010, :outsider("Bank"), buyer),
    entry("Payoff", 1200, seller, :outsider("Bank")),
  ]
  books = balance(entries, "Bo", "Sam")
  expect amounts(books.receipts) == ["Bank 1010.00", "Sam 200.00"]
  expect amounts(books.payees) == ["Bank 1200.00", "Bo 10.00"]
}

test "a payee gets one payment however their name is capitalized, and none for nothing" {
  entries = [
    entry("Search", 10, buyer, :outsider("Title Co")),
    entry("Courier", 0, buyer, :outsider("Post")),
    entry("Policy", 20, seller, :outsider("TITLE CO ")),
  ]
  books = balance(entries, "Bo", "Sam")
  expect books.payees == [Payment { name: "Title Co", amount: 30, purposes: ["Search", "Policy"] }]
  expect books.buyer.lines.size == 1
}

fn keepable(label: Str, amount: Amount) -> Entry {
  Entry { ..entry(label, amount, buyer, :outsider("BANK")), is_keepable: true }
}

test "a keepable entry comes out of its payee's receipt, and stays on the statement" {
  entries = [
    entry("Loan", 800, :outsider("Bank"), buyer),
    keepable("Points", 8),
    entry("Wire", 3, buyer, :outsider("bank")),
  ]
  books = balance(entries, "Bo", "Sam")
  expect books.receipts
    == [Payment { name: "Bank", amount: 792, purposes: ["Loan", "Less Points"] }]
  expect books.payees[0] == Payment { name: "bank", amount: 3, purposes: ["Wire"] }
  expect books.buyer.lines.map(line => (line.debit, line.credit)) == [(0, 800), (8, 0), (3, 0)]
}

test "keepable entries are kept back in order until the receipt runs out, and the rest is paid" {
  entries = [
    entry("Loan", 10, :outsider("Bank"), buyer),
    keepable("Points", 8),
    keepable("Review", 5),
    keepable("Wire", 3),
  ]
  books = balance(entries, "Bo", "Sam")
  expect amounts(books.receipts) == ["Bo 6.00"]
  expect books.payees == [Payment { name: "BANK", amount: 6, purposes: ["Review", "Wire"] }]
}

test "what an agent gives can't also be kept back" {
  entries = [
    entry("Loan", 800, :outsider("Bank"), buyer),
    Entry { ..keepable("Commission", 8), section: :cost(:commission) },
    entry("Rebate", 3, :agent("Bank"), buyer),
  ]
  books = balance(entries, "Bo", "Sam")
  expect amounts(books.receipts) == ["Bank 795.00"]
  expect amounts(books.payees) == ["Bo 795.00"]
}

test "amounts that add up to more than can be counted are refused" {
  most = entry("Price", Usd.units(Int.max_value()), buyer, seller)
  expect balance([most], "Bo", "Sam").seller.receives == most.amount
  expect balance([most, entry("Fee", 0.01, buyer, seller)], "Bo", "Sam") fails TooLarge {}
}
