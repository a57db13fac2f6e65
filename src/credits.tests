import ./closing { Loan, Settlement, settle }
import ./contribution { Cap, Contribution, Offer }
import ./ledger { Line, Payment }
import ./prairie { amounts, cash, offer }

const bank = Giver.lender("Prairie Bank")

fn credit(from: Giver, amount: Charge, covers: List<CostKind> = [:loan, :title]) -> Credit {
  Credit { label: "Credit", from, amount, covers }
}

// Each credit's `credited`, `unused` and `limited_by`.
fn outcomes(settlement: Settlement) -> List<(Amount, Amount, Limit?)> {
  settlement.credits.map(grant => (grant.credited, grant.unused, grant.limited_by))
}

test "a lender sends its credit with its loan, and the contribution covers only what's left" {
  settlement = settle(Sale {
    ..prairie.sale(),
    credits: [credit(bank, :percent(0.5))],
    seller_contribution: offer(4000),
  })

  expect outcomes(settlement) == [(1200, 0, none)]
  expect settlement.receipts[0] == Payment {
    name: "Prairie Bank",
    amount: 241_200,
    purposes: ["Loan from Prairie Bank", "Credit"],
  }

  expect amounts(settlement.payees)[0] == "Prairie Bank 2400.00"
  expect settlement.seller_contribution
    == Contribution { offered: 4000, cap: none, allowed_costs: 3300, credited: 3300, unused: 700 }
  expect settlement.buyer.lines.last_items(2) == [
    Line { section: :contribution, label: "Seller's contribution", debit: 0, credit: 3300 },
    Line { section: :credit, label: "Credit", debit: 0, credit: 1200 },
  ]
  expect cash(settlement) == (60_000, 293_200)
}

test "an earlier credit is spread to leave a later one the most" {
  banks_kinds: List<CostKind> = each([:loan, :title], [:title, :loan])
  (kind, contributed, brings) = each((CostKind.loan, 2500, 60_000), (CostKind.title, 1500, 61_000))
  settlement = settle(Sale {
    ..prairie.sale(),
    credits: [credit(bank, :flat(2000), banks_kinds)],
    seller_contribution: offer(3000, [kind]),
  })

  expect outcomes(settlement) == [(2000, 0, none)]
  expect settlement.seller_contribution?.credited == Amount(contributed)
  expect settlement.buyer.brings == Amount(brings)
}

test "a lender's credit is worked out on all of its own loans" {
  var sale = Sale { ..prairie.sale(), credits: [credit(bank, :percent(2), [:loan])] }
  sale.loans.push(Loan { lender: "prairie bank", amount: 30_000 })
  sale.loans.push(Loan { lender: "City Fund", amount: 10_000 })
  settlement = settle(sale)
  expect settlement.credits[0].offered == 5400
  expect outcomes(settlement) == [(3000, 2400, :costs)]
  expect amounts(settlement.receipts)
    == ["Prairie Bank 273000.00", "City Fund 10000.00", "Bo 21500.00"]
}

test "a contribution of 0 caps the seller's credits, but not a lender's" {
  settlement = settle(Sale {
    ..prairie.sale(),
    credits: [credit(:seller, :flat(200)), credit(:seller, :flat(200)), credit(bank, :flat(900))],
    seller_contribution: Offer { ..offer(0, []), cap: Cap { percent: 0.1 } },
  })

  expect outcomes(settlement) == [(200, 0, none), (100, 100, :cap), (900, 0, none)]
  expect cash(settlement) == (63_300, 296_200)
}
