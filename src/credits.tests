import ./closing { Settlement, settle }
import ./contribution { Cap, Contribution, Offer }
import ./fixtures { amounts, cash, offer, prairie_sale }
import ./loans { Loan }
import ./payments { Payment }
import ./statements { Line }

const bank = Giver.lender("Prairie Bank")
const oak = Giver.agent("Oak Realty")

fn credit(from: Giver, amount: Charge, covers: List<CostKind> = [:loan, :title]) -> Credit {
  Credit { label: "Credit", from, amount, covers }
}

// Each credit's `credited`, `unused` and `limited_by`.
fn outcomes(settlement: Settlement) -> List<(Amount, Amount, Limit?)> {
  settlement.credits.map(grant => (grant.credited, grant.unused, grant.limited_by))
}

test "a lender sends its credit with its loan, and the contribution covers only what's left" {
  settlement = settle(Sale {
    ..prairie_sale(),
    credits: [credit(bank, :percent(0.5))],
    seller_contribution: offer(4000),
  })

  expect outcomes(settlement) == [(1200, 0, none)]
  expect settlement.receipts[0] == Payment {
    name: "Prairie Bank",
    amount: 241_200,
    purposes: ["Loan from Prairie Bank", "Credit"],
  }

  expect amounts(settlement.payees)[0] == "Prairie Bank 2400.00"
  expect settlement.seller_contribution
    == Contribution { offered: 4000, cap: none, allowed_costs: 3300, credited: 3300, unused: 700 }
  expect settlement.buyer.lines.last_items(2) == [
    Line { section: :contribution, label: "Seller's contribution", debit: 0, credit: 3300 },
    Line { section: :credit, label: "Credit", debit: 0, credit: 1200 },
  ]
  expect cash(settlement) == (60_000, 293_200)
}

test "an earlier credit is spread to leave a later one the most" {
  banks_kinds: List<CostKind> = each([:loan, :title], [:title, :loan])
  (kind, contributed, brings) = each((CostKind.loan, 2500, 60_000), (CostKind.title, 1500, 61_000))
  settlement = settle(Sale {
    ..prairie_sale(),
    credits: [credit(bank, :flat(2000), banks_kinds)],
    seller_contribution: offer(3000, [kind]),
  })

  expect outcomes(settlement) == [(2000, 0, none)]
  expect settlement.seller_contribution?.credited == Amount(contributed)
  expect settlement.buyer.brings == Amount(brings)
}

test "a lender's credit is worked out on all of its own loans" {
  var sale = Sale { ..prairie_sale(), credits: [credit(bank, :percent(2), [:loan])] }
  sale.loans.push(Loan { lender: "prairie bank", amount: 30_000 })
  sale.loans.push(Loan { lender: "City Fund", amount: 10_000 })
  settlement = settle(sale)
  expect settlement.credits[0].offered == 5400
  expect outcomes(settlement) == [(3000, 2400, :costs)]
  expect amounts(settlement.receipts)
    == ["Prairie Bank 273000.00", "City Fund 10000.00", "Bo 21500.00"]
}

test "a contribution of 0 caps the seller's credits, but not a lender's" {
  settlement = settle(Sale {
    ..prairie_sale(),
    credits: [credit(:seller, :flat(200)), credit(:seller, :flat(200)), credit(bank, :flat(900))],
    seller_contribution: Offer { ..offer(0, []), cap: Cap { percent: 0.1 } },
  })

  expect outcomes(settlement) == [(200, 0, none), (100, 100, :cap), (900, 0, none)]
  expect cash(settlement) == (63_300, 296_200)
}

test "the cap is shared by the contribution, the seller and then the agents" {
  settlement = settle(Sale {
    ..prairie_sale(),
    credits: [credit(oak, :flat(1000)), credit(:seller, :flat(600)), credit(bank, :flat(500))],
    seller_contribution: Offer { ..offer(2000), cap: Cap { percent: 1 } },
  })

  expect settlement.seller_contribution?.credited == 2000
  expect outcomes(settlement) == [(400, 600, :cap), (600, 0, none), (500, 0, none)]
  expect settlement.payees[3]
    == Payment { name: "Oak Realty", amount: 2600, purposes: ["Commission", "Less Credit"] }
  expect settlement.seller.lines[2]
    == Line { section: :cost(:commission), label: "Commission", debit: 3000, credit: 0 }
  expect settlement.buyer.lines.last_items(4).map(line => line.credit) == [2000, 400, 600, 500]
  expect cash(settlement) == (61_000, 293_900)
}

test "an agent gives no more than their commission, however they're spelled" {
  var sale = prairie_sale()
  sale.credits = [credit(oak, :flat(2000)), credit(:agent("OAK REALTY"), :flat(2000))]
  settlement = settle(sale)
  expect outcomes(settlement) == [(2000, 0, none), (1000, 1000, :commission)]
  expect settlement.payees.map(payee => payee.name)
    == ["Prairie Bank", "Valley Appraisal", "Lake Title", "Sam"]
  expect cash(settlement) == (61_500, 296_500)

  sale.fees.push(Fee { label: "Sign", payee: "Oak Realty", charge: :flat(250), paid_by: :seller })
  expect settle(sale).credits == settlement.credits
  expect amounts(settle(sale).payees)[3] == "Oak Realty 250.00"
}

test "an agent who has already been paid has nothing to give" {
  var sale = Sale { ..prairie_sale(), credits: [credit(oak, :flat(500))] }
  for edit fee in sale.fees { fee.paid_before = :seller }
  settlement = settle(sale)
  expect outcomes(settlement) == [(0, 500, :commission)]
  expect settlement.buyer.lines.last()
    == Line { section: :cost(:title), label: "Title", debit: 1500, credit: 0 }
  expect settlement.seller.lines[1..]
    == [Line { section: :cost(:title), label: "Title", debit: 0, credit: 1500 }]
  expect cash(settlement) == (64_500, 301_500)
}

// The `loan` costs, the cap and the commission are each $3,000.
test "in a tie, the costs are named before the cap, and the cap before the commission" {
  var sale = Sale {
    ..prairie_sale(),
    credits: [credit(oak, :flat(4000), [:loan])],
    seller_contribution: Offer { ..offer(0), cap: Cap { percent: 1 } },
  }

  expect outcomes(settle(sale)) == [(3000, 1000, :costs)]
  sale.credits[0].covers.push(:title)
  expect outcomes(settle(sale)) == [(3000, 1000, :cap)]
  sale.credits[0].amount = :flat(3000)
  expect outcomes(settle(sale)) == [(3000, 0, none)]
}

test "a giver who has no loan or no commission in the sale is refused" {
  var sale = Sale { ..prairie_sale(), credits: [credit(:lender("Prarie Bank"), :flat(1))] }
  expect settle(sale) fails :lender(0, "Prarie Bank")
  sale.credits[0].from = :agent("Lake Title")
  expect settle(sale) fails :agent(0, "Lake Title")
}
