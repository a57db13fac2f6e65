// Loans whose lenders keep their own fees back from what they send.
import ./closing { Sale, Settlement, settle }
import ./costs { Fee }
import ./credits { Credit }
import ./fixtures { amounts, cash, elm_street, offer, prairie_sale }
import ./ledger { Party }
import ./loans { Loan, NoFeeToLender }
import ./money { Amount }
import ./payments { Payment }
import ./payoffs { Payoff }
import ./samples { Sample, Squeeze }

const bank = "Prairie Bank"
const lent = "Loan from Prairie Bank"
const paid_off = "Payoff to Prairie Bank"
const other_payees: List<Text> = ["Valley Appraisal", "Lake Title", "Oak Realty", "Sam"]

fn net_funded_sale() -> Sale {
  var sale = prairie_sale()
  sale.loans[0].net_funded = true
  sale
}

fn banks_fee(label: Str, amount: Amount) -> Fee {
  Fee { label, payee: bank, charge: :flat(amount), paid_by: :buyer }
}

fn banks_commission(label: Str, amount: Amount) -> Fee {
  Fee { ..banks_fee(label, amount), kind: :commission }
}

fn banks_rebate(label: Str, amount: Amount) -> Credit {
  Credit { label, from: :agent(bank), amount: :flat(amount), covers: [:loan] }
}

fn banks(amount: Amount, purposes: List<Text>) -> Payment {
  Payment { name: bank, amount, purposes }
}

fn names(payments: [Payment]) -> List<Text> { payments.map(payment => payment.name) }

test "a lender keeps its own fee back, and the statement still shows it and the whole loan" {
  settlement = settle(net_funded_sale())
  expect settlement.receipts[0] == banks(237_600, [lent, "Less Points"])
  expect amounts(settlement.payees)
    == ["Valley Appraisal 600.00", "Lake Title 2000.00", "Oak Realty 3000.00", "Sam 296500.00"]
  expect settlement.buyer.lines[1..3].map(line => "{line.label} {line.debit} {line.credit}")
    == ["{lent} 0.00 240000.00", "Points 2400.00 0.00"]
  expect cash(settlement) == (64_500, 296_500)
}

test "a fee is kept back whoever's cost it is, and however the lender is capitalized" {
  var sale = net_funded_sale()
  sale.loans[0].fees.push(Fee {
    ..banks_fee("Underwriting", 900),
    payee: "PRAIRIE BANK",
    paid_by: :seller_percent(50),
  })

  settlement = settle(sale)
  expect settlement.receipts[0] == banks(236_700, [lent, "Less Points", "Less Underwriting"])
  expect names(settlement.payees) == other_payees
  expect cash(settlement) == (64_950, 296_050)
}

test "anything else that's owed to the lender is still one payment" {
  var sale = net_funded_sale()
  sale.payoffs.push(Payoff { payee: bank, balance: 150_000 })
  sale.fees.push(banks_fee("Wire fee", 30))
  settlement = settle(sale)
  expect settlement.receipts[0] == banks(237_600, [lent, "Less Points"])
  expect settlement.payees[0] == banks(150_030, [paid_off, "Wire fee"])
  expect cash(settlement) == (64_530, 146_500)
}

test "credits still cover a fee that's kept back, which is the receipt's last purpose" {
  credit = Credit {
    label: "Lender's credit",
    from: :lender(bank),
    amount: :percent(0.5),
    covers: [:loan, :title],
  }

  settlement =
    settle(Sale { ..net_funded_sale(), credits: [credit], seller_contribution: offer(4000) })
  expect settlement.credits[0].credited == 1200
  expect settlement.seller_contribution?.credited == 3300
  expect settlement.receipts[0] == banks(238_800, [lent, "Lender's credit", "Less Points"])
  expect cash(settlement) == (60_000, 293_200)
}

test "a lender is paid its fees on a loan that isn't net funded, or isn't its own" {
  var sale = net_funded_sale()
  origination = Fee { ..banks_fee("Origination", 0), charge: :percent(1) }
  sale.loans.push(Loan { lender: bank, amount: 30_000, fees: [origination] })
  own = settle(sale)
  expect amounts(own.receipts) == ["Prairie Bank 267600.00", "Bo 34800.00"]
  expect own.payees[1] == banks(300, ["Origination"])

  sale.loans[1].lender = "City Fund"
  sale.loans[1].net_funded = true
  expect settle(sale) fails NoFeeToLender { at: 1, lender: "City Fund" }

  sale.loans[1].fees.push(Fee { ..banks_fee("Waived", 0), payee: "City Fund" })
  anothers = settle(sale)
  expect amounts(anothers.receipts)
    == ["Prairie Bank 237600.00", "City Fund 30000.00", "Bo 34800.00"]
  expect anothers.payees == own.payees
}

test "two like fees in a row are one purpose, and a misspelled one among several is paid" {
  points = Fee { ..banks_fee("Points", 0), charge: :percent(1) }
  misspelled = Fee { ..banks_fee("Underwriting", 900), payee: "Bnak" }
  loans = [
    Loan { lender: bank, amount: 240_000, fees: [points], net_funded: true },
    Loan { lender: bank, amount: 30_000, fees: [points, misspelled], net_funded: true },
  ]
  settlement = settle(Sale { ..elm_street(), loans })
  expect settlement.receipts[0] == banks(267_300, [lent, "Less Points"])
  expect amounts(settlement.payees) == ["Bnak 900.00", "Sam 300000.00"]
  expect settlement.buyer.brings == 33_600
}

test "a fee that was paid before the closing, or is for nothing, isn't kept back" {
  var sale = net_funded_sale()
  sale.loans[0].fees[0].paid_before = each(Party.all)
  sale.loans[0].fees.push(banks_fee("Waived", 0))
  settlement = settle(sale)
  expect settlement.receipts[0] == banks(240_000, [lent])
  expect names(settlement.payees) == other_payees
}

test "a lender keeps back no more than its one receipt, and is paid the rest" {
  var sale = net_funded_sale()
  sale.loans[0].amount = 100
  sale.loans[0].fees = [banks_fee("Setup", 250)]
  short = settle(sale)
  expect names(short.receipts) == ["Bo"]
  expect short.payees[0] == banks(150, ["Setup"])

  sale.loans.push(Loan { lender: bank, amount: 1000 })
  enough = settle(sale)
  expect enough.receipts[0] == banks(850, [lent, "Less Setup"])
  expect names(enough.payees) == other_payees[1..]
}

test "a lender's credit as an agent isn't cut because its commission is kept back" {
  var sale = net_funded_sale()
  sale.loans[0].fees.push(banks_commission("Broker", 1000))
  sale.credits = [banks_rebate("Rebate", 400)]
  alone = settle(sale)
  expect alone.receipts[0] == banks(237_000, [lent, "Less Points", "Less Broker", "Rebate"])
  expect names(alone.payees) == other_payees
  expect cash(alone) == (65_100, 296_500)

  sale.fees.push(banks_fee("Survey", 500))
  with_payment = settle(sale)
  expect with_payment.receipts[0] == alone.receipts[0]
  expect with_payment.payees[3] == banks(500, ["Survey"])
}

test "a commission that a credit wholly cancels is still named as kept back" {
  fees = [banks_commission("Broker", 1000)]
  settlement = settle(Sale {
    ..elm_street(),
    loans: [Loan { lender: bank, amount: 240_000, fees, net_funded: true }],
    credits: [Credit { ..banks_rebate("Rebate", 1000), covers: [:commission] }],
  })

  expect settlement.receipts[0] == banks(240_000, [lent, "Less Broker", "Rebate"])
  expect settlement.buyer.brings == 60_000
  expect names(settlement.payees) == ["Sam"]
}

// The bank keeps back its points and its commission, gives a rebate, and is owed a payoff.
fn rebated_sale() -> Sale {
  fees = [Fee { ..banks_fee("Points", 2400), kind: :loan }, banks_commission("Broker", 1000)]
  Sale {
    ..elm_street(),
    loans: [Loan { lender: bank, amount: 240_000, fees, net_funded: true }],
    payoffs: [Payoff { payee: bank, balance: 150_000 }],
    credits: [banks_rebate("Rebate", 400)],
  }
}

test "an agent's credit lowers the commission that's kept back, and not a payoff" {
  settlement = settle(rebated_sale())
  expect settlement.payees[0] == banks(150_000, [paid_off])
  expect settlement.receipts[0] == banks(237_000, [lent, "Less Points", "Less Broker", "Rebate"])
  expect cash(settlement) == (63_000, 150_000)

  without_payoff = settle(Sale { ..rebated_sale(), payoffs: [] })
  expect without_payoff.receipts[0] == settlement.receipts[0]
  expect names(without_payoff.payees) == ["Sam"]
}

test "an agent's credit comes first out of a commission that isn't kept back" {
  var sale = rebated_sale()
  sale.fees = [Fee { ..banks_commission("Referral", 300), paid_by: :seller }]
  both = settle(sale)
  expect both.payees[0] == banks(150_000, [paid_off, "Referral", "Less Rebate"])
  expect both.receipts[0] == banks(236_700, [lent, "Less Points", "Less Broker", "Rebate"])
  expect both.seller.receives == 149_700

  sale.fees[0].charge = :flat(500)
  enough = settle(sale)
  expect enough.payees[0] == banks(150_100, [paid_off, "Referral", "Less Rebate"])
  expect enough.receipts[0] == banks(236_600, [lent, "Less Points", "Less Broker"])
}

test "each of an agent's credits is named only where some of it comes from" {
  settlement = settle(Sale {
    ..rebated_sale(),
    fees: [banks_commission("Referral", 300)],
    credits: ["A", "B", "C"].map(label => banks_rebate(label, 200)),
  })

  expect settlement.payees[0] == banks(150_000, [paid_off, "Referral", "Less A", "Less B"])
  expect settlement.receipts[0] == banks(236_900, [lent, "Less Points", "Less Broker", "B", "C"])
}

test "a commission that a small loan has no room for isn't one that would be kept back" {
  var sale = rebated_sale()
  sale.loans[0].amount = 3000
  enough = settle(sale)
  expect enough.payees[0] == banks(150_000, [paid_off, "Broker", "Less Rebate"])
  expect names(enough.receipts) == ["Bo"]

  // The commission now comes first, so it's the points that there's no room for.
  sale.loans[0].fees.reverse()
  lowered = settle(sale)
  expect lowered.payees[0] == banks(150_400, [paid_off, "Points"])
  expect lowered.receipts[0] == banks(400, [lent, "Less Broker", "Less Points", "Rebate"])
}

test "net funding changes nothing but the receipts and the payees" (
  sample: Sample,
  squeeze: Squeeze,
) {
  for sale in [sample.sale(), squeeze.sale()] {
    in_full =
      settle(Sale { ..sale, loans: sale.loans.map(loan => Loan { ..loan, net_funded: false }) })
    expect Settlement { ..settle(sale), receipts: in_full.receipts, payees: in_full.payees }
      == in_full
  }
}
