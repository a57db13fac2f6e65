import ./money { Usd }
import ./spread_model { Spread }

fn coverage_of(costs: [(CostKind, Amount)]) -> Coverage {
  entries = costs.map(((kind, amount)) => Entry {
    section: :cost(kind),
    label: "Fee",
    amount,
    debit: :party(:buyer),
    credit: :outsider("Acme"),
  })

  ledger.check_size(entries)
  Coverage.new(entries)
}

test "earlier credits make way, even if one has to move for another to" {
  var coverage = coverage_of([(:loan, 100), (:title, 100), (:other, 70)])
  coverage.cover([:loan, :title], 100)
  coverage.cover([:title, :other], 100)
  expect coverage.room_for([:loan]) == 70
  expect coverage.room_for([:prepaid]) == 0
  expect coverage.room_for([]) == 0
}

test "there's room for just what can be spread over the costs" (
  cents: [u8; kind_count],
  credits: List<([CostKind; 3], u8)>,
) {
  costs: List<(CostKind, Amount)> = CostKind.all.map(kind => (kind, Usd.units(cents[Int(kind)])))
  var coverage = coverage_of(costs), spread = Spread.new(costs)
  for (covers, offered) in credits {
    expect coverage.room_for(covers) == spread.room_for(covers)
    coverage.cover(covers, spread.place(covers, Usd.units(offered)))
  }
}
