// A model of how credits cover costs. Unlike the library, it puts every cent of every credit on a
// cost, and moves earlier credits out of a later one's way.
import ./ledger { CostKind }
import ./money { Amount }

data Placed { covers: List<CostKind>, on_kind: List<Amount> }

pub type Spread { uncovered: List<Amount>, credits: List<Placed> = [] }

pub fn Spread.new(costs: [(CostKind, Amount)]) -> Spread {
  var uncovered = nothing_by_kind()
  for (kind, amount) in costs { uncovered[Int(kind)] += amount }
  Spread { uncovered }
}

fn nothing_by_kind() -> List<Amount> { List.filled(CostKind.all.size, Amount(0)) }

pub fn Spread.room_for(self, covers: [CostKind]) -> Amount {
  var trial = copy self
  trial.place(covers, @uncovered.sum())
}

// Places as much of a new credit as it can, and returns how much that was.
pub fn Spread.place(edit self, covers: [CostKind], amount: Amount) -> Amount {
  var on_kind = nothing_by_kind()
  for kind in covers {
    loop {
      var tried = List<CostKind>()
      freed = @free(kind, amount - on_kind.sum(), edit tried)
      if freed == 0 { break }
      on_kind[Int(kind)] += freed
    }
  }

  @credits.push(Placed { covers, on_kind })
  on_kind.sum()
}

// Frees up to `wanted` of a kind: what's uncovered, or else what some credit can cover elsewhere.
fn Spread.free(edit self, kind: CostKind, wanted: Amount, edit tried: List<CostKind>) -> Amount {
  if wanted == 0 or tried.has(kind) { return 0 }
  tried.push(kind)
  uncovered = min(wanted, @uncovered[Int(kind)])
  if uncovered > 0 {
    @uncovered[Int(kind)] -= uncovered
    return uncovered
  }

  for at in 0..@credits.size {
    for other in copy @credits[at].covers {
      moved = @free(other, min(wanted, @credits[at].on_kind[Int(kind)]), edit tried)
      if moved == 0 { continue }
      @credits[at].on_kind[Int(kind)] -= moved
      @credits[at].on_kind[Int(other)] += moved
      return moved
    }
  }

  0
}
