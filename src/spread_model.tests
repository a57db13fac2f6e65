// A model of how credits cover costs. Unlike the library, it puts every cent of every credit on a
// cost, and moves earlier credits out of a later one's way.
import ./ledger { CostKind }
import ./money { Amount, Usd }

data Placed { covers: List<CostKind>, on_kind: List<Amount> }

pub type Spread { uncovered: List<Amount>, credits: List<Placed> = [] }

pub fn Spread.new(costs: [(CostKind, Amount)]) -> Spread {
  var uncovered = nothing_by_kind()
  for (kind, amount) in costs { uncovered[Int(kind)] += amount }
  Spread { uncovered }
}

fn nothing_by_kind() -> List<Amount> { List.filled(CostKind.all.size, Amount(0)) }

pub fn Spread.room_for(self, covers: [CostKind]) -> Amount {
  var trial = copy self
  trial.place(covers, @uncovered.sum())
}

// Places as much of a new credit as it can, and returns how much that was. Large pieces go first,
// or a stray cent could be moved back and forth once for each cent that's placed.
pub fn Spread.place(edit self, covers: [CostKind], amount: Amount) -> Amount {
  var on_kind = nothing_by_kind(), piece = amount
  while piece > 0 {
    var tried = List<CostKind>()
    if on_kind.sum() + piece <= amount and @free(covers, piece, edit tried) is some(kind) {
      on_kind[Int(kind)] += piece
    } else {
      piece = Usd.units(piece.units / 2)
    }
  }

  @credits.push(Placed { covers, on_kind })
  on_kind.sum()
}

// Frees a piece of one of the kinds: one that's uncovered, or else whose credit can go elsewhere.
fn Spread.free(
  edit self,
  kinds: [CostKind],
  piece: Amount,
  edit tried: List<CostKind>,
) -> CostKind? {
  for kind in kinds {
    if tried.has(kind) { continue }
    tried.push(kind)
    if @uncovered[Int(kind)] >= piece {
      @uncovered[Int(kind)] -= piece
      return kind
    }

    for at in 0..@credits.size {
      if @credits[at].on_kind[Int(kind)] < piece { continue }
      moved_to = @free(@credits[at].covers, piece, edit tried) else continue
      @credits[at].on_kind[Int(kind)] -= piece
      @credits[at].on_kind[Int(moved_to)] += piece
      return kind
    }
  }

  none
}
