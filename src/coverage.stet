// How much of the buyer's costs is left for a credit to cover.
//
// Earlier credits may be spread over their kinds in any way, so no spread is ever chosen. By Hall's
// theorem, there's one that covers no dollar twice exactly if, for every set of kinds, the credits
// that can cover nothing outside it add up to no more than its costs. So this keeps what's left of
// each set, of which there are 128.
import ./ledger { CostKind, Entry }
import ./money { Amount }

const kind_count = CostKind.all.size
const set_count = 1 << kind_count

// A set of kinds, with a bit for each.
pub type Kinds = Int where 0 <= it < set_count

pub fn set_of(kinds: [CostKind]) -> Kinds {
  CostKind.all.sum(kind => if kinds.has(kind) { 1 << Int(kind) } else { 0 })
}

fn has(set: Kinds, kind: CostKind) -> Bool { ((set >> Int(kind)) & 1) == 1 }

fn is_within(part: Kinds, whole: Kinds) -> Bool { (part & whole) == part }

pub type Coverage { left: [Amount; set_count] }

// `entries` has to have all of the sale's costs.
pub fn Coverage.new(entries: [Entry]) -> Coverage {
  proved require ledger.tally(entries, :everything) <= Int.max_value()

  var by_kind: [Amount; kind_count] = [0; kind_count]
  for entry in entries {
    if entry.section is :cost(kind) and entry.debit == :party(:buyer) {
      by_kind[Int(kind)] += entry.amount
    }
  }

  var left: [Amount; set_count] = [0; set_count]
  for set in 0..set_count {
    left[set] = CostKind.all.sum(kind => if has(set, kind) { by_kind[Int(kind)] } else { 0 })
  }

  Coverage { left }
}

// The most that one more credit for these kinds can be.
pub fn Coverage.room_for(self, covers: [CostKind]) -> Amount {
  own = set_of(covers)
  var room = @left[own]
  for set in 0..set_count {
    if is_within(own, set) { room = min(room, @left[set]) }
  }

  room
}

pub fn Coverage.cover(edit self, covers: [CostKind], amount: Amount) {
  own = set_of(covers)
  for set in 0..set_count {
    if is_within(own, set) { @left[set] -= amount }
  }
}
