// How much of the buyer's costs is left for a credit to cover.
//
// Earlier credits may be spread over their kinds in any way, so no spread is ever chosen. By Hall's
// theorem, there's one that covers no dollar twice exactly if, for every set of kinds, the credits
// that can cover nothing outside it add up to no more than its costs. So this keeps what's left of
// each set, of which there are 128.
import ./ledger { CostKind, Entry }
import ./money { Amount }

const kind_count = CostKind.all.size
const set_count = 1 << kind_count

// A set of kinds, with a bit for each.
pub type Kinds = Int where 0 <= it < set_count

pub spec fn is_in(kind: CostKind, set: Kinds) -> Bool { ((set >> Int(kind)) & 1) == 1 }

// Says that a credit for these kinds can cover nothing outside the set.
pub spec fn is_confined(covers: [CostKind], set: Kinds) -> Bool {
  opaque

  CostKind.all.all(kind => is_in(kind, set) or not covers.has(kind))
}

pub spec fn costs_in(entries: [Entry], set: Kinds) -> Int {
  CostKind.all.sum(kind => if is_in(kind, set) {
    ledger.tally(entries, :part_of(:buyer, kind))
  } else {
    0
  })
}

pub fn set_of(kinds: [CostKind]) -> Kinds {
  claim never panics
  claim every kind: CostKind { is_in(kind, result) == kinds.has(kind) }
  claim every set: Kinds { is_within(result, set) == is_confined(kinds, set) }
  claim is_confined(kinds, result)

  CostKind.all.sum(kind => if kinds.has(kind) { 1 << Int(kind) } else { 0 })
}

fn has(set: Kinds, kind: CostKind) -> Bool { ((set >> Int(kind)) & 1) == 1 }

fn is_within(part: Kinds, whole: Kinds) -> Bool { (part & whole) == part }

pub type Coverage { left: [Amount; set_count] }

pub spec fn Coverage.left_of(self, set: Kinds) -> Int { @left[set].units }

// `entries` has to have all of the sale's costs.
pub fn Coverage.new(entries: [Entry]) -> Coverage {
  proved require ledger.tally(entries, :everything) <= Int.max_value()
  claim never panics
  claim every set: Kinds { result.left_of(set) == costs_in(entries, set) }

  var by_kind: [Amount; kind_count] = [0; kind_count]
  for at, entry in entries {
    invariant every kind: CostKind {
      by_kind[Int(kind)].units == ledger.tally(entries[..at], :part_of(:buyer, kind))
    }

    invariant CostKind.all.sum(kind => by_kind[Int(kind)].units)
      <= ledger.tally(entries[..at], :everything)

    if entry.section is :cost(kind) and entry.debit == :party(:buyer) {
      by_kind[Int(kind)] += entry.amount
    }
  }

  var left: [Amount; set_count] = [0; set_count]
  for set in 0..set_count {
    invariant every done in 0..set { left[done].units == costs_in(entries, done) }

    left[set] = CostKind.all.sum(kind => if has(set, kind) { by_kind[Int(kind)] } else { 0 })
  }

  Coverage { left }
}

// The most that one more credit for these kinds can be.
pub fn Coverage.room_for(self, covers: [CostKind]) -> Amount {
  claim never panics
  claim every set: Kinds {
    if is_confined(covers, set) { result.units <= @left_of(set) }
  }

  claim any set: Kinds { is_confined(covers, set) and result.units == @left_of(set) }

  own = set_of(covers)
  var room = @left[own]
  for set in 0..set_count {
    if is_within(own, set) { room = min(room, @left[set]) }
  }

  room
}

pub fn Coverage.cover(edit self, covers: [CostKind], amount: Amount) {
  proved require every set: Kinds {
    if is_confined(covers, set) { amount.units <= @left_of(set) }
  }

  claim never panics
  claim every set: Kinds {
    @left_of(set)
      == (old self).left_of(set) - if is_confined(covers, set) { amount.units } else { 0 }
  }

  own = set_of(covers)
  for set in 0..set_count {
    if is_within(own, set) { @left[set] -= amount }
  }
}
