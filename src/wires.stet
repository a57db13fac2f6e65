// Which commission a lender keeps back from its wire. Only claims use this.
//
// Most of what `settle` claims follows from the entries' totals, in whatever order they come. This
// doesn't. A wire that's too small for all of a lender's fees takes them in order, so the order
// decides how much commission is kept back, and so where the lender's credits as an agent come
// from. `kept_commission` works that out from the entries, and `dues.kept_commission` from the
// sale.
import ./dues
import ./ledger { Entry, tally }
import ./loans { Loan }

// What the name with this key would send, and so can keep its fees back from.
pub spec data Wire { key: Text, cents: Int }

pub spec fn Wire.less(self, cents: Int) -> Wire { Wire { key: @key, cents: @cents - cents } }

// The commission among as many of the sender's keepable entries as its wire has room for.
pub spec fn kept_commission(entries: [Entry], wire: Wire) -> Int {
  claim 0 <= result <= min(tally(entries, :keepable_by(wire.key)), max(wire.cents, 0))
  claim result <= tally(entries, :commission_to(wire.key))

  last = entries.last() else return 0
  earlier = entries[..entries.size - 1]
  room = max(wire.cents - tally(earlier, :keepable_by(wire.key)), 0)
  kept = min(last.toward(:keepable_by(wire.key)), room)
  kept_commission(earlier, wire) + min(kept, last.toward(:commission_to(wire.key)))
}

// Says that the entries have these loans' keepable fees in the order listed, so that the two ways
// of working it out agree. That's said of every wire, since a lender's credits are part of its wire
// and aren't known until all of the fees are listed.
pub spec fn keeps_in_order(entries: [Entry], loans: [Loan], seller: Str) -> Bool {
  every wire: Wire {
    kept_commission(entries, wire) == dues.kept_commission(loans, seller, wire)
  }
}

// Later entries are kept back from what the earlier ones leave of a wire.
pub proof fn commissions_add(first: [Entry], second: [Entry]) {
  claim every wire: Wire {
    kept_commission(first + second, wire)
      == kept_commission(first, wire)
        + kept_commission(second, wire.less(tally(first, :keepable_by(wire.key))))
  }

  if second.size > 0 { commissions_add(first, second[..second.size - 1]) }
}
