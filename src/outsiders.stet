// What each outsider sends to the closing, and what each is paid.
//
// That's their own entries, with two exceptions. A lender keeps its keepable fees back from its
// receipt, and so isn't paid them. An agent's credits come out of the commission that they're paid,
// and if they kept the rest of it back, they send the difference.
import unicode
import ./ledger { Entry, tally }
import ./money { Amount, cents_at }
import ./payments { Payments }
import ./wires { Wire, kept_commission }

pub data Outsiders {
  receipts: Payments,
  payees: Payments,
  // For each agent who gives a credit, how much of their payment is commission.
  commissions: Map<Text, Amount>,
}

pub fn of(entries: [Entry]) -> Outsiders {
  proved require tally(entries, :everything) <= Int.max_value()
  claim never panics
  claim result.surplus() == sent_in_all(entries) - paid_in_all(entries) + given_in_all(entries)
  claim every key: Text {
    result.receipts.cents_for(key) == tally(entries, :sent_by(key)) - kept_back(entries, key)
      and result.payees.cents_for(key) == payable(entries, key) - kept_back(entries, key)
  }

  // No entry is in both of these, so a receipt still fits once an agent's credits are added to it.
  prove every key: Text {
    tally(entries, :sent_by(key)) + tally(entries, :given_by_agent(key))
      <= tally(entries, :everything)
  }

  var outsiders = pay(entries, receipts_in_full(entries))
  outsiders.take_agents_credits(entries)
  outsiders
}

fn receipts_in_full(entries: [Entry]) -> Payments {
  proved require tally(entries, :everything) <= Int.max_value()
  claim never panics
  claim result.total() == sent_in_all(entries)
  claim every key: Text { result.cents_for(key) == tally(entries, :sent_by(key)) }

  var receipts = Payments.new()
  for at, entry in entries {
    invariant receipts.total() == sent_in_all(entries[..at])
    invariant every key: Text {
      receipts.cents_for(key) == tally(entries[..at], :sent_by(key))
    }

    :outsider(name) = entry.debit else continue
    proof ledger.running_totals_fit(entries, at)
    receipts.add(unicode.name_key(name), name, entry.amount, entry.label)
  }

  receipts
}

// Pays each outsider what they're owed, in order, apart from what they keep back from `in_full`.
fn pay(entries: [Entry], take in_full: Payments) -> Outsiders {
  proved require tally(entries, :everything) <= Int.max_value()
  claim never panics
  claim result.surplus() == (old in_full).total() - paid_in_all(entries)
  claim every key: Text {
    result.has_paid(entries, Wire { key, cents: (old in_full).cents_for(key) })
  }

  claim every key: Text {
    result.commissions.has(key) or tally(entries, :given_by_agent(key)) == 0
  }

  var outsiders = Outsiders {
    receipts: in_full,
    payees: Payments.new(),
    commissions: agents_who_give(entries),
  }

  for at, entry in entries {
    invariant outsiders.surplus() == (old in_full).total() - paid_in_all(entries[..at])
    invariant every key: Text {
      outsiders.has_paid(entries[..at], Wire { key, cents: (old in_full).cents_for(key) })
    }

    :outsider(name) = entry.credit else continue
    if entry.amount == 0 { continue }
    key = unicode.name_key(name)
    proof ledger.running_totals_fit(entries, at)
    var paid = entry.amount
    if entry.is_keepable {
      paid -= outsiders.receipts.deduct(key, entry.amount, entry.label)
    }

    outsiders.payees.add(key, name, paid, entry.label)
    if entry.section is :cost(:commission)
        and edit outsiders.commissions.get(key) is some(commission) {
      commission += paid
    }
  }

  outsiders
}

// Lists the agents whose commission has to be followed, with none paid to them yet.
fn agents_who_give(entries: [Entry]) -> Map<Text, Amount> {
  claim never panics
  claim every key: Text { cents_at(result, key) == 0 }
  claim every key: Text { result.has(key) or tally(entries, :given_by_agent(key)) == 0 }

  var agents = Map<Text, Amount>()
  for entry in entries {
    if entry.debit is :agent(name) and entry.amount > 0 { agents[unicode.name_key(name)] = 0 }
  }

  agents
}

// Only an agent's commission is drawn on, so a payoff in the same payment is never sent short.
fn Outsiders.take_agents_credits(edit self, entries: [Entry]) {
  proved require every key: Text {
    cents_at(@commissions, key) <= @payees.cents_for(key)
      and @receipts.cents_for(key) + tally(entries, :given_by_agent(key)) <= Int.max_value()
  }

  claim never panics
  claim @surplus() == (old self).surplus() + given_in_all(entries)
  claim every key: Text {
    @has_taken(old self, key, tally(entries, :given_by_agent(key)))
  }

  for at, entry in entries {
    invariant @surplus() == (old self).surplus() + given_in_all(entries[..at])
    invariant every key: Text {
      @has_taken(old self, key, tally(entries[..at], :given_by_agent(key)))
    }

    :agent(name) = entry.debit else continue
    if entry.amount == 0 { continue }
    key = unicode.name_key(name)
    proof ledger.running_totals_fit(entries, at)
    edit commission = @commissions.get_or_insert(key, 0)
    deducted = @payees.deduct(key, min(entry.amount, commission), entry.label)
    commission -= deducted
    @receipts.add(key, name, entry.amount - deducted, entry.label)
  }
}

// All that's owed to the outsider whose name has this key, less their credits as an agent.
pub spec fn payable(entries: [Entry], key: Text) -> Int {
  tally(entries, :paid_to(key)) - tally(entries, :given_by_agent(key))
}

// A lender would keep back its keepable fees, as far as its receipt goes. Its credits as an agent
// come off that once the commission that it would be paid has run out.
pub spec fn kept_back(entries: [Entry], key: Text) -> Int {
  sent = tally(entries, :sent_by(key))
  paid = tally(entries, :commission_to(key)) - kept_commission(entries, Wire { key, cents: sent })
  min(tally(entries, :keepable_by(key)), sent) - max(tally(entries, :given_by_agent(key)) - paid, 0)
}

// How much more the outsiders send than they're paid.
pub spec fn Outsiders.surplus(self) -> Int { @receipts.total() - @payees.total() }

// Says that the wire's sender has been paid these entries, apart from what it has kept back.
spec fn Outsiders.has_paid(self, entries: [Entry], wire: Wire) -> Bool {
  kept = min(tally(entries, :keepable_by(wire.key)), wire.cents)
  commission = cents_at(@commissions, wire.key)
  @receipts.cents_for(wire.key) == wire.cents - kept
    and @payees.cents_for(wire.key) == tally(entries, :paid_to(wire.key)) - kept
    and commission <= @payees.cents_for(wire.key)
    and (not @commissions.has(wire.key)
      or commission == tally(entries, :commission_to(wire.key)) - kept_commission(entries, wire))
}

// Says that this much has been taken from an agent since `before`, out of their commission first.
spec fn Outsiders.has_taken(self, before: Outsiders, key: Text, cents: Int) -> Bool {
  deducted = min(cents, cents_at(before.commissions, key))
  cents_at(@commissions, key) == cents_at(before.commissions, key) - deducted
    and @payees.cents_for(key) == before.payees.cents_for(key) - deducted
    and @receipts.cents_for(key) == before.receipts.cents_for(key) + cents - deducted
}

spec fn sent_in_all(entries: [Entry]) -> Int {
  entries.sum(entry => if entry.debit is :outsider(_) { entry.amount.units } else { 0 })
}

spec fn paid_in_all(entries: [Entry]) -> Int {
  entries.sum(entry => if entry.credit is :outsider(_) { entry.amount.units } else { 0 })
}

spec fn given_in_all(entries: [Entry]) -> Int {
  entries.sum(entry => if entry.debit is :agent(_) { entry.amount.units } else { 0 })
}

// What the outsiders leave over is what the parties are owed.
pub proof fn debits_equal_credits(entries: [Entry]) {
  claim ledger.owed(entries, :buyer) + ledger.owed(entries, :seller) + sent_in_all(entries)
    == paid_in_all(entries) - given_in_all(entries)
}
