// Double-entry bookkeeping for a closing. Each item of a sale is an entry that debits one account
// and credits another. Both statements and the list of payees are read from the same entries.
import unicode
import ./money { Amount, TooLarge, Usd }
import ./names { if_named }
import ./statements

// Callers of the library may import these from here too.
pub type Name = names.Name
pub type Line = statements.Line
pub type Statement = statements.Statement

pub type Party = buyer | seller

pub type Account =
  | party(Party)
  // One who is debited sends money to the closing, and one who is credited is paid.
  | outsider(Name)
  | agent(Name)  // An agent's commission, which is debited for a credit that they give.

pub type Section =
  | price
  | deposit
  | loan
  | payoff
  | proration
  | cost(CostKind)
  | contribution
  | credit

pub type CostKind = loan | title | recording | transfer_tax | prepaid | commission | other

// An entry that debits and credits the same party is in neither column of their statement.
pub data Entry {
  section: Section,
  label: Text,
  amount: Amount,
  debit: Account,
  credit: Account,
  is_keepable: Bool = false,  // Its payee is a lender, who may keep it back from what it sends.
}
  where credit is not :agent(_)
    and (debit is not :agent(_) or credit is :party(_))
    and (not is_keepable or debit is :party(_))

// One check or wire, with the labels of the items that it pays for.
pub data Payment { name: Name, amount: Amount, purposes: List<Text> }

pub data Books {
  buyer: Statement,
  seller: Statement,
  receipts: List<Payment>,
  payees: List<Payment>,
}

pub spec fn total(payments: [Payment]) -> Int { payments.sum(payment => payment.amount.units) }

pub spec fn total_named(payments: [Payment], key: Str) -> Int {
  payments.sum(payment => if_named(payment.name, key, payment.amount.units))
}

// The cents that an entry adds to what this party owes, which are negative for a credit.
pub spec fn Entry.cost_to(self, party: Party) -> Int {
  (if @debit == :party(party) { @amount.units } else { 0 })
    - (if @credit == :party(party) { @amount.units } else { 0 })
}

pub spec fn owed(entries: [Entry], party: Party) -> Int {
  entries.sum(entry => entry.cost_to(party))
}

pub spec fn owed_for(entries: [Entry], party: Party, section: Section) -> Int {
  entries.sum(entry => if entry.section == section { entry.cost_to(party) } else { 0 })
}

// One of the sums that can be read from the books. A claim about every Total covers them all.
pub spec type Total =
  | debits(Party, Section)  // A column of one section of a party's statement.
  | credits(Party, Section)
  | part_of(Party, CostKind)      // A party's agreed part of one kind of cost, whoever paid it.
  | paid_before(Party, CostKind)  // What a party paid for one kind before the closing.
  // Each of these has the key of an outsider's name.
  | paid_to(Text)                 // All that they're owed, before anything is kept back or given.
  | sent_by(Text)                 // All that they owe, likewise.
  | lent_by(Text)
  | commission_to(Text)
  | keepable_by(Text)     // The fees that they may keep back as a lender.
  | given_by_agent(Text)  // Their credits as an agent.
  | everything

pub spec fn Entry.toward(self, sum: Total) -> Int {
  is_counted = match sum {
    :debits(party, section) => @debit == :party(party) and @credit != @debit and @section == section
    :credits(party, section) =>
      @credit == :party(party) and @debit != @credit and @section == section
    :part_of(party, kind) => @debit == :party(party) and @section == :cost(kind)
    :paid_before(party, kind) => @credit == :party(party) and @section == :cost(kind)
    :paid_to(key) => @credit is :outsider(name) and unicode.name_key(name) == key
    :sent_by(key) => @debit is :outsider(name) and unicode.name_key(name) == key
    :given_by_agent(key) => @debit is :agent(name) and unicode.name_key(name) == key
    :keepable_by(key) =>
      @is_keepable and @credit is :outsider(name) and unicode.name_key(name) == key
    :lent_by(key) =>
      @section is :loan and @debit is :outsider(name) and unicode.name_key(name) == key
    :commission_to(key) => @section is :cost(:commission)
      and @credit is :outsider(name)
      and unicode.name_key(name) == key
    :everything => true
  }

  if is_counted { @amount.units } else { 0 }
}

pub spec fn tally(entries: [Entry], sum: Total) -> Int { entries.sum(entry => entry.toward(sum)) }

pub spec fn payable(entries: [Entry], key: Text) -> Int {
  tally(entries, :paid_to(key)) - tally(entries, :given_by_agent(key))
}

// A lender would keep back its keepable fees, as far as its receipt goes. Its credits as an agent
// come off that once the commission that it would be paid has run out.
pub spec fn kept_back(entries: [Entry], key: Text) -> Int {
  sent = tally(entries, :sent_by(key))
  paid = tally(entries, :commission_to(key)) - kept_commission(entries, Wire { key, cents: sent })
  min(tally(entries, :keepable_by(key)), sent) - max(tally(entries, :given_by_agent(key)) - paid, 0)
}

// What the name with this key would send, and so can keep its fees back from.
pub spec data Wire { key: Text, cents: Int }

pub spec fn Wire.less(self, cents: Int) -> Wire { Wire { key: @key, cents: @cents - cents } }

// The commission that would be kept back from a wire, which takes its sender's entries in order.
pub spec fn kept_commission(entries: [Entry], wire: Wire) -> Int {
  commission_within(entries, :keepable_by(wire.key), wire)
}

// The sender's commission among the first cents toward a sum, up to the wire's amount.
pub spec fn commission_within(entries: [Entry], sum: Total, wire: Wire) -> Int {
  claim 0 <= result <= min(tally(entries, sum), max(wire.cents, 0))
  claim result <= tally(entries, :commission_to(wire.key))

  last = entries.last() else return 0
  earlier = entries[..entries.size - 1]
  within = min(last.toward(sum), max(wire.cents - tally(earlier, sum), 0))
  commission_within(earlier, sum, wire) + min(within, last.toward(:commission_to(wire.key)))
}

// No agent gives more than their commission.
pub spec fn agents_can_give(entries: [Entry]) -> Bool {
  every key: Text {
    tally(entries, :given_by_agent(key)) <= tally(entries, :commission_to(key))
  }
}

pub fn balance(entries: [Entry], buyer_name: Name, seller_name: Name) -> Books fails TooLarge {
  proved require agents_can_give(entries)
  claim fails == (tally(entries, :everything) > Int.max_value())

  // The money that comes in equals the money that goes out.
  claim if succeeds { total(result.receipts) == total(result.payees) }

  claim if succeeds {
    result.buyer.name == buyer_name and result.seller.name == seller_name
  }

  // Each party's cash settles their own entries, and is what their statement adds up to.
  claim if succeeds {
    result.buyer.adds_up()
      and result.buyer.shows(entries, :buyer)
      and result.seller.adds_up()
      and result.seller.shows(entries, :seller)
  }

  // A payee gets the entries in their name less what they give or keep back, or is a party who is
  // owed that cash.
  claim if succeeds {
    every payee in result.payees {
      payee.amount.units
          == payable(entries, unicode.name_key(payee.name))
            - kept_back(entries, unicode.name_key(payee.name))
        or payee.name == buyer_name and payee.amount == result.buyer.receives
        or payee.name == seller_name and payee.amount == result.seller.receives
    }
  }

  // Nobody is left out or listed twice, among the payees or among those who send money.
  claim if succeeds {
    every key: Text {
      total_named(result.payees, key)
        == payable(entries, key)
          - kept_back(entries, key)
          + if_named(buyer_name, key, result.buyer.receives.units)
          + if_named(seller_name, key, result.seller.receives.units)
    }
  }

  claim if succeeds {
    every key: Text {
      total_named(result.receipts, key)
        == tally(entries, :sent_by(key))
          - kept_back(entries, key)
          + if_named(buyer_name, key, result.buyer.brings.units)
          + if_named(seller_name, key, result.seller.brings.units)
    }
  }

  proof debits_equal_credits(entries)

  check_size(entries)
  buyer = statements.of(entries, :buyer, buyer_name)
  seller = statements.of(entries, :seller, seller_name)
  (sent, paid) = net_payments(entries)
  receipts = without_zeros(sent.values())
    + cash(buyer.name, buyer.brings, "Cash from buyer")
    + cash(seller.name, seller.brings, "Cash from seller")
  payees = without_zeros(paid.values())
    + cash(buyer.name, buyer.receives, "Cash to buyer")
    + cash(seller.name, seller.receives, "Cash to seller")
  Books { buyer, seller, receipts, payees }
}

// Every other total of the entries is a part of this one, so then none of them can overflow.
pub fn check_size(entries: [Entry]) fails TooLarge {
  claim fails == (tally(entries, :everything) > Int.max_value())

  _ = money.from_cents(entries.sum(entry => i128(entry.amount.units)))
}

// Its keys are from `unicode.name_key`.
pub fn loans_by_lender(entries: [Entry]) -> Map<Text, Amount> {
  proved require tally(entries, :everything) <= Int.max_value()
  claim never panics
  claim every key: Text {
    (result.get(key) else 0).units == tally(entries, :lent_by(key))
  }

  var by_name = Map<Text, Amount>()
  for at, entry in entries {
    invariant every key: Text {
      (by_name.get(key) else 0).units <= tally(entries[..at], :everything)
    }

    prove tally(entries[..at], :everything) + entry.amount.units <= tally(entries, :everything)
    if entry.section is :loan and entry.debit is :outsider(name) {
      by_name.get_or_insert(unicode.name_key(name), 0) += entry.amount
    }
  }

  by_name
}

// The commissions that the closing pays, before anything is withheld.
pub fn commissions_by_payee(entries: [Entry]) -> Map<Text, Amount> {
  proved require tally(entries, :everything) <= Int.max_value()
  claim never panics
  claim every key: Text {
    (result.get(key) else 0).units == tally(entries, :commission_to(key))
  }

  var by_name = Map<Text, Amount>()
  for at, entry in entries {
    invariant every key: Text {
      (by_name.get(key) else 0).units <= tally(entries[..at], :everything)
    }

    prove tally(entries[..at], :everything) + entry.amount.units <= tally(entries, :everything)
    if entry.section is :cost(:commission) and entry.credit is :outsider(name) {
      by_name.get_or_insert(unicode.name_key(name), 0) += entry.amount
    }
  }

  by_name
}

// Nets the entries that are paid to the outsider whose name has this key, and no others.
pub fn mark_keepable(entries: [Entry], key: Text) -> List<Entry> {
  proved require every entry in entries { entry.debit is :party(_) }
  claim every entry in result { entries.any(given => given.section == entry.section) }
  claim every sum: Total { tally(result, sum) == tally_once_marked(entries, key, sum) }
  claim every wire: Wire {
    if wire.key == key {
      kept_commission(result, wire) == commission_within(entries, :paid_to(key), wire)
    }
  }

  var marked = List<Entry>()
  for at, entry in entries {
    invariant every sum: Total {
      tally(marked, sum) == tally_once_marked(entries[..at], key, sum)
    }

    invariant every wire: Wire {
      if wire.key == key {
        kept_commission(marked, wire) == commission_within(entries[..at], :paid_to(key), wire)
      }
    }

    is_keepable = entry.credit is :outsider(name) and unicode.name_key(name) == key
    marked.push(Entry { ..entry, is_keepable })
  }

  marked
}

pub spec fn tally_once_marked(entries: [Entry], key: Text, sum: Total) -> Int {
  :keepable_by(asked) = sum else return tally(entries, sum)
  if asked == key { tally(entries, :paid_to(key)) } else { 0 }
}

type Side = debit | credit

fn Entry.account(self, side: Side) -> read Account {
  match side {
    :debit => @debit
    :credit => @credit
  }
}

spec fn Entry.outside(self, side: Side) -> Int {
  if @account(side) is :outsider(_) { @amount.units } else { 0 }
}

spec fn outside(entries: [Entry], side: Side) -> Int { entries.sum(entry => entry.outside(side)) }

spec fn given_by_agents(entries: [Entry]) -> Int {
  entries.sum(entry => if entry.debit is :agent(_) { entry.amount.units } else { 0 })
}

spec fn Entry.if_paid_to(self, key: Text, cents: Int) -> Int {
  if @credit is :outsider(name) { if_named(name, key, cents) } else { 0 }
}

spec fn cents_for(by_name: Map<Text, Payment>, key: Text) -> Int {
  (by_name.get(key)?.amount else 0).units
}

spec fn is_by_name(by_name: Map<Text, Payment>) -> Bool {
  every key, payment in by_name { key == unicode.name_key(payment.name) }
}

spec fn outsider_total(entries: [Entry], side: Side, key: Text) -> Int {
  tally(entries, if side is :debit { :sent_by(key) } else { :paid_to(key) })
}

pub proof fn tallies_add(first: [Entry], second: [Entry]) {
  claim every sum: Total {
    tally(first + second, sum) == tally(first, sum) + tally(second, sum)
  }
}

proof fn commissions_are_paid(entries: [Entry]) {
  claim every key: Text {
    tally(entries, :commission_to(key)) <= tally(entries, :paid_to(key))
  }
}

pub proof fn commissions_add(first: [Entry], second: [Entry]) {
  claim every sum: Total, wire: Wire {
    commission_within(first + second, sum, wire)
      == commission_within(first, sum, wire)
        + commission_within(second, sum, wire.less(tally(first, sum)))
  }

  if second.size > 0 { commissions_add(first, second[..second.size - 1]) }
}

pub proof fn parts_are_owed_or_paid(entries: [Entry]) {
  claim every party: Party, kind: CostKind {
    owed_for(entries, party, :cost(kind)) + tally(entries, :paid_before(party, kind))
      == tally(entries, :part_of(party, kind))
  }
}

proof fn debits_equal_credits(entries: [Entry]) {
  claim owed(entries, :buyer) + owed(entries, :seller) + outside(entries, :debit)
    == outside(entries, :credit) - given_by_agents(entries)
}

// Gathers one payment for each outsider on this side, under the first spelling of their name.
fn payments(entries: [Entry], side: Side) -> Map<Text, Payment> {
  proved require tally(entries, :everything) <= Int.max_value()
  claim never panics
  claim total(result.values()) == outside(entries, side)
  claim every key, payment in result { key == unicode.name_key(payment.name) }
  claim every key: Text {
    (result.get(key)?.amount else 0).units == outsider_total(entries, side, key)
  }

  claim every key: Text {
    total_named(result.values(), key) == outsider_total(entries, side, key)
  }

  var by_name = Map<Text, Payment>()
  for at, entry in entries {
    invariant total(by_name.values()) == outside(entries[..at], side)
    invariant every key, payment in by_name { key == unicode.name_key(payment.name) }
    invariant every key: Text {
      (by_name.get(key)?.amount else 0).units == outsider_total(entries[..at], side, key)
    }

    invariant every key: Text {
      total_named(by_name.values(), key) == outsider_total(entries[..at], side, key)
    }

    prove tally(entries[..at], :everything) + entry.amount.units <= tally(entries, :everything)
    :outsider(name) = entry.account(side) else continue
    if entry.amount == 0 { continue }
    edit payment =
      by_name.get_or_insert(unicode.name_key(name), Payment { name, amount: 0, purposes: [] })
    payment.amount += entry.amount
    payment.add_purpose(entry.label)
  }

  by_name
}

// Gathers one payment for each payee, less what's withheld from them.
fn payouts(entries: [Entry]) -> Map<Text, Payment> {
  proved require agents_can_give(entries), tally(entries, :everything) <= Int.max_value()
  claim never panics
  claim total(result.values()) == outside(entries, :credit) - given_by_agents(entries)
  claim every payment in result.values() {
    payment.amount.units == payable(entries, unicode.name_key(payment.name))
  }

  claim every key: Text { cents_for(result, key) == payable(entries, key) }

  claim every key: Text { total_named(result.values(), key) == payable(entries, key) }

  proof commissions_are_paid(entries)
  var by_name = payments(entries, :credit)
  for at, entry in entries {
    invariant total(by_name.values()) == outside(entries, :credit) - given_by_agents(entries[..at])
    invariant every key, payment in by_name { key == unicode.name_key(payment.name) }
    invariant every key: Text {
      (by_name.get(key)?.amount else 0).units
        == tally(entries, :paid_to(key)) - tally(entries[..at], :given_by_agent(key))
    }

    invariant every key: Text {
      total_named(by_name.values(), key)
        == tally(entries, :paid_to(key)) - tally(entries[..at], :given_by_agent(key))
    }

    :agent(name) = entry.debit else continue
    if entry.amount == 0 { continue }
    spec theirs = Total.given_by_agent(unicode.name_key(name))
    prove tally(entries[..at], theirs) + entry.amount.units <= tally(entries, theirs)
    prove payable(entries, unicode.name_key(name)) >= 0
    edit payment = by_name[unicode.name_key(name)]
    payment.amount -= entry.amount
    payment.add_purpose("Less {entry.label}")
  }

  by_name
}

// Gathers what each outsider sends and what each is paid, both less what they keep back.
fn net_payments(entries: [Entry]) -> (Map<Text, Payment>, Map<Text, Payment>) {
  proved require agents_can_give(entries), tally(entries, :everything) <= Int.max_value()
  claim never panics
  claim total(result.0.values()) - total(result.1.values())
    == outside(entries, :debit) - outside(entries, :credit) + given_by_agents(entries)
  claim every key: Text {
    total_named(result.0.values(), key) == tally(entries, :sent_by(key)) - kept_back(entries, key)
  }

  claim every key: Text {
    total_named(result.1.values(), key) == payable(entries, key) - kept_back(entries, key)
  }

  claim every payment in result.1.values() {
    payment.amount.units
      == payable(entries, unicode.name_key(payment.name))
        - kept_back(entries, unicode.name_key(payment.name))
  }

  var sent = payments(entries, :debit)
  if not entries.any(entry => entry.is_keepable) { return (sent, payouts(entries)) }
  prove every key: Text {
    tally(entries, :sent_by(key)) + tally(entries, :given_by_agent(key))
      <= tally(entries, :everything)
  }

  unkept = keep_fees_back(entries, edit sent)
  left = release_for_credits(unkept, edit sent)
  (sent, payouts(left))
}

// Takes the netted entries out of their payees' receipts, in order, for as long as those last.
// Returns what's left of each entry.
fn keep_fees_back(entries: [Entry], edit sent: Map<Text, Payment>) -> List<Entry> {
  proved require is_by_name(sent)
  claim never panics
  claim is_by_name(sent) and tally(result, :everything) <= tally(entries, :everything)
  claim total(sent.values()) - outside(result, :credit) + given_by_agents(result)
    == total((old sent).values()) - outside(entries, :credit) + given_by_agents(entries)
  claim every key: Text { is_kept_back(key, entries, old sent, result, sent) }

  var left = List<Entry>()
  for at, entry in entries {
    invariant is_by_name(sent) and tally(left, :everything) <= tally(entries[..at], :everything)
    invariant total(sent.values()) - outside(left, :credit) + given_by_agents(left)
      == total((old sent).values())
        - outside(entries[..at], :credit)
        + given_by_agents(entries[..at])
    invariant every key: Text { is_kept_back(key, entries[..at], old sent, left, sent) }

    kept = entry.keep_back(edit sent)
    left.push(Entry { ..entry, amount: entry.amount - kept })
  }

  left
}

spec fn is_kept_back(
  key: Text,
  entries: [Entry],
  in_full: Map<Text, Payment>,
  left: [Entry],
  sent: Map<Text, Payment>,
) -> Bool {
  room = cents_for(in_full, key)
  kept = min(tally(entries, :keepable_by(key)), room)
  cents_for(sent, key) == room - kept
    and total_named(sent.values(), key) == total_named(in_full.values(), key) - kept
    and tally(left, :paid_to(key)) == tally(entries, :paid_to(key)) - kept
    and tally(left, :given_by_agent(key)) == tally(entries, :given_by_agent(key))
    and tally(left, :commission_to(key))
      == tally(entries, :commission_to(key)) - kept_commission(entries, Wire { key, cents: room })
}

// Returns how much of the entry its payee keeps back, which is never more than they'd still send.
fn Entry.keep_back(self, edit sent: Map<Text, Payment>) -> Amount {
  proved require is_by_name(sent)
  claim never panics
  claim is_by_name(sent)
  claim result.units
    == if @is_keepable and @credit is :outsider(payee) {
      min(@amount.units, cents_for(old sent, unicode.name_key(payee)))
    } else {
      0
    }

  claim total(sent.values()) == total((old sent).values()) - result.units
  claim every key: Text {
    cents_for(sent, key) == cents_for(old sent, key) - @if_paid_to(key, result.units)
  }

  claim every key: Text {
    total_named(sent.values(), key)
      == total_named((old sent).values(), key) - @if_paid_to(key, result.units)
  }

  if not @is_keepable { return 0 }
  :outsider(name) = @credit else return 0
  edit receipt = sent.get(unicode.name_key(name)) else return 0
  kept = min(@amount, receipt.amount)
  receipt.amount -= kept
  if kept > 0 { receipt.add_purpose("Less {@label}") }
  kept
}

// Only a commission that's still to be paid can be withheld. The rest of an agent's credits comes
// out of the commission that they've kept back, so they send it. Returns what's left of each entry.
fn release_for_credits(entries: [Entry], edit sent: Map<Text, Payment>) -> List<Entry> {
  proved require is_by_name(sent), tally(entries, :everything) <= Int.max_value()
  proved require every key: Text {
    cents_for(sent, key) + tally(entries, :given_by_agent(key)) <= Int.max_value()
  }

  claim never panics
  claim tally(result, :everything) <= tally(entries, :everything)
  claim total(sent.values()) - outside(result, :credit) + given_by_agents(result)
    == total((old sent).values()) - outside(entries, :credit) + given_by_agents(entries)
  claim every key: Text {
    is_released(key, tally(entries, :commission_to(key)), entries, old sent, result, sent)
  }

  var commissions = commissions_by_payee(entries), left = List<Entry>()
  for at, entry in entries {
    invariant is_by_name(sent) and tally(left, :everything) <= tally(entries[..at], :everything)
    invariant total(sent.values()) - outside(left, :credit) + given_by_agents(left)
      == total((old sent).values())
        - outside(entries[..at], :credit)
        + given_by_agents(entries[..at])
    invariant every key: Text {
      (commissions.get(key) else 0).units
        == max(tally(entries, :commission_to(key)) - tally(entries[..at], :given_by_agent(key)), 0)
    }

    invariant every key: Text {
      is_released(key, tally(entries, :commission_to(key)), entries[..at], old sent, left, sent)
    }

    prove every key: Text {
      tally(entries[..at], :given_by_agent(key)) + entry.toward(:given_by_agent(key))
        <= tally(entries, :given_by_agent(key))
    }

    released = entry.release(edit commissions, edit sent)
    left.push(Entry { ..entry, amount: entry.amount - released })
  }

  left
}

spec fn is_released(
  key: Text,
  commission: Int,
  entries: [Entry],
  short: Map<Text, Payment>,
  left: [Entry],
  sent: Map<Text, Payment>,
) -> Bool {
  released = max(tally(entries, :given_by_agent(key)) - commission, 0)
  cents_for(sent, key) == cents_for(short, key) + released
    and total_named(sent.values(), key) == total_named(short.values(), key) + released
    and tally(left, :paid_to(key)) == tally(entries, :paid_to(key))
    and tally(left, :given_by_agent(key)) == tally(entries, :given_by_agent(key)) - released
    and tally(left, :commission_to(key)) == tally(entries, :commission_to(key))
}

// Returns how much of the entry is sent, for want of a commission to withhold it from.
fn Entry.release(
  self,
  edit commissions: Map<Text, Amount>,
  edit sent: Map<Text, Payment>,
) -> Amount {
  proved require is_by_name(sent)
  proved require every key: Text {
    cents_for(sent, key) + @toward(:given_by_agent(key)) <= Int.max_value()
  }

  claim never panics
  claim is_by_name(sent)
  claim result.units
    == if @debit is :agent(agent) {
      max(@amount.units - ((old commissions).get(unicode.name_key(agent)) else 0).units, 0)
    } else {
      0
    }

  claim total(sent.values()) == total((old sent).values()) + result.units
  claim every key: Text {
    (commissions.get(key) else 0).units
      == max(((old commissions).get(key) else 0).units - @toward(:given_by_agent(key)), 0)
  }

  claim every key: Text {
    cents_for(sent, key)
      == cents_for(old sent, key) + min(@toward(:given_by_agent(key)), result.units)
  }

  claim every key: Text {
    total_named(sent.values(), key)
      == total_named((old sent).values(), key) + min(@toward(:given_by_agent(key)), result.units)
  }

  :agent(name) = @debit else return 0
  key = unicode.name_key(name)
  commission = commissions.get(key) else 0
  commissions[key] = max(commission - @amount, 0)
  if @amount <= commission { return 0 }
  edit receipt = sent.get_or_insert(key, Payment { name, amount: 0, purposes: [] })
  receipt.amount += @amount - commission
  receipt.add_purpose(@label)
  @amount - commission
}

fn without_zeros(take listed: List<Payment>) -> List<Payment> {
  claim total(result) == total(old listed)
  claim every key: Text { total_named(result, key) == total_named(old listed, key) }
  claim every payment in result { (old listed).has(payment) }

  listed.retain(payment => payment.amount > 0)
  listed
}

// The two parts of a split fee are one purpose.
fn Payment.add_purpose(edit self, purpose: Str) {
  if @purposes.last() != purpose { @purposes.push(purpose) }
}

fn cash(name: Name, amount: Amount, purpose: Str) -> List<Payment> {
  if amount > 0 { [Payment { name, amount, purposes: [purpose] }] } else { [] }
}
