// Double-entry bookkeeping for a closing. Each item of a sale is an entry that debits one account
// and credits another. Both statements and the list of payees are read from the same entries.
import unicode
import ./money { Amount, TooLarge, cents_at }
import ./names
import ./payments
import ./statements

// Callers of the library may import these from here too.
pub type Name = names.Name
pub type Line = statements.Line
pub type Statement = statements.Statement
pub type Payment = payments.Payment

pub type Party = buyer | seller

pub type Account =
  | party(Party)
  // One who is debited sends money to the closing, and one who is credited is paid.
  | outsider(Name)
  | agent(Name)  // An agent's commission, which is debited for a credit that they give.

pub type Section =
  | price
  | deposit
  | loan
  | payoff
  | proration
  | cost(CostKind)
  | contribution
  | credit

pub type CostKind = loan | title | recording | transfer_tax | prepaid | commission | other

// An entry that debits and credits the same party is in neither column of their statement.
pub data Entry {
  section: Section,
  label: Text,
  amount: Amount,
  debit: Account,
  credit: Account,
  is_keepable: Bool = false,  // Its payee is a lender, who may keep it back from what it sends.
}
  where credit is not :agent(_)
    and (debit is not :agent(_) or credit is :party(_))
    and (not is_keepable or debit is :party(_))

// The cents that an entry adds to what this party owes, which are negative for a credit.
pub spec fn Entry.cost_to(self, party: Party) -> Int {
  (if @debit == :party(party) { @amount.units } else { 0 })
    - (if @credit == :party(party) { @amount.units } else { 0 })
}

pub spec fn owed(entries: [Entry], party: Party) -> Int {
  entries.sum(entry => entry.cost_to(party))
}

pub spec fn owed_for(entries: [Entry], party: Party, section: Section) -> Int {
  entries.sum(entry => if entry.section == section { entry.cost_to(party) } else { 0 })
}

// One of the sums that can be read from the books. A claim about every Total covers them all.
pub spec type Total =
  | debits(Party, Section)  // A column of one section of a party's statement.
  | credits(Party, Section)
  | part_of(Party, CostKind)      // A party's agreed part of one kind of cost, whoever paid it.
  | paid_before(Party, CostKind)  // What a party paid for one kind before the closing.
  // Each of these has the key of an outsider's name.
  | paid_to(Text)                 // All that they're owed, before anything is kept back or given.
  | sent_by(Text)                 // All that they owe, likewise.
  | lent_by(Text)
  | commission_to(Text)
  | keepable_by(Text)     // The fees that they may keep back as a lender.
  | given_by_agent(Text)  // Their credits as an agent.
  | everything

pub spec fn Entry.toward(self, sum: Total) -> Int {
  is_counted = match sum {
    :debits(party, section) => @debit == :party(party) and @credit != @debit and @section == section
    :credits(party, section) =>
      @credit == :party(party) and @debit != @credit and @section == section
    :part_of(party, kind) => @debit == :party(party) and @section == :cost(kind)
    :paid_before(party, kind) => @credit == :party(party) and @section == :cost(kind)
    :paid_to(key) => @credit is :outsider(name) and unicode.name_key(name) == key
    :sent_by(key) => @debit is :outsider(name) and unicode.name_key(name) == key
    :given_by_agent(key) => @debit is :agent(name) and unicode.name_key(name) == key
    :keepable_by(key) =>
      @is_keepable and @credit is :outsider(name) and unicode.name_key(name) == key
    :lent_by(key) =>
      @section is :loan and @debit is :outsider(name) and unicode.name_key(name) == key
    :commission_to(key) => @section is :cost(:commission)
      and @credit is :outsider(name)
      and unicode.name_key(name) == key
    :everything => true
  }

  if is_counted { @amount.units } else { 0 }
}

pub spec fn tally(entries: [Entry], sum: Total) -> Int { entries.sum(entry => entry.toward(sum)) }

// Every other total of the entries is a part of this one, so then none of them can overflow.
pub fn check_size(entries: [Entry]) fails TooLarge {
  claim fails == (tally(entries, :everything) > Int.max_value())

  _ = money.from_cents(entries.sum(entry => i128(entry.amount.units)))
}

// The dealings with an outsider that their credits depend on.
pub type Dealing = loans | commission

spec fn Dealing.total_for(self, key: Text) -> Total {
  match self {
    :loans => :lent_by(key)
    :commission => :commission_to(key)
  }
}

// Adds up each lender's loans or each agent's commission, by the keys of their names.
pub fn totals_by_name(entries: [Entry], dealing: Dealing) -> Map<Text, Amount> {
  proved require tally(entries, :everything) <= Int.max_value()
  claim never panics
  claim every key: Text {
    cents_at(result, key) == tally(entries, dealing.total_for(key))
  }

  var totals = Map<Text, Amount>()
  for at, entry in entries {
    invariant every key: Text {
      cents_at(totals, key) == tally(entries[..at], dealing.total_for(key))
    }

    name = entry.outsider_in(dealing) else continue
    if entry.amount == 0 { continue }
    proof running_totals_fit(entries, at)
    prove entry.toward(dealing.total_for(unicode.name_key(name))) == entry.amount.units
    totals.get_or_insert(unicode.name_key(name), 0) += entry.amount
  }

  totals
}

fn Entry.outsider_in(self, dealing: Dealing) -> read Name? {
  match dealing {
    :loans if @section is :loan and @debit is :outsider(lender) => lender
    :commission if @section is :cost(:commission) and @credit is :outsider(agent) => agent
    else => none
  }
}

// A running total stays within the whole of its kind, and so within what `check_size` allows.
pub proof fn running_totals_fit(entries: [Entry], at: Int) {
  require 0 <= at < entries.size
  claim every sum: Total {
    tally(entries[..at], sum) + entries[at].toward(sum)
      <= tally(entries, sum)
      <= tally(entries, :everything)
  }
}

pub proof fn tallies_add(first: [Entry], second: [Entry]) {
  claim every sum: Total {
    tally(first + second, sum) == tally(first, sum) + tally(second, sum)
  }
}

pub proof fn parts_are_owed_or_paid(entries: [Entry]) {
  claim every party: Party, kind: CostKind {
    owed_for(entries, party, :cost(kind)) + tally(entries, :paid_before(party, kind))
      == tally(entries, :part_of(party, kind))
  }
}
