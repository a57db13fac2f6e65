// A party's statement, which is read from the ledger's entries.
import ./ledger { Entry, Party, Section }
import ./money { Amount }
import ./names { Name }

// One of `debit` and `credit` is zero.
pub data Line { section: Section, label: Text, debit: Amount, credit: Amount }

// What a party brings to the closing or leaves with. At least one of the two is zero.
pub data Statement {
  name: Name,
  lines: List<Line>,
  debits: Amount,
  credits: Amount,
  brings: Amount,
  receives: Amount,
}

pub spec fn Statement.adds_up(self) -> Bool {
  @debits.units == @lines.sum(line => line.debit.units)
    and @credits.units == @lines.sum(line => line.credit.units)
    and @debits.units + @receives.units == @credits.units + @brings.units
    and (@brings == 0 or @receives == 0)
}

pub spec fn Statement.owed(self) -> Int { @brings.units - @receives.units }

pub spec fn Statement.owed_for(self, section: Section) -> Int {
  @lines.sum(line => if line.section == section { line.debit.units - line.credit.units } else { 0 })
}

pub spec fn Statement.debits_for(self, section: Section) -> Int {
  @lines.sum(line => if line.section == section { line.debit.units } else { 0 })
}

pub spec fn Statement.credits_for(self, section: Section) -> Int {
  @lines.sum(line => if line.section == section { line.credit.units } else { 0 })
}

// The statement has this party's entries, each in its own section.
pub spec fn Statement.shows(self, entries: [Entry], party: Party) -> Bool {
  @owed() == ledger.owed(entries, party)
    and (every section: Section {
      @owed_for(section) == ledger.owed_for(entries, party, section)
    })
    and (every section: Section {
      @debits_for(section) == ledger.tally(entries, :debits(party, section))
    })
    and (every section: Section {
      @credits_for(section) == ledger.tally(entries, :credits(party, section))
    })
}

pub fn of(entries: [Entry], party: Party, name: Name) -> Statement {
  proved require ledger.tally(entries, :everything) <= Int.max_value()
  claim never panics
  claim result.name == name and result.adds_up() and result.shows(entries, party)

  var lines = List<Line>(), debits: Amount = 0, credits: Amount = 0
  for at, entry in entries {
    invariant max(debits.units, credits.units) <= ledger.tally(entries[..at], :everything)

    line = line_for(entry, party)
    debits += line.debit
    credits += line.credit
    if line.debit > 0 or line.credit > 0 { lines.push(line) }
  }

  brings = max(debits - credits, 0)
  receives = max(credits - debits, 0)
  Statement { name, lines, debits, credits, brings, receives }
}

fn line_for(entry: Entry, party: Party) -> Line {
  is_debited = entry.debit == :party(party)
  is_credited = entry.credit == :party(party)
  Line {
    section: entry.section,
    label: entry.label,
    debit: if is_debited and not is_credited { entry.amount } else { 0 },
    credit: if is_credited and not is_debited { entry.amount } else { 0 },
  }
}
