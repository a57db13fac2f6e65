// Bills that cover a run of days, such as property tax, and how the parties share them.
import time
import ./closing { Sale }
import ./days { DayCount, Handover, Period }
import ./dues
import ./ledger { Entry, Party }
import ./money { Amount }
import ./names { Name }

// A bill with no `day_count` goes by the sale's.
pub data Bill {
  label: Name,
  amount: Amount,
  period: Period,
  paid_by: BillPayer,
  day_count: DayCount? = none,
}

pub type BillPayer =
  | buyer             // The buyer has paid the whole bill, or will when it falls due.
  | seller            // The seller has, or will.
  | closing_to(Name)  // It's paid to this payee out of the closing.

// `days` is what the day-count method makes of `period`.
pub data Share { period: Period?, days: Int, amount: Amount }

pub data Proration {
  label: Name,
  amount: Amount,
  paid_by: BillPayer?,  // It's only none if it was read from JSON that an older version printed.
  day_count: DayCount,
  seller: Share,
  buyer: Share,
}

// Returns each bill's proration, and the entries that charge the parties for their shares.
pub fn prorate_all(sale: Sale) -> (List<Proration>, List<Entry>) {
  claim are_prorated(sale, result.0)
  claim ledger.owed(result.1, :buyer) + paid_directly(sale.bills, :buyer)
    == shares(result.0, :buyer)
  claim ledger.owed(result.1, :seller) + paid_directly(sale.bills, :seller)
    == shares(result.0, :seller)
  claim are_entries_of(result.1, sale.bills)

  handover = Handover { date: sale.closing_date, day_owner: sale.closing_day_owner }
  var prorations = List<Proration>(), entries = List<Entry>()
  for at, bill in sale.bills {
    invariant are_entries_of(entries, sale.bills[..at])

    proration = bill.prorate(handover, sale.day_count)
    added = bill.entries(proration)
    proof ledger.tallies_add(entries, added)
    entries.append(added)
    prove every key: Text {
      dues.bills_to(sale.bills[..at + 1], key)
        == dues.bills_to(sale.bills[..at], key) + dues.bill_to(bill, key)
    }

    prorations.push(proration)
  }

  (prorations, entries)
}

// There's one proration for each of the sale's bills, in order.
pub spec fn are_prorated(sale: Sale, prorations: [Proration]) -> Bool {
  handover = Handover { date: sale.closing_date, day_owner: sale.closing_day_owner }
  prorations.size == sale.bills.size and every i, bill in sale.bills {
    prorations[i].label == bill.label
      and prorations[i].amount == bill.amount
      and prorations[i].paid_by == bill.paid_by
      and prorations[i].divides(bill, handover)
      and prorations[i].is_in_proportion(bill, sale.day_count)
  }
}

// Says that the entries stay in their own section, and involve no outsider but these bills' payees.
pub spec fn are_entries_of(entries: [Entry], bills: [Bill]) -> Bool {
  (every entry in entries { entry.section == :proration })
    and ledger.tally(entries, :everything) <= dues.billed(bills)
    and every key: Text {
      ledger.tally(entries, :paid_to(key)) == dues.bills_to(bills, key)
        and ledger.tally(entries, :sent_by(key)) == 0
        and ledger.tally(entries, :given_by_agent(key)) == 0
        and ledger.tally(entries, :keepable_by(key)) == 0
    }
}

pub spec fn paid_directly(bills: [Bill], party: Party) -> Int {
  bills.sum(bill => bill.paid_directly_by(party))
}

pub spec fn shares(prorations: [Proration], party: Party) -> Int {
  prorations.sum(each => if party is :buyer {
    each.buyer.amount.units
  } else {
    each.seller.amount.units
  })
}

spec fn Proration.divides(self, bill: Bill, handover: Handover) -> Bool {
  // Each of the bill's days is in the share of the party who owns the house that day, and only
  // there.
  (every day: time.Date {
    days.has_day(@seller.period, day)
        == (days.has_day(bill.period, day) and handover.owner_on(day) == :seller)
      and days.has_day(@buyer.period, day)
        == (days.has_day(bill.period, day) and handover.owner_on(day) == :buyer)
  })
    and @seller.amount.units + @buyer.amount.units == bill.amount.units
    and (@seller.period is not none or @seller.amount == 0)
    and (@buyer.period is not none or @buyer.amount == 0)
}

// The days are counted by the bill's method, or else the sale's, and the seller's share is in
// proportion to their count, to the nearest cent.
spec fn Proration.is_in_proportion(self, bill: Bill, usual_count: DayCount) -> Bool {
  @day_count == (bill.day_count else usual_count)
    and @seller.is_counted_by(@day_count)
    and @buyer.is_counted_by(@day_count)
    and @seller.days + @buyer.days == @day_count.count(bill.period)
    and (@seller.period is none
      or @buyer.period is none
      or money.is_rounded(
        @seller.amount.units,
        bill.amount.units * @seller.days,
        @seller.days + @buyer.days,
      ))
}

spec fn Share.is_counted_by(self, method: DayCount) -> Bool {
  @days == if @period is some(period) { method.count(period) } else { 0 }
}

fn Bill.prorate(self, handover: Handover, usual_count: DayCount) -> Proration {
  claim result.label == @label and result.amount == @amount and result.paid_by == @paid_by
  claim result.divides(self, handover) and result.is_in_proportion(self, usual_count)
  claim never panics

  day_count = @day_count else usual_count
  (sellers_period, buyers_period) = handover.split(@period)
  sellers_days = sellers_period.map(period => day_count.count(period)) else 0
  buyers_days = buyers_period.map(period => day_count.count(period)) else 0
  if (sellers_period, buyers_period) is (some(before), some(after)) {
    proof days.counts_add_up(day_count, before, after)
  }

  // A bill for one day that the method doesn't count still has an owner.
  sellers_amount: Amount = if sellers_period is none {
    0
  } else if buyers_period is none {
    @amount
  } else {
    money.share(@amount, sellers_days, sellers_days + buyers_days)
  }

  Proration {
    label: @label,
    amount: @amount,
    paid_by: @paid_by,
    day_count,
    seller: Share { period: sellers_period, days: sellers_days, amount: sellers_amount },
    buyer: Share { period: buyers_period, days: buyers_days, amount: @amount - sellers_amount },
  }
}

// The cents of this bill that a party pays outside the closing.
spec fn Bill.paid_directly_by(self, party: Party) -> Int {
  if @paid_by is :buyer and party is :buyer or @paid_by is :seller and party is :seller {
    @amount.units
  } else {
    0
  }
}

fn Bill.entries(self, proration: Proration) -> List<Entry> {
  require proration.seller.amount == @amount - proration.buyer.amount

  // Counting what they pay outside the closing, each party ends up paying for just their own days.
  claim ledger.owed(result, :seller) + @paid_directly_by(:seller) == proration.seller.amount.units
  claim ledger.owed(result, :buyer) + @paid_directly_by(:buyer) == proration.buyer.amount.units
  claim every entry in result { entry.section == :proration }
  claim ledger.tally(result, :everything) <= @amount.units

  // A bill that the closing pays goes whole to its payee, and no other bill involves an outsider.
  claim every key: Text {
    ledger.tally(result, :paid_to(key)) == dues.bill_to(self, key)
      and ledger.tally(result, :sent_by(key)) == 0
      and ledger.tally(result, :given_by_agent(key)) == 0
      and ledger.tally(result, :keepable_by(key)) == 0
  }

  match @paid_by {
    :buyer => [proration.charge(:seller, :party(:buyer))]
    :seller => [proration.charge(:buyer, :party(:seller))]
    :closing_to(payee) => [
      proration.charge(:seller, :outsider(payee)),
      proration.charge(:buyer, :outsider(payee)),
    ]
  }
}

// Charges a party for their days.
fn Proration.charge(self, party: Party, credit: ledger.Account) -> Entry {
  share = if party is :seller { @seller } else { @buyer }
  label = if share.period is some(period) {
    "{@label}, {period.first} to {period.last}"
  } else {
    @label
  }

  Entry { section: :proration, label, amount: share.amount, debit: :party(party), credit }
}
