// The seller's mortgages and liens, which are paid from the proceeds.
import time
import ./dues
import ./ledger { Entry, Total }
import ./money { Amount, Rate, TooLarge }
import ./names { Name }

pub data Payoff { payee: Name, balance: Amount, interest: Interest? = none }

// As on a payoff letter, the balance has interest up to and including `good_through`. Each later
// day adds `per_day`, until the money arrives `days_to_arrive` after the closing.
pub data Interest { good_through: time.Date, per_day: Rate, days_to_arrive: Size = 0 }

pub fn entries(payoffs: [Payoff], closing_date: time.Date) -> List<Entry> fails TooLarge {
  claim if fails {
    dues.of_payoffs(payoffs, closing_date, :everything) > Int.max_value()
  }

  claim if succeeds {
    every entry in result { entry.section == :payoff }
  }

  claim if succeeds {
    every total: Total {
      ledger.tally(result, total) == dues.of_payoffs(payoffs, closing_date, total)
    }
  }

  var listed = List<Entry>()
  for at, payoff in payoffs {
    invariant every total: Total {
      ledger.tally(listed, total) == dues.of_payoffs(payoffs[..at], closing_date, total)
    }

    listed.append(payoff.entries(closing_date))
  }

  listed
}

fn Payoff.entries(self, closing_date: time.Date) -> List<Entry> fails TooLarge {
  claim if fails {
    dues.of_payoff(self, closing_date, :everything) > Int.max_value()
  }

  claim if succeeds {
    every total: Total {
      ledger.tally(result, total) == dues.of_payoff(self, closing_date, total)
    }
  }

  // The seller pays at least the quoted balance, and the buyer pays none of it.
  claim if succeeds {
    ledger.owed(result, :seller) >= @balance.units and ledger.owed(result, :buyer) == 0
  }

  principal = @entry("Payoff to {@payee}", @balance)
  interest = @interest else return [principal]

  // A quote that's good past the day of payment is paid as it stands. The lender refunds the rest.
  days = max(time.days_between(interest.good_through, closing_date) + interest.days_to_arrive, 0)
  cents = money.rounded(i128(interest.per_day.units) * days, money.rate_units_per_cent)
  amount = money.from_cents(cents)
  [principal, @entry("Interest to {@payee}, {days.with_noun("day", "days")}", amount)]
}

fn Payoff.entry(self, label: Str, amount: Amount) -> Entry {
  Entry { section: :payoff, label, amount, debit: :party(:seller), credit: :outsider(@payee) }
}
