// The seller's contribution toward the buyer's costs.
import ./charges { Charge }
import ./ledger { CostKind, Entry }
import ./money { Amount, Percent }

// What the contract offers. A percent or a scale is worked out on the price.
pub data Offer { amount: Charge, covers: List<CostKind>, cap: Cap? = none }

// A lender's limit, which is a percent of the price, or of the appraised value if that's lower.
pub data Cap { percent: Percent, appraised_value: Amount? = none }

// The seller keeps what's `unused`.
pub data Contribution {
  offered: Amount,
  cap: Amount?,
  allowed_costs: Amount,
  credited: Amount,
  unused: Amount,
}

pub spec fn Offer.is_within_cap(self, price: Amount, cents: Int) -> Bool {
  cap = @cap else return true
  cents * 100_000_000 <= min(price, cap.appraised_value else price).units * cap.percent.units
}

// Says that `cents` is the cap's percent of the price, or of a lower appraisal, rounded down.
spec fn Cap.comes_to(self, price: Amount, cents: Int) -> Bool {
  value = min(price.units, (@appraised_value else price).units)
  cents * 100_000_000 <= value * @percent.units < (cents + 1) * 100_000_000
}

// The one number that `comes_to` allows.
pub spec fn Cap.cents_on(self, price: Amount) -> Int {
  claim @comes_to(price, result)

  (min(price.units, (@appraised_value else price).units) * @percent.units).floor_div(100_000_000)
}

// The offer and the cap are the contract's, and the credit is the least of the three limits.
pub spec fn Contribution.follows(self, offer: Offer, price: Amount) -> Bool {
  is_cap_right = match (offer.cap, @cap) {
    (some(cap), some(amount)) => cap.comes_to(price, amount.units)
    (none, none) => true
    else => false
  }

  is_cap_right
    and @credited.units
      == min(min(@offered.units, @allowed_costs.units), (@cap else @offered).units)
    and @credited.units + @unused.units == @offered.units
}

// This rounds down, since a lender's limit can't be passed by even part of a cent.
pub fn Cap.on(self, price: Amount) -> Amount {
  claim result.units == @cents_on(price)

  value = min(price, @appraised_value else price)
  value.mul_div(@percent.units, money.Precise(100).units, :down) else never
}

pub fn Contribution.entry(self) -> Entry {
  Entry {
    section: :contribution,
    label: "Seller's contribution",
    amount: @credited,
    debit: :party(:seller),
    credit: :party(:buyer),
  }
}
