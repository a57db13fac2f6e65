// The credits and the seller's contribution take turns at what their limits leave.
import unicode
import ./closing { Sale }
import ./contribution { Contribution, Offer }
import ./coverage { Coverage }
import ./credits { Credit, Giver, Grant, Limit }
import ./ledger { Entry }
import ./money { Amount, TooLarge }

// Each round has the credits of one sort of giver, in the order listed.
type Round = lenders | seller | agents

table round_of(giver: Giver) -> Round {
  :lender(_) => :lenders
  :seller    => :seller
  :agent(_)  => :agents
}

// What's left of each limit.
type Room { costs: Coverage, cap: Amount?, commissions: Map<Text, Amount> }

// `entries` has to have all of the sale's loans and costs.
pub fn take_all(sale: Sale, entries: [Entry]) -> (Contribution?, List<Grant>) fails TooLarge {
  ledger.check_size(entries)
  var grants = offers(sale, ledger.loans_by_lender(entries))
  cap = sale.seller_contribution?.cap.map(cap => cap.on(sale.price))
  var room = Room {
    costs: Coverage.new(entries),
    cap,
    commissions: ledger.commissions_by_payee(entries),
  }

  room.take_round(:lenders, sale.credits, edit grants)
  var limited: Contribution? = none
  if sale.seller_contribution is some(offer) { limited = room.contribute(offer, sale.price) }
  room.take_round(:seller, sale.credits, edit grants)
  room.take_round(:agents, sale.credits, edit grants)
  (limited, grants)
}

// Each credit has nothing until its turn.
fn offers(sale: Sale, loans: Map<Text, Amount>) -> List<Grant> fails TooLarge {
  var grants = List<Grant>()
  for credit in sale.credits {
    basis = if credit.from is :lender(name) {
      loans.get(unicode.name_key(name)) else 0
    } else {
      sale.price
    }

    offered = credit.amount.on(basis)
    grants.push(Grant {
      label: credit.label,
      from: credit.from,
      offered,
      credited: 0,
      unused: offered,
      limited_by: none,
    })
  }

  grants
}

fn Room.take_round(edit self, round: Round, listed: [Credit], edit grants: List<Grant>) {
  for at, credit in listed {
    if round_of(credit.from) == round { grants[at] = @grant(credit, grants[at].offered) }
  }
}

fn Room.grant(edit self, credit: Credit, offered: Amount) -> Grant {
  costs = @costs.room_for(credit.covers)
  cap: Amount? = if credit.from is :lender(_) { none } else { @cap }
  commission: Amount? = if credit.from is :agent(name) {
    @commissions.get(unicode.name_key(name)) else 0
  } else {
    none
  }

  credited = min(min(offered, costs), min(cap else offered, commission else offered))
  limited_by: Limit? = if credited == offered {
    none
  } else if credited == costs {
    :costs
  } else if credited == cap {
    :cap
  } else {
    :commission
  }

  @costs.cover(credit.covers, credited)
  if cap is some(left) { @cap = left - credited }
  if credit.from is :agent(name) and commission is some(left) {
    @commissions[unicode.name_key(name)] = left - credited
  }

  Grant {
    label: credit.label,
    from: credit.from,
    offered,
    credited,
    unused: offered - credited,
    limited_by,
  }
}

// The contribution is the first to count toward the cap, so it has all of it.
fn Room.contribute(edit self, offer: Offer, price: Amount) -> Contribution fails TooLarge {
  limited = offer.limit(price, @costs.room_for(offer.covers))
  @costs.cover(offer.covers, limited.credited)
  if @cap is some(left) { @cap = left - limited.credited }
  limited
}
