// The credits and the seller's contribution take turns at what their limits leave.
import unicode
import ./closing { Sale }
import ./contribution { Contribution, Offer }
import ./coverage { Coverage, Kinds, is_confined }
import ./credits { Giver, Grant, Limit }
import ./dues
import ./ledger { CostKind, Entry }
import ./money { Amount, TooLarge, cents_at }
import ./pools { Pool }

// Each round has the credits of one sort of giver, in the order listed.
pub type Round = lenders | seller | agents

table round_of(giver: Giver) -> Round {
  :lender(_) => :lenders
  :seller    => :seller
  :agent(_)  => :agents
}

// What's left of each limit.
type Room { costs: Coverage, cap: Amount?, commissions: Map<Text, Amount> }

// What one turn got of its offer. `allowed_costs` is what the limit on costs alone would allow.
data Draw { credited: Amount, limited_by: Limit?, allowed_costs: Amount }

// Says that the entries have all of the sale's loans and costs.
pub spec fn has_limits_of(entries: [Entry], sale: Sale) -> Bool {
  (every kind: CostKind {
    ledger.tally(entries, :part_of(:buyer, kind)) == dues.of_sale(sale, :part_of(:buyer, kind))
  })
    and (every key: Text {
      ledger.tally(entries, :commission_to(key)) == dues.of_sale(sale, :commission_to(key))
    })
    and (every key: Text {
      ledger.tally(entries, :lent_by(key)) == dues.lent_by(sale, key)
    })
}

pub fn take_all(sale: Sale, entries: [Entry]) -> (Contribution?, List<Grant>) fails TooLarge {
  proved require has_limits_of(entries, sale)
  claim never panics
  claim if fails {
    max(ledger.tally(entries, :everything), dues.gross(sale)) > Int.max_value()
  }

  claim if succeeds { pools.is_contributed(sale, result.0, result.1) }
  claim if succeeds { pools.are_offered(sale, result.1) }
  claim if succeeds {
    every at in 0..sale.credits.size { pools.is_cut_fairly(sale, result.0, result.1, at) }
  }

  claim if succeeds { pools.none_is_overdrawn(sale, result.0, result.1) }

  ledger.check_size(entries)
  var grants = unfilled_grants(sale, ledger.totals_by_name(entries, :loans))
  var room = Room.new(sale, entries)
  var contribution: Contribution? = none

  proof pools.begin_full(sale, grants)
  room.take_round(:lenders, sale, proof_only(contribution), edit grants)
  spec after_lenders = grants
  if sale.seller_contribution is some(offer) {
    contribution = room.contribute(sale, offer)
    prove pools.is_contributed(sale, contribution, after_lenders)
  }

  proof pools.contribution_takes_its_turn(sale, contribution, grants)
  room.take_round(:seller, sale, proof_only(contribution), edit grants)
  room.take_round(:agents, sale, proof_only(contribution), edit grants)
  proof pools.allowed_costs_stay(sale, contribution, after_lenders, grants)
  proof pools.all_have_drawn(sale, contribution, grants)
  (contribution, grants)
}

// Works out what each credit offers. None of it is credited until its turn.
fn unfilled_grants(sale: Sale, loans: Map<Text, Amount>) -> List<Grant> fails TooLarge {
  proved require every key: Text { cents_at(loans, key) == dues.lent_by(sale, key) }
  claim never panics
  claim if fails {
    sale.credits.sum(credit => dues.offered(sale, credit)) > Int.max_value()
  }

  claim if succeeds { pools.are_offered(sale, result) }

  var grants = List<Grant>()
  for at, credit in sale.credits {
    invariant grants.size == at
    invariant every done in 0..at { pools.is_offered(sale, sale.credits[done], grants[done]) }

    basis = if credit.from is :lender(name) {
      loans.get(unicode.name_key(name)) else 0
    } else {
      sale.price
    }

    offered = credit.amount.on(basis)
    grants.push(Grant {
      label: credit.label,
      from: credit.from,
      offered,
      credited: 0,
      unused: offered,
      limited_by: none,
    })
  }

  grants
}

fn Room.new(sale: Sale, entries: [Entry]) -> Room {
  proved require has_limits_of(entries, sale), ledger.tally(entries, :everything) <= Int.max_value()
  claim never panics
  claim result.is_for(sale)
  claim every pool: Pool { result.left_of(pool) == pools.size(sale, pool) }

  prove every set: Kinds {
    coverage.costs_in(entries, set) == dues.buyers_costs(sale, set)
  }

  Room {
    costs: Coverage.new(entries),
    cap: sale.seller_contribution?.cap.map(cap => cap.on(sale.price)),
    commissions: ledger.totals_by_name(entries, :commission),
  }
}

fn Room.take_round(
  edit self,
  round: Round,
  sale: Sale,
  contribution: ProofOnly<Contribution?>,
  edit grants: List<Grant>,
) {
  spec first = pools.first_turn(sale, round)

  proved require @is_at(first, sale, contribution, grants)
  claim never panics
  claim @is_at(pools.turn_after(sale, round), sale, contribution, grants)
  claim pools.agree_before(sale, old grants, grants, first)

  for at, credit in sale.credits {
    invariant @is_at(first + at, sale, contribution, grants)
    invariant pools.agree_before(sale, old grants, grants, first)

    spec before = grants
    if round_of(credit.from) == round {
      edit grant = grants[at]
      draw = @draw(proof_only(sale), credit.from, credit.covers, grant.offered)
      grant.credited = draw.credited
      grant.unused = grant.offered - draw.credited
      grant.limited_by = draw.limited_by
    }

    proof pools.earlier_turns_stand(sale, contribution, before, grants, first + at)
    proof pools.credit_takes_its_turn(sale, contribution, grants, round, at)
    prove every pool: Pool {
      @left_of(pool) == pools.left(sale, contribution, grants, pool, first + at + 1)
    }

    prove if round_of(credit.from) == round {
      pools.is_cut_fairly(sale, contribution, grants, at)
    } by {
      explains_fairly(self, sale, contribution, grants, at)
    }
  }
}

// Takes one turn, for a credit or for the contribution. It gets as much of its offer as all of its
// limits have left, and takes that from each of them.
fn Room.draw(
  edit self,
  sale: ProofOnly<Sale>,
  from: Giver,
  covers: [CostKind],
  offered: Amount,
) -> Draw {
  proved require @is_for(sale)
  claim never panics
  claim @is_for(sale) and result.credited <= offered
  claim @explains(from, covers, offered.units - result.credited.units, result.limited_by)
  claim every pool: Pool {
    @left_of(pool)
      == (old self).left_of(pool)
        - if pools.draws_on(sale, from, covers, pool) { result.credited.units } else { 0 }
  }

  claim (old self).allows(covers, result.allowed_costs)
  claim if from is :seller {
    result.credited == min(min(offered, result.allowed_costs), (old @cap) else offered)
  }

  costs = @costs.room_for(covers)
  cap: Amount? = if from is :lender(_) { none } else { @cap }
  commission: Amount? = if from is :agent(name) {
    @commissions.get(unicode.name_key(name)) else 0
  } else {
    none
  }

  credited = min(min(offered, costs), min(cap else offered, commission else offered))
  limited_by: Limit? = if credited == offered {
    none
  } else if credited == costs {
    :costs
  } else if credited == cap {
    :cap
  } else {
    :commission
  }

  @costs.cover(covers, credited)
  if cap is some(left) { @cap = left - credited }
  if from is :agent(name) and commission is some(left) {
    @commissions[unicode.name_key(name)] = left - credited
  }

  Draw { credited, limited_by, allowed_costs: costs }
}

// The contribution draws as a seller's credit does. It's the first to count toward the cap, so
// what's left of the cap is still all of it.
fn Room.contribute(edit self, sale: Sale, offer: Offer) -> Contribution fails TooLarge {
  proved require sale.seller_contribution == offer,
    @is_for(sale),
    @left_of(:cap) == pools.size(sale, :cap)
  claim never panics
  claim if fails { offer.amount.cents_on(sale.price.units) > Int.max_value() }
  claim if succeeds {
    @is_for(sale)
      and result.follows(offer, sale.price)
      and result.offered.units == offer.amount.cents_on(sale.price.units)
      and (old self).allows(offer.covers, result.allowed_costs)
  }

  claim if succeeds {
    every pool: Pool {
      @left_of(pool) == (old self).left_of(pool) - pools.contributed(sale, result, pool)
    }
  }

  offered = offer.amount.on(sale.price)
  cap = @cap
  Draw { credited, allowed_costs, .. } = @draw(proof_only(sale), :seller, offer.covers, offered)
  Contribution { offered, cap, allowed_costs, credited, unused: offered - credited }
}

spec fn Room.is_for(self, sale: Sale) -> Bool { (@cap is not none) == pools.has_cap(sale) }

spec fn Room.left_of(self, pool: Pool) -> Int {
  claim result >= 0

  match pool {
    :costs(set) => @costs.left_of(set)
    :cap => (@cap else 0).units
    :commission(key) => cents_at(@commissions, key)
  }
}

// Says that this is the least that's left of any pool of costs that these kinds draw on.
spec fn Room.allows(self, covers: [CostKind], costs: Amount) -> Bool {
  (every set: Kinds {
    if is_confined(covers, set) { costs.units <= @left_of(:costs(set)) }
  })
    and (any set: Kinds {
      is_confined(covers, set) and costs.units == @left_of(:costs(set))
    })
}

// Says that every turn before this one has been taken fairly, and that this is what they left.
spec fn Room.is_at(
  self,
  turn: Int,
  sale: Sale,
  contribution: Contribution?,
  grants: [Grant],
) -> Bool {
  @is_for(sale)
    and pools.are_offered(sale, grants)
    and pools.is_fair_before(sale, contribution, grants, turn)
    and every pool: Pool {
      @left_of(pool) == pools.left(sale, contribution, grants, pool, turn)
    }
}

// Says that a turn that was cut names the first of its limits that has nothing left.
spec fn Room.explains(
  self,
  from: Giver,
  covers: [CostKind],
  unused: Int,
  limited_by: Limit?,
) -> Bool {
  opaque

  pools.names_its_limit(
    unused,
    limited_by,
    any set: Kinds { is_confined(covers, set) and @left_of(:costs(set)) == 0 },
    from is not :lender(_) and @cap == 0,
    from is :agent(name) and @left_of(:commission(unicode.name_key(name))) == 0,
  )
}

proof fn explains_fairly(
  room: Room,
  sale: Sale,
  contribution: Contribution?,
  grants: [Grant],
  at: Int,
) {
  require 0 <= at < sale.credits.size, grants.size == sale.credits.size
  require room.is_for(sale)
  require room.explains(
    sale.credits[at].from,
    sale.credits[at].covers,
    grants[at].unused.units,
    grants[at].limited_by,
  )
  require every pool: Pool {
    room.left_of(pool) == pools.left(sale, contribution, grants, pool, pools.turn_of(sale, at) + 1)
  }

  claim pools.is_cut_fairly(sale, contribution, grants, at)
}
