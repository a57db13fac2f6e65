// What the limits allow each credit and the contribution, in exact cents. `settle` is proved to
// agree with this, and no code calls it.
part proofs/pools

import unicode
import ./closing { Sale }
import ./contribution { Contribution, Offer }
import ./coverage { Kinds, is_confined }
import ./credits { Credit, Giver, Grant, Limit }
import ./dues
import ./ledger { CostKind }
import ./turns { Round }

// Each limit is made of pools. A credit takes all of its amount from each pool that it draws on.
pub spec type Pool =
  | costs(Kinds)  // The buyer's part of a set of kinds.
  | cap
  | commission(Text)  // What the closing would pay the agent whose name has this key.

pub spec fn has_cap(sale: Sale) -> Bool { sale.seller_contribution?.cap is not none }

pub spec fn draws_on(sale: Sale, from: Giver, covers: [CostKind], pool: Pool) -> Bool {
  match pool {
    :costs(set) => is_confined(covers, set)
    :cap => has_cap(sale) and from is not :lender(_)
    :commission(key) => from is :agent(name) and unicode.name_key(name) == key
  }
}

pub spec fn size(sale: Sale, pool: Pool) -> Int {
  opaque

  match pool {
    :costs(set) => dues.buyers_costs(sale, set)
    :cap => if sale.seller_contribution?.cap is some(cap) { cap.cents_on(sale.price) } else { 0 }
    :commission(key) => dues.of_sale(sale, :commission_to(key))
  }
}

// Turns are numbered from 0: the lenders' round, the contribution, the seller's round and then the
// agents'. A round has a turn for every credit in the sale, and those of other givers pass. So a
// credit's turn is its round's first plus its position, with no need to count its like.
pub spec fn first_turn(sale: Sale, round: Round) -> Int {
  match round {
    :lenders => 0
    :seller => contributions_turn(sale) + 1
    :agents => contributions_turn(sale) + 1 + sale.credits.size
  }
}

pub spec fn contributions_turn(sale: Sale) -> Int { sale.credits.size }

pub spec fn turn_after(sale: Sale, round: Round) -> Int {
  first_turn(sale, round) + sale.credits.size
}

pub spec fn turn_of(sale: Sale, at: Int) -> Int {
  match sale.credits.get(at)?.from {
    some(:lender(_)) => first_turn(sale, :lenders) + at
    some(:seller) => first_turn(sale, :seller) + at
    else => first_turn(sale, :agents) + at
  }
}

// What the credit at this position takes from a pool.
pub spec fn drawn(sale: Sale, grants: [Grant], at: Int, pool: Pool) -> Int {
  credit = sale.credits.get(at) else return 0
  grant = grants.get(at) else return 0
  if draws_on(sale, credit.from, credit.covers, pool) { grant.credited.units } else { 0 }
}

pub spec fn contributed(sale: Sale, contribution: Contribution?, pool: Pool) -> Int {
  offer = sale.seller_contribution else return 0
  if draws_on(sale, :seller, offer.covers, pool) {
    (contribution?.credited else 0).units
  } else {
    0
  }
}

pub spec fn drawn_in_all(
  sale: Sale,
  contribution: Contribution?,
  grants: [Grant],
  pool: Pool,
) -> Int {
  contributed(sale, contribution, pool)
    + range_list(0, sale.credits.size).sum(at => drawn(sale, grants, at, pool))
}

// What the first `count` credits that are listed take from a pool before this turn.
pub spec fn drawn_before(sale: Sale, grants: [Grant], pool: Pool, turn: Int, count: Int) -> Int {
  if count <= 0 { return 0 }
  last = if turn_of(sale, count - 1) < turn { drawn(sale, grants, count - 1, pool) } else { 0 }
  drawn_before(sale, grants, pool, turn, count - 1) + last
}

// What's left of a pool as this turn begins.
pub spec fn left(
  sale: Sale,
  contribution: Contribution?,
  grants: [Grant],
  pool: Pool,
  turn: Int,
) -> Int {
  opaque

  size(sale, pool)
    - drawn_before(sale, grants, pool, turn, sale.credits.size)
    - (if contributions_turn(sale) < turn { contributed(sale, contribution, pool) } else { 0 })
}

// Each credit is reported with its own label, giver and offer, which is all credited or unused.
pub spec fn are_offered(sale: Sale, grants: [Grant]) -> Bool {
  grants.size == sale.credits.size
    and every at, credit in sale.credits { is_offered(sale, credit, grants[at]) }
}

pub spec fn is_offered(sale: Sale, credit: Credit, grant: Grant) -> Bool {
  grant.label == credit.label
    and grant.from == credit.from
    and grant.offered.units == dues.offered(sale, credit)
    and grant.credited.units + grant.unused.units == grant.offered.units
}

// A credit is only cut if its turn leaves one of its pools empty, and it names the first such
// limit.
pub spec fn is_cut_fairly(
  sale: Sale,
  contribution: Contribution?,
  grants: [Grant],
  at: Int,
) -> Bool {
  opaque

  credit = sale.credits.get(at) else return false
  grant = grants.get(at) else return false
  next = turn_of(sale, at) + 1
  costs_ran_out = any set: Kinds {
    is_confined(credit.covers, set) and left(sale, contribution, grants, :costs(set), next) == 0
  }

  cap_ran_out = draws_on(sale, credit.from, credit.covers, :cap)
    and left(sale, contribution, grants, :cap, next) == 0
  commission_ran_out = credit.from is :agent(name)
    and left(sale, contribution, grants, :commission(unicode.name_key(name)), next) == 0
  names_its_limit(
    grant.unused.units, grant.limited_by, costs_ran_out, cap_ran_out, commission_ran_out,
  )
}

pub spec fn names_its_limit(
  unused: Int,
  limited_by: Limit?,
  costs_ran_out: Bool,
  cap_ran_out: Bool,
  commission_ran_out: Bool,
) -> Bool {
  limit = limited_by else return unused == 0
  unused > 0 and match limit {
    :costs => costs_ran_out
    :cap => cap_ran_out and not costs_ran_out
    :commission => commission_ran_out and not costs_ran_out and not cap_ran_out
  }
}

// There's a contribution just if one was offered, and it's the least of its limits.
pub spec fn is_contributed(sale: Sale, contribution: Contribution?, grants: [Grant]) -> Bool {
  offer = sale.seller_contribution else return contribution is none
  contribution is some(made)
    and made.follows(offer, sale.price)
    and made.offered.units == offer.amount.cents_on(sale.price.units)
    and has_allowed_costs(sale, offer, made, grants)
}

// The contribution's `allowed_costs` is the least that the lenders left in any of its pools of
// costs.
pub spec fn has_allowed_costs(
  sale: Sale,
  offer: Offer,
  contribution: Contribution,
  grants: [Grant],
) -> Bool {
  opaque

  turn = contributions_turn(sale)
  allowed = contribution.allowed_costs.units
  (every set: Kinds {
    if is_confined(offer.covers, set) { allowed <= left(sale, none, grants, :costs(set), turn) }
  })
    and (any set: Kinds {
      is_confined(offer.covers, set) and allowed == left(sale, none, grants, :costs(set), turn)
    })
}
