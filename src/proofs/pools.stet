// How the pools change from one turn to the next, and what follows if none is overdrawn.
part of pools

pub spec fn none_is_overdrawn(sale: Sale, limited: Contribution?, grants: [Grant]) -> Bool {
  opaque

  every pool: Pool {
    drawn_in_all(sale, limited, grants, pool) <= size(sale, pool)
  }
}

pub spec fn is_fair_before(sale: Sale, limited: Contribution?, grants: [Grant], turn: Int) -> Bool {
  every at in 0..sale.credits.size {
    if turn_of(sale, at) < turn { is_cut_fairly(sale, limited, grants, at) }
  }
}

pub spec fn agree_before(sale: Sale, earlier: [Grant], later: [Grant], turn: Int) -> Bool {
  earlier.size == later.size and every at in 0..earlier.size {
    if turn_of(sale, at) < turn { earlier[at] == later[at] }
  }
}

pub proof fn begin_full(sale: Sale, grants: [Grant]) {
  claim every pool: Pool { left(sale, none, grants, pool, 0) == size(sale, pool) }
}

pub proof fn contribution_takes_its_turn(sale: Sale, limited: Contribution?, grants: [Grant]) {
  spec turn = contributions_turn(sale)

  require is_fair_before(sale, none, grants, turn)

  claim is_fair_before(sale, limited, grants, turn + 1)
  claim every pool: Pool {
    left(sale, limited, grants, pool, turn + 1)
      == left(sale, none, grants, pool, turn) - contributed(sale, limited, pool)
  }
}

// In the round that begins with turn `first`, turn `first + at` can only be the credit's at `at`.
pub proof fn credit_takes_its_turn(
  sale: Sale,
  limited: Contribution?,
  grants: [Grant],
  first: Int,
  at: Int,
) {
  require 0 <= at < sale.credits.size
  require first == 0 or first == sale.credits.size + 1 or first == 2 * sale.credits.size + 1
  claim every pool: Pool {
    left(sale, limited, grants, pool, first + at + 1)
      == left(sale, limited, grants, pool, first + at)
        - if turn_of(sale, at) == first + at { drawn(sale, grants, at, pool) } else { 0 }
  }
}

pub proof fn earlier_turns_stand(
  sale: Sale,
  limited: Contribution?,
  earlier: [Grant],
  later: [Grant],
  turn: Int,
) {
  require agree_before(sale, earlier, later, turn), is_fair_before(sale, limited, earlier, turn)
  claim is_fair_before(sale, limited, later, turn)
  claim every pool: Pool {
    left(sale, limited, earlier, pool, turn) == left(sale, limited, later, pool, turn)
  }

  prove every at in 0..sale.credits.size {
    if turn_of(sale, at) < turn { is_cut_fairly(sale, limited, later, at) }
  } by {
    leave_the_same(sale, limited, earlier, later, turn_of(sale, at) + 1)
  }
}

pub proof fn allowed_costs_stay(
  sale: Sale,
  limited: Contribution?,
  earlier: [Grant],
  later: [Grant],
) {
  require agree_before(sale, earlier, later, contributions_turn(sale))
  claim if (sale.seller_contribution, limited) is (some(offer), some(given))
      and has_allowed_costs(sale, offer, given, earlier) {
    has_allowed_costs(sale, offer, given, later)
  }

  leave_the_same(sale, none, earlier, later, contributions_turn(sale))
}

proof fn leave_the_same(
  sale: Sale,
  limited: Contribution?,
  earlier: [Grant],
  later: [Grant],
  turn: Int,
) {
  require agree_before(sale, earlier, later, turn)
  claim every pool: Pool {
    left(sale, limited, earlier, pool, turn) == left(sale, limited, later, pool, turn)
  }
}

pub proof fn all_have_drawn(sale: Sale, limited: Contribution?, grants: [Grant]) {
  spec end = 3 * sale.credits.size + 1

  require every pool: Pool { left(sale, limited, grants, pool, end) >= 0 }

  claim none_is_overdrawn(sale, limited, grants)
}

pub proof fn limits_hold(sale: Sale, limited: Contribution?, grants: [Grant]) {
  spec given = (limited?.credited else 0).units

  require are_offered(sale, grants), none_is_overdrawn(sale, limited, grants)

  claim dues.of_grants(grants, :everything)
    <= sale.credits.sum(credit => dues.offered(sale, credit))
  claim every set: Kinds {
    drawn_in_all(sale, limited, grants, :costs(set)) <= dues.buyers_costs(sale, set)
  }

  claim if sale.seller_contribution is some(offer) {
    given <= dues.buyers_costs(sale, coverage.set_of(offer.covers))
      and offer.is_within_cap(sale.price, given + dues.capped(grants))
  }

  claim every key: Text {
    dues.of_grants(grants, :given_by_agent(key)) <= dues.of_sale(sale, :commission_to(key))
  } by {
    draws_add_up(sale, grants, key, grants.size)
    prove drawn_in_all(sale, limited, grants, :commission(key)) <= size(sale, :commission(key))
  }

  draws_add_up(sale, grants, "", grants.size)
  prove drawn_in_all(sale, limited, grants, :cap) <= size(sale, :cap)
  if sale.seller_contribution is some(offer) {
    spec own = Pool.costs(coverage.set_of(offer.covers))
    prove given <= drawn_in_all(sale, limited, grants, own) <= size(sale, own)
  }
}

proof fn draws_add_up(sale: Sale, grants: [Grant], key: Text, count: Int) {
  require are_offered(sale, grants), 0 <= count <= grants.size
  claim dues.of_grants(grants[..count], :everything)
    <= sale.credits[..count].sum(credit => dues.offered(sale, credit))
  claim dues.of_grants(grants[..count], :given_by_agent(key))
    == range_list(0, count).sum(at => drawn(sale, grants, at, :commission(key)))
  claim if has_cap(sale) {
    dues.capped(grants[..count]) == range_list(0, count).sum(at => drawn(sale, grants, at, :cap))
  }

  if count > 0 { draws_add_up(sale, grants, key, count - 1) }
}
