// How the pools change from one turn to the next, and what follows if none is overdrawn.
part of pools

pub spec fn none_is_overdrawn(sale: Sale, contribution: Contribution?, grants: [Grant]) -> Bool {
  opaque

  every pool: Pool {
    drawn_in_all(sale, contribution, grants, pool) <= size(sale, pool)
  }
}

pub spec fn is_fair_before(
  sale: Sale,
  contribution: Contribution?,
  grants: [Grant],
  turn: Int,
) -> Bool {
  every at in 0..sale.credits.size {
    if turn_of(sale, at) < turn { is_cut_fairly(sale, contribution, grants, at) }
  }
}

pub spec fn agree_before(sale: Sale, earlier: [Grant], later: [Grant], turn: Int) -> Bool {
  earlier.size == later.size and every at in 0..earlier.size {
    if turn_of(sale, at) < turn { earlier[at] == later[at] }
  }
}

pub proof fn begin_full(sale: Sale, grants: [Grant]) {
  claim every pool: Pool { left(sale, none, grants, pool, 0) == size(sale, pool) }
}

pub proof fn contribution_takes_its_turn(sale: Sale, contribution: Contribution?, grants: [Grant]) {
  spec turn = contributions_turn(sale)

  require is_fair_before(sale, none, grants, turn)

  claim is_fair_before(sale, contribution, grants, turn + 1)
  claim every pool: Pool {
    left(sale, contribution, grants, pool, turn + 1)
      == left(sale, none, grants, pool, turn) - contributed(sale, contribution, pool)
  }
}

// A round's turn for position `at` can only be taken by the credit at `at`.
pub proof fn credit_takes_its_turn(
  sale: Sale,
  contribution: Contribution?,
  grants: [Grant],
  round: Round,
  at: Int,
) {
  spec turn = first_turn(sale, round) + at

  require 0 <= at < sale.credits.size

  claim every pool: Pool {
    left(sale, contribution, grants, pool, turn + 1)
      == left(sale, contribution, grants, pool, turn)
        - if turn_of(sale, at) == turn { drawn(sale, grants, at, pool) } else { 0 }
  }
}

pub proof fn earlier_turns_stand(
  sale: Sale,
  contribution: Contribution?,
  earlier: [Grant],
  later: [Grant],
  turn: Int,
) {
  require agree_before(sale, earlier, later, turn),
    is_fair_before(sale, contribution, earlier, turn)
  claim is_fair_before(sale, contribution, later, turn)
  claim every pool: Pool {
    left(sale, contribution, earlier, pool, turn) == left(sale, contribution, later, pool, turn)
  }

  prove every at in 0..sale.credits.size {
    if turn_of(sale, at) < turn { is_cut_fairly(sale, contribution, later, at) }
  } by {
    leave_the_same(sale, contribution, earlier, later, turn_of(sale, at) + 1)
  }
}

pub proof fn allowed_costs_stay(
  sale: Sale,
  contribution: Contribution?,
  earlier: [Grant],
  later: [Grant],
) {
  require agree_before(sale, earlier, later, contributions_turn(sale))
  claim if (sale.seller_contribution, contribution) is (some(offer), some(made))
      and has_allowed_costs(sale, offer, made, earlier) {
    has_allowed_costs(sale, offer, made, later)
  }

  leave_the_same(sale, none, earlier, later, contributions_turn(sale))
}

proof fn leave_the_same(
  sale: Sale,
  contribution: Contribution?,
  earlier: [Grant],
  later: [Grant],
  turn: Int,
) {
  require agree_before(sale, earlier, later, turn)
  claim every pool: Pool {
    left(sale, contribution, earlier, pool, turn) == left(sale, contribution, later, pool, turn)
  }
}

pub proof fn all_have_drawn(sale: Sale, contribution: Contribution?, grants: [Grant]) {
  spec end = turn_after(sale, :agents)

  require every pool: Pool { left(sale, contribution, grants, pool, end) >= 0 }

  claim none_is_overdrawn(sale, contribution, grants)
}

pub proof fn limits_hold(sale: Sale, contribution: Contribution?, grants: [Grant]) {
  spec credited = (contribution?.credited else 0).units

  require are_offered(sale, grants), none_is_overdrawn(sale, contribution, grants)

  claim dues.of_grants(grants, :everything)
    <= sale.credits.sum(credit => dues.offered(sale, credit))
  claim every set: Kinds {
    drawn_in_all(sale, contribution, grants, :costs(set)) <= dues.buyers_costs(sale, set)
  }

  claim if sale.seller_contribution is some(offer) {
    credited <= dues.buyers_costs(sale, coverage.set_of(offer.covers))
      and offer.is_within_cap(sale.price, credited + dues.capped(grants))
  }

  claim every key: Text {
    dues.of_grants(grants, :given_by_agent(key)) <= dues.of_sale(sale, :commission_to(key))
  } by {
    draws_add_up(sale, grants, key, grants.size)
    prove drawn_in_all(sale, contribution, grants, :commission(key)) <= size(sale, :commission(key))
  }

  draws_add_up(sale, grants, "", grants.size)
  prove drawn_in_all(sale, contribution, grants, :cap) <= size(sale, :cap)
  if sale.seller_contribution is some(offer) {
    spec own = Pool.costs(coverage.set_of(offer.covers))
    prove credited <= drawn_in_all(sale, contribution, grants, own) <= size(sale, own)
  }
}

proof fn draws_add_up(sale: Sale, grants: [Grant], key: Text, count: Int) {
  require are_offered(sale, grants), 0 <= count <= grants.size
  claim dues.of_grants(grants[..count], :everything)
    <= sale.credits[..count].sum(credit => dues.offered(sale, credit))
  claim dues.of_grants(grants[..count], :given_by_agent(key))
    == range_list(0, count).sum(at => drawn(sale, grants, at, :commission(key)))
  claim if has_cap(sale) {
    dues.capped(grants[..count]) == range_list(0, count).sum(at => drawn(sale, grants, at, :cap))
  }

  if count > 0 { draws_add_up(sale, grants, key, count - 1) }
}
