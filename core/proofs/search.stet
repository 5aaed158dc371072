// Why a search's best selection can be granted, and why it never rules out a better one.

part of search

// The best selection and the decisions of every branch fit in the market, and leave out the absent
// party.
spec fn Search.is_consistent(self, market: Market) -> Bool {
  market.is_valid()
    and divides_values(@grain, market)
    and is_answer(@best, market, @absent)
    and @best_value == market.total_value(@best)
    and @choices.is_valid(market)
    and rejects(@choices.decisions, market, @absent)
    and @agenda.can_resume_from(@choices.decisions)
    and every branch in @agenda.branches() { is_put_off(branch, market, @absent) }
}

// Each selection that beats the best is in a branch that's still to be searched, and is worth no
// more than that branch's ceiling.
spec fn Search.covers(self, market: Market) -> Bool {
  every selection: Selection {
    if @is_beaten_by(selection, market) {
      (follows(selection, market, @choices.decisions)
          and value_in(market.offers, selection) <= @ceiling)
        or any branch in @agenda.branches() { is_in_branch(selection, market, branch) }
    }
  }
}

spec fn Search.is_beaten_by(self, selection: Selection, market: Market) -> Bool {
  market.admits(selection, @absent) and value_in(market.offers, selection) > @best_value
}

// The selection beats the best, and is in the current branch.
spec fn Search.could_find(self, selection: Selection, market: Market) -> Bool {
  @is_beaten_by(selection, market) and follows(selection, market, @choices.decisions)
}

spec fn is_in_branch(selection: Selection, market: Market, branch: Branch) -> Bool {
  follows(selection, market, branch.path)
    and is_selected(market.offers, branch.split.offer, selection) == branch.split.is_accepted
    and value_in(market.offers, selection) <= branch.ceiling
}

spec fn divides_values(grain: Int, market: Market) -> Bool {
  grain > 0 and every offer in market.offers { offer.value % grain == 0 }
}

spec fn is_answer(indexes: [Size], market: Market, absent: Party?) -> Bool {
  market.can_grant(indexes) and every index in indexes { not market.offers[index].is_in(absent) }
}

// Each of the party's offers has been decided, and none was accepted.
spec fn rejects(path: [Decision], market: Market, party: Party?) -> Bool {
  every index, offer in market.offers {
    if offer.is_in(party) {
      any decision in path { decision.offer == index and not decision.is_accepted }
    }
  }
}

spec fn is_put_off(branch: Branch, market: Market, absent: Party?) -> Bool {
  is_path(market, branch.path)
    and rejects(branch.path, market, absent)
    and not decides(branch.path, branch.split.offer)
    and not branch.split.is_accepted
}

proof fn some_can_be_granted(market: Market, indexes: [Size], party: Party) {
  require market.is_valid(), market.can_grant(indexes)
  claim is_answer(indexes.filter(index => not market.offers[index].is_in(party)), market, party)

  others = indexes.filter(index => not market.offers[index].is_in(party))
  prove every good in 0..market.supply.size {
    market.total_amount(others, good) <= market.total_amount(indexes, good)
  }
}

proof fn completion_can_be_granted(market: Market, made: Choices, added: [Size], absent: Party?) {
  require made.is_valid(market),
    rejects(made.decisions, market, absent),
    are_open(made.decisions, market, added)
  require every good, left in made.left { market.total_amount(added, good) <= left }

  spec all = choices.accepted_in(made.decisions) + added
  claim is_answer(all, market, absent)
    and market.total_value(all) == made.value + market.total_value(added)
}

// The bound from prices holds for the whole branch, even when it's rounded down to the grain.
proof fn appraisal_bounds_branch(
  market: Market,
  made: Choices,
  open: [Size],
  appraisal: Appraisal,
  grain: Int,
) {
  require made.is_valid(market), leaves_open(made.decisions, market, open)
  require appraisal.bounds(market.offers, open, made.left), divides_values(grain, market)

  spec most = min(appraisal.total / appraisal.scale, market.total_value(open))
  claim every selection: Selection {
    if market.allows(selection) and follows(selection, market, made.decisions) {
      value_in(market.offers, selection) <= made.value + most / grain * grain
    }
  } by {
    choices.selection_splits(made, market, open, selection)
    added = value_from(market.offers, open, selection)
    sums.sum_of_multiples(open, index => selected_value(market.offers, index, selection), grain)
    prove 0 <= added <= market.total_value(open)
  }
}

proof fn packing_bounds_branch(market: Market, made: Choices, open: [Size], most: Int) {
  require made.is_valid(market), leaves_open(made.decisions, market, open)
  require market.supply.size > 0,
    knapsack.is_bound(most, market.offers, open, made.left[knapsack.real_good])
  claim every selection: Selection {
    if market.allows(selection) and follows(selection, market, made.decisions) {
      value_in(market.offers, selection) <= made.value + most
    }
  } by {
    choices.selection_splits(made, market, open, selection)
  }
}

// A selection that beats the best does so by a whole grain, so it can't give up more than the
// slack.
proof fn surpluses_force_choices(
  search: Search,
  market: Market,
  open: [Size],
  appraisal: Appraisal,
) {
  require search.is_consistent(market), leaves_open(search.choices.decisions, market, open)
  require appraisal.bounds(market.offers, open, search.choices.left)

  spec needed = search.best_value - search.choices.value + search.grain
  claim every selection: Selection {
    if search.could_find(selection, market) {
      every at, surplus in appraisal.surpluses {
        max(surplus, -surplus) <= appraisal.total - appraisal.scale * needed
          or is_selected(market.offers, open[at], selection) == (surplus > 0)
      }
    }
  } by {
    choices.selection_splits(search.choices, market, open, selection)
    sums.sum_of_multiples(
      market.offers,
      offer => if selection.has(offer.position) { offer.value } else { 0 },
      search.grain,
    )
    sums.sum_of_multiples(search.best, index => market.value_at(index), search.grain)

    // Both values are multiples of the grain.
    prove value_in(market.offers, selection) >= search.best_value + search.grain
  }
}
