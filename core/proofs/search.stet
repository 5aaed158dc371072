// Why a search's best selection can be granted.

part of search

// The best selection and the decisions of every branch fit in the market, and leave out the absent
// team.
spec fn Search.is_consistent(self, market: Market) -> Bool {
  market.is_valid()
    and is_answer(@best, market, @absent)
    and @best_value == market.total_value(@best)
    and @choices.is_valid(market)
    and rejects(@choices.decisions, market, @absent)
    and @agenda.can_resume_from(@choices.decisions)
    and every branch in @agenda.branches() { is_put_off(branch, market, @absent) }
}

spec fn is_answer(indexes: [Size], market: Market, absent: Size?) -> Bool {
  market.can_grant(indexes) and every index in indexes { market.offers[index].team != absent }
}

// Each of the team's offers has been decided, and none was accepted.
spec fn rejects(path: [Decision], market: Market, team: Size?) -> Bool {
  every index, offer in market.offers {
    if offer.team == team {
      any decision in path { decision.offer == index and not decision.is_accepted }
    }
  }
}

spec fn is_put_off(branch: Branch, market: Market, absent: Size?) -> Bool {
  is_path(market, branch.path)
    and rejects(branch.path, market, absent)
    and not decides(branch.path, branch.split.offer)
    and not branch.split.is_accepted
}

proof fn some_can_be_granted(market: Market, indexes: [Size], team: Size) {
  require market.is_valid(), market.can_grant(indexes)
  claim is_answer(indexes.filter(index => market.offers[index].team != team), market, team)

  others = indexes.filter(index => market.offers[index].team != team)
  prove every good in 0..market.supply.size {
    market.total_amount(others, good) <= market.total_amount(indexes, good)
  } by {
    prove every index in indexes { market.amount_at(index, good) >= 0 }
  }
}

proof fn completion_can_be_granted(market: Market, made: Choices, added: [Size], absent: Size?) {
  require made.is_valid(market),
    rejects(made.decisions, market, absent),
    are_open(made.decisions, market, added)
  require every good, left in made.left { market.total_amount(added, good) <= left }

  spec all = choices.accepted_in(made.decisions) + added
  claim is_answer(all, market, absent)
    and market.total_value(all) == made.value + market.total_value(added)

  accepted = choices.accepted_in(made.decisions)
  prove every index in accepted {
    any decision in made.decisions { decision.offer == index and decision.is_accepted }
  }

  prove every good in 0..market.supply.size {
    market.total_amount(accepted, good) == choices.taken_by(made.decisions, market, good)
  }
}
