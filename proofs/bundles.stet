// Why the outcome has what the contests found.

part of bundles

spec fn markets_of(contests: [Contest]) -> [Market] { contests.map(group => group.market) }

proof fn costs_are_exact(
  winners: [Winner],
  verdicts: [Verdict],
  contests: [Contest],
  whole: Market,
  goods: [Good],
  bids: [Bid],
  teams: [Team],
) {
  spec markets = markets_of(contests)

  require auction.is_valid(goods, bids, teams)
  require combining.divide_auction(markets, whole, goods, bids, teams)
  require contest.reports(verdicts, contests), outcome.follows_verdicts(winners, verdicts)

  claim outcome.has_exact_costs(winners, goods, bids, teams)

  prove every i, group in contests {
    every at, cost in group.costs {
      is_exact_cost(cost, group.market.offers[group.main.best[at]].position, goods, bids, teams)
    }
  } by {
    search.best_is_a_selection(group.main, group.market)
    combining.cost_is_exact(
      markets,
      whole,
      goods,
      bids,
      teams,
      i,
      group.market.selection_of(group.main.best),
      group.market.offers[group.main.best[at]],
      cost,
    )
  }
}

proof fn winners_are_the_contests(
  winners: [Winner],
  verdicts: [Verdict],
  contests: [Contest],
  whole: Market,
  goods: [Good],
  bids: [Bid],
  teams: [Team],
) {
  spec markets = markets_of(contests)
  spec won = outcome.selection_of(winners)

  require combining.divide_auction(markets, whole, goods, bids, teams),
    won.can_win(goods, bids, teams)
  require contest.reports(verdicts, contests), outcome.follows_verdicts(winners, verdicts)

  claim won.value(bids) == contests.sum(group => group.main.best_value)
  claim every winner in winners { value_at(bids, winner.position) > 0 }
  claim if contest.are_finished(contests) {
    every winner in winners { winner.cost_to_others is not none }
  }

  contests_agree(winners, verdicts, contests, whole)
  prove every i, group in contests {
    value_in(markets[i].offers, won) == group.main.best_value
  } by {
    contest.winners_are_best(group, won)
  }
}

// In each group, the winners are its best selection.
proof fn contests_agree(
  winners: [Winner],
  verdicts: [Verdict],
  contests: [Contest],
  whole: Market,
) {
  spec markets = markets_of(contests)
  spec won = outcome.selection_of(winners)

  require groups.are_parts_of(markets, whole)
  require contest.reports(verdicts, contests), outcome.follows_verdicts(winners, verdicts)

  claim every group in contests { group.is_won_by(won) }

  prove every i, group in contests { group.is_won_by(won) } by {
    prove every j, other in contests {
      every offer in group.market.offers {
        i == j or not has_position(markets[j].offers, offer.position)
      }
    }
  }
}

proof fn team_costs_are_exact(
  awarded: Outcome,
  verdicts: [Verdict],
  team_costs: [Int?],
  contests: [Contest],
  whole: Market,
  goods: [Good],
  bids: [Bid],
  teams: [Team],
) {
  spec markets = markets_of(contests)
  spec won = outcome.selection_of(awarded.winners)

  require auction.is_valid(goods, bids, teams), won.can_win(goods, bids, teams)
  require combining.divide_auction(markets, whole, goods, bids, teams)
  require contest.reports(verdicts, contests), outcome.follows_verdicts(awarded.winners, verdicts)
  require team_costs.size == teams.size, contest.reports_teams(team_costs, contests)
  require awarded.statements.size == teams.size,
    every team, each in awarded.statements {
      each.name == teams[team].name and each.cost_to_others == team_costs[team]
    }

  claim outcome.has_exact_team_costs(awarded, goods, bids, teams)

  contests_agree(awarded.winners, verdicts, contests, whole)
  prove market.is_among(won, whole.offers)
  prove every team, cost in team_costs {
    if cost is some(total) {
      is_exact_team_cost(total, teams[team].name, won, goods, bids, teams)
    }
  } by {
    own = won.of_team(bids, teams[team].name)
    costs = contests.map(group => group.team_cost(team))
    prove every i, group in contests { markets[i].has_team_cost(costs[i], team, won, own) } by {
      prove market.are_from(markets[i].offers, bids, teams)
      contest.known_cost_is_exact(group, team, won, own)
    }

    combining.team_costs_add_up(markets, whole, goods, bids, teams, team, won, costs)
  }
}

proof fn someone_wins(
  contests: [Contest],
  whole: Market,
  goods: [Good],
  bids: [Bid],
  teams: [Team],
) {
  spec markets = markets_of(contests)

  require combining.divide_auction(markets, whole, goods, bids, teams)

  claim contests.sum(group => group.main.best_value) > 0 or is_upper_bound(0, goods, bids, teams)

  prove every group in contests { group.main.best_value >= 0 }
  if contests.sum(group => group.main.best_value) <= 0 {
    combining.bounds_add_up(markets, whole, goods, bids, teams, contests.map(_ => 0))
  }
}
