// Why the outcome has what the contests found.

part of bundles

spec fn markets_of(contests: [Contest]) -> [Market] { contests.map(group => group.market) }

proof fn costs_are_exact(
  verdicts: [Verdict],
  contests: [Contest],
  whole: Market,
  goods: [Good],
  bids: [Bid],
  teams: [Team],
) {
  spec markets = markets_of(contests)

  require auction.is_valid(goods, bids, teams)
  require combining.divide_auction(markets, whole, goods, bids, teams)
  require contest.reports(verdicts, contests), verdicts.size == bids.size

  claim outcome.are_exact(verdicts, goods, bids, teams)

  prove every i, group in contests {
    every at, cost in group.costs {
      is_exact_cost(cost, group.market.offers[group.main.best()[at]].position, goods, bids, teams)
    }
  } by {
    main_search.answer_holds(group.main, group.market)
    combining.cost_is_exact(
      markets,
      whole,
      goods,
      bids,
      teams,
      i,
      group.market.selection_of(group.main.best()),
      group.market.offers[group.main.best()[at]],
      cost,
    )
  }
}

proof fn winners_are_the_contests(
  verdicts: [Verdict],
  contests: [Contest],
  whole: Market,
  goods: [Good],
  bids: [Bid],
  teams: [Team],
) {
  spec markets = markets_of(contests)
  spec won = chosen_in(verdicts)

  require combining.divide_auction(markets, whole, goods, bids, teams)
  require contest.reports(verdicts, contests)

  claim won.can_win(goods, bids, teams)
  claim won.value(bids) == contests.sum(group => group.main.best_value())
  claim every at, verdict in verdicts { verdict is :lost or value_at(bids, at) > 0 }
  claim if contest.are_finished(contests) {
    every verdict in verdicts { verdict is not :won(none) }
  }

  contests_agree(verdicts, contests, whole)
  prove every i, group in contests {
    markets[i].allows(won) and value_in(markets[i].offers, won) == group.main.best_value()
  } by {
    contest.winners_are_best(group, won)
  }
}

// In each group, the winners are its best selection.
proof fn contests_agree(verdicts: [Verdict], contests: [Contest], whole: Market) {
  spec markets = markets_of(contests)
  spec won = chosen_in(verdicts)

  require groups.are_parts_of(markets, whole)
  require contest.reports(verdicts, contests)

  claim every group in contests { group.is_won_by(won) }
  claim market.is_among(won, whole.offers)

  prove every at: Int {
    if won.has(at) { has_position(whole.offers, at) }
  } by {
    prove every i, group in contests {
      if group.gives(at, verdicts[at]) {
        has_position(markets[i].offers, at) and has_position(whole.offers, at)
      }
    }
  }

  prove every i, group in contests { group.is_won_by(won) } by {
    prove every j, other in contests {
      every offer in group.market.offers {
        i == j or not has_position(markets[j].offers, offer.position)
      }
    }
  }
}

proof fn team_costs_are_exact(
  verdicts: [Verdict],
  team_costs: [Int?],
  contests: [Contest],
  whole: Market,
  goods: [Good],
  bids: [Bid],
  teams: [Team],
) {
  spec markets = markets_of(contests)
  spec won = chosen_in(verdicts)

  require auction.is_valid(goods, bids, teams), won.can_win(goods, bids, teams)
  require combining.divide_auction(markets, whole, goods, bids, teams)
  require contest.reports(verdicts, contests)
  require team_costs.size == teams.size, contest.reports_teams(team_costs, contests)

  claim outcome.are_exact_for_teams(team_costs, won, goods, bids, teams)

  contests_agree(verdicts, contests, whole)
  prove every team, cost in team_costs {
    if cost is some(total) {
      is_exact_team_cost(total, teams[team].name, won, goods, bids, teams)
    }
  } by {
    own = won.of_team(bids, teams[team].name)
    costs = contests.map(group => group.team_cost(team))
    prove every i, group in contests { markets[i].has_team_cost(costs[i], team, won, own) } by {
      prove market.are_from(markets[i].offers, bids, teams)
      contest.known_cost_is_exact(group, team, won, own)
    }

    combining.team_costs_add_up(markets, whole, goods, bids, teams, team, won, costs)
  }
}

proof fn contenders_are_the_contests(
  contenders: [Bool],
  verdicts: [Verdict],
  contests: [Contest],
  whole: Market,
  goods: [Good],
  bids: [Bid],
  teams: [Team],
) {
  spec markets = markets_of(contests)
  spec won = chosen_in(verdicts)

  require combining.divide_auction(markets, whole, goods, bids, teams),
    won.can_win(goods, bids, teams)
  require verdicts.size == bids.size, contest.reports(verdicts, contests)
  require contenders.size == bids.size, contest.reports_contenders(contenders, contests)

  claim selection.are_enough(contenders, won, goods, bids, teams)
  claim every at, bid in bids {
    if contenders[at] { bid.value > 0 }
  }

  claim if contest.are_finished(contests) {
    every at, verdict in verdicts { contenders[at] == (verdict is :won(_)) }
  }

  contests_agree(verdicts, contests, whole)
  prove every i, group in contests {
    market.are_from(markets[i].offers, bids, teams)
      and value_in(markets[i].offers, won) == group.main.best_value()
  } by {
    contest.winners_are_best(group, won)
  }

  settled = contests.map(group => group.is_settled())
  combining.contenders_are_enough(markets, whole, goods, bids, teams, settled, contenders, won)
}

// The `verdicts` are those that were `searched`, but for any bids of 0 that got spare goods.
proof fn outcome_has_the_verdicts(
  awarded: Outcome,
  verdicts: [Verdict],
  searched: [Verdict],
  team_costs: [Int?],
  goods: [Good],
  bids: [Bid],
  teams: [Team],
) {
  spec won = outcome.selection_of(awarded.winners)
  spec chosen = chosen_in(verdicts)

  require outcome.follows_verdicts(awarded.winners, verdicts),
    outcome.are_exact(verdicts, goods, bids, teams)
  require outcome.are_exact_for_teams(team_costs, chosen, goods, bids, teams)
  require searched.size == bids.size,
    every at, bid in bids { bid.value == 0 or verdicts[at] == searched[at] }
  require awarded.statements.size == teams.size,
    every team, each in awarded.statements {
      each.name == teams[team].name and each.cost_to_others == team_costs[team]
    }

  claim won.value(bids) == chosen_in(searched).value(bids)
  claim every at, bid in bids { bid.value == 0 or won.has(at) == chosen_in(searched).has(at) }
  claim outcome.has_exact_costs(awarded.winners, goods, bids, teams)
  claim outcome.has_exact_team_costs(awarded, goods, bids, teams)
  claim if chosen.shares_spares(goods, bids, teams) { won.shares_spares(goods, bids, teams) }

  prove every at: Int { won.has(at) == chosen.has(at) }
  prove every team: Text {
    won.of_team(bids, team).value(bids) == chosen.of_team(bids, team).value(bids)
  }

  prove every at in 0..bids.size {
    won.at_turn_of(at, bids).can_win(goods, bids, teams)
      == chosen.at_turn_of(at, bids).can_win(goods, bids, teams)
  } by {
    only_members_count(won.at_turn_of(at, bids), chosen.at_turn_of(at, bids), goods, bids, teams)
  }
}

proof fn only_members_count(a: Selection, b: Selection, goods: [Good], bids: [Bid], teams: [Team]) {
  require every at in 0..bids.size { a.has(at) == b.has(at) }
  claim a.can_win(goods, bids, teams) == b.can_win(goods, bids, teams)
}

// A bid that joined the winners would add to their value, and no group has room for that.
proof fn nobody_can_join(
  won: Selection,
  verdicts: [Verdict],
  contests: [Contest],
  whole: Market,
  goods: [Good],
  bids: [Bid],
  teams: [Team],
) {
  spec markets = markets_of(contests)

  require auction.is_valid(goods, bids, teams)
  require combining.divide_auction(markets, whole, goods, bids, teams)
  require contest.reports(verdicts, contests)
  require every group in contests { group.market.is_filled_by(group.main.best()) }
  require every at, bid in bids { bid.value == 0 or won.has(at) == chosen_in(verdicts).has(at) }

  claim won.leaves_no_room(goods, bids, teams)

  contests_agree(verdicts, contests, whole)
  winners_are_the_contests(verdicts, contests, whole, goods, bids, teams)
  prove every at, bid in bids {
    if bid.value > 0 and won.joined_by(at, bids).can_win(goods, bids, teams) { won.has(at) }
  } by {
    joined = won.joined_by(at, bids)
    chosen = chosen_in(verdicts)
    prove every i, group in contests {
      value_in(markets[i].offers, joined) <= group.main.best_value()
    } by {
      prove every index in group.main.best() {
        market.is_selected(group.market.offers, index, joined)
      }
    }

    prove joined.value(bids) <= chosen.value(bids)
    sum_differs_at(
      range_list(0, bids.size),
      at,
      each => if joined.has(each) { value_at(bids, each) } else { 0 },
      each => if chosen.has(each) { value_at(bids, each) } else { 0 },
    )
  }
}
