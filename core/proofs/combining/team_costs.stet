// Why a team's costs in the groups add up to its cost in the auction.

part of combining

// The groups where the team has no offers get the same with it as without it, so they needn't have
// been searched.
pub proof fn team_costs_add_up(
  groups: [Market],
  whole: Market,
  goods: [Good],
  bids: [Bid],
  teams: [Team],
  team: Size,
  won: Selection,
  costs: [Int],
) {
  require divide_auction(groups, whole, goods, bids, teams), auction.is_valid(goods, bids, teams)
  require team < teams.size, costs.size == groups.size
  require won.can_win(goods, bids, teams), market.is_among(won, whole.offers)

  spec name = teams[team].name
  spec own = won.of_team(bids, name)

  require every i, group in groups { group.has_team_cost(costs[i], team, won, own) }

  claim is_exact_team_cost(costs.sum(), name, won, goods, bids, teams)

  best_exists(goods, bids, teams, won)
  prove every best: Selection {
    if best.is_best(goods, bids, teams, none) {
      is_exact_team_cost(costs.sum(), name, won, goods, bids, teams)
    }
  } by {
    // This is a best selection that has just what was won, wherever the team has an offer.
    teamless = groups.map(group => not has_team(group.offers, team))
    beside = spliced(groups, whole, teamless, best, won)
    best_stays_best(groups, whole, goods, bids, teams, teamless, best, won)
    spliced_in_groups(groups, whole, teamless, best, won)
    best_is_best_in_groups(groups, whole, goods, bids, teams, beside)
    prove every group in groups { market.are_from(group.offers, bids, teams) }
    prove every at in 0..bids.size {
      if is_by(bids, at, name) { beside.has(at) == won.has(at) }
    }

    values = range_list(0, groups.size)
      .map(i => value_in(groups[i].offers, beside) - value_in(groups[i].offers, own) + costs[i])
    prove every i, group in groups { group.is_best_value(values[i], :team(team)) } by {
      prove market.are_from(group.offers, bids, teams)
      prove has_team(group.offers, team) or value_in(group.offers, own) == 0
    }

    best_without_team(groups, whole, goods, bids, teams, team, values)
    market.values_agree(whole.offers, bids, own)
    values_add_up(groups, beside, own, costs, values)
  }
}

proof fn values_add_up(
  groups: [Market],
  beside: Selection,
  own: Selection,
  costs: [Int],
  values: [Int],
) {
  require costs.size == groups.size, values.size == groups.size
  require every i, group in groups {
    values[i] == value_in(group.offers, beside) - value_in(group.offers, own) + costs[i]
  }

  claim values.sum()
    == groups.sum(group => value_in(group.offers, beside))
      - groups.sum(group => value_in(group.offers, own))
      + costs.sum()

  last = groups.size - 1
  if last >= 0 {
    values_add_up(groups[..last], beside, own, costs[..last], values[..last])
  }
}

// Anything better in one group could be swapped in.
proof fn best_is_best_in_groups(
  groups: [Market],
  whole: Market,
  goods: [Good],
  bids: [Bid],
  teams: [Team],
  best: Selection,
) {
  require divide_auction(groups, whole, goods, bids, teams), best.is_best(goods, bids, teams, none)
  claim every i, group in groups {
    group.allows(best) and group.is_upper_bound(value_in(group.offers, best), none)
  } by {
    prove every rival: Selection {
      if group.allows(rival) {
        value_in(group.offers, rival) <= value_in(group.offers, best)
      }
    } by {
      swap_in_group(groups, whole, goods, bids, teams, i, rival, best)
    }
  }
}

// The most that can be won without a team is the sum of the most in each group.
proof fn best_without_team(
  groups: [Market],
  whole: Market,
  goods: [Good],
  bids: [Bid],
  teams: [Team],
  team: Size,
  values: [Int],
) {
  require divide_auction(groups, whole, goods, bids, teams), auction.is_valid(goods, bids, teams)
  require team < teams.size, values.size == groups.size
  require every i, group in groups { group.is_best_value(values[i], :team(team)) }

  spec name = teams[team].name
  claim any without: Selection {
    without.is_best_without_team(goods, bids, teams, name) and without.value(bids) == values.sum()
  }

  gather_without_team(groups, whole, goods, bids, teams, team, values, groups.size)
  prove every rival: Selection {
    if rival.can_win_without_team(goods, bids, teams, name) { rival.value(bids) <= values.sum() }
  } by {
    prove every i, group in groups { group.admits(rival, :team(team)) } by {
      prove market.are_from(group.offers, bids, teams)
    }
  }
}

// One selection can have the best of each of the first `count` groups.
proof fn gather_without_team(
  groups: [Market],
  whole: Market,
  goods: [Good],
  bids: [Bid],
  teams: [Team],
  team: Size,
  values: [Int],
  count: Int,
) {
  require divide_auction(groups, whole, goods, bids, teams), auction.is_valid(goods, bids, teams)
  require team < teams.size, values.size == groups.size, 0 <= count <= groups.size
  require every i, group in groups { group.is_best_value(values[i], :team(team)) }
  decreases count

  spec name = teams[team].name
  claim any all: Selection {
    all.can_win_without_team(goods, bids, teams, name) and has_values(all, groups, values, count)
  }

  if count == 0 {
    prove has_values(Selection { positions: [] }, groups, values, count)
  } else {
    last = groups[count - 1]
    gather_without_team(groups, whole, goods, bids, teams, team, values, count - 1)
    prove every rest: Selection {
      every inside: Selection {
        if rest.can_win_without_team(goods, bids, teams, name)
            and has_values(rest, groups, values, count - 1)
            and last.admits(inside, :team(team))
            and value_in(last.offers, inside) == values[count - 1] {
          any all: Selection {
            all.can_win_without_team(goods, bids, teams, name)
              and has_values(all, groups, values, count)
          }
        }
      }
    } by {
      all = spliced(groups, whole, only(groups, count - 1), inside, rest)
      swap_in_group(groups, whole, goods, bids, teams, count - 1, inside, rest)
      prove market.are_from(last.offers, bids, teams)
      prove all.can_win_without_team(goods, bids, teams, name)
        and has_values(all, groups, values, count)
    }
  }
}

spec fn has_values(selection: Selection, groups: [Market], values: [Int], count: Int) -> Bool {
  every i, group in groups {
    if i < count {
      values.get(i) is some(value) and value_in(group.offers, selection) == value
    }
  }
}
