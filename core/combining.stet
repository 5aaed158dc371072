// Why what's true of each group's market is true of the caller's auction. It's all proof.

import ./auction { Bid, Good, Team }
import ./groups { are_parts_of }
import ./market { Market, Offer, demand_in, has_position, has_team, value_in }
import ./selection {
  Selection, are_enough, is_by, is_exact_cost, is_exact_team_cost, is_flagged, is_upper_bound,
  value_at,
}

// The groups are the parts of a market that stands for the auction.
pub spec fn divide_auction(
  groups: [Market],
  whole: Market,
  goods: [Good],
  bids: [Bid],
  teams: [Team],
) -> Bool {
  whole.is_valid() and whole.stands_for(goods, bids, teams) and are_parts_of(groups, whole)
}

// Markets that are alike can be swapped for each other, both the whole and its parts.
pub proof fn likes_are_parts(
  parts: [Market],
  whole: Market,
  like_parts: [Market],
  like_whole: Market,
) {
  require are_parts_of(parts, whole), whole.is_like(like_whole), like_parts.size == parts.size
  require every i, part in like_parts { part.is_valid() and part.is_like(parts[i]) }
  claim are_parts_of(like_parts, like_whole)

  prove every selection: Selection {
    like_parts.sum(part => value_in(part.offers, selection))
      == parts.sum(part => value_in(part.offers, selection))
  }
}

pub proof fn bounds_add_up(
  groups: [Market],
  whole: Market,
  goods: [Good],
  bids: [Bid],
  teams: [Team],
  bounds: [Int],
) {
  require divide_auction(groups, whole, goods, bids, teams), bounds.size == groups.size
  require every i, group in groups { group.is_upper_bound(bounds[i], none) }
  claim is_upper_bound(bounds.sum(), goods, bids, teams)
}

// The other groups get the same with the winner as without it, so a cost within its group is its
// cost in the auction. They needn't have been searched.
pub proof fn cost_is_exact(
  groups: [Market],
  whole: Market,
  goods: [Good],
  bids: [Bid],
  teams: [Team],
  at: Int,
  winners: Selection,
  winner: Offer,
  cost: Int,
) {
  require divide_auction(groups, whole, goods, bids, teams),
    auction.is_valid(goods, bids, teams),
    0 <= at < groups.size

  spec group = groups[at]
  spec won = value_in(group.offers, winners)

  require group.allows(winners), group.is_upper_bound(won, none)
  require any offer in group.offers { offer == winner }, winners.has(winner.position)
  require group.is_best_value(won - winner.value + cost, :set(winner.set))

  claim is_exact_cost(cost, winner.position, goods, bids, teams)

  best_exists(goods, bids, teams, Selection { positions: [] })
  prove every best: Selection {
    every others: Selection {
      if best.is_best(goods, bids, teams, none)
          and group.admits(others, :set(winner.set))
          and value_in(group.offers, others) == won - winner.value + cost {
        is_exact_cost(cost, winner.position, goods, bids, teams)
      }
    }
  } by {
    beside = swapped(whole, group, winners, best)
    swap_in_group(groups, whole, goods, bids, teams, at, winners, best)
    prove beside.is_best(goods, bids, teams, none) and beside.has(winner.position)
    best_without_winner(groups, whole, goods, bids, teams, at, beside, winner, others)
    prove winner.value == value_at(bids, winner.position)
  }
}

// Swapping in the group's best selection without a winner gives the auction's best without it.
proof fn best_without_winner(
  groups: [Market],
  whole: Market,
  goods: [Good],
  bids: [Bid],
  teams: [Team],
  at: Int,
  best: Selection,
  winner: Offer,
  others: Selection,
) {
  require divide_auction(groups, whole, goods, bids, teams), 0 <= at < groups.size

  spec group = groups[at]
  spec without = swapped(whole, group, others, best)

  require best.is_best(goods, bids, teams, none),
    best.has(winner.position),
    any offer in group.offers { offer == winner }
  require group.admits(others, :set(winner.set)),
    group.is_upper_bound(value_in(group.offers, others), :set(winner.set))

  claim without.is_best(goods, bids, teams, winner.position)
  claim without.value(bids)
    == best.value(bids) - value_in(group.offers, best) + value_in(group.offers, others)

  prove market.are_from(group.offers, bids, teams)
  swap_in_group(groups, whole, goods, bids, teams, at, others, best)

  // Its alternatives in the group are left out, and any elsewhere would have won beside it.
  prove without.can_win_without(goods, bids, teams, winner.position)
  prove every rival: Selection {
    if rival.can_win_without(goods, bids, teams, winner.position) {
      rival.value(bids) <= without.value(bids)
    }
  } by {
    swap_in_group(groups, whole, goods, bids, teams, at, best, rival)
  }
}

// A team's costs in the groups add up to its cost in the auction. The groups where it has no offers
// get the same with it as without it, so they needn't have been searched.
pub proof fn team_costs_add_up(
  groups: [Market],
  whole: Market,
  goods: [Good],
  bids: [Bid],
  teams: [Team],
  team: Size,
  won: Selection,
  costs: [Int],
) {
  require divide_auction(groups, whole, goods, bids, teams), auction.is_valid(goods, bids, teams)
  require team < teams.size, costs.size == groups.size
  require won.can_win(goods, bids, teams), market.is_among(won, whole.offers)

  spec name = teams[team].name
  spec own = won.of_team(bids, name)

  require every i, group in groups { group.has_team_cost(costs[i], team, won, own) }

  claim is_exact_team_cost(costs.sum(), name, won, goods, bids, teams)

  best_exists(goods, bids, teams, won)
  prove every best: Selection {
    if best.is_best(goods, bids, teams, none) {
      is_exact_team_cost(costs.sum(), name, won, goods, bids, teams)
    }
  } by {
    beside = beside_team(groups, whole, bids, team, name, won, best)
    best_beside_team(groups, whole, goods, bids, teams, team, won, best)

    values = range_list(0, groups.size)
      .map(i => value_in(groups[i].offers, beside) - value_in(groups[i].offers, own) + costs[i])
    prove every i, group in groups { group.is_best_value(values[i], :team(team)) } by {
      prove market.are_from(group.offers, bids, teams)
      prove has_team(group.offers, team) or value_in(group.offers, own) == 0
    }

    best_without_team(groups, whole, goods, bids, teams, team, values)
    market.values_agree(whole.offers, bids, own)
    values_add_up(groups, beside, own, costs, values)
  }
}

proof fn values_add_up(
  groups: [Market],
  beside: Selection,
  own: Selection,
  costs: [Int],
  values: [Int],
) {
  require costs.size == groups.size, values.size == groups.size
  require every i, group in groups {
    values[i] == value_in(group.offers, beside) - value_in(group.offers, own) + costs[i]
  }

  claim values.sum()
    == groups.sum(group => value_in(group.offers, beside))
      - groups.sum(group => value_in(group.offers, own))
      + costs.sum()

  last = groups.size - 1
  if last >= 0 {
    values_add_up(groups[..last], beside, own, costs[..last], values[..last])
  }
}

// The offers that are `won` in the groups where the team has some, and the `best` elsewhere.
spec fn beside_team(
  groups: [Market],
  whole: Market,
  bids: [Bid],
  team: Size,
  name: Text,
  won: Selection,
  best: Selection,
) -> Selection {
  claim every position: Int {
    result.has(position)
      == (has_position(whole.offers, position)
        and if is_by(bids, position, name) or is_near_team(groups, team, position) {
          won.has(position)
        } else {
          best.has(position)
        })
  }

  claim market.is_among(result, whole.offers)

  positions = whole.offers.map(offer => Int(offer.position))
  Selection {
    positions: positions.filter(
      position => if is_by(bids, position, name) or is_near_team(groups, team, position) {
        won.has(position)
      } else {
        best.has(position)
      }
    ),
  }
}

spec fn is_near_team(groups: [Market], team: Size, position: Int) -> Bool {
  any group in groups {
    has_team(group.offers, team) and has_position(group.offers, position)
  }
}

proof fn best_beside_team(
  groups: [Market],
  whole: Market,
  goods: [Good],
  bids: [Bid],
  teams: [Team],
  team: Size,
  won: Selection,
  best: Selection,
) {
  require divide_auction(groups, whole, goods, bids, teams), team < teams.size
  require won.can_win(goods, bids, teams), best.is_best(goods, bids, teams, none)
  require every group in groups {
    if has_team(group.offers, team) { group.is_upper_bound(value_in(group.offers, won), none) }
  }

  spec beside = beside_team(groups, whole, bids, team, teams[team].name, won, best)
  claim beside.is_best(goods, bids, teams, none)
  claim every group in groups {
    group.allows(beside)
      and group.is_upper_bound(value_in(group.offers, beside), none)
      and if has_team(group.offers, team) {
        value_in(group.offers, beside) == value_in(group.offers, won)
      }
  }

  prove every i, group in groups {
    group.allows(beside)
      and group.is_upper_bound(value_in(group.offers, beside), none)
      and if has_team(group.offers, team) {
        value_in(group.offers, beside) == value_in(group.offers, won)
      }
  } by {
    if has_team(group.offers, team) {
      only_own_offers_count(group, beside, won)
    } else {
      prove market.are_from(group.offers, bids, teams)
      only_own_offers_count(group, beside, best)
      prove every rival: Selection {
        if group.allows(rival) {
          value_in(group.offers, rival) <= value_in(group.offers, best)
        }
      } by {
        swap_in_group(groups, whole, goods, bids, teams, i, rival, best)
      }
    }
  }

  prove beside.can_win(goods, bids, teams)
  sum_le(groups, group => value_in(group.offers, best), group => value_in(group.offers, beside))
  prove best.value(bids) <= beside.value(bids)
}

// A best selection stays best if it's given the winners of the groups that are `settled`.
pub proof fn contenders_are_enough(
  groups: [Market],
  whole: Market,
  goods: [Good],
  bids: [Bid],
  teams: [Team],
  settled: [Bool],
  contenders: [Bool],
  won: Selection,
) {
  require divide_auction(groups, whole, goods, bids, teams), won.can_win(goods, bids, teams)
  require market.is_among(won, whole.offers)
  require settled.size == groups.size, contenders.size == bids.size
  require every at in 0..bids.size {
    if won.has(at) { contenders[at] }
  }

  require every i, group in groups {
    if settled[i] {
      group.is_upper_bound(value_in(group.offers, won), none)
    } else {
      every offer in group.offers { is_flagged(contenders, offer.position) }
    }
  }

  claim are_enough(contenders, won, goods, bids, teams)

  prove every best: Selection {
    if best.is_best(goods, bids, teams, none) {
      any narrow: Selection {
        narrow.is_best(goods, bids, teams, none) and narrow.narrows(best, contenders, won)
      }
    }
  } by {
    narrow = narrowed(groups, whole, settled, won, best)
    prove every i, group in groups {
      group.allows(narrow) and value_in(group.offers, best) <= value_in(group.offers, narrow)
    } by {
      narrowed_in_group(groups, whole, settled, won, best, i)
      only_own_offers_count(group, narrow, if settled[i] { won } else { best })
    }

    sum_le(groups, group => value_in(group.offers, best), group => value_in(group.offers, narrow))

    prove narrow.narrows(best, contenders, won)
  }
}

// The offers that are `won` in the settled groups, and the `best` elsewhere.
spec fn narrowed(
  groups: [Market],
  whole: Market,
  settled: [Bool],
  won: Selection,
  best: Selection,
) -> Selection {
  claim every position: Int {
    result.has(position)
      == (has_position(whole.offers, position)
        and if is_unsettled(groups, settled, position) {
          best.has(position)
        } else {
          won.has(position)
        })
  }

  claim market.is_among(result, whole.offers)

  positions = whole.offers.map(offer => Int(offer.position))
  Selection {
    positions: positions.filter(position => if is_unsettled(groups, settled, position) {
      best.has(position)
    } else {
      won.has(position)
    }),
  }
}

proof fn narrowed_in_group(
  groups: [Market],
  whole: Market,
  settled: [Bool],
  won: Selection,
  best: Selection,
  at: Int,
) {
  require are_parts_of(groups, whole), 0 <= at < groups.size

  spec source = if is_flagged(settled, at) { won } else { best }
  claim every offer in groups[at].offers {
    narrowed(groups, whole, settled, won, best).has(offer.position) == source.has(offer.position)
  }
}

spec fn is_unsettled(groups: [Market], settled: [Bool], position: Int) -> Bool {
  any i, group in groups {
    not is_flagged(settled, i) and has_position(group.offers, position)
  }
}

// The most that can be won without a team is the sum of the most in each group.
proof fn best_without_team(
  groups: [Market],
  whole: Market,
  goods: [Good],
  bids: [Bid],
  teams: [Team],
  team: Size,
  values: [Int],
) {
  require divide_auction(groups, whole, goods, bids, teams), auction.is_valid(goods, bids, teams)
  require team < teams.size, values.size == groups.size
  require every i, group in groups { group.is_best_value(values[i], :team(team)) }

  spec name = teams[team].name
  claim any without: Selection {
    without.is_best_without_team(goods, bids, teams, name) and without.value(bids) == values.sum()
  }

  gather_without_team(groups, whole, goods, bids, teams, team, values, groups.size)
  prove every rival: Selection {
    if rival.can_win_without_team(goods, bids, teams, name) { rival.value(bids) <= values.sum() }
  } by {
    prove every i, group in groups { group.admits(rival, :team(team)) } by {
      prove market.are_from(group.offers, bids, teams)
    }
  }
}

// One selection can have the best of each of the first `count` groups.
proof fn gather_without_team(
  groups: [Market],
  whole: Market,
  goods: [Good],
  bids: [Bid],
  teams: [Team],
  team: Size,
  values: [Int],
  count: Int,
) {
  require divide_auction(groups, whole, goods, bids, teams), auction.is_valid(goods, bids, teams)
  require team < teams.size, values.size == groups.size, 0 <= count <= groups.size
  require every i, group in groups { group.is_best_value(values[i], :team(team)) }
  decreases count

  spec name = teams[team].name
  claim any all: Selection {
    all.can_win_without_team(goods, bids, teams, name) and has_values(all, groups, values, count)
  }

  if count == 0 {
    prove has_values(Selection { positions: [] }, groups, values, count)
  } else {
    last = groups[count - 1]
    gather_without_team(groups, whole, goods, bids, teams, team, values, count - 1)
    prove every rest: Selection {
      every inside: Selection {
        if rest.can_win_without_team(goods, bids, teams, name)
            and has_values(rest, groups, values, count - 1)
            and last.admits(inside, :team(team))
            and value_in(last.offers, inside) == values[count - 1] {
          any all: Selection {
            all.can_win_without_team(goods, bids, teams, name)
              and has_values(all, groups, values, count)
          }
        }
      }
    } by {
      all = swapped(whole, last, inside, rest)
      swap_in_group(groups, whole, goods, bids, teams, count - 1, inside, rest)
      prove market.are_from(last.offers, bids, teams)
      prove all.can_win_without_team(goods, bids, teams, name)
        and has_values(all, groups, values, count)
    }
  }
}

spec fn has_values(selection: Selection, groups: [Market], values: [Int], count: Int) -> Bool {
  every i, group in groups {
    if i < count {
      values.get(i) is some(value) and value_in(group.offers, selection) == value
    }
  }
}

// The offers that `inside` selects in the group, and those that `outside` selects elsewhere.
spec fn swapped(whole: Market, group: Market, inside: Selection, outside: Selection) -> Selection {
  claim every position: Int {
    result.has(position)
      == (has_position(whole.offers, position)
        and if has_position(group.offers, position) {
          inside.has(position)
        } else {
          outside.has(position)
        })
  }

  claim market.is_among(result, whole.offers)

  positions = whole.offers.map(offer => Int(offer.position))
  Selection {
    positions: positions.filter(position => if has_position(group.offers, position) {
      inside.has(position)
    } else {
      outside.has(position)
    }),
  }
}

// What's selected in one group can be swapped for anything else that fits there.
proof fn swap_in_group(
  groups: [Market],
  whole: Market,
  goods: [Good],
  bids: [Bid],
  teams: [Team],
  at: Int,
  inside: Selection,
  outside: Selection,
) {
  require divide_auction(groups, whole, goods, bids, teams), 0 <= at < groups.size
  require groups[at].allows(inside), outside.can_win(goods, bids, teams)

  spec offers = groups[at].offers
  spec both = swapped(whole, groups[at], inside, outside)
  claim both.can_win(goods, bids, teams)
    and groups[at].allows(outside)
    and value_in(offers, both) == value_in(offers, inside)
  claim both.value(bids)
    == outside.value(bids) - value_in(offers, outside) + value_in(offers, inside)
  claim every i, group in groups {
    i == at or value_in(group.offers, both) == value_in(group.offers, outside)
  }

  only_own_offers_count(groups[at], both, inside)
  prove every i, group in groups {
    if i != at {
      group.allows(both) and value_in(group.offers, both) == value_in(group.offers, outside)
    }
  } by {
    only_own_offers_count(group, both, outside)
  }

  sum_differs_at(
    groups,
    at,
    group => value_in(group.offers, both),
    group => value_in(group.offers, outside),
  )
}

pub proof fn only_own_offers_count(group: Market, a: Selection, b: Selection) {
  require every offer in group.offers { a.has(offer.position) == b.has(offer.position) }
  claim group.allows(a) == group.allows(b)
    and value_in(group.offers, a) == value_in(group.offers, b)
}

// A selection that isn't the best can be improved, and that can't go on past the sum of all the
// bids.
pub proof fn best_exists(goods: [Good], bids: [Bid], teams: [Team], start: Selection) {
  require auction.are_valid_bids(bids, goods), start.can_win(goods, bids, teams)
  decreases max(sum_of_all(bids) - start.value(bids), 0)
  claim any best: Selection { best.is_best(goods, bids, teams, none) }

  if not start.is_best(goods, bids, teams, none) {
    prove every better: Selection {
      if better.can_win(goods, bids, teams) and better.value(bids) > start.value(bids) {
        any best: Selection { best.is_best(goods, bids, teams, none) }
      }
    } by {
      best_exists(goods, bids, teams, better)
    }
  }
}

spec fn sum_of_all(bids: [Bid]) -> Int { range_list(0, bids.size).sum(at => value_at(bids, at)) }
