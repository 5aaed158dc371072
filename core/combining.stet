// Why what's true of each group's market is true of the caller's auction. It's all proof.

import ./auction { Bid, Good, Team }
import ./groups { are_parts_of }
import ./market { Market, Offer, demand_in, has_position, value_in }
import ./selection { Selection, is_exact_cost, is_upper_bound, value_at }

// The groups are the parts of a market that stands for the auction.
pub spec fn divide_auction(
  groups: [Market],
  whole: Market,
  goods: [Good],
  bids: [Bid],
  teams: [Team],
) -> Bool {
  whole.is_valid() and whole.stands_for(goods, bids, teams) and are_parts_of(groups, whole)
}

// Markets that are alike can be swapped for each other, both the whole and its parts.
pub proof fn likes_are_parts(
  parts: [Market],
  whole: Market,
  like_parts: [Market],
  like_whole: Market,
) {
  require are_parts_of(parts, whole), whole.is_like(like_whole), like_parts.size == parts.size
  require every i, part in like_parts { part.is_valid() and part.is_like(parts[i]) }
  claim are_parts_of(like_parts, like_whole)

  prove every selection: Selection {
    like_parts.sum(part => value_in(part.offers, selection))
      == parts.sum(part => value_in(part.offers, selection))
  }
}

pub proof fn bounds_add_up(
  groups: [Market],
  whole: Market,
  goods: [Good],
  bids: [Bid],
  teams: [Team],
  bounds: [Int],
) {
  require divide_auction(groups, whole, goods, bids, teams), bounds.size == groups.size
  require every i, group in groups { group.is_upper_bound(bounds[i], none) }
  claim is_upper_bound(bounds.sum(), goods, bids, teams)
}

// The other groups get the same with the winner as without it, so a cost within its group is its
// cost in the auction. They needn't have been searched.
pub proof fn cost_is_exact(
  groups: [Market],
  whole: Market,
  goods: [Good],
  bids: [Bid],
  teams: [Team],
  at: Int,
  winners: Selection,
  winner: Offer,
  cost: Int,
) {
  require divide_auction(groups, whole, goods, bids, teams),
    auction.is_valid(goods, bids, teams),
    0 <= at < groups.size

  spec group = groups[at]
  spec won = value_in(group.offers, winners)

  require group.allows(winners), group.is_upper_bound(won, none)
  require any offer in group.offers { offer == winner }, winners.has(winner.position)
  require group.is_best_value(won - winner.value + cost, :set(winner.set))

  claim is_exact_cost(cost, winner.position, goods, bids, teams)

  best_exists(goods, bids, teams, Selection { positions: [] })
  prove every best: Selection {
    every others: Selection {
      if best.is_best(goods, bids, teams, none)
          and group.admits(others, :set(winner.set))
          and value_in(group.offers, others) == won - winner.value + cost {
        is_exact_cost(cost, winner.position, goods, bids, teams)
      }
    }
  } by {
    beside = swapped(whole, group, winners, best)
    swap_in_group(groups, whole, goods, bids, teams, at, winners, best)
    prove beside.is_best(goods, bids, teams, none) and beside.has(winner.position)
    best_without_winner(groups, whole, goods, bids, teams, at, beside, winner, others)
    prove winner.value == value_at(bids, winner.position)
  }
}

// Swapping in the group's best selection without a winner gives the auction's best without it.
proof fn best_without_winner(
  groups: [Market],
  whole: Market,
  goods: [Good],
  bids: [Bid],
  teams: [Team],
  at: Int,
  best: Selection,
  winner: Offer,
  others: Selection,
) {
  require divide_auction(groups, whole, goods, bids, teams), 0 <= at < groups.size

  spec group = groups[at]
  spec without = swapped(whole, group, others, best)

  require best.is_best(goods, bids, teams, none),
    best.has(winner.position),
    any offer in group.offers { offer == winner }
  require group.admits(others, :set(winner.set)),
    group.is_upper_bound(value_in(group.offers, others), :set(winner.set))

  claim without.is_best(goods, bids, teams, winner.position)
  claim without.value(bids)
    == best.value(bids) - value_in(group.offers, best) + value_in(group.offers, others)

  prove market.are_from(group.offers, bids, teams)
  swap_in_group(groups, whole, goods, bids, teams, at, others, best)

  // Its alternatives in the group are left out, and any elsewhere would have won beside it.
  prove without.can_win_without(goods, bids, teams, winner.position)
  prove every rival: Selection {
    if rival.can_win_without(goods, bids, teams, winner.position) {
      rival.value(bids) <= without.value(bids)
    }
  } by {
    swap_in_group(groups, whole, goods, bids, teams, at, best, rival)
  }
}

// The offers that `inside` selects in the group, and those that `outside` selects elsewhere.
spec fn swapped(whole: Market, group: Market, inside: Selection, outside: Selection) -> Selection {
  claim every position: Int {
    result.has(position)
      == (has_position(whole.offers, position)
        and if has_position(group.offers, position) {
          inside.has(position)
        } else {
          outside.has(position)
        })
  }

  claim market.is_among(result, whole.offers)

  positions = whole.offers.map(offer => Int(offer.position))
  Selection {
    positions: positions.filter(position => if has_position(group.offers, position) {
      inside.has(position)
    } else {
      outside.has(position)
    }),
  }
}

// What's selected in one group can be swapped for anything else that fits there.
proof fn swap_in_group(
  groups: [Market],
  whole: Market,
  goods: [Good],
  bids: [Bid],
  teams: [Team],
  at: Int,
  inside: Selection,
  outside: Selection,
) {
  require divide_auction(groups, whole, goods, bids, teams), 0 <= at < groups.size
  require groups[at].allows(inside), outside.can_win(goods, bids, teams)

  spec offers = groups[at].offers
  spec both = swapped(whole, groups[at], inside, outside)
  claim both.can_win(goods, bids, teams)
    and groups[at].allows(outside)
    and value_in(offers, both) == value_in(offers, inside)
  claim both.value(bids)
    == outside.value(bids) - value_in(offers, outside) + value_in(offers, inside)

  only_own_offers_count(groups[at], both, inside)
  prove every i, group in groups {
    if i != at {
      group.allows(both) and value_in(group.offers, both) == value_in(group.offers, outside)
    }
  } by {
    only_own_offers_count(group, both, outside)
  }

  sum_differs_at(
    groups,
    at,
    group => value_in(group.offers, both),
    group => value_in(group.offers, outside),
  )
}

pub proof fn only_own_offers_count(group: Market, a: Selection, b: Selection) {
  require every offer in group.offers { a.has(offer.position) == b.has(offer.position) }
  claim group.allows(a) == group.allows(b)
    and value_in(group.offers, a) == value_in(group.offers, b)
}

// A selection that isn't the best can be improved, and that can't go on past the sum of all the
// bids.
proof fn best_exists(goods: [Good], bids: [Bid], teams: [Team], start: Selection) {
  require auction.are_valid_bids(bids, goods), start.can_win(goods, bids, teams)
  decreases max(sum_of_all(bids) - start.value(bids), 0)
  claim any best: Selection { best.is_best(goods, bids, teams, none) }

  if not start.is_best(goods, bids, teams, none) {
    prove every better: Selection {
      if better.can_win(goods, bids, teams) and better.value(bids) > start.value(bids) {
        any best: Selection { best.is_best(goods, bids, teams, none) }
      }
    } by {
      best_exists(goods, bids, teams, better)
    }
  }
}

spec fn sum_of_all(bids: [Bid]) -> Int { range_list(0, bids.size).sum(at => value_at(bids, at)) }
