// Why what's true of each group's market is true of the caller's auction. This file adds up the
// groups' bounds, and has what its three parts share.

part combining/winner_costs, combining/team_costs, combining/contenders

import ../auction { Bid, Good, Team }
import ../groups { are_parts_of }
import ../market { Market, Offer, demand_in, has_position, has_team, value_in }
import ../selection {
  Selection, are_enough, is_by, is_exact_cost, is_exact_team_cost, is_flagged, is_upper_bound,
  value_at,
}

// The groups are the parts of a market that stands for the auction.
pub spec fn divide_auction(
  groups: [Market],
  whole: Market,
  goods: [Good],
  bids: [Bid],
  teams: [Team],
) -> Bool {
  whole.is_valid() and whole.stands_for(goods, bids, teams) and are_parts_of(groups, whole)
}

// Markets that are alike can be swapped for each other, both the whole and its parts.
pub proof fn likes_are_parts(
  parts: [Market],
  whole: Market,
  like_parts: [Market],
  like_whole: Market,
) {
  require are_parts_of(parts, whole), whole.is_like(like_whole), like_parts.size == parts.size
  require every i, part in like_parts { part.is_valid() and part.is_like(parts[i]) }
  claim are_parts_of(like_parts, like_whole)

  prove every selection: Selection {
    like_parts.sum(part => value_in(part.offers, selection))
      == parts.sum(part => value_in(part.offers, selection))
  }
}

pub proof fn bounds_add_up(
  groups: [Market],
  whole: Market,
  goods: [Good],
  bids: [Bid],
  teams: [Team],
  bounds: [Int],
) {
  require divide_auction(groups, whole, goods, bids, teams), bounds.size == groups.size
  require every i, group in groups { group.is_upper_bound(bounds[i], none) }
  claim is_upper_bound(bounds.sum(), goods, bids, teams)
}

// The offers that `inside` selects in the `marked` groups, and those that `outside` selects
// elsewhere.
spec fn spliced(
  groups: [Market],
  whole: Market,
  marked: [Bool],
  inside: Selection,
  outside: Selection,
) -> Selection {
  claim every position: Int {
    result.has(position)
      == (has_position(whole.offers, position)
        and if is_in_marked(groups, marked, position) {
          inside.has(position)
        } else {
          outside.has(position)
        })
  }

  claim market.is_among(result, whole.offers)

  positions = whole.offers.map(offer => Int(offer.position))
  Selection {
    positions: positions.filter(position => if is_in_marked(groups, marked, position) {
      inside.has(position)
    } else {
      outside.has(position)
    }),
  }
}

spec fn is_in_marked(groups: [Market], marked: [Bool], position: Int) -> Bool {
  any i, group in groups {
    is_flagged(marked, i) and has_position(group.offers, position)
  }
}

// Marks just one of the groups.
spec fn only(groups: [Market], at: Int) -> [Bool] {
  claim every i: Int { is_flagged(result, i) == (0 <= i < groups.size and i == at) }

  range_list(0, groups.size).map(i => i == at)
}

// No offer is in two groups, so each group sees just one of the two selections.
proof fn spliced_in_groups(
  groups: [Market],
  whole: Market,
  marked: [Bool],
  inside: Selection,
  outside: Selection,
) {
  require are_parts_of(groups, whole)

  spec both = spliced(groups, whole, marked, inside, outside)
  claim every i, group in groups {
    are_same_in(group, both, if is_flagged(marked, i) { inside } else { outside })
  } by {
    only_own_offers_count(group, both, if is_flagged(marked, i) { inside } else { outside })
  }
}

// What's selected in one group can be swapped for anything else that fits there.
proof fn swap_in_group(
  groups: [Market],
  whole: Market,
  goods: [Good],
  bids: [Bid],
  teams: [Team],
  at: Int,
  inside: Selection,
  outside: Selection,
) {
  require divide_auction(groups, whole, goods, bids, teams), 0 <= at < groups.size
  require groups[at].allows(inside), outside.can_win(goods, bids, teams)

  spec offers = groups[at].offers
  spec both = spliced(groups, whole, only(groups, at), inside, outside)
  claim both.can_win(goods, bids, teams)
    and groups[at].allows(outside)
    and value_in(offers, both) == value_in(offers, inside)
  claim both.value(bids)
    == outside.value(bids) - value_in(offers, outside) + value_in(offers, inside)
  claim every i, group in groups {
    i == at or value_in(group.offers, both) == value_in(group.offers, outside)
  }

  spliced_in_groups(groups, whole, only(groups, at), inside, outside)
  sum_differs_at(
    groups,
    at,
    group => value_in(group.offers, both),
    group => value_in(group.offers, outside),
  )
}

// A best selection stays best if it's `kept` in some groups, and in the others gives way to what
// was `won`, so long as that can't be beaten there.
proof fn best_stays_best(
  groups: [Market],
  whole: Market,
  goods: [Good],
  bids: [Bid],
  teams: [Team],
  kept: [Bool],
  best: Selection,
  won: Selection,
) {
  require divide_auction(groups, whole, goods, bids, teams)
  require best.is_best(goods, bids, teams, none), won.can_win(goods, bids, teams)
  require every i, group in groups {
    is_flagged(kept, i) or group.is_upper_bound(value_in(group.offers, won), none)
  }

  spec both = spliced(groups, whole, kept, best, won)
  claim both.is_best(goods, bids, teams, none)

  spliced_in_groups(groups, whole, kept, best, won)
  prove every group in groups {
    group.allows(both) and value_in(group.offers, best) <= value_in(group.offers, both)
  }

  prove best.value(bids) <= both.value(bids)
}

spec fn are_same_in(group: Market, a: Selection, b: Selection) -> Bool {
  group.allows(a) == group.allows(b) and value_in(group.offers, a) == value_in(group.offers, b)
}

proof fn only_own_offers_count(group: Market, a: Selection, b: Selection) {
  require every offer in group.offers { a.has(offer.position) == b.has(offer.position) }
  claim are_same_in(group, a, b)
}

// A selection that isn't the best can be improved, and that can't go on past the sum of all the
// bids.
pub proof fn best_exists(goods: [Good], bids: [Bid], teams: [Team], start: Selection) {
  require auction.are_valid_bids(bids, goods), start.can_win(goods, bids, teams)
  decreases max(sum_of_all(bids) - start.value(bids), 0)
  claim any best: Selection { best.is_best(goods, bids, teams, none) }

  if not start.is_best(goods, bids, teams, none) {
    prove every better: Selection {
      if better.can_win(goods, bids, teams) and better.value(bids) > start.value(bids) {
        any best: Selection { best.is_best(goods, bids, teams, none) }
      }
    } by {
      best_exists(goods, bids, teams, better)
    }
  }
}

spec fn sum_of_all(bids: [Bid]) -> Int { range_list(0, bids.size).sum(at => value_at(bids, at)) }
