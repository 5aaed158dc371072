// Why a winner's cost in its group is its cost in the auction.

part of combining

// The other groups get the same with the winner as without it, so they needn't have been searched.
pub proof fn cost_is_exact(
  groups: [Market],
  whole: Market,
  goods: [Good],
  bids: [Bid],
  teams: [Team],
  at: Int,
  winners: Selection,
  winner: Offer,
  cost: Int,
) {
  require divide_auction(groups, whole, goods, bids, teams),
    auction.is_valid(goods, bids, teams),
    0 <= at < groups.size

  spec group = groups[at]
  spec won = value_in(group.offers, winners)

  require group.allows(winners), group.is_upper_bound(won, none)
  require any offer in group.offers { offer == winner }, winners.has(winner.position)
  require group.is_best_value(won - winner.value + cost, :set(winner.set))

  claim is_exact_cost(cost, winner.position, goods, bids, teams)

  best_exists(goods, bids, teams, Selection { positions: [] })
  prove every best: Selection {
    every others: Selection {
      if best.is_best(goods, bids, teams, none)
          and group.admits(others, :set(winner.set))
          and value_in(group.offers, others) == won - winner.value + cost {
        is_exact_cost(cost, winner.position, goods, bids, teams)
      }
    }
  } by {
    beside = spliced(groups, whole, only(groups, at), winners, best)
    swap_in_group(groups, whole, goods, bids, teams, at, winners, best)
    prove beside.is_best(goods, bids, teams, none) and beside.has(winner.position)
    best_without_winner(groups, whole, goods, bids, teams, at, beside, winner, others)
    prove winner.value == value_at(bids, winner.position)
  }
}

// Swapping in the group's best selection without a winner gives the auction's best without it.
proof fn best_without_winner(
  groups: [Market],
  whole: Market,
  goods: [Good],
  bids: [Bid],
  teams: [Team],
  at: Int,
  best: Selection,
  winner: Offer,
  others: Selection,
) {
  require divide_auction(groups, whole, goods, bids, teams), 0 <= at < groups.size

  spec group = groups[at]
  spec without = spliced(groups, whole, only(groups, at), others, best)

  require best.is_best(goods, bids, teams, none),
    best.has(winner.position),
    any offer in group.offers { offer == winner }
  require group.admits(others, :set(winner.set)),
    group.is_upper_bound(value_in(group.offers, others), :set(winner.set))

  claim without.is_best(goods, bids, teams, winner.position)
  claim without.value(bids)
    == best.value(bids) - value_in(group.offers, best) + value_in(group.offers, others)

  prove market.are_from(group.offers, bids, teams)
  swap_in_group(groups, whole, goods, bids, teams, at, others, best)

  // Its alternatives in the group are left out, and any elsewhere would have won beside it.
  prove without.can_win_without(goods, bids, teams, winner.position)
  prove every rival: Selection {
    if rival.can_win_without(goods, bids, teams, winner.position) {
      rival.value(bids) <= without.value(bids)
    }
  } by {
    swap_in_group(groups, whole, goods, bids, teams, at, best, rival)
  }
}
