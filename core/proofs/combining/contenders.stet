// Why a best selection needs no losing bid from a group whose winners are settled.

part of combining

pub proof fn contenders_are_enough(
  groups: [Market],
  whole: Market,
  goods: [Good],
  bids: [Bid],
  teams: [Team],
  settled: [Bool],
  contenders: [Bool],
  won: Selection,
) {
  require divide_auction(groups, whole, goods, bids, teams), won.can_win(goods, bids, teams)
  require market.is_among(won, whole.offers)
  require settled.size == groups.size, contenders.size == bids.size
  require every at in 0..bids.size {
    if won.has(at) { contenders[at] }
  }

  require every i, group in groups {
    if settled[i] {
      group.is_upper_bound(value_in(group.offers, won), none)
    } else {
      every offer in group.offers { is_flagged(contenders, offer.position) }
    }
  }

  claim are_enough(contenders, won, goods, bids, teams)

  prove every best: Selection {
    if best.is_best(goods, bids, teams, none) {
      any narrow: Selection {
        narrow.is_best(goods, bids, teams, none) and narrow.narrows(best, contenders, won)
      }
    }
  } by {
    unsettled = settled.map(is_settled => not is_settled)
    narrow = spliced(groups, whole, unsettled, best, won)
    best_stays_best(groups, whole, goods, bids, teams, unsettled, best, won)
    prove narrow.narrows(best, contenders, won)
  }
}
