// Why a best selection needs no losing bid from a group whose winners are settled.

part of combining

// A best selection stays best if it's given the winners of the groups that are `settled`.
pub proof fn contenders_are_enough(
  groups: [Market],
  whole: Market,
  goods: [Good],
  bids: [Bid],
  teams: [Team],
  settled: [Bool],
  contenders: [Bool],
  won: Selection,
) {
  require divide_auction(groups, whole, goods, bids, teams), won.can_win(goods, bids, teams)
  require market.is_among(won, whole.offers)
  require settled.size == groups.size, contenders.size == bids.size
  require every at in 0..bids.size {
    if won.has(at) { contenders[at] }
  }

  require every i, group in groups {
    if settled[i] {
      group.is_upper_bound(value_in(group.offers, won), none)
    } else {
      every offer in group.offers { is_flagged(contenders, offer.position) }
    }
  }

  claim are_enough(contenders, won, goods, bids, teams)

  prove every best: Selection {
    if best.is_best(goods, bids, teams, none) {
      any narrow: Selection {
        narrow.is_best(goods, bids, teams, none) and narrow.narrows(best, contenders, won)
      }
    }
  } by {
    narrow = narrowed(groups, whole, settled, won, best)
    prove every i, group in groups {
      group.allows(narrow) and value_in(group.offers, best) <= value_in(group.offers, narrow)
    } by {
      narrowed_in_group(groups, whole, settled, won, best, i)
      only_own_offers_count(group, narrow, if settled[i] { won } else { best })
    }

    sum_le(groups, group => value_in(group.offers, best), group => value_in(group.offers, narrow))

    prove narrow.narrows(best, contenders, won)
  }
}

// The offers that are `won` in the settled groups, and the `best` elsewhere.
spec fn narrowed(
  groups: [Market],
  whole: Market,
  settled: [Bool],
  won: Selection,
  best: Selection,
) -> Selection {
  claim every position: Int {
    result.has(position)
      == (has_position(whole.offers, position)
        and if is_unsettled(groups, settled, position) {
          best.has(position)
        } else {
          won.has(position)
        })
  }

  claim market.is_among(result, whole.offers)

  positions = whole.offers.map(offer => Int(offer.position))
  Selection {
    positions: positions.filter(position => if is_unsettled(groups, settled, position) {
      best.has(position)
    } else {
      won.has(position)
    }),
  }
}

proof fn narrowed_in_group(
  groups: [Market],
  whole: Market,
  settled: [Bool],
  won: Selection,
  best: Selection,
  at: Int,
) {
  require are_parts_of(groups, whole), 0 <= at < groups.size

  spec source = if is_flagged(settled, at) { won } else { best }
  claim every offer in groups[at].offers {
    narrowed(groups, whole, settled, won, best).has(offer.position) == source.has(offer.position)
  }
}

spec fn is_unsettled(groups: [Market], settled: [Bool], position: Int) -> Bool {
  any i, group in groups {
    not is_flagged(settled, i) and has_position(group.offers, position)
  }
}
