// Why what's true of each group's market is true of the caller's auction. It's all proof.

import ./auction { Bid, Good }
import ./groups { are_parts_of }
import ./market { Market, value_in }
import ./selection { Selection, is_upper_bound }

// The groups are the parts of a market that stands for the auction.
pub spec fn divide_auction(groups: [Market], whole: Market, goods: [Good], bids: [Bid]) -> Bool {
  whole.is_valid() and whole.stands_for(goods, bids) and are_parts_of(groups, whole)
}

// Markets that are alike can be swapped for each other, both the whole and its parts.
pub proof fn likes_are_parts(
  parts: [Market],
  whole: Market,
  like_parts: [Market],
  like_whole: Market,
) {
  require are_parts_of(parts, whole), whole.is_like(like_whole), like_parts.size == parts.size
  require every i, part in like_parts { part.is_valid() and part.is_like(parts[i]) }
  claim are_parts_of(like_parts, like_whole)

  prove every selection: Selection {
    like_parts.sum(part => value_in(part.offers, selection))
      == parts.sum(part => value_in(part.offers, selection))
  } by {
    prove every i, part in like_parts {
      value_in(part.offers, selection) == value_in(parts[i].offers, selection)
    }
  }
}

pub proof fn bounds_add_up(
  groups: [Market],
  whole: Market,
  goods: [Good],
  bids: [Bid],
  bounds: [Int],
) {
  require divide_auction(groups, whole, goods, bids), bounds.size == groups.size
  require every i, group in groups { group.is_upper_bound(bounds[i], none) }
  claim is_upper_bound(bounds.sum(), goods, bids)

  prove every selection: Selection {
    if selection.can_win(goods, bids) { selection.value(bids) <= bounds.sum() }
  } by {
    prove every i, group in groups { value_in(group.offers, selection) <= bounds[i] }
  }
}
