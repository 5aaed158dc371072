// The words in which the claims say what the right answer is. These are written from the spec, in
// terms of the caller's own goods and bids, and nothing here is built into the package.

import ./auction { Bid, Good, amount_of }

// Any set of bids at all, named by their positions in the caller's list. A number that's repeated,
// or that's no bid's position, makes no difference.
pub spec data Selection { positions: List<Int> }

pub spec fn Selection.has(self, position: Int) -> Bool { @positions.has(position) }

pub spec fn Selection.value(self, bids: [Bid]) -> Int {
  range_list(0, bids.size).sum(at => if @has(at) { value_at(bids, at) } else { 0 })
}

// How much of a good the selected bids ask for.
pub spec fn Selection.demand(self, bids: [Bid], good: Text) -> Int {
  range_list(0, bids.size).sum(at => if @has(at) { amount_at(bids, at, good) } else { 0 })
}

// There's enough of every good for the whole bundles, and no two of the bids are alternatives.
pub spec fn Selection.can_win(self, goods: [Good], bids: [Bid]) -> Bool {
  (every good in goods { @demand(bids, good.name) <= good.quantity }) and every a in 0..bids.size {
    every b in 0..bids.size {
      if @has(a) and @has(b) and are_one_team(bids, a, b) { a == b }
    }
  }
}

pub spec fn is_upper_bound(bound: Int, goods: [Good], bids: [Bid]) -> Bool {
  every selection: Selection {
    if selection.can_win(goods, bids) { selection.value(bids) <= bound }
  }
}

// These are the same bid, or are alternatives.
pub spec fn are_one_team(bids: [Bid], a: Int, b: Int) -> Bool {
  0 <= a < bids.size
    and 0 <= b < bids.size
    and (a == b or (bids[a].one_of is not none and bids[a].one_of == bids[b].one_of))
}

pub spec fn value_at(bids: [Bid], at: Int) -> Int {
  if 0 <= at < bids.size { bids[at].value } else { 0 }
}

pub spec fn amount_at(bids: [Bid], at: Int, good: Text) -> Int {
  if 0 <= at < bids.size { amount_of(bids[at].bundle, good) } else { 0 }
}
