// A slow and obvious version of the spec, which calls nothing of the package's.

import bundles { Bid, Good }

pub fn amount_wanted(bids: [Bid], good: Text) -> i128 {
  var total = i128(0)
  for bid in bids {
    for (name, amount) in bid.bundle {
      if name == good { total += amount }
    }
  }

  total
}

pub fn can_all_win(goods: [Good], bids: [Bid]) -> Bool {
  labels = bids.filter_map(bid => bid.one_of)
  Set.of(labels).size == labels.size
    and goods.all(good => amount_wanted(bids, good.name) <= good.quantity)
}

// Tries every selection.
pub fn best_value(goods: [Good], bids: [Bid]) -> Int { best_with(goods, [], bids) }

// What the others would win without the winner's team, less what they did win.
pub fn cost_to_others(goods: [Good], bids: [Bid], won: [Bid], winner: Bid) -> Int {
  best_value(goods, others(bids, winner)) - others(won, winner).sum(bid => bid.value)
}

fn others(bids: [Bid], winner: Bid) -> List<Bid> {
  bids.filter(
    bid => bid.name != winner.name and (bid.one_of is none or bid.one_of != winner.one_of)
  )
}

fn best_with(goods: [Good], chosen: List<Bid>, rest: [Bid]) -> Int {
  next = rest.first() else return chosen.sum(bid => bid.value)
  without = best_with(goods, chosen, rest[1..])
  more = chosen + [next]
  if can_all_win(goods, more) { max(without, best_with(goods, more, rest[1..])) } else { without }
}

expect best_value(
  [Good { name: "x", quantity: 2 }],
  [
    Bid { name: "a", value: 5, bundle: [("x", 2)] },
    Bid { name: "b", value: 3, bundle: [("x", 1)], one_of: "team" },
    Bid { name: "c", value: 4, bundle: [("x", 1)], one_of: "team" },
    Bid { name: "d", value: 2, bundle: [("x", 1)] },
  ],
) == 6
