// Adds limits that whole bids obey anyway, but that parts of bids don't. For example, five lenses
// make only two pairs. Each limit is one more good, so it gets a price and tightens the bound.

import ./market { Market, Need }

// An amount gets a limit of its own if at least one in this many requests for the good asks for it.
// That keeps the market from growing by more than the same factor.
const common_among = 6

pub fn add_implied_goods(edit whole: Market) {
  var requests = List.filled(whole.supply.size, List<(Size, Int)>())
  for index, offer in whole.offers {
    for need in offer.needs { requests[need.good].push((index, need.amount)) }
  }

  for good, wanted in requests {
    supply = whole.supply[good]
    var counts = Map<Int, Int>()
    for (_, amount) in wanted { counts.increment(amount) }

    for lot, count in counts {
      if supply % lot == 0 or count * common_among < wanted.size { continue }
      for (index, amount) in wanted {
        need = Need { good: whole.supply.size, amount: rounded(amount, lot, supply % lot) }
        if need.amount > 0 { whole.offers[index].needs.push(need) }
      }

      whole.supply.push(rounded(supply, lot, supply % lot))
    }
  }
}

// Measures an amount in lots, without counting the first `spare` units of each, since a supply has
// that many beyond its whole lots. This is known as mixed-integer rounding.
fn rounded(amount: Int, lot: Int, spare: Int) -> Int {
  require amount >= 0, 0 <= spare < lot
  claim result == in_lots(amount, lot, spare)

  amount / lot * (lot - spare) + max(amount % lot - spare, 0)
}

// Amounts that fit in a supply still fit once they and the supply are rounded, so an implied good
// never rules out a selection.
pub proof fn rounding_keeps_fit(amounts: [Int], supply: Int, lot: Int, spare: Int) {
  require 0 <= spare < lot, every amount in amounts { amount >= 0 }, amounts.sum() <= supply
  claim amounts.sum(amount => in_lots(amount, lot, spare)) <= in_lots(supply, lot, spare)

  if amounts.last() is some(last) {
    rest = amounts[..amounts.size - 1]
    rounding_keeps_fit(rest, supply - last, lot, spare)
    parts_round_lower(supply - last, last, lot, spare)
  }
}

proof fn parts_round_lower(a: Int, b: Int, lot: Int, spare: Int) {
  require a >= 0, b >= 0, 0 <= spare < lot
  claim in_lots(a, lot, spare) + in_lots(b, lot, spare) <= in_lots(a + b, lot, spare)

  if a % lot + b % lot < lot {
    prove (a + b) / lot == a / lot + b / lot and (a + b) % lot == a % lot + b % lot
  } else {
    prove (a + b) / lot == a / lot + b / lot + 1 and (a + b) % lot == a % lot + b % lot - lot
  }
}

spec fn in_lots(amount: Int, lot: Int, spare: Int) -> Int {
  if lot <= 0 { 0 } else { amount / lot * (lot - spare) + max(amount % lot - spare, 0) }
}
