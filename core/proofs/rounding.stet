// Why an implied good rules out no selection.

part of rounding

// The market differs from the earlier one only by having more goods.
spec fn extends(whole: Market, before: Market) -> Bool {
  before.supply.is_prefix_of(whole.supply)
    and whole.offers.size == before.offers.size
    and every i, offer in whole.offers {
      offer.is_same_bid(before.offers[i]) and every good in 0..before.supply.size {
        amount_in(offer.needs, good) == amount_in(before.offers[i].needs, good)
      }
    }
}

spec fn allow_the_same(a: Market, b: Market) -> Bool {
  every selection: Selection { a.allows(selection) == b.allows(selection) }
}

// The offer is as it was, but for needing as much of `implied` as its `good` comes to in lots.
spec fn has_lots(
  offer: Offer,
  before: Offer,
  good: Int,
  implied: Int,
  lot: Int,
  spare: Int,
) -> Bool {
  offer.is_same_bid(before)
    and offer.is_valid(implied + 1)
    and amount_in(offer.needs, implied) == in_lots(amount_in(before.needs, good), lot, spare)
    and every other in 0..implied {
      amount_in(offer.needs, other) == amount_in(before.needs, other)
    }
}

proof fn lots_keep_selections(whole: Market, before: Market, good: Int, lot: Int, spare: Int) {
  require before.is_valid(), 0 <= good < before.supply.size, 0 <= spare < lot
  require whole.supply == before.supply + [in_lots(before.supply[good], lot, spare)]
  require whole.offers.size == before.offers.size
  require every i, offer in whole.offers {
    has_lots(offer, before.offers[i], good, before.supply.size, lot, spare)
  }

  claim whole.is_valid() and extends(whole, before) and allow_the_same(whole, before)

  prove every selection: Selection { whole.allows(selection) == before.allows(selection) } by {
    prove every other in 0..before.supply.size {
      demand_in(whole.offers, selection, other) == demand_in(before.offers, selection, other)
    }

    amounts = before.offers.map(offer => if selection.has(offer.position) {
      amount_in(offer.needs, good)
    } else {
      0
    })

    prove demand_in(before.offers, selection, good) == amounts.sum()
    prove demand_in(whole.offers, selection, before.supply.size)
      == amounts.sum(amount => in_lots(amount, lot, spare))
    if before.allows(selection) { rounding_keeps_fit(amounts, before.supply[good], lot, spare) }
  }
}

// Amounts that fit in a supply still fit once they and the supply are rounded, so an implied good
// never rules out a selection.
proof fn rounding_keeps_fit(amounts: [Int], supply: Int, lot: Int, spare: Int) {
  require 0 <= spare < lot, every amount in amounts { amount >= 0 }, amounts.sum() <= supply
  claim amounts.sum(amount => in_lots(amount, lot, spare)) <= in_lots(supply, lot, spare)

  if amounts.last() is some(last) {
    rest = amounts[..amounts.size - 1]
    rounding_keeps_fit(rest, supply - last, lot, spare)
    parts_round_lower(supply - last, last, lot, spare)
  }
}

proof fn parts_round_lower(a: Int, b: Int, lot: Int, spare: Int) {
  require a >= 0, b >= 0, 0 <= spare < lot
  claim in_lots(a, lot, spare) + in_lots(b, lot, spare) <= in_lots(a + b, lot, spare)

  if a % lot + b % lot < lot {
    prove (a + b) / lot == a / lot + b / lot and (a + b) % lot == a % lot + b % lot
  } else {
    prove (a + b) / lot == a / lot + b / lot + 1 and (a + b) % lot == a % lot + b % lot - lot
  }
}

spec fn in_lots(amount: Int, lot: Int, spare: Int) -> Int {
  if lot <= 0 { 0 } else { amount / lot * (lot - spare) + max(amount % lot - spare, 0) }
}
