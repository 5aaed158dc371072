// Finds the best offers for one good, from a table of the most that each amount of it can be worth.
// Its work depends only on the number of offers and the quantity, so near ties can't stall it.

part proofs/knapsack

import ./market { Market, Offer, amount_in, demand_from, value_from }
import ./selection { Selection }

// A table may take as much memory as the branches that it replaces.
const most_bytes = 1 << 26

// A group's first good is never an implied one. That's because an offer lists an implied good after
// the one that implies it, and `groups.split` numbers goods in the order that offers list them.
pub const real_good = 0

pub data Packing { offers: List<Size>, value: Int }

// The steps that the market's table takes. Returns none if its offers compete for more than one
// real good, or the table would be too large.
pub fn steps_for(market: Market) -> Int? {
  claim result is none or market.supply.size > 0

  if market.supply.size - market.implied_count != 1 { return none }

  // For each amount there's an Int, and a flag for each offer.
  if market.supply[real_good] >= most_bytes / (8 + market.offers.size) { return none }
  market.offers.size * (market.supply[real_good] + 1)
}

// The most valuable of the `open` offers that fit in this much of the real good.
pub fn pack(offers: [Offer], open: [Size], quantity: Int) -> Packing {
  proved require quantity >= 0, every offer in offers { amount_in(offer.needs, real_good) >= 0 }
  proved require are_distinct(open)
  claim is_bound(result.value, offers, open, quantity)
  claim are_distinct(result.offers) and every index in result.offers { open.has(index) }

  var most = List.filled(quantity + 1, 0), rows = List<List<Bool>>()
  for at, index in open {
    invariant most.size == quantity + 1 and are_bounds(most, offers, open[..at])

    spec before = most
    rows.push(consider(edit most, real_amount(offers[index]), offers[index].value))

    // This is why the table is a bound, one offer at a time.
    proof bounds_extend(most, before, offers, open[..at], index)
  }

  var taken = List<Size>(), left = quantity
  for at, index in reverse open {
    invariant are_distinct(taken) and every each in taken { open[at..].has(each) }

    if not rows[at][left] { continue }
    taken.push(index)
    left -= real_amount(offers[index])
  }

  Packing { offers: taken, value: most[quantity] }
}

// Lets one more offer raise the `most` that each amount is worth, and says where it did.
fn consider(edit most: List<Int>, amount: Int, value: Int) -> List<Bool> {
  proved require amount >= 0
  claim is_raised(most, old most, amount, value)

  var is_taken = List.filled(most.size, false)
  for room in reverse 0..most.size {
    if room < amount { break }
    with_offer = most[room - amount] + value
    is_taken[room] = with_offer > most[room]
    most[room] = max(most[room], with_offer)
  }

  is_taken
}

fn real_amount(offer: Offer) -> Int {
  claim result == amount_in(offer.needs, real_good)

  offer.needs.sum(need => if need.good == real_good { need.amount } else { 0 })
}

// No selection of these offers that fits in this much of the good is worth more than the bound.
pub spec fn is_bound(bound: Int, offers: [Offer], indexes: [Size], room: Int) -> Bool {
  every selection: Selection {
    if demand_from(offers, indexes, selection, real_good) <= room {
      value_from(offers, indexes, selection) <= bound
    }
  }
}

pub spec fn are_distinct(indexes: [Size]) -> Bool {
  every i, index in indexes {
    every j in 0..i { indexes[j] != index }
  }
}
