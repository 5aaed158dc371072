// Adds limits that whole bids obey anyway, but that parts of bids don't. For example, five lenses
// make only two pairs. Each limit is one more good, so it gets a price and tightens the bound.

part proofs/rounding

import ./market { Market, Need, Offer, amount_in, demand_in, value_in }
import ./requests { Request, are_requests, requests_by_good }
import ./selection { Selection }

// An amount gets a limit of its own if at least one in this many requests for the good asks for it.
// That keeps the market from growing by more than the same factor.
const common_among = 6

pub fn add_implied_goods(edit whole: Market) {
  proved require whole.is_valid()
  claim whole.is_valid() and whole.is_like(old whole)

  for good, wanted in requests_by_good(whole) {
    invariant whole.is_valid() and extends(whole, old whole) and allow_the_same(whole, old whole)

    var counts = Map<Int, Int>()
    for (_, amount) in wanted { counts.increment(amount) }

    for lot, count in counts {
      if whole.supply[good] % lot == 0 or count * common_among < wanted.size { continue }
      if rules_some_out(whole.supply[good], wanted, lot) { add_lots(edit whole, good, wanted, lot) }
    }
  }
}

// An implied good is only added if there wouldn't be enough of it for all the requests at once. Any
// other would take steps, and couldn't tighten the bound.
fn rules_some_out(supply: Int, wanted: [Request], lot: Int) -> Bool {
  spare = supply % lot
  wanted.sum(((_, amount)) => i128(rounded(amount, lot, spare))) > rounded(supply, lot, spare)
}

// Adds one good, which is another one counted in lots.
fn add_lots(edit whole: Market, good: Size, wanted: [Request], lot: Int) {
  proved require whole.is_valid() and good < whole.supply.size
  proved require are_requests(wanted, whole.offers, good)
  claim whole.is_valid() and extends(whole, old whole) and allow_the_same(whole, old whole)

  supply = whole.supply[good]
  spare = supply % lot
  implied = whole.supply.size
  spec before = whole
  for at, (index, amount) in wanted {
    invariant every i, offer in whole.offers {
      if any j in 0..at { wanted[j].0 == i } {
        has_lots(offer, before.offers[i], good, implied, lot, spare)
      } else {
        offer == before.offers[i]
      }
    }

    need = Need { good: implied, amount: rounded(amount, lot, spare) }
    if need.amount > 0 { whole.offers[index].needs.push(need) }
  }

  whole.supply.push(rounded(supply, lot, spare))
  whole.implied_count += 1

  proof lots_keep_selections(whole, before, good, lot, spare)
}

// Measures an amount in lots, without counting the first `spare` units of each, since a supply has
// that many beyond its whole lots. This is known as mixed-integer rounding.
fn rounded(amount: Int, lot: Int, spare: Int) -> Int {
  require amount >= 0, 0 <= spare < lot
  claim result == in_lots(amount, lot, spare)

  amount / lot * (lot - spare) + max(amount % lot - spare, 0)
}
