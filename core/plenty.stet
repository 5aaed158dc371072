// Takes the goods that can't run out off the offers, so that they tie no groups together. A set of
// alternatives wins at most once, so of all its requests for a good, only the largest counts.

part proofs/plenty

import ./market { Market, Offer, amount_in, demand_in, has_one_per_set, selected_amount, value_in }
import ./requests { Request, are_requests, requests_by_good }
import ./selection { Selection }
import ./sums

// Only the caller's goods and the teams' caps are dropped, which come before the sets' goods.
// Those are what keeps a set from winning twice.
pub fn drop_plentiful_needs(edit whole: Market, first_set_good: Size) {
  proved require whole.is_valid() and whole.limits_sets(first_set_good)
  claim whole.is_valid() and whole.is_like(old whole)

  var plentiful = List<Bool>()
  for good, wanted in requests_by_good(whole) {
    invariant plentiful.size == good and are_plentiful(plentiful, whole, first_set_good)

    plentiful.push(good < first_set_good and is_plentiful(whole, good, wanted))
  }

  spec before = whole
  for edit offer in whole.offers { drop_needs(edit offer, plentiful) }

  proof dropping_keeps_selections(whole, before, plentiful, first_set_good)
}

fn drop_needs(edit offer: Offer, plentiful: [Bool]) {
  claim if (old offer).is_valid(plentiful.size) { is_trimmed(offer, old offer, plentiful) }

  offer.needs.retain(need => not plentiful[need.good])
}

fn is_plentiful(whole: Market, good: Size, wanted: [Request]) -> Bool {
  proved require are_requests(wanted, whole.offers, good)
  claim if result { never_runs_out(whole, good) }

  var largest = Map<Size, Int>()
  for at, (index, amount) in wanted {
    invariant covers(largest, wanted[..at], whole.offers)

    edit most = largest.get_or_insert(whole.offers[index].set, 0)
    most = max(most, amount)
  }

  proof largest_bound_demand(largest, wanted, whole.offers, good)
  largest.values().sum(amount => i128(amount)) <= whole.supply[good]
}
