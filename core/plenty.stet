// Decides which of an auction's goods are scarce, and takes the others off the offers, so that they
// tie no groups together. Whatever an offer still needs after this counts as scarce.

part proofs/plenty

import ./market { Market, Offer, amount_in, demand_in, has_one_per_set, selected_amount, value_in }
import ./requests { Request, are_requests, requests_by_good }
import ./selection { Selection }
import ./sums

// The goods from `first_set_good` on are those that keep a set of alternatives from winning twice.
pub fn drop_plentiful_needs(edit whole: Market, first_set_good: Size) {
  proved require whole.is_valid() and whole.limits_sets(first_set_good)
  claim whole.is_valid() and whole.is_like(old whole)

  var plentiful = List<Bool>()
  for good, wanted in requests_by_good(whole) {
    invariant plentiful.size == good and are_plentiful(plentiful, whole, first_set_good)

    plentiful.push(
      if good < first_set_good {
        has_enough_for_each_set(whole, good, wanted)
      } else {
        is_uncontested(whole, good, wanted)
      }
    )
  }

  spec before = whole
  for edit offer in whole.offers { drop_needs(edit offer, plentiful) }

  proof dropping_keeps_selections(whole, before, plentiful, first_set_good)
}

fn drop_needs(edit offer: Offer, plentiful: [Bool]) {
  claim if (old offer).is_valid(plentiful.size) { is_trimmed(offer, old offer, plentiful) }

  offer.needs.retain(need => not plentiful[need.good])
}

// A set wins at most once, so of all its requests for a good, only the largest counts.
fn has_enough_for_each_set(whole: Market, good: Size, wanted: [Request]) -> Bool {
  proved require are_requests(wanted, whole.offers, good)
  claim if result { never_runs_out(whole, good) }

  var largest = Map<Size, Int>()
  for at, (index, amount) in wanted {
    invariant covers(largest, wanted[..at], whole.offers)

    edit most = largest.get_or_insert(whole.offers[index].set, 0)
    most = max(most, amount)
  }

  proof largest_bound_demand(largest, wanted, whole.offers, good)
  largest.values().sum(amount => i128(amount)) <= whole.supply[good]
}

// The rule above assumes that no set wins twice, so it can't judge the good that sees to that. A
// set can only do without its own good if it has just one offer.
fn is_uncontested(whole: Market, good: Size, wanted: [Request]) -> Bool {
  proved require whole.is_valid() and are_requests(wanted, whole.offers, good)
  claim if result { fits_every_selection(whole, good) }

  wanted.size == 1 and wanted[0].1 <= whole.supply[good]
}
