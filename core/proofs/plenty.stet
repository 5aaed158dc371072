// Why dropping a plentiful good lets in no new selection.

part of plenty

spec fn never_runs_out(whole: Market, good: Int) -> Bool {
  0 <= good < whole.supply.size and every selection: Selection {
    if has_one_per_set(whole.offers, selection) {
      demand_in(whole.offers, selection, good) <= whole.supply[good]
    }
  }
}

// Unlike `never_runs_out`, this holds even if a set wins twice.
spec fn fits_every_selection(whole: Market, good: Int) -> Bool {
  0 <= good < whole.supply.size and every selection: Selection {
    demand_in(whole.offers, selection, good) <= whole.supply[good]
  }
}

spec fn are_plentiful(plentiful: [Bool], whole: Market, first_set_good: Int) -> Bool {
  every good in 0..plentiful.size {
    if plentiful[good] {
      (good < first_set_good and never_runs_out(whole, good)) or fits_every_selection(whole, good)
    }
  }
}

// No request is above its set's amount.
spec fn covers(largest: Map<Size, Int>, wanted: [Request], offers: [Offer]) -> Bool {
  (every _, amount in largest { amount >= 0 }) and every request in wanted {
    request.0 < offers.size
      and largest.get(offers[request.0].set) is some(most)
      and request.1 <= most
  }
}

// The offer is as it was, but for needing none of the plentiful goods.
spec fn is_trimmed(offer: Offer, before: Offer, plentiful: [Bool]) -> Bool {
  offer.is_same_bid(before) and offer.is_valid(plentiful.size) and every good in 0..plentiful.size {
    amount_in(offer.needs, good) == if plentiful[good] { 0 } else { amount_in(before.needs, good) }
  }
}

spec fn amount_for(set: Size, offer: Offer, selection: Selection, good: Int) -> Int {
  if offer.set == set and selection.has(offer.position) { amount_in(offer.needs, good) } else { 0 }
}

proof fn largest_bound_demand(
  largest: Map<Size, Int>,
  wanted: [Request],
  offers: [Offer],
  good: Int,
) {
  require covers(largest, wanted, offers), are_requests(wanted, offers, good)

  spec sets = largest.entry_list()
  claim every selection: Selection {
    if has_one_per_set(offers, selection) {
      demand_in(offers, selection, good) <= sets.sum(set => set.value)
    }
  } by {
    // The demand is added up set by set, and each set's comes from one offer.
    sum_by_rows_or_columns(
      sets,
      offers,
      (set, offer) => amount_for(set.key, offer, selection, good),
      set => offers.sum(offer => amount_for(set.key, offer, selection, good)),
      offer => if selection.has(offer.position) { amount_in(offer.needs, good) } else { 0 },
    )
    prove every set in sets {
      offers.sum(offer => amount_for(set.key, offer, selection, good)) <= set.value
    } by {
      sums.lone_term(offers, offer => amount_for(set.key, offer, selection, good), set.value)
    }
  }
}

proof fn dropping_keeps_selections(
  whole: Market,
  before: Market,
  plentiful: [Bool],
  first_set_good: Size,
) {
  require before.is_valid(),
    before.limits_sets(first_set_good),
    are_plentiful(plentiful, before, first_set_good)
  require whole.supply == before.supply, plentiful.size == before.supply.size
  require whole.offers.size == before.offers.size
  require every i, offer in whole.offers { is_trimmed(offer, before.offers[i], plentiful) }

  claim whole.is_valid() and whole.is_like(before)

  prove every selection: Selection { whole.allows(selection) == before.allows(selection) } by {
    prove every good in 0..plentiful.size {
      demand_in(whole.offers, selection, good)
        == if plentiful[good] { 0 } else { demand_in(before.offers, selection, good) }
    }
  }
}
