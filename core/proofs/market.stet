// Why a market has the same selections as its auction.

part of market

// Leaving this bid out lowers the value of no selection that can win.
spec fn is_hopeless(bid: Bid, goods: [Good]) -> Bool {
  bid.value == 0 or any good in goods { amount_of(bid.bundle, good.name) > good.quantity }
}

spec fn breaks_a_cap(bid: Bid, caps: Caps) -> Bool {
  any entry in caps.entry_list() { entry.key.taken_by(bid) > entry.value }
}

// The caller's goods come first, then the caps, and then there's one of each other.
spec fn supplies(supply: [Int], goods: [Good], caps: Caps) -> Bool {
  supply.size >= goods.size + caps.size
    and (every number, good in goods { supply[number] == good.quantity })
    and (every cap, entry in caps.entry_list() { supply[goods.size + cap] == entry.value })
    and every good in goods.size + caps.size..supply.size { supply[good] == 1 }
}

spec fn needs_bundle(needs: [Need], bid: Bid, goods: [Good]) -> Bool {
  every number, good in goods { amount_in(needs, number) == amount_of(bid.bundle, good.name) }
}

spec fn needs_caps(needs: [Need], bid: Bid, goods: [Good], caps: Caps) -> Bool {
  every cap, entry in caps.entry_list() {
    amount_in(needs, goods.size + cap) == entry.key.taken_by(bid)
  }
}

// The cap is on wins, or on one of the goods that are needed.
spec fn is_counted(scope: Scope, needs: [Need], goods: [Good]) -> Bool {
  scope.good is none or any need in needs {
    need.good < goods.size and goods[need.good].name == scope.good
  }
}

// Each set has a good of its own, and is named for one of its bids.
spec fn numbers_sets(
  sets: Map<Text, AlternativeSet>,
  bids: [Bid],
  first_good: Int,
  good_count: Int,
) -> Bool {
  (every label, set in sets {
    first_good <= set.good < good_count and set.name < bids.size and bids[set.name].one_of == label
  })
    and every label, set in sets {
      every other_label, other in sets { set.good != other.good or label == other_label }
    }
}

// The offer needs its bid's bundle, its team's caps, and its set's good if it has one, and nothing
// else.
spec fn restates(
  offer: Offer,
  goods: [Good],
  bids: [Bid],
  caps: Caps,
  sets: Map<Text, AlternativeSet>,
) -> Bool {
  bid = bids.get(offer.position) else return false
  offer.value == bid.value
    and needs_bundle(offer.needs, bid, goods)
    and needs_caps(offer.needs, bid, goods, caps)
    and match bid.one_of {
      none => offer.set == offer.position
        and every need in offer.needs { need.good < goods.size + caps.size }
      some(label) => sets.get(label) is some(set)
        and offer.set == set.name
        and amount_in(offer.needs, set.good) == 1
        and every need in offer.needs {
          need.good < goods.size + caps.size or need.good == set.good
        }
    }
}

spec fn Market.restates(
  self,
  goods: [Good],
  bids: [Bid],
  teams: [Team],
  caps: Caps,
  sets: Map<Text, AlternativeSet>,
) -> Bool {
  auction.are_valid_bids(bids, goods)
    and @is_valid()
    and are_caps_of(caps, teams)
    and supplies(@supply, goods, caps)
    and numbers_sets(sets, bids, goods.size + caps.size, @supply.size)
    and (every offer in @offers {
      restates(offer, goods, bids, caps, sets) and has_its_team(offer, bids, teams)
    })
    and every at, bid in bids {
      has_position(@offers, at) or is_hopeless(bid, goods) or breaks_a_cap(bid, caps)
    }
}

proof fn restating_keeps_selections(
  market: Market,
  goods: [Good],
  bids: [Bid],
  teams: [Team],
  caps: Caps,
  sets: Map<Text, AlternativeSet>,
) {
  require market.restates(goods, bids, teams, caps, sets)
  claim market.stands_for(goods, bids, teams)

  prove every selection: Selection {
    if selection.can_win(goods, bids, teams) {
      market.allows(selection) and value_in(market.offers, selection) == selection.value(bids)
    }
  } by {
    allows_winners(market, goods, bids, teams, caps, sets, selection)
  }

  prove every selection: Selection {
    if market.allows(selection) and is_among(selection, market.offers) {
      selection.can_win(goods, bids, teams)
    }
  } by {
    allows_only_winners(market, goods, bids, teams, caps, sets, selection)
  }
}

proof fn allows_winners(
  market: Market,
  goods: [Good],
  bids: [Bid],
  teams: [Team],
  caps: Caps,
  sets: Map<Text, AlternativeSet>,
  selection: Selection,
) {
  require market.restates(goods, bids, teams, caps, sets), selection.can_win(goods, bids, teams)
  claim market.allows(selection) and value_in(market.offers, selection) == selection.value(bids)

  offers = market.offers
  prove every at, bid in bids {
    if selection.has(at) and is_hopeless(bid, goods) { bid.value == 0 }
  } by {
    prove every good in goods { amount_of(bid.bundle, good.name) <= good.quantity } by {
      amounts_are_not_negative(goods, bids, good.name)
    }
  }

  caps_stand_for_teams(caps, teams, bids, selection)
  prove every cap, entry in caps.entry_list() {
    demand_in(offers, selection, goods.size + cap) <= entry.value and every at, bid in bids {
      if selection.has(at) { entry.key.taken_by(bid) <= entry.value }
    }
  } by {
    caps_agree(offers, goods, bids, selection, goods.size + cap, entry.key)
  }

  values_agree(offers, bids, selection)
  prove every good in 0..goods.size {
    demand_in(offers, selection, good) <= market.supply[good]
  } by {
    demands_agree(offers, bids, selection, good, goods[good].name)
  }

  prove every good in goods.size + caps.size..market.supply.size {
    demand_in(offers, selection, good) <= 1
  } by {
    sums.lone_term(
      offers,
      offer => if selection.has(offer.position) { amount_in(offer.needs, good) } else { 0 },
      1,
    )
  }
}

spec fn set_good(offer: Offer, bids: [Bid], sets: Map<Text, AlternativeSet>) -> Int {
  label = bids.get(offer.position)?.one_of else return -1
  set = sets.get(label) else return -1
  set.good
}

proof fn allows_only_winners(
  market: Market,
  goods: [Good],
  bids: [Bid],
  teams: [Team],
  caps: Caps,
  sets: Map<Text, AlternativeSet>,
  selection: Selection,
) {
  require market.restates(goods, bids, teams, caps, sets),
    market.allows(selection),
    is_among(selection, market.offers)
  claim selection.can_win(goods, bids, teams)

  offers = market.offers
  prove every number, good in goods { selection.demand(bids, good.name) <= good.quantity } by {
    demands_agree(offers, bids, selection, number, good.name)
  }

  prove every cap, entry in caps.entry_list() {
    entry.key.taken_in(selection, bids) <= entry.value
  } by {
    caps_agree(offers, goods, bids, selection, goods.size + cap, entry.key)
  }

  caps_stand_for_teams(caps, teams, bids, selection)
  sets_are_limited(market, goods, bids, teams, caps, sets)
}

proof fn sets_are_limited(
  market: Market,
  goods: [Good],
  bids: [Bid],
  teams: [Team],
  caps: Caps,
  sets: Map<Text, AlternativeSet>,
) {
  require market.restates(goods, bids, teams, caps, sets)
  claim market.limits_sets(goods.size + caps.size)

  offers = market.offers
  prove every selection: Selection {
    if every good in goods.size + caps.size..market.supply.size {
      demand_in(offers, selection, good) <= 1
    } {
      has_one_per_set(offers, selection)
    }
  } by {
    prove every i, a in offers {
      every j, b in offers {
        if selection.has(a.position)
            and selection.has(b.position)
            and are_one_set(bids, a.position, b.position) {
          i == j
        }
      }
    } by {
      good = set_good(a, bids, sets)
      sums.terms_within_sum(offers, i, j, offer => if selection.has(offer.position) {
        amount_in(offer.needs, good)
      } else {
        0
      })
    }
  }
}

proof fn amounts_are_not_negative(goods: [Good], bids: [Bid], good: Text) {
  require auction.are_valid_bids(bids, goods)
  claim every at in 0..bids.size { amount_at(bids, at, good) >= 0 }
}

pub proof fn values_agree(offers: [Offer], bids: [Bid], selection: Selection) {
  require have_distinct_positions(offers)
  require every offer in offers {
    offer.position < bids.size and offer.value == bids[offer.position].value
  }

  require every at, bid in bids {
    if selection.has(at) { has_position(offers, at) or bid.value == 0 }
  }

  claim value_in(offers, selection) == selection.value(bids)

  sums.sum_by_key(
    offers,
    offer => offer.position,
    bids.size,
    offer => if selection.has(offer.position) { offer.value } else { 0 },
    at => if selection.has(at) { value_at(bids, at) } else { 0 },
  )
}

proof fn demands_agree(
  offers: [Offer],
  bids: [Bid],
  selection: Selection,
  number: Int,
  name: Text,
) {
  require have_distinct_positions(offers),
    every at in 0..bids.size { amount_at(bids, at, name) >= 0 }
  require every offer in offers {
    offer.position < bids.size
      and amount_in(offer.needs, number) == amount_at(bids, offer.position, name)
  }

  claim demand_in(offers, selection, number) <= selection.demand(bids, name)
  claim if is_among(selection, offers) {
    demand_in(offers, selection, number) == selection.demand(bids, name)
  }

  sums.sum_by_key(
    offers,
    offer => offer.position,
    bids.size,
    offer => if selection.has(offer.position) { amount_in(offer.needs, number) } else { 0 },
    at => if selection.has(at) and has_position(offers, at) {
      amount_at(bids, at, name)
    } else {
      0
    },
  )
}

proof fn caps_agree(
  offers: [Offer],
  goods: [Good],
  bids: [Bid],
  selection: Selection,
  number: Int,
  scope: Scope,
) {
  require have_distinct_positions(offers), auction.are_valid_bids(bids, goods)
  require every offer in offers {
    offer.position < bids.size
      and amount_in(offer.needs, number) == scope.taken_at(bids, offer.position)
  }

  spec taken = scope.taken_in(selection, bids)
  claim every at, bid in bids {
    if selection.has(at) { scope.taken_by(bid) <= taken }
  }

  claim demand_in(offers, selection, number) <= taken
  claim if is_among(selection, offers) { demand_in(offers, selection, number) == taken }

  prove every at in 0..bids.size { scope.taken_at(bids, at) >= 0 }
  sums.sum_by_key(
    offers,
    offer => offer.position,
    bids.size,
    offer => if selection.has(offer.position) { amount_in(offer.needs, number) } else { 0 },
    at => if selection.has(at) and has_position(offers, at) { scope.taken_at(bids, at) } else { 0 },
  )
}

// No good appears twice, so its total is the one amount that's listed, or else 0.
pub proof fn amount_is_listed(needs: [Need], good_count: Int, good: Int) {
  require are_valid_needs(needs, good_count)
  claim every need in needs {
    if need.good == good { amount_in(needs, good) == need.amount }
  }

  claim amount_in(needs, good) == 0 or any need in needs { need.good == good }

  if needs.size > 0 { amount_is_listed(needs[..needs.size - 1], good_count, good) }
}

pub proof fn granted_is_selection(market: Market, indexes: [Size]) {
  require market.is_valid(), market.can_grant(indexes)

  spec selection = market.selection_of(indexes)
  claim market.allows(selection)
    and value_in(market.offers, selection) == market.total_value(indexes)
  claim every index, offer in market.offers { selection.has(offer.position) == indexes.has(index) }

  offers = market.offers
  all = range_list(0, offers.size)
  sums.sum_by_key(
    indexes,
    index => index,
    offers.size,
    index => market.value_at(index),
    index => selected_value(offers, index, selection),
  )
  prove every good in 0..market.supply.size {
    demand_in(offers, selection, good) == market.total_amount(indexes, good)
  } by {
    sums.sum_by_key(
      indexes,
      index => index,
      offers.size,
      index => market.amount_at(index, good),
      index => selected_amount(offers, index, selection, good),
    )
    prove demand_in(offers, selection, good)
      == all.sum(index => selected_amount(offers, index, selection, good))
  }
}

spec fn is_multiple(number: Int, of: Int) -> Bool {
  if of == 0 { number == 0 } else { number % of == 0 }
}
