// What a branch's decisions say about the selections in it.

part of choices

pub proof fn start_is_path(market: Market, path: [Decision], depth: Int) {
  require market.is_valid(), is_path(market, path), 0 <= depth <= path.size
  claim is_path(market, path[..depth])

  prove every good in 0..market.supply.size {
    taken_by(path[..depth], market, good) <= taken_by(path, market, good)
  }
}

// A selection in this branch is the accepted offers, and some open ones that fit in what's left.
pub proof fn selection_splits(
  choices: Choices,
  market: Market,
  open: [Size],
  selection: Selection,
) {
  require choices.is_valid(market), leaves_open(choices.decisions, market, open)
  require market.allows(selection), follows(selection, market, choices.decisions)
  claim value_in(market.offers, selection)
    == choices.value + value_from(market.offers, open, selection)
  claim every good in 0..choices.left.size {
    demand_from(market.offers, open, selection, good) <= choices.left[good]
  }

  offers = market.offers
  sum_splits(market, choices.decisions, open, index => selected_value(offers, index, selection))
  prove value_in(offers, selection)
    == range_list(0, offers.size).sum(index => selected_value(offers, index, selection))
  prove choices.value
    == choices.decisions.sum(decision => selected_value(offers, decision.offer, selection))
  prove every good in 0..choices.left.size {
    demand_from(offers, open, selection, good) <= choices.left[good]
  } by {
    sum_splits(
      market,
      choices.decisions,
      open,
      index => selected_amount(offers, index, selection, good),
    )
    prove demand_in(offers, selection, good)
      == range_list(0, offers.size).sum(index => selected_amount(offers, index, selection, good))
    prove taken_by(choices.decisions, market, good)
      == choices.decisions.sum(decision => selected_amount(offers, decision.offer, selection, good))
  }
}

proof fn sum_splits(market: Market, path: [Decision], open: [Size], term: fn(Int) -> Int) {
  require is_path(market, path), leaves_open(path, market, open)
  claim range_list(0, market.offers.size).sum(term)
    == path.sum(decision => term(decision.offer)) + open.sum(offer => term(offer))

  count = market.offers.size
  sums.sum_by_key(
    path,
    decision => decision.offer,
    count,
    decision => term(decision.offer),
    offer => if decides(path, offer) { term(offer) } else { 0 },
  )
  sums.sum_by_key(
    open,
    offer => offer,
    count,
    offer => term(offer),
    offer => if decides(path, offer) { 0 } else { term(offer) },
  )
}

// So an offer that doesn't fit in what's left is in none of this branch's selections.
pub proof fn selected_has_room(choices: Choices, market: Market, offer: Int) {
  require choices.is_valid(market), not decides(choices.decisions, offer)
  claim every selection: Selection {
    if market.allows(selection)
        and follows(selection, market, choices.decisions)
        and is_selected(market.offers, offer, selection) {
      choices.has_room(market, offer)
    }
  } by {
    prove every good in 0..choices.left.size {
      market.amount_at(offer, good) <= choices.left[good]
    } by {
      offers = market.offers
      path = choices.decisions
      all = range_list(0, offers.size)
      prove every index in all { selected_amount(offers, index, selection, good) >= 0 }
      prove demand_in(offers, selection, good)
        == all.sum(index => selected_amount(offers, index, selection, good))
      sums.sum_by_key(
        path,
        decision => decision.offer,
        offers.size,
        decision => if decision.is_accepted { market.amount_at(decision.offer, good) } else { 0 },
        index => if decides(path, index) {
          selected_amount(offers, index, selection, good)
        } else {
          0
        },
      )
      sums.term_within_sum(all, offer, index => if decides(path, index) {
        0
      } else {
        selected_amount(offers, index, selection, good)
      })
    }
  }
}

// A path can be made again, one decision at a time.
pub proof fn next_can_be_decided(choices: Choices, market: Market, path: [Decision]) {
  spec done = choices.decisions.size

  require choices.is_valid(market),
    is_path(market, path),
    done < path.size,
    choices.decisions == path[..done]

  claim not decides(choices.decisions, path[done].offer)
  claim if path[done].is_accepted { choices.has_room(market, path[done].offer) }
}

// No offer is rejected, and each of the first `count` is accepted or doesn't fit.
spec fn Choices.is_full_below(self, market: Market, count: Int) -> Bool {
  (every decision in @decisions { decision.is_accepted })
    and every offer in 0..count { decides(@decisions, offer) or not @has_room(market, offer) }
}

proof fn nothing_can_be_added(choices: Choices, market: Market) {
  require choices.is_valid(market), choices.is_full_below(market, market.offers.size)

  spec accepted = accepted_in(choices.decisions)
  claim market.is_filled_by(accepted)

  granted_is_selection(market, accepted)
  prove every selection: Selection {
    if market.allows(selection)
        and (every index in accepted { is_selected(market.offers, index, selection) }) {
      value_in(market.offers, selection) <= market.total_value(accepted)
    }
  } by {
    prove every index, offer in market.offers {
      selection.has(offer.position) == accepted.has(index)
    } by {
      if not decides(choices.decisions, index) { selected_has_room(choices, market, index) }
    }
  }
}
