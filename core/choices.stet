// The offers that have been accepted or rejected on the way to one branch of a search. Offers are
// named by their indexes, and every call has to be given the same market.

part proofs/choices

import ./market {
  Market, Offer, amount_in, demand_from, demand_in, granted_is_selection, is_selected,
  selected_amount, selected_value, value_from, value_in,
}
import ./selection { Selection }
import ./sums

pub data Decision { offer: u32, is_accepted: Bool }

pub type Choices {
  pub readonly decisions: List<Decision> = [],
  is_decided: List<Bool>,

  // What the accepted offers leave of each good, and what they're worth.
  pub readonly left: List<Int>,
  pub readonly value: Int = 0,
}

pub fn Choices.new(market: Market) -> Choices {
  proved require market.is_valid()
  claim result.is_valid(market) and result.decisions.is_empty()

  Choices { is_decided: List.filled(market.offers.size, false), left: market.supply }
}

// Accepts the `granted` offers, and then each other one that still fits.
pub fn Choices.filled_around(market: Market, granted: [Size]) -> Choices {
  proved require market.is_valid() and market.can_grant(granted)
  claim result.is_valid(market) and result.value >= market.total_value(granted)
  claim market.is_filled_by(accepted_in(result.decisions))

  var choices = Choices(market)
  for at, offer in granted {
    invariant choices.is_valid(market) and choices.decisions.size == at
    invariant every i, decision in choices.decisions {
      decision.is_accepted and decision.offer == granted[i]
    }

    invariant choices.value == market.total_value(granted[..at])
    invariant every good, left in choices.left {
      left == market.supply[good] - market.total_amount(granted[..at], good)
    }

    prove every good in 0..market.supply.size {
      market.total_amount(granted[..at + 1], good) <= market.total_amount(granted, good)
    }

    choices.decide(market, offer, is_accepted: true)
  }

  for offer in 0..market.offers.size {
    invariant choices.is_valid(market) and choices.value >= market.total_value(granted)
    invariant choices.is_full_below(market, offer)

    if choices.can_accept(market, offer) { choices.decide(market, offer, is_accepted: true) }
  }

  proof nothing_can_be_added(choices, market)
  choices
}

pub fn Choices.accepted(self) -> List<Size> {
  claim result == accepted_in(@decisions)

  @decisions.filter(decision => decision.is_accepted).map(decision => Size(decision.offer))
}

pub fn Choices.can_accept(self, market: Market, offer: Size) -> Bool {
  proved require @is_valid(market)
  claim result == (not decides(@decisions, offer) and @has_room(market, offer))

  not @is_decided[offer] and market.offers[offer].fits(@left)
}

pub fn Choices.decide(edit self, market: Market, offer: Size, is_accepted: Bool) {
  proved require @is_valid(market) and not decides(@decisions, offer)
  proved require if is_accepted { @has_room(market, offer) }
  claim @is_valid(market)
  claim @decisions == old @decisions + [Decision { offer: u32(offer), is_accepted }]
  claim is_accepted or (@left == old @left and @value == old @value)

  @is_decided[offer] = true
  @decisions.push(Decision { offer: u32(offer), is_accepted })
  if is_accepted {
    market.offers[offer].take_from(edit @left)
    @value += market.offers[offer].value
  }
}

// Takes back all but the first `depth` decisions.
pub fn Choices.undo_to(edit self, market: Market, depth: Size) {
  proved require @is_valid(market) and depth <= @decisions.size
  claim @is_valid(market) and @decisions == (old @decisions)[..depth]

  spec all = @decisions
  undone = @decisions.split_off(depth)
  for at, decision in undone {
    invariant @decisions == all[..depth] and @tallies(market, all[..depth] + undone[at..])

    @is_decided[decision.offer] = false
    if decision.is_accepted {
      market.offers[decision.offer].give_back(edit @left)
      @value -= market.offers[decision.offer].value
    }
  }

  proof start_is_path(market, all, depth)
}

// Rejects the undecided offers that no longer fit, and returns the others.
pub fn Choices.open_offers(edit self, market: Market) -> List<Size> {
  proved require @is_valid(market)
  claim @is_valid(market) and leaves_open(@decisions, market, result)
  claim (old @decisions).is_prefix_of(@decisions)
  claim every selection: Selection {
    if market.allows(selection) and follows(selection, market, old @decisions) {
      follows(selection, market, @decisions)
    }
  }

  var open = List<Size>()
  for index, offer in market.offers {
    if @is_decided[index] { continue }
    proof selected_has_room(self, market, index)
    if offer.fits(@left) { open.push(index) } else { @decide(market, index, is_accepted: false) }
  }

  open
}

pub spec fn Choices.is_valid(self, market: Market) -> Bool {
  market.is_valid() and is_path(market, @decisions) and @tallies(market, @decisions)
}

// The other fields are what these decisions make them.
spec fn Choices.tallies(self, market: Market, path: [Decision]) -> Bool {
  @is_decided.size == market.offers.size
    and (every offer in 0..market.offers.size { @is_decided[offer] == decides(path, offer) })
    and @left.size == market.supply.size
    and (every good in 0..@left.size {
      @left[good] == market.supply[good] - taken_by(path, market, good)
    })
    and @value == gained_by(path, market)
}

pub spec fn Choices.has_room(self, market: Market, offer: Int) -> Bool {
  every good in 0..@left.size { market.amount_at(offer, good) <= @left[good] }
}

// No offer is decided twice, and the accepted ones fit together.
pub spec fn is_path(market: Market, path: [Decision]) -> Bool {
  (every i, decision in path {
    decision.offer < market.offers.size and every j in 0..i { path[j].offer != decision.offer }
  }) and every good in 0..market.supply.size { taken_by(path, market, good) <= market.supply[good] }
}

pub spec fn decides(path: [Decision], offer: Int) -> Bool {
  any decision in path { decision.offer == offer }
}

pub spec fn accepted_in(path: [Decision]) -> [Size] {
  path.filter(decision => decision.is_accepted).map(decision => Size(decision.offer))
}

pub spec fn taken_by(path: [Decision], market: Market, good: Int) -> Int {
  path.sum(decision => if decision.is_accepted {
    market.amount_at(decision.offer, good)
  } else {
    0
  })
}

pub spec fn gained_by(path: [Decision], market: Market) -> Int {
  path.sum(decision => if decision.is_accepted { market.value_at(decision.offer) } else { 0 })
}

// The selection is in the branch that these decisions lead to.
pub spec fn follows(selection: Selection, market: Market, path: [Decision]) -> Bool {
  every decision in path {
    is_selected(market.offers, decision.offer, selection) == decision.is_accepted
  }
}

// These are undecided offers, and none is listed twice.
pub spec fn are_open(path: [Decision], market: Market, open: [Size]) -> Bool {
  every i, offer in open {
    offer < market.offers.size and not decides(path, offer) and every j in 0..i { open[j] != offer }
  }
}

// These are all of the undecided offers.
pub spec fn leaves_open(path: [Decision], market: Market, open: [Size]) -> Bool {
  are_open(path, market, open)
    and every offer in 0..market.offers.size { decides(path, offer) or open.has(offer) }
}
