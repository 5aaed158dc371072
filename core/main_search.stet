// The search for a group's winners. It's kept after it has finished, since the search for each cost
// starts from what it built up. After the last cost it's retired, and only its answer is left.

import ./market { Market, granted_is_selection, value_in }
import ./search { Search }

pub type MainSearch = live(Search) | retired(best: List<Size>, best_value: Int)

// The most valuable selection so far.
pub fn MainSearch.best(self) -> [Size] {
  match self {
    :live(live) => live.best
    :retired(best, _) => best
  }
}

pub fn MainSearch.best_value(self) -> Int {
  match self {
    :live(live) => live.best_value
    :retired(_, best_value) => best_value
  }
}

pub fn MainSearch.is_finished(self) -> Bool {
  match self {
    :live(live) => live.is_finished()
    :retired(_, _) => true
  }
}

pub fn MainSearch.upper_bound(self) -> Int {
  match self {
    :live(live) => live.upper_bound()
    :retired(_, best_value) => best_value
  }
}

// Keeps a finished search's answer, and frees all that it built up on the way.
pub fn MainSearch.retire(edit self, market: ProofOnly<Market>) {
  proved require @is_finished() and @is_sound(market)
  claim @is_finished() and @is_sound(market)
  claim @best() == (old self).best() and @best_value() == (old self).best_value()

  self = :retired(@best(), @best_value())
}

pub spec fn MainSearch.is_sound(self, market: Market) -> Bool {
  match self {
    :live(live) => live.is_sound(market) and live.absent is none
    :retired(best, best_value) => market.is_valid()
      and market.can_grant(best)
      and best_value == market.total_value(best)
      and market.is_upper_bound(best_value, none)
  }
}

// Live or retired, its best offers can be granted, and nothing beats its upper bound.
pub proof fn answer_holds(main: MainSearch, market: Market) {
  require main.is_sound(market)

  spec best = market.selection_of(main.best())
  claim market.allows(best) and value_in(market.offers, best) == main.best_value()
  claim every index, offer in market.offers { best.has(offer.position) == main.best().has(index) }
  claim market.is_upper_bound(main.upper_bound(), none)
  claim if main.is_finished() { main.upper_bound() == main.best_value() }

  granted_is_selection(market, main.best())

  // Any better selection is in one of the branches that are left.
  if main is :live(live) { search.upper_bound_holds(live, market) }
}
