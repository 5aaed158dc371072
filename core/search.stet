// A depth-first branch and bound for the most valuable offers that fit together.
//
// The search keeps its own stack, so it can stop at any point and its depth has no limit. It names
// offers by their indexes in the market, and every call has to be given the market that it started
// with.

import ./bound { Appraisal }
import ./history { History, Split }
import ./market { Market, indexes_below }
import ./relaxation { Relaxation }

type Status = open | accepted | rejected

// A branch that's still to be searched. It shares the first `depth` decisions with the current one,
// and then rejects the offer that the current one accepted.
data Branch { depth: Size, split: Split, ceiling: Int }

pub type Search {
  // The most valuable selection so far.
  pub readonly best: List<Size> = [],
  pub readonly best_value: Int = 0,

  // The current branch. No selection in it is worth more than its ceiling.
  statuses: List<Status>,
  decisions: List<Size> = [],
  left: List<Int>,
  accepted_value: Int = 0,
  ceiling: Int,

  // The branch's open offers, while the relaxation is finding their prices.
  pricing: List<Size>? = none,
  relaxation: Relaxation,

  // The split that made this branch, until its effect has been recorded.
  split: Split? = none,
  history: History,

  pending: List<Branch> = [],
}

// Starts from a greedy selection, so that there's an answer however soon the search stops.
pub fn Search.new(market: Market) -> Search {
  var search = Search {
    statuses: List.filled(market.offers.size, Status.open),
    left: market.supply,
    ceiling: market.offers.sum(offer => offer.value),
    relaxation: Relaxation(market),
    history: History(market.offers.size),
  }

  search.complete_greedily(market, indexes_below(market.offers.size))
  search
}

// Starts a search of the same market in which a team doesn't take part. The other winners still
// fit, so they're the selection to beat, and nothing can beat what this search found.
pub fn Search.without_team(self, market: Market, team: Size) -> Search {
  proved require @is_finished()

  best = @best.filter(offer => market.offers[offer].team != team)
  Search {
    best_value: best.sum(offer => market.offers[offer].value),
    best,
    statuses: market.offers.map(offer => if offer.team == team {
      Status.rejected
    } else {
      Status.open
    }),
    left: market.supply,
    ceiling: @best_value,
    relaxation: @relaxation,
    history: @history,
  }
}

// Whether every branch has been searched or ruled out, so that `best` can't be beaten.
pub fn Search.is_finished(self) -> Bool { @ceiling <= @best_value and @pending.is_empty() }

// No selection is worth more than this.
pub fn Search.upper_bound(self) -> Int {
  claim result >= @best_value
  claim if @is_finished() { result == @best_value }

  var bound = max(@best_value, @ceiling)
  for branch in @pending { bound = max(bound, branch.ceiling) }
  bound
}

// Does one small piece of the search, and returns about how many steps it took.
pub fn Search.advance(edit self, market: Market) -> Int {
  claim result > 0

  if @ceiling <= @best_value {
    @backtrack(market)
  } else if @pricing is none {
    open = @open_offers(market)
    @relaxation.restrict(open, @left)
    @pricing = open
  } else if not (@looks_promising() and @relaxation.improve()) and @pricing.take() is some(open) {
    @settle(market, open)
  }

  1 + market.offers.size + @relaxation.pivot_steps()
}

// Once this is false, the prices so far should be enough to rule the branch out.
fn Search.looks_promising(self) -> Bool { @relaxation.value() > F64(@best_value - @accepted_value) }

// Bounds the current branch by its prices, and splits it unless that rules it out.
fn Search.settle(edit self, market: Market, open: [Size]) {
  estimate = F64(@accepted_value) + @relaxation.value()
  if @split.take() is some(split) { @history.record(split, estimate) }

  favored = open
    .filter(offer => @relaxation.fraction(offer) > 0.0)
    .sorted_by(offer => -@relaxation.fraction(offer))
  @complete_greedily(
    market,
    favored + open.filter(offer => not (@relaxation.fraction(offer) > 0.0)),
  )

  appraisal = bound.appraise(market.offers, open, @left, @relaxation.prices())
  most = min(appraisal.total / appraisal.scale, i128(open.sum(offer => market.offers[offer].value)))
  @ceiling = min(@ceiling, @accepted_value + Int(most))
  if @ceiling <= @best_value { return }

  if not @decide_forced(market, open, appraisal) {
    @ceiling = @best_value
  } else if @offer_to_split_on(market, open) is some(offer) {
    split = Split {
      offer,
      is_accepted: true,
      fraction: @relaxation.fraction(offer),
      bound: estimate,
    }

    @pending.push(Branch {
      depth: @decisions.size,
      split: Split { ..split, is_accepted: false },
      ceiling: @ceiling,
    })

    @split = split
    @accept(market, offer)
  }
}

// Rejecting an offer with a surplus takes that much off the bound, and so does accepting one with a
// deficit. Where that would leave too little to beat the best, this makes the other choice. Returns
// false if the offers that have to be accepted don't fit together.
fn Search.decide_forced(edit self, market: Market, open: [Size], appraisal: Appraisal) -> Bool {
  slack = appraisal.total - appraisal.scale * (@best_value - @accepted_value + 1)
  for at, offer in open {
    if appraisal.surpluses[at] < -slack {
      @reject(offer)
    } else if appraisal.surpluses[at] > slack {
      if not market.offers[offer].fits(@left) { return false }
      @accept(market, offer)
    }
  }

  true
}

// Returns none if no open offer can still be accepted.
fn Search.offer_to_split_on(self, market: Market, open: [Size]) -> Size? {
  undecided = open.filter(offer => @statuses[offer] is :open and market.offers[offer].fits(@left))
  undecided.max_by(offer => @history.score(offer, @relaxation.fraction(offer)))
}

// Rejects the open offers that no longer fit, and returns the others.
fn Search.open_offers(edit self, market: Market) -> List<Size> {
  var open = List<Size>()
  for index, offer in market.offers {
    if @statuses[index] is not :open { continue }
    if offer.fits(@left) { open.push(index) } else { @reject(index) }
  }

  open
}

// Adds each candidate that fits to the accepted offers, and keeps the result if it's the best yet.
fn Search.complete_greedily(edit self, market: Market, candidates: [Size]) {
  var left = copy @left, added = List<Size>(), value = @accepted_value
  for index in candidates {
    offer = market.offers[index]
    if not offer.fits(left) { continue }
    offer.take_from(edit left)
    added.push(index)
    value += offer.value
  }

  if value > @best_value {
    @best = @decisions.filter(offer => @statuses[offer] is :accepted) + added
    @best_value = value
  }
}

// Moves to the latest pending branch, if there is one.
fn Search.backtrack(edit self, market: Market) {
  branch = @pending.pop() else return
  for index in @decisions.split_off(branch.depth) {
    if @statuses[index] is :accepted {
      market.offers[index].give_back(edit @left)
      @accepted_value -= market.offers[index].value
    }

    @statuses[index] = :open
  }

  @reject(branch.split.offer)
  @split = branch.split
  @ceiling = branch.ceiling
}

fn Search.accept(edit self, market: Market, offer: Size) {
  @statuses[offer] = :accepted
  @decisions.push(offer)
  market.offers[offer].take_from(edit @left)
  @accepted_value += market.offers[offer].value
}

fn Search.reject(edit self, offer: Size) {
  @statuses[offer] = :rejected
  @decisions.push(offer)
}
