// A branch and bound for the most valuable offers that fit together.
//
// The search works in small pieces and doesn't recurse, so it can stop at any point and its depth
// has no limit. It names offers by their indexes, and every call has to be given the same market.

import ./agenda { Agenda }
import ./bound { Appraisal }
import ./choices { Choices }
import ./history { History, Split }
import ./market { Market, indexes_below }
import ./relaxation { Relaxation }

// This many decisions take 64 MB. A search that needs more goes on depth first.
const default_room = 1 << 23

pub type Search {
  // The most valuable selection so far.
  pub readonly best: List<Size> = [],
  pub readonly best_value: Int = 0,

  // Every value is a multiple of this, so it takes at least this much more to beat the best.
  grain: Int,

  // The current branch, which has no selection that beats both the best and its ceiling.
  choices: Choices,
  ceiling: Int,

  // The branch's open offers, while the relaxation is finding their prices.
  pricing: List<Size>? = none,
  relaxation: Relaxation,

  // The split that made this branch, until its effect has been recorded.
  split: Split? = none,
  history: History,

  agenda: Agenda,
}

// Starts from a greedy selection, so that there's an answer however soon the search stops.
pub fn Search.new(market: Market, room: Size = default_room) -> Search {
  var search = Search {
    grain: market.grain(),
    choices: Choices(market),
    ceiling: market.value_of(indexes_below(market.offers.size)),
    relaxation: Relaxation(market),
    history: History(market.offers.size),
    agenda: Agenda(room),
  }

  search.complete_greedily(market, indexes_below(market.offers.size))
  search
}

// Starts a search of the same market in which a team doesn't take part. The other winners still
// fit, so they're the selection to beat, and nothing can beat what this search found.
pub fn Search.without_team(self, market: Market, team: Size) -> Search {
  proved require @is_finished()

  var choices = Choices(market)
  for index, offer in market.offers {
    if offer.team == team { choices.decide(market, index, is_accepted: false) }
  }

  best = @best.filter(offer => market.offers[offer].team != team)
  Search {
    best_value: market.value_of(best),
    best,
    grain: @grain,
    choices,
    ceiling: @best_value,
    relaxation: @relaxation,
    history: @history,
    agenda: @agenda,
  }
}

// Whether every branch has been searched or ruled out, so that `best` can't be beaten.
pub fn Search.is_finished(self) -> Bool { @ceiling <= @best_value and @agenda.is_empty() }

// No selection is worth more than this.
pub fn Search.upper_bound(self) -> Int { max(@best_value, max(@ceiling, @agenda.ceiling())) }

// Does one small piece of the search, and returns about how many steps it took.
pub fn Search.advance(edit self, market: Market) -> Int {
  if @ceiling <= @best_value {
    @resume_another_branch(market)
  } else if @pricing is none {
    open = @choices.open_offers(market)
    @relaxation.restrict(open, @choices.left)
    @pricing = open
  } else if not (@looks_promising() and @relaxation.improve()) {
    @settle(market)
  }

  1 + market.offers.size + @relaxation.pivot_steps()
}

// Once this is false, the prices so far should be enough to rule the branch out. The last tenth of
// a grain is a margin for rounding errors.
fn Search.looks_promising(self) -> Bool {
  @relaxation.value() > F64(@best_value - @choices.value) + 0.9 * F64(@grain)
}

// If the current branch is being priced, this bounds it by the prices so far, and splits it unless
// that rules it out.
pub fn Search.settle(edit self, market: Market) {
  open = @pricing.take() else return
  estimate = F64(@choices.value) + @relaxation.value()
  if @split.take() is some(split) { @history.record(split, estimate) }
  @complete_greedily(market, @relaxation.favorites_first(open))

  appraisal = bound.appraise(market.offers, open, @choices.left, @relaxation.prices())
  most = min(appraisal.total / appraisal.scale, i128(market.value_of(open)))
  @ceiling = min(@ceiling, @choices.value + Int(most) / @grain * @grain)
  if @ceiling <= @best_value { return }

  if @decide_forced(market, open, appraisal) {
    @split_branch(market, open, estimate)
  } else {
    @ceiling = @best_value
  }
}

// Adds each candidate that fits to the accepted offers, and keeps the result if it's the best yet.
fn Search.complete_greedily(edit self, market: Market, candidates: [Size]) {
  var left = copy @choices.left, added = List<Size>()
  for offer in candidates {
    if not market.offers[offer].fits(left) { continue }
    market.offers[offer].take_from(edit left)
    added.push(offer)
  }

  value = @choices.value + market.value_of(added)
  if value > @best_value {
    @best = @choices.accepted() + added
    @best_value = value
  }
}

// Rejecting an offer with a surplus takes that much off the bound, and so does accepting one with a
// deficit. Where that would leave too little to beat the best, this makes the other choice. Returns
// false if the offers that have to be accepted don't fit together.
fn Search.decide_forced(edit self, market: Market, open: [Size], appraisal: Appraisal) -> Bool {
  slack = appraisal.total - appraisal.scale * (@best_value - @choices.value + @grain)
  for at, offer in open {
    if appraisal.surpluses[at].abs() <= slack { continue }
    is_accepted = appraisal.surpluses[at] > 0
    if is_accepted and not @choices.can_accept(market, offer) { return false }
    @choices.decide(market, offer, is_accepted)
  }

  true
}

// Accepts one offer, and puts off the branch that rejects it. Does nothing if none can be accepted.
fn Search.split_branch(edit self, market: Market, open: [Size], estimate: F64) {
  candidates = open.filter(offer => @choices.can_accept(market, offer))
  offer = candidates.max_by(each => @history.score(each, @relaxation.fraction(each))) else return
  split = Split { offer, is_accepted: true, fraction: @relaxation.fraction(offer), bound: estimate }
  @agenda.put_off(@choices.decisions, Split { ..split, is_accepted: false }, @ceiling)
  @follow(market, split)
}

fn Search.resume_another_branch(edit self, market: Market) {
  branch = @agenda.next(@choices.decisions, @best_value) else return
  @choices.undo_to(market, branch.depth)
  for decision in branch.replay {
    @choices.decide(market, decision.offer, decision.is_accepted)
  }

  @follow(market, branch.split)
  @ceiling = branch.ceiling
}

fn Search.follow(edit self, market: Market, split: Split) {
  @choices.decide(market, split.offer, split.is_accepted)
  @split = split
}
