// A branch and bound for the most valuable offers that fit together.
//
// The search works in small pieces and doesn't recurse, so it can stop at any point and its depth
// has no limit. It names offers by their indexes, and every call has to be given the same market.
//
// Where there's only one good, a long search is finished by a table. phase.stet says when.

part proofs/search

import ./agenda { Agenda, Branch }
import ./bound { Appraisal }
import ./choices { Choices, Decision, are_open, decides, follows, is_path, leaves_open }
import ./history { History, Split }
import ./knapsack
import ./market {
  Market, Party, granted_is_selection, indexes_below, is_selected, selected_value, value_from,
  value_in,
}
import ./phase { Phase }
import ./relaxation { Relaxation }
import ./selection { Selection }
import ./sums

pub type Search {
  // The most valuable selection so far.
  pub readonly best: List<Size> = [],
  pub readonly best_value: Int = 0,

  // Every value is a multiple of this, so it takes at least this much more to beat the best.
  grain: Int,

  // The current branch, which has no selection that beats both the best and its ceiling.
  choices: Choices,
  ceiling: Int,

  // The branch's open offers, while the relaxation is finding their prices.
  pricing: List<Size>? = none,
  relaxation: Relaxation,

  // The split that made this branch, until its effect has been recorded.
  split: Split? = none,
  history: History,

  pub readonly agenda: Agenda,

  // The party that doesn't take part, if there is one.
  pub readonly absent: Party? = none,

  // This decides the search's phase.
  steps_taken: Int = 0,
}

// Starts from a greedy selection, so that there's an answer however soon the search stops.
pub fn Search.new(market: Market) -> Search {
  proved require market.is_valid()
  claim result.is_sound(market) and result.absent is none

  var search = Search {
    grain: market.grain(),
    choices: Choices(market),
    ceiling: market.value_of(indexes_below(market.offers.size)),
    relaxation: Relaxation(market),
    history: History(market.offers.size),
    agenda: Agenda(),
  }

  search.complete_greedily(market, indexes_below(market.offers.size))
  search
}

// Starts a search of the same market in which a party doesn't take part. The other winners still
// fit, so they're the selection to beat, and nothing can beat what this search found.
pub fn Search.without(self, market: Market, party: Party) -> Search {
  proved require @is_finished() and @is_sound(market) and @absent is none
  claim result.is_sound(market) and result.absent == party

  choices = first_choices(market, party)
  best = @best.filter(offer => not market.offers[offer].is_in(party))
  proof some_can_be_granted(market, @best, party)

  // This is why the new search can start with such a low ceiling.
  proof finished_search_is_best(self, market)
  Search {
    best_value: market.value_of(best),
    best,
    grain: @grain,
    choices,
    ceiling: @best_value,
    relaxation: @relaxation,
    history: @history,
    agenda: @agenda,
    absent: party,
  }
}

// The branch that has every selection without the absent party.
fn first_choices(market: Market, absent: Party?) -> Choices {
  proved require market.is_valid()
  claim result.is_valid(market) and rejects(result.decisions, market, absent)
  claim every decision in result.decisions {
    not decision.is_accepted and market.offers[decision.offer].is_in(absent)
  }

  var choices = Choices(market)
  for index, offer in market.offers {
    invariant every decision in choices.decisions {
      decision.offer < index
        and not decision.is_accepted
        and market.offers[decision.offer].is_in(absent)
    }

    if offer.is_in(absent) { choices.decide(market, index, is_accepted: false) }
  }

  choices
}

// Whether every branch has been searched or ruled out, so that `best` can't be beaten.
pub fn Search.is_finished(self) -> Bool { @ceiling <= @best_value and @agenda.is_empty() }

// No selection is worth more than this.
pub fn Search.upper_bound(self) -> Int { max(@best_value, max(@ceiling, @agenda.ceiling())) }

// Does one small piece of the search, and returns about how many steps it took. The branches that
// it has put off get `room` for that many decisions.
pub fn Search.advance(edit self, market: Market, room: Size) -> Int {
  proved require @is_sound(market)
  claim @is_sound(market) and @absent == old @absent

  steps = match Phase.after(@steps_taken, market) {
    :branching => @advance_by_branches(market, room)
    :paying_for_table(row_steps) => row_steps
    :filling_table => @finish_by_table(market)
  }

  @steps_taken += steps
  steps
}

// Drops every branch, and finishes the search with the table's best offers. Returns the steps that
// this takes beside the table's own, which have been paid for.
fn Search.finish_by_table(edit self, market: Market) -> Int {
  proved require @is_sound(market) and market.supply.size > 0
  claim @is_sound(market) and @absent == old @absent

  @agenda = Agenda()
  @pricing = none
  @choices = first_choices(market, @absent)
  open = @choices.open_offers(market)
  packing = knapsack.pack(market.offers, open, @choices.left[knapsack.real_good])
  proof packing_bounds_branch(market, @choices, open, packing.value)
  @ceiling = @choices.value + packing.value

  // The table looked at one good, and this tests its offers against them all. Any others are only
  // that good counted in lots (see rounding.stet), so every offer fits, and they reach the ceiling.
  @complete_greedily(market, packing.offers)
  if not @is_finished() { panic("the table's offers couldn't all be granted") }

  market.size()
}

fn Search.advance_by_branches(edit self, market: Market, room: Size) -> Int {
  proved require @is_sound(market)
  claim @is_sound(market) and @absent == old @absent

  if @ceiling <= @best_value {
    @resume_another_branch(market, room)
  } else if @pricing is none {
    open = @choices.open_offers(market)
    if not @relaxation.suits(open, @choices.left) {
      @relaxation = Relaxation.scaled_to(market, @choices.left)
      return market.size()
    }

    @relaxation.restrict(open, @choices.left)
    @pricing = open
  } else if not (@looks_promising() and @relaxation.improve()) {
    @bound_and_split(market)
  }

  1 + market.offers.size + @relaxation.pivot_steps()
}

// Makes the most of a search that won't get to finish.
pub fn Search.wind_up(edit self, market: Market) {
  proved require @is_sound(market) and @absent is none
  claim @is_sound(market) and @absent is none and market.is_filled_by(@best)

  // Prices that were only partly worked out still give a far better bound than none.
  @bound_and_split(market)
  @top_up(market)
}

// Adds each offer that fits beside the best selection, whose branch may have rejected some that do.
fn Search.top_up(edit self, market: Market) {
  proved require @is_consistent(market) and @absent is none
  claim @is_consistent(market) and @best_value >= old @best_value and market.is_filled_by(@best)
  claim identical(self, Search { ..old self, best: @best, best_value: @best_value })

  filled = Choices.filled_around(market, @best)
  proof completion_can_be_granted(market, filled, [], none)
  @best = filled.accepted()
  @best_value = filled.value
}

// Once this is false, the prices so far should be enough to rule the branch out. The last tenth of
// a grain is a margin for rounding errors.
fn Search.looks_promising(self) -> Bool {
  @relaxation.value() > F64(@best_value - @choices.value) + 0.9 * F64(@grain)
}

// If the current branch is being priced, this bounds it by the prices so far, and splits it unless
// that rules it out.
fn Search.bound_and_split(edit self, market: Market) {
  proved require @is_sound(market)
  claim @is_sound(market) and @absent == old @absent and @pricing is none

  open = @pricing.take() else return
  estimate = F64(@choices.value) + @relaxation.value()
  if @split.take() is some(split) { @history.record(split, estimate) }
  @complete_greedily(market, @relaxation.favorites_first(open))

  appraisal = bound.appraise(market.offers, open, @choices.left, @relaxation.prices())
  most = min(appraisal.total / appraisal.scale, i128(market.value_of(open)))
  proof appraisal_bounds_branch(market, @choices, open, appraisal, @grain)
  @ceiling = min(@ceiling, @choices.value + Int(most) / @grain * @grain)
  if @ceiling <= @best_value { return }

  if @decide_forced(market, open, appraisal) {
    @split_branch(market, open, estimate)
  } else {
    @ceiling = @best_value
  }
}

// Adds each candidate that fits to the accepted offers, and keeps the result if it's the best yet.
fn Search.complete_greedily(edit self, market: Market, candidates: [Size]) {
  proved require @is_consistent(market) and are_open(@choices.decisions, market, candidates)
  claim @is_consistent(market) and @best_value >= old @best_value
  claim identical(self, Search { ..old self, best: @best, best_value: @best_value })

  var left = copy @choices.left, added = List<Size>()
  for at, offer in candidates {
    invariant are_open(@choices.decisions, market, added)
      and every each in added { candidates[..at].has(each) }
    invariant every good, quantity in left {
      0 <= quantity == @choices.left[good] - market.total_amount(added, good)
    }

    if not market.offers[offer].fits(left) { continue }
    market.offers[offer].take_from(edit left)
    added.push(offer)
  }

  value = @choices.value + market.value_of(added)
  if value > @best_value {
    proof completion_can_be_granted(market, @choices, added, @absent)
    @best = @choices.accepted() + added
    @best_value = value
  }
}

// Rejecting an offer with a surplus takes that much off the bound, and so does accepting one with a
// deficit. Where that would leave too little to beat the best, this makes the other choice. Returns
// false if the offers that have to be accepted don't fit together.
fn Search.decide_forced(edit self, market: Market, open: [Size], appraisal: Appraisal) -> Bool {
  proved require @is_consistent(market) and leaves_open(@choices.decisions, market, open)
  proved require appraisal.bounds(market.offers, open, @choices.left)
  claim @is_consistent(market) and identical(self, Search { ..old self, choices: @choices })
  claim every selection: Selection {
    if (old self).could_find(selection, market) { result and @could_find(selection, market) }
  }

  proof surpluses_force_choices(self, market, open, appraisal)
  slack = appraisal.total - appraisal.scale * (@best_value - @choices.value + @grain)
  for at, offer in open {
    invariant every selection: Selection {
      if (old self).could_find(selection, market) { follows(selection, market, @choices.decisions) }
    }

    if appraisal.surpluses[at].abs() <= slack { continue }
    is_accepted = appraisal.surpluses[at] > 0
    proof choices.selected_has_room(@choices, market, offer)
    if is_accepted and not @choices.can_accept(market, offer) { return false }
    @choices.decide(market, offer, is_accepted)
  }

  true
}

// Accepts one offer, and puts off the branch that rejects it. Does nothing if none can be accepted.
fn Search.split_branch(edit self, market: Market, open: [Size], estimate: F64) {
  proved require @is_sound(market) and @pricing is none
  claim @is_sound(market) and @absent == old @absent

  candidates = open.filter(offer => @choices.can_accept(market, offer))
  offer = @offer_to_split(candidates) else return
  split = Split { offer, is_accepted: true, fraction: @relaxation.fraction(offer), bound: estimate }
  @agenda.put_off(@choices.decisions, Split { ..split, is_accepted: false }, @ceiling)
  @follow(market, split)
}

// If no fraction says where to split, the prices may have overlooked amounts that are tiny beside
// another. They can be priced once that one is decided.
fn Search.offer_to_split(self, candidates: [Size]) -> Size? {
  claim if result is some(offer) { candidates.has(offer) }

  best = try candidates.max_by(offer => @score(offer))
  if @score(best) > 0.0 { best } else { @relaxation.dwarfing_offer(candidates) else best }
}

fn Search.score(self, offer: Size) -> F64 { @history.score(offer, @relaxation.fraction(offer)) }

fn Search.resume_another_branch(edit self, market: Market, room: Size) {
  proved require @is_sound(market) and @ceiling <= @best_value
  claim @is_sound(market) and @absent == old @absent

  branch = @agenda.next(@choices.decisions, @best_value, room) else return
  prove is_put_off(branch, market, @absent)
  @choices.undo_to(market, branch.depth)
  for at, decision in branch.replay {
    invariant @choices.is_valid(market) and @choices.decisions == branch.path[..branch.depth + at]

    proof choices.next_can_be_decided(@choices, market, branch.path)
    @choices.decide(market, decision.offer, decision.is_accepted)
  }

  @follow(market, branch.split)
  @ceiling = branch.ceiling
}

fn Search.follow(edit self, market: Market, split: Split) {
  proved require @is_consistent(market) and not decides(@choices.decisions, split.offer)
  proved require if split.is_accepted { @choices.has_room(market, split.offer) }
  claim @is_consistent(market) and identical(self, Search { ..old self, choices: @choices, split })
  claim @choices.decisions
    == old @choices.decisions
      + [Decision { offer: u32(split.offer), is_accepted: split.is_accepted }]

  @choices.decide(market, split.offer, split.is_accepted)
  @split = split
}

// What's true of a search between one piece of work and the next.
pub spec fn Search.is_sound(self, market: Market) -> Bool {
  @is_consistent(market)
    and @covers(market)
    and if @pricing is some(open) {
      @ceiling > @best_value and leaves_open(@choices.decisions, market, open)
    }
}

pub proof fn upper_bound_holds(search: Search, market: Market) {
  require search.is_sound(market)
  claim market.is_upper_bound(search.upper_bound(), search.absent)
}

pub proof fn finished_search_is_best(search: Search, market: Market) {
  require search.is_sound(market), search.is_finished()
  claim market.is_best_value(search.best_value, search.absent)

  granted_is_selection(market, search.best)
}
