// A depth-first branch and bound for the most valuable offers that fit together.
//
// The search keeps its own stack, so it can stop at any point and its depth has no limit. It names
// offers by their indexes in the market, and every call has to be given the market that it started
// with.

import ./market { Market }

type Status = open | accepted | rejected

// A branch that's still to be searched. It shares the first `depth` decisions with the current one,
// and then rejects `offer`.
data Branch { depth: Size, offer: Size, ceiling: Int }

pub type Search {
  // The most valuable selection so far.
  pub readonly best: List<Size> = [],
  pub readonly best_value: Int = 0,

  // The current branch. No selection in it is worth more than its ceiling.
  statuses: List<Status>,
  decisions: List<Size> = [],
  left: List<Int>,
  accepted_value: Int = 0,
  ceiling: Int,

  pending: List<Branch> = [],
}

// Starts from a greedy selection, so that there's an answer however soon the search stops.
pub fn Search.new(market: Market) -> Search {
  var search = Search {
    statuses: List.filled(market.offers.size, Status.open),
    left: market.supply,
    ceiling: market.offers.sum(offer => offer.value),
  }

  search.complete_greedily(market, List.filled_by(market.offers.size, index => index))
  search
}

// Starts a search of the same market in which a team doesn't take part. The other winners still
// fit, so they're the selection to beat, and nothing can beat what this search found.
pub fn Search.without_team(self, market: Market, team: Size) -> Search {
  proved require @is_finished()

  best = @best.filter(offer => market.offers[offer].team != team)
  Search {
    best_value: best.sum(offer => market.offers[offer].value),
    best,
    statuses: market.offers.map(offer => if offer.team == team {
      Status.rejected
    } else {
      Status.open
    }),
    left: market.supply,
    ceiling: @best_value,
  }
}

// Whether every branch has been searched or ruled out, so that `best` can't be beaten.
pub fn Search.is_finished(self) -> Bool { @ceiling <= @best_value and @pending.is_empty() }

// No selection is worth more than this.
pub fn Search.upper_bound(self) -> Int {
  claim result >= @best_value
  claim if @is_finished() { result == @best_value }

  var bound = max(@best_value, @ceiling)
  for branch in @pending { bound = max(bound, branch.ceiling) }
  bound
}

pub fn Search.advance(edit self, market: Market) {
  if @ceiling > @best_value { @explore(market) } else { @backtrack(market) }
}

// Bounds the current branch, and splits it unless that rules it out.
fn Search.explore(edit self, market: Market) {
  open = @open_offers(market)
  @complete_greedily(market, open)
  @ceiling = min(@ceiling, @accepted_value + open.sum(offer => market.offers[offer].value))
  if @ceiling <= @best_value { return }

  offer = open[0]
  @pending.push(Branch { depth: @decisions.size, offer, ceiling: @ceiling })
  @accept(market, offer)
}

// Rejects the open offers that no longer fit, and returns the others.
fn Search.open_offers(edit self, market: Market) -> List<Size> {
  var open = List<Size>()
  for index, offer in market.offers {
    if @statuses[index] is not :open { continue }
    if offer.fits(@left) { open.push(index) } else { @reject(index) }
  }

  open
}

// Adds each candidate that fits to the accepted offers, and keeps the result if it's the best yet.
fn Search.complete_greedily(edit self, market: Market, candidates: [Size]) {
  var left = copy @left, added = List<Size>(), value = @accepted_value
  for index in candidates {
    offer = market.offers[index]
    if not offer.fits(left) { continue }
    offer.take_from(edit left)
    added.push(index)
    value += offer.value
  }

  if value > @best_value {
    @best = @decisions.filter(offer => @statuses[offer] is :accepted) + added
    @best_value = value
  }
}

// Moves to the latest pending branch, if there is one.
fn Search.backtrack(edit self, market: Market) {
  branch = @pending.pop() else return
  for index in @decisions.split_off(branch.depth) {
    if @statuses[index] is :accepted {
      market.offers[index].give_back(edit @left)
      @accepted_value -= market.offers[index].value
    }

    @statuses[index] = :open
  }

  @reject(branch.offer)
  @ceiling = branch.ceiling
}

fn Search.accept(edit self, market: Market, offer: Size) {
  @statuses[offer] = :accepted
  @decisions.push(offer)
  market.offers[offer].take_from(edit @left)
  @accepted_value += market.offers[offer].value
}

fn Search.reject(edit self, offer: Size) {
  @statuses[offer] = :rejected
  @decisions.push(offer)
}
