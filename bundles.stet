// Picks the most valuable all-or-nothing bids on bundles of limited goods.

pub module

import ./core/auction
import ./core/groups
import ./core/market { Market }
import ./core/outcome { Verdict }
import ./core/search { Search }

pub type Good = auction.Good
pub type Bid = auction.Bid
pub type InputError = auction.InputError
pub type Outcome = outcome.Outcome
pub type Winner = outcome.Winner

// Picks the bids that are worth the most together.
pub fn pick(goods: [Good], bids: [Bid]) -> Outcome fails InputError {
  claim succeeds == (auction.are_valid_goods(goods) and auction.are_valid_bids(bids, goods))
  claim if succeeds { outcome.are_distinct_bids(result.winners, bids) }
  claim if succeeds {
    outcome.accounts_for_goods(result.unused, result.winners, goods, bids)
  }

  claim if succeeds { outcome.respects_alternatives(result.winners, bids) }
  claim if succeeds { result.value == result.winners.sum(winner => winner.value) }

  auction.validate(goods, bids)
  var verdicts = List.filled(bids.size, Verdict.lost)
  for group in groups.split(Market.of(goods, bids)) {
    var search = Search(group)
    while not search.is_finished() { search.advance(group) }
    for offer in search.best { verdicts[group.offers[offer].position] = :won }
  }

  outcome.award(goods, bids, verdicts) else panic("the search chose bids that don't fit together")
}
