// Picks the most valuable all-or-nothing bids on bundles of limited goods.

pub module

import ./core/auction
import ./core/contest { Contest }
import ./core/groups
import ./core/market { Market }
import ./core/outcome { Verdict }

pub type Good = auction.Good
pub type Bid = auction.Bid
pub type InputError = auction.InputError
pub type Outcome = outcome.Outcome
pub type Winner = outcome.Winner

// Picks the bids that are worth the most together, and works out what each costs the others.
pub fn pick(goods: [Good], bids: [Bid]) -> Outcome fails InputError {
  claim succeeds == (auction.are_valid_goods(goods) and auction.are_valid_bids(bids, goods))
  claim if succeeds { outcome.are_distinct_bids(result.winners, bids) }
  claim if succeeds {
    outcome.accounts_for_goods(result.unused, result.winners, goods, bids)
  }

  claim if succeeds { outcome.respects_alternatives(result.winners, bids) }
  claim if succeeds { outcome.has_fair_costs(result.winners) }
  claim if succeeds { result.value == result.winners.sum(winner => winner.value) }

  auction.validate(goods, bids)
  var verdicts = List.filled(bids.size, Verdict.lost)
  for group in groups.split(Market.of(goods, bids)) {
    var contest = Contest(group)
    while not contest.is_finished() { contest.advance() }
    contest.report(edit verdicts)
  }

  outcome.award(goods, bids, verdicts) else panic("the search gave an impossible answer")
}
