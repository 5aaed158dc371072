// Picks the most valuable all-or-nothing bids on bundles of limited goods.

pub module

part proofs/bundles

import ./core/auction
import ./core/caps { caps_of }
import ./core/contest { Contest }
import ./core/groups
import ./core/main_search
import ./core/market { Market, has_position, has_team, value_in }
import ./core/outcome { Verdict, chosen_in }
import ./core/proofs/combining
import ./core/rounding
import ./core/selection { Selection, is_exact_cost, is_exact_team_cost, is_upper_bound, value_at }
import ./core/spares
import ./core/statement
import ./core/sums

pub type Good = auction.Good
pub type Bid = auction.Bid
pub type Team = auction.Team
pub type InputError = auction.InputError
pub type Outcome = outcome.Outcome
pub type Winner = outcome.Winner
pub type Statement = statement.Statement

// The work that all of a call's searches may do together. A step is about one number looked at.
pub type StepLimit = Int where it >= 0

// This many steps would take centuries.
pub const no_limit: StepLimit = Int.max_value()

// Picks the bids that are worth the most together, and works out what each costs the others.
// Each of the `teams` stays within its limit and quotas, and gets a statement with its own cost.
//
// A hard auction can take longer than anyone would wait, so give a `step_limit` for bids that you
// don't control. If it's reached, the winners are the best that were found, `is_best` says whether
// they're known to be the best of all, and the costs that weren't finished are none.
//
// A bid of 0 loses, unless you ask to `hand_out_spares`. Then the bids of 0 get their turns last,
// in listed order, and each wins if the unused goods, its alternatives and its team allow it.
pub fn pick(
  goods: [Good],
  bids: [Bid],
  step_limit: StepLimit = no_limit,
  teams: [Team] = [],
  hand_out_spares: Bool = false,
) -> Outcome fails InputError {
  claim succeeds == auction.is_valid(goods, bids, teams)
  claim if succeeds { outcome.are_distinct_bids(result.winners, bids) }
  claim if succeeds {
    outcome.accounts_for_goods(result.unused, result.winners, goods, bids)
  }

  claim if succeeds { outcome.respects_alternatives(result.winners, bids) }
  claim if succeeds { outcome.has_fair_costs(result.winners) }
  claim if succeeds { result.value == result.winners.sum(winner => winner.value) }

  // No team wins more than it may, and its statement says just what it won.
  claim if succeeds {
    every team in teams { outcome.selection_of(result.winners).is_within(bids, team) }
  }

  claim if succeeds {
    statement.are_true(result.statements, result.winners, bids, teams)
  }

  claim if succeeds { statement.have_fair_costs(result.statements) }

  // No selection is worth more than the upper bound, nor than winners that are called the best.
  claim if succeeds {
    result.value <= result.upper_bound and is_upper_bound(result.upper_bound, goods, bids, teams)
  }

  claim if succeeds and result.is_best() { is_upper_bound(result.value, goods, bids, teams) }
  claim if succeeds { outcome.has_exact_costs(result.winners, goods, bids, teams) }
  claim if succeeds { outcome.has_exact_team_costs(result, goods, bids, teams) }

  // However few the steps are, no bid above 0 loses if it could simply join the winners above 0.
  claim if succeeds {
    outcome.selection_of(result.winners).leaves_no_room(goods, bids, teams)
  }

  // A bid of 0 wins just if the caller asks for that, and there's room for it when its turn comes.
  claim if succeeds and hand_out_spares {
    outcome.selection_of(result.winners).shares_spares(goods, bids, teams)
  }

  claim if succeeds and not hand_out_spares {
    every winner in result.winners { winner.value > 0 }
  }

  // It starts no work once its steps are used up, and doesn't give up before then.
  claim before Contest.advance(_, _) { contest.steps_taken() < step_limit }
  claim if succeeds and contest.steps_taken() < step_limit {
    result.is_best()
      and (every winner in result.winners { winner.cost_to_others is not none })
      and every each in result.statements { each.cost_to_others is not none }
  }

  auction.validate(goods, bids, teams)
  caps = caps_of(teams, proof_only(goods))
  var market = Market.of(goods, bids, teams, caps)
  spec whole = market
  rounding.add_implied_goods(edit market)
  parts = groups.split(market)
  var contests = parts.map(group => Contest(group))
  contest.run_all(edit contests, step_limit)

  var verdicts = contest.verdicts(contests, bids.size)
  var team_costs = contest.team_costs(contests, teams.size)
  spec searched = verdicts
  proof {
    combining.likes_are_parts(parts, market, markets_of(contests), whole)
    winners_are_the_contests(verdicts, contests, whole, goods, bids, teams)
    costs_are_exact(verdicts, contests, whole, goods, bids, teams)
    team_costs_are_exact(verdicts, team_costs, contests, whole, goods, bids, teams)
  }

  if hand_out_spares {
    contenders = contest.contenders(contests, bids.size)
    proof contenders_are_the_contests(contenders, verdicts, contests, whole, goods, bids, teams)
    spares.hand_out(edit verdicts, edit team_costs, contenders, goods, bids, teams, caps)
  }

  bounds = contests.map(group => group.upper_bound())
  awarded = outcome.award(goods, bids, verdicts, bounds.sum(), teams, team_costs)
    else panic("the search gave an impossible answer")

  proof {
    combining.bounds_add_up(markets_of(contests), whole, goods, bids, teams, bounds)
    outcome.winners_can_win(awarded, goods, bids, teams)
    outcome_has_the_verdicts(awarded, verdicts, searched, team_costs, goods, bids, teams)
    won = outcome.selection_of(awarded.winners)
    nobody_can_join(won, searched, contests, whole, goods, bids, teams)
    prove if contest.are_finished(contests) {
      bounds.sum() == contests.sum(group => group.main.best_value())
    }
  }

  awarded
}
