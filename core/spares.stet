// Lets bids of 0 have what the search's winners leave unused.

part proofs/spares

import ./auction { Bid, Good, Team }
import ./caps { Caps, are_caps_of }
import ./proofs/combining
import ./ledger { Ledger }
import ./outcome { Verdict, chosen_in }
import ./selection { Selection, flagged, is_by, is_exact_cost, is_exact_team_cost, is_flagged }

// Takes the bids of 0 in order, and lets each win if it fits beside the winners.
//
// One that holds what a better selection needs may cost the others more than 0. So it gets no cost,
// and nor does its team, unless it would also fit beside all of the `contenders`.
pub fn hand_out(
  edit verdicts: List<Verdict>,
  edit team_costs: List<Int?>,
  contenders: [Bool],
  goods: [Good],
  bids: [Bid],
  teams: [Team],
  caps: Caps,
) {
  proved require auction.is_valid(goods, bids, teams) and are_caps_of(caps, teams)
  require verdicts.size == bids.size, contenders.size == bids.size, team_costs.size == teams.size

  // Only a bid of 0 gets a new verdict, and no team's cost changes in amount.
  claim verdicts.size == bids.size
    and every at, bid in bids { bid.value == 0 or verdicts[at] == (old verdicts)[at] }
  claim team_costs.size == teams.size
    and every number, cost in team_costs { cost is none or cost == (old team_costs)[number] }

  claim if is_searched(old verdicts, old team_costs, contenders, goods, bids, teams) {
    chosen_in(verdicts).shares_spares(goods, bids, teams)
      and outcome.are_exact(verdicts, goods, bids, teams)
      and outcome.are_exact_for_teams(team_costs, chosen_in(verdicts), goods, bids, teams)
  }

  // Nothing is withheld if the winners are the only contenders.
  claim if every at, verdict in old verdicts { contenders[at] == (verdict is :won(_)) } {
    team_costs == old team_costs
      and every at, verdict in verdicts { verdict == (old verdicts)[at] or verdict == :won(0) }
  }

  supply = Ledger(goods, bids, caps)
  won = verdicts.map(verdict => verdict is :won(_))
  zeros = bids.map(bid => bid.value == 0)
  granted = supply.first_fit(bids, reserved: won, candidates: zeros)
  harmless = supply.first_fit(bids, reserved: contenders, candidates: granted)

  var withheld = Set<Text>()
  for at, bid in bids {
    invariant are_revised(verdicts, old verdicts, granted[..at], harmless[..at])
    invariant every team: Text {
      withheld.has(team) == is_withheld(team, bids, granted[..at], harmless)
    }

    if harmless[at] {
      verdicts[at] = :won(0)
    } else if granted[at] {
      verdicts[at] = :won(none)
      if bid.team is some(team) { withheld.add(team) }
    }
  }

  for number, team in teams {
    invariant team_costs.size == teams.size and every i, cost in team_costs {
      cost == if i < number and withheld.has(teams[i].name) { none } else { (old team_costs)[i] }
    }

    if withheld.has(team.name) { team_costs[number] = none }
  }

  proof {
    if contenders == won {
      ledger.fitted_fit_again(supply, bids, won, zeros, granted, harmless, bids.size)
    }

    if is_searched(old verdicts, old team_costs, contenders, goods, bids, teams) {
      before = chosen_in(old verdicts)
      after = chosen_in(verdicts)
      ledger.supply_stands_for_auction(supply, goods, bids, teams, caps)
      spares_are_shared(supply, goods, bids, teams, won, granted, before, after)
      harmless_can_join(supply, goods, bids, teams, contenders, granted, harmless)
      costs_stay_exact(goods, bids, teams, contenders, granted, harmless, before, after)
    }
  }
}

// What the search gives: winners that can win, exact costs, and contenders that are all above 0.
pub spec fn is_searched(
  verdicts: [Verdict],
  team_costs: [Int?],
  contenders: [Bool],
  goods: [Good],
  bids: [Bid],
  teams: [Team],
) -> Bool {
  won = chosen_in(verdicts)
  won.can_win(goods, bids, teams)
    and outcome.are_exact(verdicts, goods, bids, teams)
    and outcome.are_exact_for_teams(team_costs, won, goods, bids, teams)
    and selection.are_enough(contenders, won, goods, bids, teams)
    and every at, bid in bids {
      if won.has(at) or is_flagged(contenders, at) { bid.value > 0 }
    }
}

spec fn are_revised(
  verdicts: [Verdict],
  before: [Verdict],
  granted: [Bool],
  harmless: [Bool],
) -> Bool {
  verdicts.size == before.size and every at, verdict in verdicts {
    if is_flagged(harmless, at) {
      verdict == :won(0)
    } else if is_flagged(granted, at) {
      verdict == :won(none)
    } else {
      verdict == before[at]
    }
  }
}

spec fn is_withheld(team: Text, bids: [Bid], granted: [Bool], harmless: [Bool]) -> Bool {
  any at, is_granted in granted {
    is_granted and is_by(bids, at, team) and not is_flagged(harmless, at)
  }
}
