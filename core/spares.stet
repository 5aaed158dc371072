// Lets bids of 0 have what the search's winners leave unused.

import ./auction { Bid, Team }
import ./ledger { Ledger }
import ./outcome { Verdict }

// Takes the bids of 0 in order, and lets each win if it fits in the `supply` beside the winners.
//
// One that holds what a better selection needs may cost the others more than 0. So it gets no cost,
// and nor does its team, unless it would also fit beside all of the `contenders`.
pub fn hand_out(
  edit verdicts: List<Verdict>,
  edit team_costs: List<Int?>,
  contenders: [Bool],
  supply: Ledger,
  bids: [Bid],
  teams: [Team],
) {
  won = verdicts.map(verdict => verdict is :won(_))
  granted = supply.first_fit(bids, reserved: won, candidates: bids.map(bid => bid.value == 0))
  harmless = supply.first_fit(bids, reserved: contenders, candidates: granted)

  var withheld = Set<Text>()
  for at, bid in bids {
    if harmless[at] {
      verdicts[at] = :won(0)
    } else if granted[at] {
      verdicts[at] = :won(none)
      if bid.team is some(team) { withheld.add(team) }
    }
  }

  for number, team in teams {
    if withheld.has(team.name) { team_costs[number] = none }
  }
}
