// Hands out spare lights to twice as many bids of 0. The first half have to win, at no cost.

import bundles { Bid, Good, Team }

const team_count = 1000

fn main() -> u8 {
  start = Clock.monotonic()
  if not first_half_wins(bids_of_zero(200_000), []) { return 1 }
  if Clock.monotonic() - start > 10s {
    Log.line("200,000 bids of 0 took more than 10 seconds")
    return 1
  }

  // Each bid has a label, and each team has just enough room for its share.
  var bids = bids_of_zero(1_000_000)
  share = bids.size / 2 / team_count
  teams =
    List.filled_by(team_count, i => Team { name: "t{i}", limit: share, quotas: [("light", share)] })
  for at, edit bid in bids {
    bid.one_of = bid.name
    bid.team = teams[at % team_count].name
  }

  if first_half_wins(bids, teams) { 0 } else { 1 }
}

fn bids_of_zero(count: Size) -> List<Bid> {
  List.filled_by(count, i => Bid { name: "b{i}", value: 0, bundle: [("light", 1)] })
}

fn first_half_wins(bids: [Bid], teams: [Team]) -> Bool {
  half = bids.size / 2
  goods = [Good { name: "light", quantity: half }]
  outcome = bundles.pick(goods, bids, teams: teams, hand_out_spares: true)
  is_right = outcome.winners.size == half
    and outcome.winners.all(winner => winner.position < half and winner.cost_to_others == 0)
    and outcome.statements.all(statement => statement.cost_to_others == 0)
    and outcome.unused["light"] == 0
  if not is_right {
    Log.line("{bids.size} bids of 0 have the wrong winners or costs")
  }

  is_right
}
