// Runs a million bids from a thousand teams, in two hundred thousand groups that only the teams
// have in common. Each bid is for one good, so a team costs the others the highest of their bids
// for each good that it wins.

import bundles { Bid, Good, Team }
import random

const good_count = 200_000
const bids_per_good = 5
const team_count = 1000

fn main() -> u8 {
  var rng = random.new(1), bids = List<Bid>()
  var teams = List.filled_by(team_count, i => Team { name: "t{i}", limit: 0 })
  goods = List.filled_by(good_count, i => Good { name: "g{i}", quantity: 1 })
  for number, good in goods {
    for i in 0..bids_per_good {
      // Teams often bid against themselves. Each may win just as many bids as it makes.
      edit team = teams[(number + rng.below(4)) % team_count]
      team.limit = team.limit.map(limit => limit + 1)
      if i == 0 { team.quotas.push((good.name, bids_per_good)) }
      bids.push(Bid {
        name: "b{bids.size}",
        value: rng.between(1, 1000),
        bundle: [(good.name, 1)],
        team: team.name,
      })
    }
  }

  outcome = bundles.pick(goods, bids, step_limit: 1_000_000_000, teams)
  statements = outcome.statements
  if not outcome.is_best() or statements.sum(each => each.winners.size) != good_count {
    Log.line("{outcome.winners.size} winners are worth {outcome.value} of {outcome.upper_bound}")
    return 1
  }

  for statement in statements {
    var value = 0, cost = 0
    for winner in statement.winners {
      first = winner.position / bids_per_good * bids_per_good
      rivals = bids[first..first + bids_per_good]
      value += rivals.map(bid => bid.value).max() else 0
      cost += rivals.filter(bid => bid.team != statement.name).map(bid => bid.value).max() else 0
    }

    if statement.value != value
        or statement.cost_to_others != cost
        or statement.holdings.size != statement.winners.size {
      Log.line("team {statement.name} has the wrong value, cost or holdings")
      return 1
    }
  }

  0
}
