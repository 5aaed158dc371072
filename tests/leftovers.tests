// A search that's stopped mustn't leave out a bid whose goods are left over.

import bundles { Bid, Good, Outcome, Team }
import ./helpers { winners }
import ./model

const goods: List<Good> = [
  Good { name: "camera", quantity: 10 },
  Good { name: "light", quantity: 6 },
]

// The search finds D and E in a branch that has rejected A.
const bids: List<Bid> = [
  Bid { name: "A", value: 4, bundle: [("light", 1)] },
  Bid { name: "B", value: 9, bundle: [("light", 2)] },
  Bid { name: "C", value: 15, bundle: [("camera", 1)] },
  Bid { name: "D", value: 39, bundle: [("camera", 4)] },
  Bid { name: "E", value: 30, bundle: [("camera", 6), ("light", 5)] },
  Bid { name: "S", value: 0, bundle: [("light", 1)] },
]

fn has_won(outcome: Outcome, name: Str) -> Bool {
  outcome.winners.any(winner => winner.name == name)
}

test "the last light goes to the bid of 4, wherever the steps run out" {
  hand_out_spares = each(false, true)
  for step_limit in 0..=2000 {
    stopped = bundles.pick(goods, bids, step_limit, [], hand_out_spares)
    won = stopped.winners.map(winner => bids[winner.position])
    expect model.left_out(goods, bids, won) == []
    if has_won(stopped, "D") and has_won(stopped, "E") {
      expect has_won(stopped, "A") and not has_won(stopped, "S")
    }
  }

  outcome = bundles.pick(goods, bids, 1_000_000_000, [], hand_out_spares)
  expect winners(outcome) == [("A", 0), ("D", 15), ("E", 24)]
  expect outcome.value == 73 and outcome.unused.values() == [0, 0]
}

test "a bid doesn't get what's left over if its team is at its limit" {
  teams = [Team { name: "Film", limit: 1 }]
  var with_film = copy bids
  for at in [0, 3] { with_film[at].team = "Film" }
  for step_limit in 0..=2000 {
    stopped = bundles.pick(goods, with_film, step_limit, teams, hand_out_spares: true)
    expect not (has_won(stopped, "A") and has_won(stopped, "D"))
  }

  outcome = bundles.pick(goods, with_film, 1_000_000_000, teams, hand_out_spares: true)
  expect winners(outcome) == [("D", 19), ("E", 24), ("S", 0)] and outcome.value == 69

  film = outcome.statements[0]
  expect film.winners == [outcome.winners[0]] and film.value == 39 and film.cost_to_others == 15
  expect film.holdings.into_list() == [("camera", 4)]
}
