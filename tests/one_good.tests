// Auctions of one good that bounds from prices alone can't settle.

import bundles { Bid, Good, Outcome }

// Each request is a value and a number of lights.
fn pick_lights(quantity: Int, requests: [(Int, Int)]) -> Outcome {
  bids = List.filled_by(requests.size, i => {
    (value, amount) = requests[i]
    Bid { name: "b{i}", value, bundle: [("light", amount)] }
  })

  bundles.pick([Good { name: "light", quantity }], bids, step_limit: 1_000_000_000)
}

fn expect_list_prices(outcome: Outcome, values: [Int]) {
  expect outcome.is_best() and outcome.unused["light"] == 0
  expect outcome.winners.map(winner => winner.value) == values
  expect outcome.winners.all(winner => winner.cost_to_others == winner.value)
}

test "standard requests for 1 and for 8 are settled" {
  outcome = pick_lights(150, List.filled(50, (150, 1)) + List.filled(50, (800, 8)))
  expect outcome.value == 17_300
  expect_list_prices(outcome, List.filled(46, 150) + List.filled(13, 800))
}

test "standard requests for 7 and for 5 are settled" {
  outcome = pick_lights(100, List.filled(30, (710, 7)) + List.filled(30, (500, 5)))
  expect outcome.value == 10_100
  expect_list_prices(outcome, List.filled(10, 710) + List.filled(6, 500))
}
