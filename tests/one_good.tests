// Auctions of one good that bounds from prices alone can't settle.

import bundles { Bid, Good, Outcome }
import ./helpers { lights }

// Each request is a value and a number of lights.
fn pick_lights(quantity: Int, requests: [(Int, Int)]) -> Outcome {
  bids = List.filled_by(requests.size, i => {
    (value, amount) = requests[i]
    Bid { name: "b{i}", value, bundle: [("light", amount)] }
  })

  bundles.pick(lights(quantity), bids, step_limit: 1_000_000_000)
}

fn expect_list_prices(outcome: Outcome, values: [Int]) {
  expect outcome.is_best() and outcome.unused["light"] == 0
  expect outcome.winners.map(winner => winner.value) == values
  expect outcome.winners.all(winner => winner.cost_to_others == winner.value)
}

test "standard requests for 1 and for 8 are settled" {
  outcome = pick_lights(150, List.filled(50, (150, 1)) + List.filled(50, (800, 8)))
  expect outcome.value == 17_300
  expect_list_prices(outcome, List.filled(46, 150) + List.filled(13, 800))
}

test "standard requests for 7 and for 5 are settled" {
  outcome = pick_lights(100, List.filled(30, (710, 7)) + List.filled(30, (500, 5)))
  expect outcome.value == 10_100
  expect_list_prices(outcome, List.filled(10, 710) + List.filled(6, 500))
}

// These want 1, 2, … 100 lights, and all but the first are worth 100.
fn rising_requests(first_value: Int) -> List<(Int, Int)> {
  List.filled_by(100, i => (if i == 0 { first_value } else { 100 }, i + 1))
}

// A loser could take the place of any winner but the two smallest.
fn expect_76_winners(outcome: Outcome, value: Int) {
  expect outcome.is_best() and outcome.value == value and outcome.winners.size == 76
  expect outcome.winners[..2].all(winner => winner.position < 2 and winner.cost_to_others == 0)
  expect outcome.winners[2..].all(winner => winner.cost_to_others == 100)
}

test "requests of equal worth are settled when one is worth a little more, or far more" {
  first_value = each(101, 10.pow(15) + 1)
  expect_76_winners(pick_lights(3000, rising_requests(first_value)), first_value + 7500)
}

test "requests of equal worth are settled beside a hopeless bid for everything" {
  expect_76_winners(pick_lights(3000, rising_requests(100) + [(1, 3000)]), 7600)
}

test "groups that need tables don't keep an easy one from getting its cost" {
  goods = List.filled_by(5, i => Good { name: "g{i}", quantity: if i < 4 { 3000 } else { 1 } })
  bids = goods.flat_map(good => {
    requests = if good.quantity == 1 {
      List.filled_by(2, i => (i + 2, 1))
    } else {
      rising_requests(101)
    }

    requests.map(((value, amount)) => Bid {
      name: "{good.name} {value} {amount}",
      value,
      bundle: [(good.name, amount)],
    })
  })

  // Each table takes about 300,000 steps.
  for step_limit in 200_000..4_000_000 by 200_000 {
    easy = try bundles.pick(goods, bids, step_limit).winners.last()
    expect easy.value == 3 and easy.cost_to_others == 2
  }
}
