// Auctions of one good that bounds from prices alone can't settle.

import bundles { Bid, Good, Outcome, Team }
import ./helpers { bid, film, lights, news, team_costs, winner_names }

// Each request is a value and a number of lights.
fn pick_lights(quantity: Int, requests: [(Int, Int)]) -> Outcome {
  bids = List.filled_by(requests.size, i => {
    (value, amount) = requests[i]
    Bid { name: "b{i}", value, bundle: [("light", amount)] }
  })

  bundles.pick(lights(quantity), bids, step_limit: 1_000_000_000)
}

fn expect_list_prices(outcome: Outcome, values: [Int]) {
  expect outcome.is_best() and outcome.unused["light"] == 0
  expect outcome.winners.map(winner => winner.value) == values
  expect outcome.winners.all(winner => winner.cost_to_others == winner.value)
}

test "standard requests for 1 and for 8 are settled" {
  outcome = pick_lights(150, List.filled(50, (150, 1)) + List.filled(50, (800, 8)))
  expect outcome.value == 17_300
  expect_list_prices(outcome, List.filled(46, 150) + List.filled(13, 800))
}

test "standard requests for 7 and for 5 are settled" {
  outcome = pick_lights(100, List.filled(30, (710, 7)) + List.filled(30, (500, 5)))
  expect outcome.value == 10_100
  expect_list_prices(outcome, List.filled(10, 710) + List.filled(6, 500))
}

// Film makes 30 bids of 710 for 7 lights, and News makes 30 of 500 for 5.
fn sevens_and_fives() -> List<Bid> {
  List.filled_by(30, i => bid("F{i}", 710, ["light"], 7))
    + List.filled_by(30, i => bid("N{i}", 500, ["light"], 5))
}

// The value of each team's winners, and how many lights they hold.
fn team_totals(outcome: Outcome) -> List<(Int, Int)> {
  outcome.statements.map(statement => (statement.value, statement.holdings["light"]))
}

test "teams that make standard requests get their costs" {
  outcome = bundles.pick(lights(100), sevens_and_fives(), 1_000_000_000, [film, news])
  expect outcome.value == 10_100
  expect_list_prices(outcome, List.filled(10, 710) + List.filled(6, 500))
  expect team_totals(outcome) == [(7100, 70), (3000, 30)]
  expect team_costs(outcome) == [7000, 2840]
}

test "standard requests are settled when only their quota is scarce, and the rest is spare" {
  requests = sevens_and_fives() + [bid("S1", 0, ["light"])]
  bids = requests.map(each => Bid { ..each, team: "Film" }) + [bid("S2", 0, ["light"], 900)]
  teams = [Team { ..film, quotas: [("light", 100)] }]
  outcome = bundles.pick(lights(1000), bids, 1_000_000_000, teams, hand_out_spares: true)
  expect outcome.value == 10_100 and winner_names(outcome).last() == "S2"
  expect_list_prices(outcome, List.filled(10, 710) + List.filled(6, 500) + [0])
  expect team_totals(outcome) == [(10_100, 100)]
  expect team_costs(outcome) == [0]
}

// These want 1, 2, … 100 lights, and all but the first are worth 100.
fn rising_requests(first_value: Int) -> List<(Int, Int)> {
  List.filled_by(100, i => (if i == 0 { first_value } else { 100 }, i + 1))
}

// A loser could take the place of any winner but the two smallest.
fn expect_76_winners(outcome: Outcome, value: Int) {
  expect outcome.is_best() and outcome.value == value and outcome.winners.size == 76
  expect outcome.winners[..2].all(winner => winner.position < 2 and winner.cost_to_others == 0)
  expect outcome.winners[2..].all(winner => winner.cost_to_others == 100)
}

test "requests of equal worth are settled when one is worth a little more, or far more" {
  first_value = each(101, 10.pow(15) + 1)
  expect_76_winners(pick_lights(3000, rising_requests(first_value)), first_value + 7500)
}

test "requests of equal worth are settled beside a hopeless bid for everything" {
  expect_76_winners(pick_lights(3000, rising_requests(100) + [(1, 3000)]), 7600)
}

test "groups that need tables don't keep an easy one from getting its cost" {
  goods = List.filled_by(5, i => Good { name: "g{i}", quantity: if i < 4 { 3000 } else { 1 } })
  bids = goods.flat_map(good => {
    requests = if good.quantity == 1 {
      List.filled_by(2, i => (i + 2, 1))
    } else {
      rising_requests(101)
    }

    requests.map(((value, amount)) => Bid {
      name: "{good.name} {value} {amount}",
      value,
      bundle: [(good.name, amount)],
    })
  })

  // Each table takes about 300,000 steps.
  for step_limit in 200_000..4_000_000 by 200_000 {
    easy = try bundles.pick(goods, bids, step_limit).winners.last()
    expect easy.value == 3 and easy.cost_to_others == 2
  }
}
