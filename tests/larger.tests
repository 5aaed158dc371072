// Auctions that are too large for the model, in shapes that have exact methods of their own.

import bundles { Bid, Good }
import random

// Checks the value and every cost against `best_value`, which solves the auction another way.
fn expect_agreement(goods: [Good], bids: [Bid], best_value: fn([Bid]) -> Int) {
  outcome = bundles.pick(goods, bids)
  expect outcome.is_best() and outcome.value == best_value(bids)
  for winner in outcome.winners {
    label = bids[winner.position].one_of
    others = bids.filter(bid => bid.name != winner.name and (label is none or bid.one_of != label))
    expect winner.cost_to_others == best_value(others) - (outcome.value - winner.value)
  }
}

// Fills in a table of the best value for each amount of two goods, a team at a time. Each bundle
// lists both goods in order, and each team's bids are next to each other.
fn best_by_table(bids: [Bid], rows: Int, columns: Int) -> Int {
  var best = List.filled(rows + 1, List.filled(columns + 1, 0))
  for team in bids.chunks_by(bid => bid.one_of) {
    before = copy best
    for bid in team {
      (down, across) = (bid.bundle[0].1, bid.bundle[1].1)
      for row in down..=rows {
        for column in across..=columns {
          best[row][column] =
            max(best[row][column], before[row - down][column - across] + bid.value)
        }
      }
    }
  }

  best[rows][columns]
}

test "teams with alternatives share two pools" {
  var rng = random.new(each(0..6))
  unit = each(1, 1_000_000_000_000)
  goods = [Good { name: "cores", quantity: 37 }, Good { name: "memory", quantity: 29 }]
  bids = List.filled_by(60, i => {
    (cores, memory) = (rng.between(0, 8), rng.between(0, 6))
    value = (cores + memory) * rng.between(8, 12) * unit + rng.below(5)
    Bid { name: "b{i}", value, bundle: [("cores", cores), ("memory", memory)], one_of: "t{i / 3}" }
  })

  expect_agreement(goods, bids, some_bids => best_by_table(some_bids, 37, 29))
}

// Works out the best value up to each hour. Each bundle is a run of hours, named by their numbers.
fn best_by_hours(bids: [Bid], hours: Int) -> Int {
  var best = List.filled(hours + 1, 0)
  for bid in bids.sorted_by(each => first_hour(each)) {
    start = first_hour(bid)
    for end in start + bid.bundle.size..=hours {
      best[end] = max(best[end], best[start] + bid.value)
    }
  }

  best[hours]
}

fn first_hour(bid: Bid) -> Int {
  bid.bundle[0].0.to_int() else panic("hours are named by number")
}

test "bids for runs of hours share one machine" {
  var rng = random.new(each(0..4))
  highest = each(2, 1000)
  goods = List.filled_by(100, hour => Good { name: "{hour}", quantity: 1 })
  bids = List.filled_by(300, i => {
    length = rng.between(1, 7)
    start = rng.between(0, 100 - length)
    bundle = goods[start..start + length].map(good => (good.name, 1))
    Bid { name: "b{i}", value: length * rng.between(1, highest), bundle }
  })

  expect_agreement(goods, bids, some_bids => best_by_hours(some_bids, 100))
}
