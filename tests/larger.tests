// Auctions that are too large for the model, in shapes that have exact methods of their own.

import bundles { Bid, Good }
import random
import ./model

// Checks the value and every cost against `best_value`, which solves the auction another way. Then
// it checks what's reported when the steps run out, from none at all up to enough for everything.
fn expect_agreement(goods: [Good], bids: [Bid], best_value: fn([Bid]) -> Int) {
  best = best_value(bids)
  unlimited = bundles.pick(goods, bids)
  expect unlimited.is_best() and unlimited.value == best
  for winner in unlimited.winners {
    label = bids[winner.position].one_of
    others = bids.filter(bid => bid.name != winner.name and (label is none or bid.one_of != label))
    expect winner.cost_to_others == best_value(others) - (best - winner.value)
  }

  var step_limit = 0, outcome = bundles.pick(goods, bids, 0)
  var stopped_in_search = false, stopped_in_costs = false
  while outcome != unlimited {
    won = outcome.winners.map(winner => bids[winner.position])
    expect model.can_all_win(goods, won) and outcome.value == won.sum(bid => bid.value)
    expect 0 < outcome.value <= best <= outcome.upper_bound
    costed = outcome.winners.filter(winner => winner.cost_to_others is not none)
    expect costed.all(winner => unlimited.winners.has(winner))

    stopped_in_search = stopped_in_search or not outcome.is_best()
    stopped_in_costs = stopped_in_costs or 0 < costed.size < won.size
    step_limit += 500 + step_limit / 2
    outcome = bundles.pick(goods, bids, step_limit)
  }

  expect stopped_in_search and stopped_in_costs
}

// Fills in a table of the best value for each amount of two goods, a set of alternatives at a time.
// Each bundle lists both goods in order, and each set's bids are next to each other.
fn best_by_table(bids: [Bid], rows: Int, columns: Int) -> Int {
  var best = List.filled(rows + 1, List.filled(columns + 1, 0))
  for set in bids.chunks_by(bid => bid.one_of) {
    before = copy best
    for bid in set {
      (down, across) = (bid.bundle[0].1, bid.bundle[1].1)
      for row in down..=rows {
        for column in across..=columns {
          best[row][column] =
            max(best[row][column], before[row - down][column - across] + bid.value)
        }
      }
    }
  }

  best[rows][columns]
}

test "bidders with alternatives share two pools" {
  var rng = random.new(each(0..6))
  unit = each(1, 1_000_000_000_000)
  goods = [Good { name: "cores", quantity: 37 }, Good { name: "memory", quantity: 29 }]
  bids = List.filled_by(60, i => {
    (cores, memory) = (rng.between(0, 8), rng.between(0, 6))
    value = (cores + memory) * rng.between(8, 12) * unit + rng.below(5)
    Bid { name: "b{i}", value, bundle: [("cores", cores), ("memory", memory)], one_of: "s{i / 3}" }
  })

  expect_agreement(goods, bids, some_bids => best_by_table(some_bids, 37, 29))
}

// Prices can't settle these, so the steps run out before, during and after a table. Each bid has a
// label of its own, and so no alternatives.
test "requests of about equal worth share one pool" {
  var rng = random.new(each(0..6))
  goods = [Good { name: "cores", quantity: 0 }, Good { name: "memory", quantity: 250 }]
  bids = List.filled_by(50, i => {
    bundle: List<(Text, Int)> = [("cores", 0), ("memory", rng.between(1, 20))]
    Bid { name: "b{i}", value: rng.between(100, 110), bundle, one_of: "s{i}" }
  })

  expect_agreement(goods, bids, some_bids => best_by_table(some_bids, 0, 250))
}

// Works out the best value up to each hour. Each bundle is a run of hours, named by their numbers.
fn best_by_hours(bids: [Bid], hours: Int) -> Int {
  var best = List.filled(hours + 1, 0)
  for bid in bids.sorted_by(each => first_hour(each)) {
    start = first_hour(bid)
    for end in start + bid.bundle.size..=hours {
      best[end] = max(best[end], best[start] + bid.value)
    }
  }

  best[hours]
}

fn first_hour(bid: Bid) -> Int {
  bid.bundle[0].0.to_int() else panic("hours are named by number")
}

test "bids for runs of hours share one machine" {
  var rng = random.new(each(0..4))
  highest = each(2, 1000)
  goods = List.filled_by(100, hour => Good { name: "{hour}", quantity: 1 })
  bids = List.filled_by(300, i => {
    length = rng.between(1, 7)
    start = rng.between(0, 100 - length)
    bundle = goods[start..start + length].map(good => (good.name, 1))
    Bid { name: "b{i}", value: length * rng.between(1, highest), bundle }
  })

  expect_agreement(goods, bids, some_bids => best_by_hours(some_bids, 100))
}

// Each site has two pools of its own, so there's a group for each, and they finish at different
// times. A cost from a finished site has to be exact while the others are still being searched.
test "bidders at four sites of different sizes share the steps" {
  var rng = random.new(each(0..4)), goods = List<Good>(), bids = List<Bid>()
  for site in 0..4 {
    goods.push(Good { name: "cores {site}", quantity: 17 })
    goods.push(Good { name: "memory {site}", quantity: 13 })
    for i in 0..6 + 12 * site {
      (cores, memory) = (rng.between(1, 8), rng.between(1, 6))
      bids.push(Bid {
        name: "b{site}.{i}",
        value: (cores + memory) * rng.between(8, 12) + rng.below(5),
        bundle: [("cores {site}", cores), ("memory {site}", memory)],
        one_of: "s{site}.{i / 3}",
      })
    }
  }

  expect_agreement(goods, bids, some_bids => {
    some_bids.chunks_by(bid => bid.bundle[0].0).map(site => best_by_table(site, 17, 13)).sum()
  })
}
