// Compares the package with the model on many small auctions.

import bundles { Bid, Good, Outcome }
import random
import ./model

fn expect_feasible(goods: [Good], bids: [Bid], outcome: Outcome) {
  won = outcome.winners.map(winner => bids[winner.position])
  expect model.can_all_win(goods, won)
  expect outcome.value == won.sum(bid => bid.value)
  expect outcome.unused.keys() == goods.map(good => good.name)
  for good in goods {
    expect outcome.unused[good.name] == good.quantity - model.amount_wanted(won, good.name)
  }
}

fn expect_agreement(goods: [Good], bids: [Bid]) {
  outcome = bundles.pick(goods, bids)
  expect_feasible(goods, bids, outcome)
  expect outcome.value == model.best_value(goods, bids) and outcome.is_best()

  won = outcome.winners.map(winner => bids[winner.position])
  for at, winner in outcome.winners {
    expect winner.cost_to_others == model.cost_to_others(goods, bids, won, won[at])
  }
}

// With so few goods, labels and values, clashes and ties are common.
type Small = Int where 0 <= it <= 3
type SmallBid { value: Small, bundle: List<(Small, Small)>, one_of: Bool? }
type SmallBids = List<SmallBid> where it.size <= 8

test "tiny auctions agree with the model" (quantities: [Small; 4], sketches: SmallBids) {
  goods = List.filled_by(4, i => Good { name: "g{i}", quantity: quantities[i] })
  bids = List.filled_by(sketches.size, i => Bid {
    name: "b{i}",
    value: sketches[i].value,
    bundle: sketches[i].bundle.first_items(3).map(((good, amount)) => ("g{good}", Int(amount))),
    one_of: sketches[i].one_of.map(label => "{label}"),
  })

  expect_agreement(goods, bids)
}

// Twelve bids, which each want a fair part of up to three goods. Values and amounts are small
// multiples of their units plus a little noise, so that large ones differ only in their last
// digits.
fn crowded_auction(seed: Int, value_unit: Int, amount_unit: Int) -> (List<Good>, List<Bid>) {
  var rng = random.new(seed), goods = List<Good>(), bids = List<Bid>()
  for i in 0..rng.between(1, 8) {
    goods.push(Good { name: "g{i}", quantity: rng.between(3, 8) * amount_unit + rng.below(3) })
  }

  for i in 0..12 {
    var bundle = List<(Text, Int)>()
    for good in rng.sample(goods, rng.between(1, min(3, goods.size))) {
      bundle.push((good.name, rng.between(1, 4) * amount_unit + rng.below(2)))
    }

    value = rng.between(1, 6) * value_unit + rng.below(3)
    one_of: Text? = if rng.chance(0.4) { "t{rng.below(3)}" } else { none }
    bids.push(Bid { name: "b{i}", value, bundle, one_of })
  }

  (goods, bids)
}

test "crowded auctions agree with the model, with numbers of every size" {
  value_unit = each(1, 1000, Int.max_value() / 73)
  amount_unit = each(1, 1 << 30, Int.max_value() / 9)
  for seed in 0..60 {
    (goods, bids) = crowded_auction(seed, value_unit, amount_unit)
    expect_agreement(goods, bids)
  }
}

test "wherever the steps run out, what's reported is true" {
  (goods, bids) = crowded_auction(each(0..40), 1000, 1)
  best = model.best_value(goods, bids)
  unlimited = bundles.pick(goods, bids)

  var step_limit = 0, outcome = bundles.pick(goods, bids, 0)
  while outcome != unlimited {
    expect_feasible(goods, bids, outcome)
    expect outcome.value <= best <= outcome.upper_bound
    for winner in outcome.winners {
      if winner.cost_to_others is not none { expect unlimited.winners.has(winner) }
    }

    step_limit += 20 + step_limit / 8
    outcome = bundles.pick(goods, bids, step_limit)
  }
}

// If the cable joined two groups, or was searched at all, the same steps wouldn't get as far.
test "a good with enough for each team's largest request changes nothing, at any step limit" {
  seed = each(0..60)
  (goods, bids) = crowded_auction(seed, 1000, 1)
  var rng = random.new(seed), cabled = copy bids, largest = Map<Text, Int>()
  for edit bid in cabled {
    (team, amount) = (bid.one_of else bid.name, rng.below(4))
    largest[team] = max(largest.get(team) else 0, amount)
    bid.bundle.push(("cable", amount))
  }

  enough = largest.values().sum()
  for step_limit in [0, 300, 1000, 3000, 10_000, bundles.no_limit] {
    plain = bundles.pick(goods, bids, step_limit)
    outcome = bundles.pick(goods + [Good { name: "cable", quantity: enough }], cabled, step_limit)
    expect outcome.winners == plain.winners and outcome.upper_bound == plain.upper_bound
  }

  expect_agreement(goods + [Good { name: "cable", quantity: enough - 1 }], cabled)
}

// Floating point can't tell the small numbers here from nothing, so its prices are poor.
test "huge and tiny numbers in one auction agree with the model" {
  var rng = random.new(each(0..500))
  goods =
    List.filled_by(3, i => Good { name: "g{i}", quantity: (1 << rng.below(63)) + rng.below(4) })
  bids = List.filled_by(10, i => {
    bundle =
      rng.sample(goods, 2).map(good => (good.name, tiny_or_near(edit rng, good.quantity / 2)))
    Bid { name: "b{i}", value: tiny_or_near(edit rng, 1 << 59), bundle }
  })

  expect_agreement(goods, bids)
}

fn tiny_or_near(edit rng: random.Rng, large: Int) -> Int {
  rng.below(4) + if rng.chance(0.5) { large } else { 0 }
}

// Nothing proves that the search's arithmetic stays in range, so these go to the ends of an Int.
type Amount = Int where it >= 0
type Value = Int where 0 <= it <= Int.max_value() / 8
type WideBid { value: Value, amounts: [Amount; 3], one_of: Bool? }
type WideBids = List<WideBid> where it.size <= 8

test "numbers of any size agree with the model, wherever the steps run out" (
  quantities: [Amount; 3],
  sketches: WideBids,
  step_limit: u8,
) {
  goods = List.filled_by(3, i => Good { name: "g{i}", quantity: quantities[i] })
  bids = List.filled_by(sketches.size, i => Bid {
    name: "b{i}",
    value: sketches[i].value,

    // Most of the amounts would be more than there is, and those bids would never be searched.
    bundle: List.filled_by(3, good => {
      amount = sketches[i].amounts[good]
      ("g{good}", if amount <= quantities[good] { amount } else { amount % (quantities[good] + 1) })
    }),
    one_of: sketches[i].one_of.map(label => "{label}"),
  })

  expect_agreement(goods, bids)
  stopped = bundles.pick(goods, bids, step_limit)
  expect_feasible(goods, bids, stopped)
  expect stopped.upper_bound >= model.best_value(goods, bids)
}
