// An auction that's easy has to stay easy when one of its numbers is far larger than the rest.
// These have too many bids for a search to finish if rounding has made its prices useless.

import bundles { Bid, Good }
import random

const step_limit = 3_000_000

// Adds a bid that's sure to win, along with the goods that it needs. The others then have to win as
// much as they did, and it has to cost them what they'd gain from those goods.
fn expect_room_for_sure_winner(seed: Int, value: Int, amount: Int) {
  var rng = random.new(seed)
  var goods =
    List.filled_by(1 + seed % 3, i => Good { name: "g{i}", quantity: rng.between(15, 30) })
  bids = List.filled_by(80, i => {
    bundle = rng.sample(goods, rng.between(1, goods.size)).map(good => (good.name, 1))
    Bid { name: "b{i}", value: rng.between(1, 99), bundle }
  })

  beside = bundles.pick(goods, bids).value
  goods[0].quantity += amount
  without = bundles.pick(goods, bids).value

  sure = Bid { name: "sure", value, bundle: [("g0", amount)] }
  outcome = bundles.pick(goods, [sure] + bids, step_limit)
  expect outcome.is_best() and outcome.value == value + beside
  expect outcome.winners[0].cost_to_others == without - beside
  expect outcome.winners.all(winner => winner.cost_to_others is not none)
}

test "one value of any size leaves an auction easy" {
  expect_room_for_sure_winner(each(0..6), value: 10.pow(each(4..=18)), amount: 1)
}

test "one amount of any size leaves an auction easy, whatever its bid's value" {
  value = each(10_000, 10.pow(18))
  expect_room_for_sure_winner(each(0..3), value, amount: 10.pow(each(0..=18)))
}
