// Times the package on auctions of several shapes. Its arguments name the ones to run.

import bundles { Bid, Good }
import random

const step_limit = 2_000_000_000

data Auction { goods: List<Good>, bids: List<Bid> }

fn goods_of(count: Int, quantity: fn() -> Int) -> List<Good> {
  List.filled_by(count, i => Good { name: "g{i}", quantity: quantity() })
}

// Each bidder has three alternatives, which each want a few units of a few goods.
fn equipment(good_count: Int, bidders: Int) -> Auction {
  var rng = random.new(1), bids = List<Bid>()
  goods = goods_of(good_count, () => rng.between(1, 8))
  for i in 0..3 * bidders {
    bundle = rng.sample(goods, rng.between(1, 4))
      .map(good => (good.name, rng.between(1, min(good.quantity, 3))))
    value = bundle.sum(line => line.1) * rng.between(50, 150)
    bids.push(Bid { name: "b{i}", value, bundle, one_of: "t{i / 3}" })
  }

  Auction { goods, bids }
}

// Each bid wants a run of time slots on one of three machines that are alike.
fn bookings(slots: Int, count: Int) -> Auction {
  var rng = random.new(2)
  goods = goods_of(slots, () => 3)
  bids = List.filled_by(count, i => {
    length = rng.between(1, 8)
    start = rng.between(0, slots - length)
    bundle = goods[start..start + length].map(good => (good.name, 1))
    Bid { name: "b{i}", value: length * rng.between(50, 150), bundle }
  })

  Auction { goods, bids }
}

// Each bid wants some of every pool, as with cores, memory and disk.
fn pools(pool_count: Int, count: Int) -> Auction {
  var rng = random.new(3)
  goods = goods_of(pool_count, () => count * 100)
  bids = List.filled_by(count, i => {
    bundle = goods.map(good => (good.name, rng.between(1, 1000)))
    Bid { name: "b{i}", value: rng.between(1, 10_000), bundle }
  })

  Auction { goods, bids }
}

// Each bid wants `size` goods, of which there's one each.
fn singles(good_count: Int, count: Int, size: Int, lowest: Int, highest: Int) -> Auction {
  var rng = random.new(4)
  goods = goods_of(good_count, () => 1)
  bids = List.filled_by(count, i => {
    var bundle = Set<Text>()
    while bundle.size < size { bundle.add(goods[rng.below(good_count)].name) }
    Bid {
      name: "b{i}",
      value: rng.between(lowest, highest),
      bundle: bundle.keys().map(name => (name, 1)),
    }
  })

  Auction { goods, bids }
}

// Everyone wants two of a good whose quantity is odd, at nearly the same value.
fn pairs(count: Int) -> Auction {
  bids = List.filled_by(count, i => Bid { name: "b{i}", value: 1000 + i % 7, bundle: [("g0", 2)] })
  Auction { goods: goods_of(1, () => count / 2 * 2 + 1), bids }
}

// Identical bids, of which half can win.
fn queue(count: Int) -> Auction {
  bids = List.filled_by(count, i => Bid { name: "b{i}", value: 10, bundle: [("g0", 1)] })
  Auction { goods: goods_of(1, () => count / 2), bids }
}

fn time(name: Str, auction: Auction) {
  wanted = Env.args()
  if not wanted.is_empty() and not wanted.any(word => name.starts_with(word)) { return }

  start = Clock.monotonic()
  outcome = bundles.pick(auction.goods, auction.bids, step_limit)
  elapsed = Clock.monotonic() - start
  costs = outcome.winners.count(winner => winner.cost_to_others is not none)
  Console.print(
    "{name.pad_end(10)} {auction.goods.size} goods, {auction.bids.size} bids: {elapsed.ms()} ms, "
      + "value {outcome.value} of at most {outcome.upper_bound}, {costs} of {outcome.winners.size} costs"
  )
}

fn main() {
  time("equipment", equipment(20, 30))
  time("equipment", equipment(30, 100))
  time("equipment", equipment(50, 100))
  time("equipment", equipment(1000, 3000))
  time("bookings", bookings(168, 1000))
  time("bookings", bookings(1000, 5000))
  time("pools", pools(1, 2000))
  time("pools", pools(1, 200_000))
  time("pools", pools(3, 200))
  time("triples", singles(50, 200, 3, 1, 1000))
  time("triples", singles(100, 500, 3, 1, 1000))
  time("ties", singles(60, 300, 3, 100, 100))
  time("matching", singles(400, 2000, 2, 1, 1))
  time("queue", queue(5000))
  time("tangle", singles(100_000, 1_000_000, 3, 1, 1000))
  time("pairs", pairs(100))
  time("unrelated", singles(200_000, 1_000_000, 1, 1, 1000))
}
