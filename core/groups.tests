import ./auction { Bid, Good }
import ./rounding

const stock: List<Good> = [
  Good { name: "x", quantity: 1 },
  Good { name: "y", quantity: 1 },
  Good { name: "z", quantity: 1 },
  Good { name: "cable", quantity: 2 },
]

// Each bundle has one of each good that it names.
fn grouped(bundles: [(List<Str>, Text?)]) -> List<List<Size>> {
  bids = List.filled_by(bundles.size, i => Bid {
    name: "b{i}",
    value: 1,
    bundle: bundles[i].0.map(good => (copy good, 1)),
    one_of: bundles[i].1,
  })

  split(Market.of(stock, bids, [], Map())).map(group => group.offers.map(offer => offer.position))
}

test "a chain of shared goods makes one group" {
  expect grouped([(["x"], none), (["z"], none), (["y"], none), (["x", "y"], none)])
    == [[0, 2, 3], [1]]
}

test "alternatives are in one group, though they share no good" {
  expect grouped([(["x"], "either"), (["y"], "other"), (["z"], "either")]) == [[0, 2], [1]]
}

test "a good links bids only if there isn't enough of it" {
  expect grouped([(["cable"], none), (["cable"], none)]) == [[0], [1]]
  expect grouped([(["cable"], none), (["cable"], none), (["cable"], none)]) == [[0, 1, 2]]
}

test "a set of alternatives has a good only if two of its bids could win" {
  bids = [
    Bid { name: "alone", value: 1, bundle: [], one_of: "one" },
    Bid { name: "hopeless", value: 1, bundle: [("x", 2)], one_of: "one" },
    Bid { name: "first", value: 1, bundle: [("y", 1)], one_of: "two" },
    Bid { name: "second", value: 1, bundle: [("y", 1)], one_of: "two" },
  ]

  expect split(Market.of(stock, bids, [], Map())).map(group => group.supply) == [[], [1]]
}

test "a bid that can't be met links nothing" {
  expect grouped([(["x"], none), (["x", "y", "y"], none), (["y"], none)]) == [[0], [2]]
}

test "each group counts its own implied goods, and starts with a real one" {
  offers = List.filled_by(6, position => {
    Offer { position, value: 1, set: position, needs: [Need { good: position / 3, amount: 2 }] }
  })

  var whole = Market { supply: [4, 5], offers }
  rounding.add_implied_goods(edit whole)
  expect split(whole).map(group => (group.supply, group.implied_count)) == [([4], 0), ([5, 2], 1)]
}
