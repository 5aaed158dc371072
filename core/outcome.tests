const stock: List<Good> = [Good { name: "lens", quantity: 3 }, Good { name: "van", quantity: 1 }]

const requests: List<Bid> = [
  Bid { name: "a", value: 5, bundle: [("lens", 1), ("lens", 1)], one_of: "either" },
  Bid { name: "b", value: 7, bundle: [("lens", 2)] },
  Bid { name: "c", value: 4, bundle: [("van", 1)], one_of: "either" },
]

test "winners take their whole bundles, and the rest is unused" {
  outcome = try award(stock, requests, [:lost, :won(none), :won(none)], 11)
  expect outcome.winners.map(winner => (winner.position, winner.value)) == [(1, 7), (2, 4)]
  expect outcome.unused == Map.of_pairs([("lens", 1), ("van", 0)])
  expect outcome.value == 11
}

test "a good that a bundle names twice is taken twice" {
  outcome = try award(stock, requests, [:won(none), :lost, :lost], 11)
  expect outcome.unused["lens"] == 1
}

test "a wrong choice is never handed out" {
  expect award(stock, requests, [:won(none), :won(none), :lost], 11) is none
  expect award(stock, requests, [:won(none), :lost, :won(none)], 11) is none
}

test "a cost has to be between 0 and the winner's bid" {
  cost = each(-1..=6)
  expect (award(stock, requests, [:won(cost), :lost, :lost], 11) is none)
    == (cost == -1 or cost == 6)
}
