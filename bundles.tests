import ./tests/helpers { bid, hard_group, one_each, winner_costs, winner_names, winners }

test "two smaller bids beat the highest one, and its other goods go unused" {
  bids = [bid("all", 10, ["x", "y", "z"]), bid("left", 6, ["x"]), bid("right", 5, ["y"])]
  picked = pick(one_each(["x", "y", "z"]), bids)
  expect winner_names(picked) == ["left", "right"] and picked.value == 11
  expect picked.unused == Map.of_pairs([("x", 0), ("y", 0), ("z", 1)])
}

test "only one alternative wins, even if there's enough for both" {
  bids = [bid("first", 4, ["x"], one_of: "either"), bid("second", 6, ["y"], one_of: "either")]
  expect winner_names(pick(one_each(["x", "y"]), bids)) == ["second"]
}

test "a label isn't confused with a good of the same name" {
  bids = [bid("a", 4, ["x"]), bid("b", 6, ["y"], one_of: "x")]
  expect winner_names(pick(one_each(["x", "y"]), bids)) == ["a", "b"]
}

test "labels that differ only in case are different labels" {
  bids = [
    bid("A", 500, ["camera"], one_of: "Nature"),
    bid("B", 400, ["drone"], one_of: "nature"),
    bid("C", 450, ["camera"], one_of: "nature"),
  ]

  picked = pick(one_each(["camera", "drone"]), bids, step_limit: 1_000_000_000)
  expect picked.is_best() and picked.value == 900
  expect winners(picked) == [("A", 50), ("B", 0)]
}

fn pick_labeled(a: Text?, b: Text?) -> Outcome {
  pick(one_each(["camera", "drone"]), [
    bid("A", 500, ["camera"], one_of: a),
    bid("B", 400, ["drone"], one_of: b),
  ])
}

test "an empty label is refused, even if only one bid has it" {
  expect pick_labeled("", "") fails :empty_label("A")
  expect pick_labeled(none, "") fails :empty_label("B")
}

test "bids with no label aren't alternatives, and a space is a label like any other" {
  unlabeled = pick_labeled(none, none)
  expect unlabeled.value == 900 and winner_costs(unlabeled) == [0, 0]
  expect pick_labeled(" ", "  ") == unlabeled

  spaced = pick_labeled(" ", " ")
  expect winner_names(spaced) == ["A"] and spaced.value == 500 and winner_costs(spaced) == [0]
}

test "an empty auction has no winners" {
  expect pick([], []).value == 0
  expect pick(one_each(["x"]), []).unused["x"] == 1
}

test "a bid for nothing wins, and a bid of nothing doesn't" {
  expect winner_names(pick(one_each(["x"]), [bid("a", 1, []), bid("b", 0, ["x"])])) == ["a"]
}

test "a bid for more than exists loses, even if its amounts overflow" {
  most = Int.max_value()
  bids = [
    Bid { name: "a", value: 9, bundle: [("x", most), ("x", most)] },
    Bid { name: "b", value: 1, bundle: [("x", most)] },
  ]

  expect winner_names(pick([Good { name: "x", quantity: most }], bids)) == ["b"]
}

expect pick([], [bid("a", 1, ["x"])]) fails :unknown_good("a", "x")

// Searched together, these would have 3^500 selections.
test "unrelated contests are searched separately" {
  var goods = List<Good>(), bids = List<Bid>()
  for i in 0..500 {
    goods.push(Good { name: "room {i}", quantity: 1 })
    bids.push(bid("low {i}", 2, ["room {i}"]))
    bids.push(bid("high {i}", 3, ["room {i}"]))
  }

  expect pick(goods, bids).value == 1500
}

test "the winner of a single good costs the second highest bid" {
  bids = [bid("a", 3, ["x"]), bid("b", 9, ["x"]), bid("c", 7, ["x"]), bid("alone", 4, ["y"])]
  expect winner_costs(pick(one_each(["x", "y"]), bids)) == [7, 0]
}

test "each of two winners costs what the other couldn't make up" {
  bids = [bid("both", 10, ["x", "y"]), bid("left", 8, ["x"]), bid("right", 5, ["y"])]
  expect winner_costs(pick(one_each(["x", "y"]), bids)) == [5, 2]
}

test "in a tie, the winner costs its whole bid" {
  expect winner_costs(pick(one_each(["x"]), [bid("a", 5, ["x"]), bid("b", 5, ["x"])])) == [5]
}

test "a winner's own alternative isn't a cost to others" {
  bids = [
    bid("first", 10, ["x"], one_of: "either"),
    bid("second", 8, ["y"], one_of: "either"),
    bid("rival", 1, ["x"]),
  ]
  picked = pick(one_each(["x", "y"]), bids)
  expect winner_names(picked) == ["first"] and winner_costs(picked) == [1]
}

test "pushing a bidder to its second choice costs it the difference" {
  bids = [
    bid("first", 10, ["x"], one_of: "either"),
    bid("second", 8, ["y"], one_of: "either"),
    bid("rival", 7, ["x"]),
  ]
  picked = pick(one_each(["x", "y"]), bids)
  expect winner_names(picked) == ["second", "rival"] and winner_costs(picked) == [0, 2]
}

// At each site, three bidders clash in pairs. Each bidder would take a badge with either of its
// bids.
test "a badge for every bidder doesn't tie unrelated sites together" {
  var goods: List<Good> = [Good { name: "badge", quantity: 90 }], bids = List<Bid>()
  for site in 0..30 {
    for bidder in 0..3 {
      (own, next) = ("{site}.{bidder}", "{site}.{(bidder + 1) % 3}")
      goods.push(Good { name: own, quantity: 1 })
      bids.push(bid("first {own}", 10, [own, next, "badge"], one_of: own))
      bids.push(bid("second {own}", 1, ["badge"], one_of: own))
    }
  }

  picked = pick(goods, bids, step_limit: 1_000_000)
  expect picked.is_best() and picked.value == 30 * 12
  expect picked.winners.all(winner => winner.cost_to_others == winner.value - 1)
}

test "with no steps, there's a greedy selection and no costs" {
  bids = [bid("all", 10, ["x", "y"]), bid("left", 6, ["x"]), bid("right", 6, ["y"])]
  picked = pick(one_each(["x", "y"]), bids, step_limit: 0)
  expect winner_names(picked) == ["all"] and winner_costs(picked) == [none]
  expect not picked.is_best() and picked.upper_bound >= 12
}

test "a hard group doesn't keep an easy one from getting its costs" {
  (goods, hard) = hard_group()
  bids = hard + [bid("low", 2, ["x"]), bid("high", 3, ["x"])]
  picked = pick(goods + one_each(["x"]), bids, step_limit: 200_000)
  expect not picked.is_best()
  expect picked.winners.filter(winner => winner.cost_to_others is not none)
    == [Winner { position: 201, name: "high", value: 3, cost_to_others: 2 }]
}

// Any 14 of these fit. Half of one more would too, and no search could try all the ties to see that
// it's no use, unless it notices that every total is a multiple of the bids' value.
test "a ring of equal bids is settled at once, whatever their value" {
  value = each(1, 100, 1 << 57)
  goods = List.filled_by(29, i => Good { name: "g{i}", quantity: 1 })
  bids = List.filled_by(58, i => bid("b{i}", value, ["g{i % 29}", "g{(i + 1) % 29}"]))
  picked = pick(goods, bids, step_limit: 1_000_000)
  expect picked.is_best() and picked.value == 14 * value
  expect winner_costs(picked).all(cost => cost == value)
}

// Half of a 51st pair would fit too, and there are too many near ties for a search to rule that out
// without counting the good in whole pairs.
test "bids for pairs from an odd quantity are settled at once" {
  bids = List.filled_by(100, i => Bid { name: "b{i}", value: 1000 + i % 7, bundle: [("x", 2)] })
  picked = pick([Good { name: "x", quantity: 101 }], bids, step_limit: 1_000_000)
  expect picked.is_best()
  expect picked.value == bids.map(each => each.value).sorted().last_items(50).sum()
  expect winner_costs(picked).all(cost => cost == 1003)
}

// The sum of all the bids would be a true bound too, but a useless one.
test "a search that's stopped before its first split still gets a bound from its prices" {
  (goods, bids) = hard_group()

  // Ten bundles would take every good, so the best bound from prices is at most 10,000.
  picked = pick(goods, bids, step_limit: 60_000)
  expect not picked.is_best() and picked.upper_bound < 20_000
}

// Each of these wants one "x", and they bid 1 to 60.
fn sixty_small_bids() -> List<Bid> { List.filled_by(60, i => bid("b{i}", i + 1, ["x"])) }

test "a huge value, given so that one bid is sure to win, doesn't stall the others" {
  bids = [bid("sure", 10.pow(18), ["x"])] + sixty_small_bids()
  picked = pick([Good { name: "x", quantity: 31 }], bids, step_limit: 1_000_000)
  expect picked.is_best() and picked.value == 10.pow(18) + 1365
  expect winner_costs(picked).all(cost => cost == 30)
}

test "a bid for nearly all of a large good doesn't stall those who share the rest" {
  bids = [Bid { name: "bulk", value: 10_000, bundle: [("x", 1_000_000_000)] }] + sixty_small_bids()
  picked = pick([Good { name: "x", quantity: 1_000_000_030 }], bids, step_limit: 1_000_000)
  expect picked.is_best() and picked.value == 10_000 + 1365
  expect winner_costs(picked)[0] == 465 and winner_costs(picked)[1..].all(cost => cost == 30)
}
