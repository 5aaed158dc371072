fn lenses(quantity: Int) -> Good { Good { name: "lens", quantity } }

fn bid_for(name: Str, value: Int, good: Str, amount: Int) -> Bid {
  Bid { name, value, bundle: [(good, amount)] }
}

test "zeros, empty lists and bids that can't be met are all accepted" {
  validate([], [])
  validate([lenses(0)], [bid_for("a", 0, "lens", 0), bid_for("b", 5, "lens", 9)])
  validate([], [Bid { name: "a", value: 1, bundle: [] }])
}

test "a bad good is refused by name" {
  expect validate([lenses(1), lenses(2)], []) fails :repeated_good("lens")
  expect validate([lenses(-1)], []) fails :negative_quantity("lens")
}

test "a bad bid is refused by name" {
  goods = [lenses(1)]
  bid = bid_for("a", 1, "lens", 1)
  expect validate(goods, [bid, bid]) fails :repeated_bid("a")
  expect validate(goods, [bid_for("a", -1, "lens", 1)]) fails :negative_value("a")
  expect validate(goods, [bid_for("a", 1, "Lens", 1)]) fails :unknown_good("a", "Lens")
  expect validate(goods, [bid_for("a", 1, "lens", -1)]) fails :negative_amount("a", "lens")
}

test "the values may add up to the largest Int, and no more" {
  large = bid_for("a", Int.max_value() - 1, "lens", 1)
  validate([lenses(1)], [large, bid_for("b", 1, "lens", 1)])
  expect validate([lenses(1)], [large, bid_for("b", 2, "lens", 1)]) fails :values_too_large
}

expect "{InputError.unknown_good("a", "x")}" == "bid 'a' asks for 'x', which isn't one of the goods"
expect "{InputError.empty_label("a")}" == "bid 'a' has an empty label for its alternatives"
