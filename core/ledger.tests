fn for_lenses(amounts: [Int]) -> Bid {
  Bid { name: "", value: 0, bundle: amounts.map(amount => ("lens", amount)) }
}

// There are five lenses. The first `reserved` bids are set aside, and the rest are candidates.
fn fitted(bids: [Bid], reserved: Size = 0, caps: Caps = Caps()) -> List<Bool> {
  flags = List.filled_by(bids.size, at => at < reserved)
  ledger = Ledger([Good { name: "lens", quantity: 5 }], bids, caps)
  ledger.first_fit(bids, flags, flags.map(flag => not flag))
}

test "a bid that doesn't fit takes nothing, and later ones get their turn" {
  bids = [for_lenses([2]), for_lenses([2, 2]), for_lenses([3]), for_lenses([1])]
  expect fitted(bids, reserved: 1) == [false, false, true, false]
}

test "only a bid for none of an overdrawn good fits" {
  huge = for_lenses([Int.max_value(), Int.max_value()])
  bids = [huge, huge, for_lenses([1]), for_lenses([0]), for_lenses([])]
  expect fitted(bids, reserved: 1) == [false, false, false, true, true]
}

test "a set's one win goes to the first alternative that fits" {
  bids = [6, 1, 1].map(amount => Bid { ..for_lenses([amount]), one_of: "lens" })
  expect fitted(bids) == [false, true, false]
}

test "a cap counts only its own team's bids" {
  bids = ["Film", "News", "Film", "Film"].map(team => Bid { ..for_lenses([1]), team })
  good: Text? = if each(false, true) { "lens" } else { none }
  caps = Map.of_pairs([(Scope { team: "Film", good }, 2)])
  expect fitted(bids, reserved: 1, caps) == [false, true, true, false]
}
