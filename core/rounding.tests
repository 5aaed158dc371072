import ./market { Offer }

fn with_implied_goods(supply: Int, amounts: [Int]) -> Market {
  offers = List.filled_by(amounts.size, position => Offer {
    position,
    value: 1,
    set: position,
    needs: [Need { good: 0, amount: amounts[position] }],
  })

  var whole = Market { supply: [supply], offers }
  add_implied_goods(edit whole)
  whole
}

test "five make only two pairs, and a single one isn't counted" {
  whole = with_implied_goods(5, [2, 2, 2, 1])
  expect whole.supply == [5, 2]
  expect whole.offers.map(offer => offer.needs.get(1)?.amount) == [1, 1, 1, none]
}

test "nothing is added for an amount that divides the supply, or that few ask for" {
  expect with_implied_goods(6, [2, 3, 2]).supply == [6]
  expect with_implied_goods(5, [1, 1, 1, 1, 1, 1, 2]).supply == [5]
}

test "nothing is added if there are enough lots for all the requests" {
  expect with_implied_goods(5, [2, 2, 1, 1]).supply == [5]
}
