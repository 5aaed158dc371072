fn offer_for(amount: Int, value: Int) -> Offer {
  Offer { position: 0, value, set: 0, needs: [Need { good: 0, amount }] }
}

// Two of these fit in a supply of 4, and the best two are worth 17.
fn bound_at(price: F64) -> i128 {
  offers = [offer_for(2, 10), offer_for(2, 7), offer_for(2, 4)]
  appraisal = appraise(offers, [0, 1, 2], [4], [price])
  appraisal.total / appraisal.scale
}

test "the right price gives the exact answer, and a wrong one gives more" {
  expect bound_at(2.5) == 17
  expect bound_at(0.0) == 21 and bound_at(5.0) == 20
}

test "any estimate at all gives a true bound" (price: F64) { expect bound_at(price) >= 17 }

expect bound_at(each(F64.nan(), F64.infinity(), -F64.infinity(), -1.0)) >= 17

test "the largest values and quantities don't overflow" {
  most = Int.max_value()
  amount = each(1, most)
  appraisal =
    appraise([offer_for(amount, most)], [0], [each(amount, most)], [each(0.0, 1.0, 1e300)])
  expect appraisal.total / appraisal.scale >= most
}

test "a price far below 1 isn't rounded away" {
  offers = [offer_for(1 << 60, 3), offer_for(1 << 60, 3)]
  appraisal = appraise(offers, [0, 1], [1 << 60], [3.0 / F64(1 << 60)])
  expect appraisal.total / appraisal.scale == 3
}
