// A bound on the value that's still available, from a price on each good.
//
// A selection's value is the price of the goods that it takes, plus each offer's surplus over the
// price of its bundle. So it's at most the price of all that's left, plus every positive surplus.
// That holds for any prices that aren't negative. They can therefore be estimated in floating
// point, where an error only loosens the bound, while the bound itself is worked out exactly.

import ./market { Need, Offer }

// Amounts are scaled so that all the offers' values come to at most this, and no good is priced so
// that what's left of it comes to more. An i128 then has room to add up 2^36 goods.
const full_scale_bits = 90
const full_scale: i128 = 1 << full_scale_bits

pub data Appraisal {
  // The amounts here are this many times their real size, so that prices can be fractions.
  scale: i128,
  total: i128,

  // For each open offer, its value less the price of its bundle.
  surpluses: List<i128>,
}

// Bounds what the `open` offers can add, given an estimated price for one of each good. Each of
// those offers has to fit by itself in what's left.
pub fn appraise(offers: [Offer], open: [Size], left: [Int], estimates: [F64]) -> Appraisal {
  require estimates.size == left.size
  claim result.scale > 0
  claim if every amount in left { amount >= 0 } {
    most_value(offers, open, left) * result.scale <= result.total
  }

  // A power of two keeps a price such as 2.5 exact.
  scale = full_scale >> open.sum(offer => offers[offer].value).bit_width()
  prices = List.filled_by(left.size, good => exact_price(estimates[good] * F64(scale), left[good]))
  appraise_at(offers, open, left, prices, scale)
}

// Whatever the estimate is, even NaN, the result is a price that's safe to use.
fn exact_price(estimate: F64, quantity: Int) -> i128 {
  claim result >= 0

  if not (estimate > 0.0) { return 0 }
  high = (estimate / F64(1 << 45)).to_int_clamped(0, 1 << 45)
  low = (estimate - F64(high) * F64(1 << 45)).to_int_clamped(0, 1 << 45)
  min(i128(high) * (1 << 45) + low, full_scale / max(quantity, 1))
}

fn appraise_at(
  offers: [Offer],
  open: [Size],
  left: [Int],
  prices: [i128],
  scale: i128,
) -> Appraisal {
  proved require prices.size == left.size, every price in prices { price >= 0 }, scale > 0
  claim result.scale == scale
  claim if every amount in left { amount >= 0 } {
    most_value(offers, open, left) * scale <= result.total
  }

  var total = i128(0)
  for good, quantity in left { total += prices[good] * quantity }

  var surpluses = List<i128>()
  for at, index in open {
    invariant total == worth(left, prices) + gains(offers, open[..at], prices, scale)

    surplus = scale * offers[index].value - price_of(offers[index].needs, prices)
    surpluses.push(surplus)
    total += max(surplus, 0)
  }

  proof prices_bound_value(offers, open, left, prices, scale)
  Appraisal { scale, total, surpluses }
}

fn price_of(needs: [Need], prices: [i128]) -> i128 {
  claim result == charge(needs, prices)

  var price = i128(0)
  for need in needs { price += prices[need.good] * need.amount }

  price
}

// The most that some of the open offers are worth together, found by trying each both ways.
pub spec fn most_value(offers: [Offer], open: [Size], left: [Int]) -> Int {
  if open.size == 0 { return 0 }
  rest = open[..open.size - 1]
  without = most_value(offers, rest, left)
  offer = offers.get(open[open.size - 1]) else return without
  after = taken_from(left, offer.needs)
  if any amount in after { amount < 0 } { return without }
  max(without, offer.value + most_value(offers, rest, after))
}

spec fn taken_from(left: [Int], needs: [Need]) -> [Int] {
  claim result.size == left.size

  need = needs.last() else return left
  before = taken_from(left, needs[..needs.size - 1])
  if need.good < before.size {
    before.with_item_at(need.good, before[need.good] - need.amount)
  } else {
    before
  }
}

spec fn worth(left: [Int], prices: [i128]) -> Int {
  if left.size == 0 { return 0 }
  worth(left[..left.size - 1], prices) + cost(left.size - 1, left[left.size - 1], prices)
}

spec fn charge(needs: [Need], prices: [i128]) -> Int {
  need = needs.last() else return 0
  charge(needs[..needs.size - 1], prices) + cost(need.good, need.amount, prices)
}

spec fn cost(good: Int, amount: Int, prices: [i128]) -> Int {
  if 0 <= good < prices.size { prices[good] * amount } else { 0 }
}

spec fn gains(offers: [Offer], open: [Size], prices: [i128], scale: i128) -> Int {
  if open.size == 0 { return 0 }
  before = gains(offers, open[..open.size - 1], prices, scale)
  offer = offers.get(open[open.size - 1]) else return before
  before + max(scale * offer.value - charge(offer.needs, prices), 0)
}

proof fn prices_bound_value(
  offers: [Offer],
  open: [Size],
  left: [Int],
  prices: [i128],
  scale: i128,
) {
  require prices.size == left.size, every price in prices { price >= 0 }, scale > 0
  claim if every amount in left { amount >= 0 } {
    most_value(offers, open, left) * scale
      <= worth(left, prices) + gains(offers, open, prices, scale)
  }

  if open.size == 0 { return }
  rest = open[..open.size - 1]
  prices_bound_value(offers, rest, left, prices, scale)
  if offers.get(open[open.size - 1]) is some(offer) {
    prices_bound_value(offers, rest, taken_from(left, offer.needs), prices, scale)
    taking_lowers_worth(left, offer.needs, prices)
  }
}

proof fn taking_lowers_worth(left: [Int], needs: [Need], prices: [i128]) {
  require prices.size == left.size
  claim worth(taken_from(left, needs), prices) == worth(left, prices) - charge(needs, prices)

  if needs.last() is some(need) {
    rest = needs[..needs.size - 1]
    taking_lowers_worth(left, rest, prices)
    if need.good < left.size {
      worth_after_one(taken_from(left, rest), need.good, need.amount, prices)
    }
  }
}

proof fn worth_after_one(left: [Int], good: Int, amount: Int, prices: [i128]) {
  require 0 <= good < left.size
  claim worth(left.with_item_at(good, left[good] - amount), prices)
    == worth(left, prices) - cost(good, amount, prices)

  rest = left[..left.size - 1]
  if good < rest.size { worth_after_one(rest, good, amount, prices) }
}
