// A bound on the value that's still available, from a price on each good.
//
// A selection's value is the price of the goods that it takes, plus each offer's surplus over the
// price of its bundle. So it's at most the price of all that's left, plus every positive surplus.
// That holds for any prices that aren't negative. They can therefore be estimated in floating
// point, where an error only loosens the bound, while the bound itself is worked out exactly.

part proofs/bound

import ./market { Need, Offer, amount_in, demand_from, is_selected, value_from }
import ./selection { Selection }
import ./sums

// Amounts are scaled so that all the offers' values come to at most this, and no good is priced so
// that what's left of it comes to more. An i128 then has room to add up 2^36 goods.
const full_scale_bits = 90
const full_scale: i128 = 1 << full_scale_bits

pub data Appraisal {
  // The amounts here are this many times their real size, so that prices can be fractions.
  scale: i128,
  total: i128,

  // For each open offer, its value less the price of its bundle.
  surpluses: List<i128>,
}

// Bounds what the `open` offers can add, given an estimated price for one of each good. Each of
// those offers has to fit by itself in what's left.
pub fn appraise(offers: [Offer], open: [Size], left: [Int], estimates: [F64]) -> Appraisal {
  require estimates.size == left.size
  claim result.bounds(offers, open, left)

  // A power of two keeps a price such as 2.5 exact.
  scale = full_scale >> open.sum(offer => offers[offer].value).bit_width()
  prices = List.filled_by(left.size, good => exact_price(estimates[good] * F64(scale), left[good]))
  appraise_at(offers, open, left, prices, scale)
}

// Whatever the estimate is, even NaN, the result is a price that's safe to use.
fn exact_price(estimate: F64, quantity: Int) -> i128 {
  claim result >= 0

  if not (estimate > 0.0) { return 0 }
  high = (estimate / F64(1 << 45)).to_int_clamped(0, 1 << 45)
  low = (estimate - F64(high) * F64(1 << 45)).to_int_clamped(0, 1 << 45)
  min(i128(high) * (1 << 45) + low, full_scale / max(quantity, 1))
}

fn appraise_at(
  offers: [Offer],
  open: [Size],
  left: [Int],
  prices: [i128],
  scale: i128,
) -> Appraisal {
  proved require prices.size == left.size, every price in prices { price >= 0 }, scale > 0
  claim result.bounds(offers, open, left)

  var total = i128(0)
  for good, quantity in left { total += prices[good] * quantity }

  var surpluses = List<i128>()
  for index in open {
    invariant total == worth(left, prices) + surpluses.sum(surplus => max(surplus, 0))

    surplus = scale * offers[index].value - price_of(offers[index].needs, prices)
    surpluses.push(surplus)
    total += max(surplus, 0)
  }

  appraisal = Appraisal { scale, total, surpluses }
  proof prices_bound_value(appraisal, offers, open, left, prices)
  appraisal
}

fn price_of(needs: [Need], prices: [i128]) -> i128 {
  claim result == charge(needs, prices)

  var price = i128(0)
  for need in needs { price += prices[need.good] * need.amount }

  price
}

// No selection of the open offers that fits is worth more than the total. One that leaves out an
// offer with a surplus, or has one with a deficit, falls short of the total by at least that much.
pub spec fn Appraisal.bounds(self, offers: [Offer], open: [Size], left: [Int]) -> Bool {
  @scale > 0 and @surpluses.size == open.size and every selection: Selection {
    if every good in 0..left.size { demand_from(offers, open, selection, good) <= left[good] } {
      value_from(offers, open, selection) * @scale <= @total and every at, surplus in @surpluses {
        if is_selected(offers, open[at], selection) != (surplus > 0) {
          value_from(offers, open, selection) * @scale + max(surplus, -surplus) <= @total
        }
      }
    }
  }
}
