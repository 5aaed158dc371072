// Why any prices give a bound.

part of bound

spec fn worth(left: [Int], prices: [i128]) -> Int {
  range_list(0, left.size).sum(good => cost(good, left.get(good) else 0, prices))
}

spec fn charge(needs: [Need], prices: [i128]) -> Int {
  needs.sum(need => cost(need.good, need.amount, prices))
}

spec fn cost(good: Int, amount: Int, prices: [i128]) -> Int {
  if 0 <= good < prices.size { prices[good] * amount } else { 0 }
}

spec fn are_surpluses(
  surpluses: [i128],
  offers: [Offer],
  open: [Size],
  prices: [i128],
  scale: Int,
) -> Bool {
  surpluses.size == open.size and every at, index in open {
    index < offers.size
      and surpluses[at] == scale * offers[index].value - charge(offers[index].needs, prices)
  }
}

// The price of all that the selected offers take.
spec fn bill(offers: [Offer], open: [Size], selection: Selection, prices: [i128]) -> Int {
  range_list(0, prices.size)
    .sum(good => cost(good, demand_from(offers, open, selection, good), prices))
}

proof fn prices_bound_value(
  appraisal: Appraisal,
  offers: [Offer],
  open: [Size],
  left: [Int],
  prices: [i128],
) {
  require prices.size == left.size, every price in prices { price >= 0 }, appraisal.scale > 0
  require are_surpluses(appraisal.surpluses, offers, open, prices, appraisal.scale)
  require appraisal.total
    == worth(left, prices) + appraisal.surpluses.sum(surplus => max(surplus, 0))
  claim appraisal.bounds(offers, open, left)

  prove every selection: Selection {
    if every good in 0..left.size { demand_from(offers, open, selection, good) <= left[good] } {
      value_from(offers, open, selection) * appraisal.scale <= appraisal.total
        and every at, surplus in appraisal.surpluses {
          if is_selected(offers, open[at], selection) != (surplus > 0) {
            value_from(offers, open, selection) * appraisal.scale + max(surplus, -surplus)
              <= appraisal.total
          }
        }
    }
  } by {
    value_is_bill_and_surplus(appraisal.surpluses, offers, open, selection, prices, appraisal.scale)
    sum_le(
      range_list(0, left.size),
      good => cost(good, demand_from(offers, open, selection, good), prices),
      good => cost(good, left.get(good) else 0, prices),
    )
  }
}

proof fn value_is_bill_and_surplus(
  surpluses: [i128],
  offers: [Offer],
  open: [Size],
  selection: Selection,
  prices: [i128],
  scale: Int,
) {
  require are_surpluses(surpluses, offers, open, prices, scale)

  spec most = bill(offers, open, selection, prices) + surpluses.sum(surplus => max(surplus, 0))
  claim value_from(offers, open, selection) * scale <= most
  claim every at, surplus in surpluses {
    if is_selected(offers, open[at], selection) != (surplus > 0) {
      value_from(offers, open, selection) * scale + max(surplus, -surplus) <= most
    }
  }

  if open.last() is some(last) {
    rest = open[..open.size - 1]
    value_is_bill_and_surplus(surpluses[..rest.size], offers, rest, selection, prices, scale)
    charge_by_goods(offers[last].needs, prices)
    if is_selected(offers, last, selection) {
      prove every good in 0..prices.size {
        cost(good, demand_from(offers, open, selection, good), prices)
          == cost(good, demand_from(offers, rest, selection, good), prices)
            + cost(good, amount_in(offers[last].needs, good), prices)
      }

      prove bill(offers, open, selection, prices)
        == bill(offers, rest, selection, prices) + charge(offers[last].needs, prices)
    } else {
      prove bill(offers, open, selection, prices) == bill(offers, rest, selection, prices)
    }
  }
}

proof fn charge_by_goods(needs: [Need], prices: [i128]) {
  claim charge(needs, prices)
    == range_list(0, prices.size).sum(good => cost(good, amount_in(needs, good), prices))

  if needs.last() is some(last) {
    rest = needs[..needs.size - 1]
    charge_by_goods(rest, prices)
    if last.good < prices.size {
      sum_differs_at(
        range_list(0, prices.size),
        last.good,
        good => cost(good, amount_in(needs, good), prices),
        good => cost(good, amount_in(rest, good), prices),
      )
    }
  }
}
