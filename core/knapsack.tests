import ./market { Need, indexes_below }

type Amount = Int where 0 <= it <= 12
type Value = Int where 1 <= it <= Int.max_value() / 8
type Requests = List<(Value, Amount)> where it.size <= 8

fn offers_of(requests: Requests) -> List<Offer> {
  List.filled_by(requests.size, position => {
    (value, amount) = requests[position]
    Offer { position, value, set: position, needs: [Need { good: 0, amount }] }
  })
}

// Tries every selection.
fn most_from(requests: [(Value, Amount)], left: Int) -> Int {
  (value, amount) = requests.first() else return 0
  without = most_from(requests[1..], left)
  if amount > left {
    without
  } else {
    max(without, value + most_from(requests[1..], left - amount))
  }
}

test "a packing fits, and is worth as much as any selection" (
  requests: Requests,
  quantity: Amount,
) {
  packing = pack(offers_of(requests), indexes_below(requests.size), quantity)
  expect packing.value == most_from(requests, quantity)
  expect packing.offers.sum(index => requests[index].0) == packing.value
  expect packing.offers.sum(index => requests[index].1) <= quantity
}

test "only the open offers are packed" {
  expect pack(offers_of([(9, 2), (4, 1), (3, 2)]), [1, 2], 2) == Packing { offers: [1], value: 4 }
}

test "there's a table just for one good, of which there isn't too much" {
  offers = offers_of([(9, 2), (4, 1)])
  expect steps_for(Market { supply: [2], offers }) == 6
  expect steps_for(Market { supply: [2, 1], offers, implied_count: 1 }) == 6
  expect steps_for(Market { supply: [2, 1], offers }) is none
  expect steps_for(Market { supply: [], offers: [] }) is none
  expect steps_for(Market { supply: [each(10_000_000, Int.max_value())], offers }) is none
}
