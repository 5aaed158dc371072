// Why each entry in the table bounds the selections that fit in its amount.

part of knapsack

spec fn are_bounds(most: [Int], offers: [Offer], indexes: [Size]) -> Bool {
  every room, bound in most { is_bound(bound, offers, indexes, room) }
}

spec fn raised(before: [Int], room: Int, amount: Int, value: Int) -> Int {
  without = before.get(room) else 0
  if before.get(room - amount) is some(rest) { max(without, rest + value) } else { without }
}

spec fn is_raised(most: [Int], before: [Int], amount: Int, value: Int) -> Bool {
  most.size == before.size
    and every room, worth in most { worth == raised(before, room, amount, value) }
}

// A selection either leaves the new offer out, or has it and fits the rest in what it leaves.
proof fn bounds_extend(most: [Int], before: [Int], offers: [Offer], done: [Size], index: Size) {
  require index < offers.size, every offer in offers { amount_in(offer.needs, real_good) >= 0 }

  spec amount = amount_in(offers[index].needs, real_good)

  require are_bounds(before, offers, done), is_raised(most, before, amount, offers[index].value)

  claim are_bounds(most, offers, done + [index])

  prove every selection: Selection { demand_from(offers, done, selection, real_good) >= 0 }
  prove every room, bound in most { is_bound(bound, offers, done + [index], room) } by {
    prove is_bound(before[room], offers, done, room)
    prove if room >= amount { is_bound(before[room - amount], offers, done, room - amount) }
  }
}
