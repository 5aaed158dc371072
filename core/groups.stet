// Splits a market into groups of offers that can't affect each other.

import graph { UnionFind }
import ./market { Market, Need, Offer }

// Returns a market for each group, which has only the goods that its offers compete for. The
// offers keep their order.
pub fn split(whole: Market) -> List<Market> {
  scarce = scarce_goods(whole)
  var groups = List<Market>(), group_numbers = Map<Size, Size>(), good_numbers = Map<Size, Size>()
  for index, label in group_labels(whole, scarce) {
    number = group_numbers.get_or_insert(label, groups.size)
    if number == groups.size { groups.push(Market { supply: [], offers: [] }) }
    edit group = groups[number]

    var needs = List<Need>()
    for need in whole.offers[index].needs {
      if not scarce[need.good] { continue }
      good = good_numbers.get_or_insert(need.good, group.supply.size)
      if good == group.supply.size { group.supply.push(whole.supply[need.good]) }
      needs.push(Need { good, amount: need.amount })
    }

    group.offers.push(Offer { ..whole.offers[index], needs })
  }

  groups
}

// A good of which there's enough for everyone ties no offers together.
fn scarce_goods(whole: Market) -> List<Bool> {
  var spare = whole.supply.map(quantity => i128(quantity))
  for offer in whole.offers {
    for need in offer.needs { spare[need.good] -= need.amount }
  }

  spare.map(quantity => quantity < 0)
}

// Two offers get the same label if a chain of scarce goods links them.
fn group_labels(whole: Market, scarce: [Bool]) -> List<Size> {
  var links = UnionFind.new(), first_users = Map<Size, Size>()
  for index, offer in whole.offers {
    for need in offer.needs {
      if scarce[need.good] {
        _ = links.union(index, first_users.get_or_insert(need.good, index))
      }
    }
  }

  links.labels(whole.offers.size)
}
