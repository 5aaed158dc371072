// Splits a market into groups of offers that can't affect each other.

part proofs/groups

import graph { UnionFind }
import ./market {
  Market, Need, Offer, amount_in, demand_from, demand_in, indexes_below, selected_amount,
  selected_value, value_in,
}
import ./selection { Selection }
import ./sums

// Returns a market for each group, which has only the goods that its offers need. The offers keep
// their order. Any shared need ties two of them together, as `Market.of` has left only scarce ones.
pub fn split(whole: Market) -> List<Market> {
  proved require whole.is_valid()
  claim are_parts_of(result, whole)

  labels = group_labels(whole)
  members = indexes_below(whole.offers.size).group_by(index => labels[index])
  prove divides(members, whole.offers.size, labels)

  // An importer's proof can't follow a `proved require` through `map`, so this is a loop.
  var groups = List<Market>()
  for _, indexes in members { groups.push(group_of(whole, indexes)) }

  proof groups_are_parts(groups, whole, labels, members)
  groups
}

// No bid is in two groups. A selection fits in the whole market exactly when it fits in each group,
// and is worth the sum of what it's worth in each.
pub spec fn are_parts_of(groups: [Market], whole: Market) -> Bool {
  (every group in groups {
    group.is_valid() and market.are_among(group.offers, whole.offers)
  })
    and (every i, group in groups {
      every j, other in groups {
        i == j
          or every offer in group.offers { not market.has_position(other.offers, offer.position) }
      }
    })
    and every selection: Selection {
      whole.allows(selection) == (every group in groups { group.allows(selection) })
        and value_in(whole.offers, selection)
          == groups.sum(group => value_in(group.offers, selection))
    }
}

// Two offers get the same label if a chain of shared goods links them.
fn group_labels(whole: Market) -> List<Size> {
  claim result.size == whole.offers.size
  claim keeps_rivals_together(result, whole.offers)

  var links = UnionFind.new(), first_users = Map<Size, Size>()
  for index, offer in whole.offers {
    for at, need in offer.needs {
      invariant every i in 0..index { is_linked(i, whole.offers[i].needs, first_users, links) }

      invariant is_linked(index, offer.needs[..at], first_users, links)

      _ = links.union(index, first_users.get_or_insert(need.good, index))
    }
  }

  links.labels(whole.offers.size)
}

// The market of just these offers, in which their goods are numbered afresh. They go in the order
// that the offers list them, which `knapsack.real_good` relies on.
fn group_of(whole: Market, indexes: [Size]) -> Market {
  proved require can_be_group(whole, indexes)
  claim is_group_of(result, whole, indexes)

  var goods = Map<Size, Size>(), offers = List<Offer>()
  for at, index in indexes {
    invariant offers.size == at and copies(offers, whole, indexes, goods)

    offer = whole.offers[index]
    var needs = List<Need>()
    for line, need in offer.needs {
      invariant copies(offers, whole, indexes, goods)
      invariant renumbers(needs, offer.needs[..line], goods)

      needs.push(Need { good: goods.get_or_insert(need.good, goods.size), amount: need.amount })
    }

    offers.push(Offer { ..offer, needs })
  }

  implied_count = goods.count((good, _) => good >= whole.supply.size - whole.implied_count)
  group = Market { supply: goods.map((good, _) => whole.supply[good]), offers, implied_count }
  proof renumbering_keeps_fit(group, whole, indexes, goods)
  group
}
