// Why the groups can be searched separately.

part of groups

// The offer is in one set with the first user of each scarce good that it needs.
spec fn is_linked(
  index: Int,
  needs: [Need],
  first_users: Map<Size, Size>,
  links: UnionFind,
) -> Bool {
  every need in needs {
    first_users.get(need.good) is some(first)
      and links.smallest_in_set(first) == links.smallest_in_set(index)
  }
}

spec fn needs_good(needs: [Need], good: Int) -> Bool {
  any need in needs { need.good == good }
}

spec fn keeps_rivals_together(labels: [Size], offers: [Offer]) -> Bool {
  labels.size == offers.size and every good: Int {
    every i, a in offers {
      every j, b in offers {
        if needs_good(a.needs, good) and needs_good(b.needs, good) { labels[i] == labels[j] }
      }
    }
  }
}

// Each label has all of its indexes, in order.
spec fn divides(members: Map<Size, List<Size>>, count: Int, labels: [Size]) -> Bool {
  labels.size == count
    and (every label in labels { members.has(label) })
    and every label, indexes in members {
      (every index in indexes { index < count and labels[index] == label })
        and (every index in 0..count {
          if labels[index] == label { indexes.has(index) }
        })
        and rises(indexes)
    }
}

spec fn rises(indexes: [Size]) -> Bool {
  every i in 0..indexes.size {
    every j in 0..i { indexes[j] < indexes[i] }
  }
}

spec fn can_be_group(whole: Market, indexes: [Size]) -> Bool {
  whole.is_valid() and rises(indexes) and every index in indexes { index < whole.offers.size }
}

// Each good's new number is its place in the map.
spec fn numbers_goods(goods: Map<Size, Size>) -> Bool {
  every at, entry in goods.entry_list() { entry.value == at }
}

// These are the original's needs for scarce goods, under their new numbers.
spec fn renumbers(needs: [Need], original: [Need], goods: Map<Size, Size>) -> Bool {
  market.are_valid_needs(needs, goods.size)
    and (every need in original {
      goods.get(need.good) is some(number)
        and any new in needs { new.good == number and new.amount == need.amount }
    })
    and every new in needs {
      any need in original { goods.get(need.good) == new.good }
    }
}

// These are the offers at the first few indexes, with their goods renumbered.
spec fn copies(offers: [Offer], whole: Market, indexes: [Size], goods: Map<Size, Size>) -> Bool {
  numbers_goods(goods) and every i, offer in offers {
    indexes.get(i) is some(index)
      and whole.offers.get(index) is some(original)
      and offer.is_same_bid(original)
      and renumbers(offer.needs, original.needs, goods)
  }
}

// The group has these offers, and allows whatever of theirs fits in the scarce goods.
spec fn is_group_of(group: Market, whole: Market, indexes: [Size]) -> Bool {
  group.is_valid()
    and group.offers.size == indexes.size
    and (every i, index in indexes {
      index < whole.offers.size and group.offers[i].is_same_bid(whole.offers[index])
    })
    and every selection: Selection {
      group.allows(selection) == every good in 0..whole.supply.size {
        demand_from(whole.offers, indexes, selection, good) <= whole.supply[good]
      }
    }
}

proof fn renumbering_keeps_fit(
  group: Market,
  whole: Market,
  indexes: [Size],
  goods: Map<Size, Size>,
) {
  require can_be_group(whole, indexes), copies(group.offers, whole, indexes, goods)
  require group.offers.size == indexes.size, group.supply.size == goods.size
  require every good, number in goods {
    good < whole.supply.size and number < goods.size and group.supply[number] == whole.supply[good]
  }

  claim is_group_of(group, whole, indexes)

  prove every selection: Selection {
    group.allows(selection) == every good in 0..whole.supply.size {
      demand_from(whole.offers, indexes, selection, good) <= whole.supply[good]
    }
  } by {
    prove every good, number in goods {
      demand_in(group.offers, selection, number)
        == demand_from(whole.offers, indexes, selection, good)
    } by {
      prove every i, offer in group.offers {
        amount_in(offer.needs, number) == amount_in(whole.offers[indexes[i]].needs, good)
      } by {
        market.amount_is_listed(whole.offers[indexes[i]].needs, whole.supply.size, good)
      }
    }

    prove every good in 0..whole.supply.size {
      if not goods.has(good) { demand_from(whole.offers, indexes, selection, good) == 0 }
    } by {
      prove every index in indexes { amount_in(whole.offers[index].needs, good) == 0 }
    }
  }
}

spec fn are_groups_of(
  groups: [Market],
  whole: Market,
  labels: [Size],
  members: Map<Size, List<Size>>,
) -> Bool {
  whole.is_valid()
    and divides(members, whole.offers.size, labels)
    and keeps_rivals_together(labels, whole.offers)
    and groups.size == members.size
    and every i, entry in members.entry_list() { is_group_of(groups[i], whole, entry.value) }
}

proof fn groups_are_parts(
  groups: [Market],
  whole: Market,
  labels: [Size],
  members: Map<Size, List<Size>>,
) {
  require are_groups_of(groups, whole, labels, members)
  claim are_parts_of(groups, whole)

  entries = members.entry_list()
  prove every selection: Selection {
    value_in(whole.offers, selection) == groups.sum(group => value_in(group.offers, selection))
  } by {
    prove every i, group in groups {
      value_in(group.offers, selection)
        == entries[i].value.sum(index => selected_value(whole.offers, index, selection))
    }

    sum_by_members(members, labels, index => selected_value(whole.offers, index, selection))
    prove value_in(whole.offers, selection)
      == range_list(0, labels.size).sum(index => selected_value(whole.offers, index, selection))
  }

  prove every selection: Selection {
    whole.allows(selection) == (every group in groups { group.allows(selection) })
  } by {
    prove every good in 0..whole.supply.size {
      (demand_in(whole.offers, selection, good) <= whole.supply[good]) == every entry in entries {
        demand_from(whole.offers, entry.value, selection, good) <= whole.supply[good]
      }
    } by {
      one_group_has_the_demand(whole, labels, members, selection, good)
    }
  }
}

proof fn sum_by_members(members: Map<Size, List<Size>>, labels: [Size], term: fn(Int) -> Int) {
  require divides(members, labels.size, labels)
  claim members.entry_list().sum(entry => entry.value.sum(index => term(index)))
    == range_list(0, labels.size).sum(term)

  entries = members.entry_list()
  all = range_list(0, labels.size)
  prove every entry in entries {
    entry.value.sum(index => term(index))
      == all.sum(index => if labels.get(index) == entry.key { term(index) } else { 0 })
  } by {
    sums.sum_by_key(
      entry.value,
      index => index,
      labels.size,
      index => term(index),
      index => if labels.get(index) == entry.key { term(index) } else { 0 },
    )
  }

  sum_by_rows_or_columns(
    entries,
    all,
    (entry, index) => if labels.get(index) == entry.key { term(index) } else { 0 },
    entry => entry.value.sum(index => term(index)),
    term,
  )
}

// Every offer that needs a scarce good is in the same group.
proof fn one_group_has_the_demand(
  whole: Market,
  labels: [Size],
  members: Map<Size, List<Size>>,
  selection: Selection,
  good: Int,
) {
  require whole.is_valid(), divides(members, whole.offers.size, labels)
  require keeps_rivals_together(labels, whole.offers)
  claim every most: Int {
    if most >= 0 {
      (demand_in(whole.offers, selection, good) <= most) == every entry in members.entry_list() {
        demand_from(whole.offers, entry.value, selection, good) <= most
      }
    }
  }

  entries = members.entry_list()
  sum_by_members(members, labels, index => selected_amount(whole.offers, index, selection, good))
  prove demand_in(whole.offers, selection, good) == range_list(0, labels.size)
    .sum(index => selected_amount(whole.offers, index, selection, good))
  prove demand_in(whole.offers, selection, good)
    == entries.sum(entry => demand_from(whole.offers, entry.value, selection, good))
  prove every index in 0..labels.size { selected_amount(whole.offers, index, selection, good) >= 0 }
  prove every entry in entries { demand_from(whole.offers, entry.value, selection, good) >= 0 }

  prove every index in 0..labels.size {
    selected_amount(whole.offers, index, selection, good) == 0
      or needs_good(whole.offers[index].needs, good)
  }

  prove every most: Int {
    if most >= 0 and every entry in entries {
      demand_from(whole.offers, entry.value, selection, good) <= most
    } {
      demand_in(whole.offers, selection, good) <= most
    }
  } by {
    sums.lone_term(entries, entry => demand_from(whole.offers, entry.value, selection, good), most)
  }
}
