// Why the bids that fit in a ledger are those that can win.

part of ledger

spec fn Resource.taken_in(self, selection: Selection, bids: [Bid]) -> Int {
  range_list(0, bids.size).sum(at => if selection.has(at) { @taken_at(bids, at) } else { 0 })
}

spec fn Ledger.allows(self, selection: Selection, bids: [Bid]) -> Bool {
  every resource, most in @left { resource.taken_in(selection, bids) <= most }
}

pub spec fn Ledger.stands_for(self, goods: [Good], bids: [Bid], teams: [Team]) -> Bool {
  have_valid_amounts(bids) and every selection: Selection {
    @allows(selection, bids) == selection.can_win(goods, bids, teams)
  }
}

pub proof fn supply_stands_for_auction(
  supply: Ledger,
  goods: [Good],
  bids: [Bid],
  teams: [Team],
  caps: Caps,
) {
  require supply.is_supply(goods, bids, caps), are_caps_of(caps, teams), have_valid_amounts(bids)
  claim supply.stands_for(goods, bids, teams)

  prove every selection: Selection {
    supply.allows(selection, bids) == selection.can_win(goods, bids, teams)
  } by {
    caps_stand_for_teams(caps, teams, bids, selection)
    prove every good: Text {
      Resource.good(good).taken_in(selection, bids) == selection.demand(bids, good)
    }

    prove every scope: Scope {
      Resource.cap(scope).taken_in(selection, bids) == scope.taken_in(selection, bids)
    }

    prove every label: Text {
      (Resource.set(label).taken_in(selection, bids) <= 1) == wins_once(label, selection, bids)
    } by {
      set_counts_wins(label, selection, bids)
    }
  }
}

spec fn wins_once(label: Text, selection: Selection, bids: [Bid]) -> Bool {
  every a, first in bids {
    every b, second in bids {
      if selection.has(a)
          and selection.has(b)
          and first.one_of == label
          and second.one_of == label {
        a == b
      }
    }
  }
}

proof fn set_counts_wins(label: Text, selection: Selection, bids: [Bid]) {
  spec set = Resource.set(label)
  claim (set.taken_in(selection, bids) <= 1) == wins_once(label, selection, bids)

  all = range_list(0, bids.size)
  if wins_once(label, selection, bids) {
    sums.lone_term(all, at => if selection.has(at) { set.taken_at(bids, at) } else { 0 }, 1)
  }
}

// The bids that were fitted can join any selection of the reserved ones that can win.
pub proof fn fitted_can_join(
  supply: Ledger,
  goods: [Good],
  bids: [Bid],
  teams: [Team],
  reserved: [Bool],
  candidates: [Bool],
  fitted: [Bool],
  base: Selection,
  both: Selection,
) {
  require supply.stands_for(goods, bids, teams),
    reserved.size == bids.size,
    fitted.size <= bids.size
  require supply.is_first_fit(fitted, bids, reserved, candidates)
  require base.can_win(goods, bids, teams),
    every at in 0..bids.size {
      if base.has(at) { reserved[at] }
    }

  require every at in 0..bids.size { both.has(at) == (base.has(at) or is_flagged(fitted, at)) }

  claim both.can_win(goods, bids, teams)

  prove every resource, most in supply.left { resource.taken_in(both, bids) <= most } by {
    prove every at: Int { resource.taken_at(bids, at) >= 0 }
    fitted_stay_within(supply, bids, reserved, candidates, fitted, resource, fitted.size)
    flags_agree(resource, fitted, bids)
    prove resource.taken_in(base, bids) <= resource.used(reserved, bids)
    prove resource.taken_in(both, bids)
      <= resource.taken_in(base, bids) + resource.taken_in(flagged(fitted), bids)
  }
}

proof fn fitted_stay_within(
  supply: Ledger,
  bids: [Bid],
  reserved: [Bool],
  candidates: [Bool],
  fitted: [Bool],
  resource: Resource,
  count: Int,
) {
  require supply.is_first_fit(fitted, bids, reserved, candidates), 0 <= count <= fitted.size
  decreases count

  spec used = resource.used(fitted[..count], bids)
  claim if supply.left.get(resource) is some(most) {
    used == 0 or used + resource.used(reserved, bids) <= most
  }

  if count > 0 {
    fitted_stay_within(supply, bids, reserved, candidates, fitted, resource, count - 1)
    one_more_flag(fitted[..count], bids)
  }
}

pub proof fn fitted_fit_again(
  supply: Ledger,
  bids: [Bid],
  reserved: [Bool],
  candidates: [Bool],
  fitted: [Bool],
  again: [Bool],
  count: Int,
) {
  require supply.is_first_fit(fitted, bids, reserved, candidates),
    supply.is_first_fit(again, bids, reserved, fitted)
  require 0 <= count <= fitted.size
  decreases count
  claim again[..count] == fitted[..count]

  if count > 0 {
    fitted_fit_again(supply, bids, reserved, candidates, fitted, again, count - 1)
  }
}

proof fn one_more_flag(flags: [Bool], bids: [Bid]) {
  require not flags.is_empty()

  spec last = flags.size - 1
  claim every resource: Resource {
    resource.used(flags, bids)
      == resource.used(flags[..last], bids)
        + if flags[last] { resource.taken_at(bids, last) } else { 0 }
  }
}

proof fn flags_agree(resource: Resource, flags: [Bool], bids: [Bid]) {
  require flags.size <= bids.size
  claim resource.used(flags, bids) == resource.taken_in(flagged(flags), bids)

  sums.sum_by_key(
    range_list(0, flags.size),
    at => at,
    bids.size,
    at => if is_flagged(flags, at) { resource.taken_at(bids, at) } else { 0 },
    at => if flagged(flags).has(at) { resource.taken_at(bids, at) } else { 0 },
  )
}

// If the bids `ahead` of the next one can win, it fits just if they can all win together.
pub proof fn next_fits_if_it_can_win(
  supply: Ledger,
  goods: [Good],
  bids: [Bid],
  teams: [Team],
  reserved: [Bool],
  earlier: [Bool],
  ahead: Selection,
  all: Selection,
) {
  spec next = earlier.size

  require supply.stands_for(goods, bids, teams), reserved.size == bids.size, next < bids.size
  require ahead.can_win(goods, bids, teams), not reserved[next]
  require every at in 0..bids.size {
    not (reserved[at] and is_flagged(earlier, at))
      and ahead.has(at) == (reserved[at] or is_flagged(earlier, at))
      and all.has(at) == (ahead.has(at) or at == next)
  }

  claim supply.fits_next(bids, reserved, earlier) == all.can_win(goods, bids, teams)

  prove supply.allows(ahead, bids)
  prove every resource: Resource {
    resource.taken_in(ahead, bids) == resource.used(reserved, bids) + resource.used(earlier, bids)
      and resource.taken_in(all, bids)
        == resource.taken_in(ahead, bids) + resource.taken_at(bids, next)
  } by {
    flags_agree(resource, earlier, bids)
    sum_differs_at(
      range_list(0, bids.size),
      next,
      at => if all.has(at) { resource.taken_at(bids, at) } else { 0 },
      at => if ahead.has(at) { resource.taken_at(bids, at) } else { 0 },
    )
  }
}
