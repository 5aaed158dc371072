// Keeps count of all that a winner uses up: goods, its team's caps, and its set's one win.

part proofs/ledger

import ./auction { Bid, Good, Team, amount_of }
import ./caps { Caps, Scope, are_caps_of, caps_stand_for_teams }
import ./selection { Selection, flagged, is_flagged }
import ./sums

type Resource = good(Text) | cap(Scope) | set(Text)

// How much is left of each resource. There's no limit on one that isn't here.
pub type Ledger { left: Map<Resource, i128> }

// The ledger before any bid has won.
pub fn Ledger.new(goods: [Good], bids: [Bid], caps: Caps) -> Ledger {
  proved require auction.are_valid_goods(goods)
  claim result.is_supply(goods, bids, caps)

  var left = Map<Resource, i128>()
  for good in goods { left[:good(good.name)] = good.quantity }
  for scope, most in caps { left[:cap(scope)] = most }
  for bid in bids {
    if bid.one_of is some(label) { left[:set(label)] = 1 }
  }

  Ledger { left }
}

// Sets aside what the `reserved` bids need, even if that's more than there is. Then it takes the
// `candidates` in order, and returns those that fit. Each list has a flag for every bid.
pub fn Ledger.first_fit(self, bids: [Bid], reserved: [Bool], candidates: [Bool]) -> List<Bool> {
  proved require have_valid_amounts(bids)
  require reserved.size == bids.size, candidates.size == bids.size
  claim @is_first_fit(result, bids, reserved, candidates)

  var rest = copy self
  for at, bid in bids {
    invariant rest.is_left_of(self, bids, reserved[..at], [])

    if reserved[at] { rest.deduct(needs_of(bid)) }
  }

  var fitted = List<Bool>()
  for at, bid in bids {
    invariant rest.is_left_of(self, bids, reserved, fitted)
    invariant @is_first_fit(fitted, bids, reserved, candidates[..at])

    fitted.push(candidates[at] and rest.grant(bid))
  }

  fitted
}

// Returns false, and takes nothing, unless all that the bid needs is left.
fn Ledger.grant(edit self, bid: Bid) -> Bool {
  proved require every line in bid.bundle { line.1 >= 0 }
  claim result == every resource, left in old @left {
    resource.taken_by(bid) == 0 or resource.taken_by(bid) <= left
  }

  claim every resource: Resource { @left.has(resource) == (old @left).has(resource) }
  claim every resource, before in old @left {
    @left.get(resource) is some(left)
      and left == before - if result { resource.taken_by(bid) } else { 0 }
  }

  needs = needs_of(bid)
  if needs.any((resource, amount) => @left.get(resource) is some(left) and amount > left) {
    return false
  }

  @deduct(needs)
  true
}

fn Ledger.deduct(edit self, needs: Map<Resource, i128>) {
  claim every resource: Resource { @left.has(resource) == (old @left).has(resource) }
  claim every resource, before in old @left {
    @left.get(resource) is some(left) and left == before - (needs.get(resource) else 0)
  }

  for resource, amount in needs {
    invariant every each, before in old @left {
      @left.get(each) is some(now)
        and now == before - if _rest.has(each) { 0 } else { needs.get(each) else 0 }
    }

    if edit @left.get(resource) is some(left) { left -= amount }
  }
}

// Amounts of 0 are left out, since they fit even where a resource is overdrawn.
fn needs_of(bid: Bid) -> Map<Resource, i128> {
  proved require every line in bid.bundle { line.1 >= 0 }
  claim are_needs(result, bid)

  var needs = Map<Resource, i128>()
  if bid.one_of is some(label) { needs[:set(label)] = 1 }
  if bid.team is some(team) { needs[:cap(Scope { team, good: none })] = 1 }
  for line, (good, amount) in bid.bundle {
    invariant are_needs(needs, Bid { ..bid, bundle: bid.bundle[..line] })

    if amount == 0 { continue }
    needs.get_or_insert(:good(good), 0) += amount
    if bid.team is some(team) { needs.get_or_insert(:cap(Scope { team, good }), 0) += amount }
  }

  needs
}

spec fn Resource.taken_by(self, bid: Bid) -> Int {
  match self {
    :good(good) => amount_of(bid.bundle, good)
    :cap(scope) => scope.taken_by(bid)
    :set(label) => if bid.one_of == label { 1 } else { 0 }
  }
}

spec fn Resource.taken_at(self, bids: [Bid], at: Int) -> Int {
  if 0 <= at < bids.size { @taken_by(bids[at]) } else { 0 }
}

// How much the flagged bids take together.
spec fn Resource.used(self, flags: [Bool], bids: [Bid]) -> Int {
  range_list(0, flags.size).sum(at => if is_flagged(flags, at) { @taken_at(bids, at) } else { 0 })
}

spec fn are_needs(needs: Map<Resource, i128>, bid: Bid) -> Bool {
  (every _, amount in needs { amount > 0 })
    and every resource: Resource { (needs.get(resource) else 0) == resource.taken_by(bid) }
}

pub spec fn have_valid_amounts(bids: [Bid]) -> Bool {
  every bid in bids {
    every line in bid.bundle { line.1 >= 0 }
  }
}

// It has all of each good, cap and set, and nothing else.
pub spec fn Ledger.is_supply(self, goods: [Good], bids: [Bid], caps: Caps) -> Bool {
  (every good in goods {
    @left.get(:good(good.name)) is some(left) and left == good.quantity
  })
    and (every scope, most in caps { @left.get(:cap(scope)) is some(left) and left == most })
    and (every bid in bids {
      if bid.one_of is some(label) { @left.has(:set(label)) }
    })
    and every resource, left in @left {
      match resource {
        :good(name) => any good in goods { good.name == name }
        :cap(scope) => caps.has(scope)
        :set(_) => left == 1
      }
    }
}

spec fn Ledger.is_left_of(
  self,
  supply: Ledger,
  bids: [Bid],
  reserved: [Bool],
  fitted: [Bool],
) -> Bool {
  (every resource: Resource { @left.has(resource) == supply.left.has(resource) })
    and every resource, most in supply.left {
      @left.get(resource) is some(left)
        and left == most - resource.used(reserved, bids) - resource.used(fitted, bids)
    }
}

// The bid that's next after the `earlier` ones fits beside them and the `reserved` ones.
spec fn Ledger.fits_next(self, bids: [Bid], reserved: [Bool], earlier: [Bool]) -> Bool {
  every resource, most in @left {
    resource.taken_at(bids, earlier.size) == 0
      or resource.taken_at(bids, earlier.size)
        <= most - resource.used(reserved, bids) - resource.used(earlier, bids)
  }
}

pub spec fn Ledger.is_first_fit(
  self,
  fitted: [Bool],
  bids: [Bid],
  reserved: [Bool],
  candidates: [Bool],
) -> Bool {
  fitted.size == candidates.size and every at, is_fitted in fitted {
    is_fitted == (candidates[at] and @fits_next(bids, reserved, fitted[..at]))
  }
}
