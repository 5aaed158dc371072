// Keeps count of all that a winner uses up: goods, its team's caps, and its set's one win.

import ./auction { Bid, Good }
import ./caps { Caps, Scope }

type Resource = good(Text) | cap(Scope) | set(Text)

// How much is left of each resource. There's no limit on one that isn't here.
pub type Ledger { left: Map<Resource, i128> }

// The ledger before any bid has won.
pub fn Ledger.new(goods: [Good], bids: [Bid], caps: Caps) -> Ledger {
  var left = Map<Resource, i128>()
  for good in goods { left[:good(good.name)] = good.quantity }
  for scope, most in caps { left[:cap(scope)] = most }
  for bid in bids {
    if bid.one_of is some(label) { left[:set(label)] = 1 }
  }

  Ledger { left }
}

// Sets aside what the `reserved` bids need, even if that's more than there is. Then it takes the
// `candidates` in order, and returns those that fit. Each list has a flag for every bid.
pub fn Ledger.first_fit(self, bids: [Bid], reserved: [Bool], candidates: [Bool]) -> List<Bool> {
  var rest = copy self
  for at, bid in bids {
    if reserved[at] { rest.deduct(needs_of(bid)) }
  }

  var fitted = List<Bool>()
  for at, bid in bids { fitted.push(candidates[at] and rest.grant(bid)) }

  fitted
}

// Returns false, and takes nothing, unless all that the bid needs is left.
fn Ledger.grant(edit self, bid: Bid) -> Bool {
  needs = needs_of(bid)
  if needs.any((resource, amount) => @left.get(resource) is some(left) and amount > left) {
    return false
  }

  @deduct(needs)
  true
}

fn Ledger.deduct(edit self, needs: Map<Resource, i128>) {
  for resource, amount in needs {
    if edit @left.get(resource) is some(left) { left -= amount }
  }
}

// Amounts of 0 are left out, since they fit even where a resource is overdrawn.
fn needs_of(bid: Bid) -> Map<Resource, i128> {
  var needs = Map<Resource, i128>()
  if bid.one_of is some(label) { needs[:set(label)] = 1 }
  if bid.team is some(team) { needs[:cap(Scope { team, good: none })] = 1 }
  for (good, amount) in bid.bundle {
    if amount == 0 { continue }
    needs.get_or_insert(:good(good), 0) += amount
    if bid.team is some(team) { needs.get_or_insert(:cap(Scope { team, good }), 0) += amount }
  }

  needs
}
