// The teams' limits and quotas, in one form. Each is a cap on what one team's winners add up to.

import ./auction { Bid, Good, Team, amount_of }
import ./selection { Selection }

// What a cap counts, which is how much the team holds of the good, or with no good, its wins.
pub data Scope { team: Text, good: Text? }

pub type Caps = Map<Scope, Int>

pub fn caps_of(teams: [Team], goods: ProofOnly<List<Good>>) -> Caps {
  proved require auction.are_valid_teams(teams, goods)
  claim are_caps_of(result, teams)

  var caps = Caps()
  for at, team in teams {
    invariant are_caps_of(caps, teams[..at])

    if team.limit is some(limit) { caps[Scope { team: team.name, good: none }] = limit }
    for line, (good, most) in team.quotas {
      invariant every earlier in teams[..at] { has_caps(caps, earlier) }
      invariant has_caps(caps, Team { ..team, quotas: team.quotas[..line] })
      invariant every scope, cap in caps {
        any each in teams[..at + 1] { is_cap_of(scope, cap, each) }
      }

      caps[Scope { team: team.name, good }] = most
    }
  }

  caps
}

// There's a cap for each limit and each quota, and no other.
pub spec fn are_caps_of(caps: Caps, teams: [Team]) -> Bool {
  (every team in teams { has_caps(caps, team) }) and every scope, most in caps {
    any team in teams { is_cap_of(scope, most, team) }
  }
}

spec fn has_caps(caps: Caps, team: Team) -> Bool {
  (if team.limit is some(limit) { caps.get(Scope { team: team.name, good: none }) == limit })
    and every quota in team.quotas {
      caps.get(Scope { team: team.name, good: quota.0 }) == quota.1
    }
}

spec fn is_cap_of(scope: Scope, most: Int, team: Team) -> Bool {
  scope.team == team.name and match scope.good {
    none => team.limit == most
    some(good) => any quota in team.quotas { quota.0 == good and quota.1 == most }
  }
}

// How much the bid would take from the cap if it won.
pub spec fn Scope.taken_by(self, bid: Bid) -> Int {
  if bid.team != @team { return 0 }
  if @good is some(good) { amount_of(bid.bundle, good) } else { 1 }
}

pub spec fn Scope.taken_at(self, bids: [Bid], at: Int) -> Int {
  if 0 <= at < bids.size { @taken_by(bids[at]) } else { 0 }
}

pub spec fn Scope.taken_in(self, selection: Selection, bids: [Bid]) -> Int {
  range_list(0, bids.size).sum(at => if selection.has(at) { @taken_at(bids, at) } else { 0 })
}

pub proof fn caps_stand_for_teams(caps: Caps, teams: [Team], bids: [Bid], selection: Selection) {
  require are_caps_of(caps, teams)
  claim (every team in teams { selection.is_within(bids, team) })
    == every scope, most in caps { scope.taken_in(selection, bids) <= most }

  prove every scope: Scope {
    scope.taken_in(selection, bids) == match scope.good {
      none => selection.of_team(bids, scope.team).count(bids)
      some(good) => selection.of_team(bids, scope.team).demand(bids, good)
    }
  }
}
