// The teams' limits and quotas, in one form. Each is a cap on what one team's winners add up to.

import ./auction { Team }

// What a cap counts, which is how much the team holds of the good, or with no good, its wins.
pub data Scope { team: Text, good: Text? }

pub type Caps = Map<Scope, Int>

pub fn caps_of(teams: [Team]) -> Caps {
  var caps = Caps()
  for team in teams {
    if team.limit is some(limit) { caps[Scope { team: team.name, good: none }] = limit }
    for (good, most) in team.quotas { caps[Scope { team: team.name, good }] = most }
  }

  caps
}
