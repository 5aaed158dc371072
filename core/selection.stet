// The words in which the claims say what the right answer is. These are written from the spec, in
// terms of the caller's own goods, bids and teams, and nothing here is built into the package.

import ./auction { Bid, Good, Team, amount_of }

// Any set of bids at all, named by their positions in the caller's list. A number that's repeated,
// or that's no bid's position, makes no difference.
pub spec data Selection { positions: List<Int> }

pub spec fn Selection.has(self, position: Int) -> Bool { @positions.has(position) }

pub spec fn Selection.value(self, bids: [Bid]) -> Int {
  range_list(0, bids.size).sum(at => if @has(at) { value_at(bids, at) } else { 0 })
}

// How much of a good the selected bids ask for.
pub spec fn Selection.demand(self, bids: [Bid], good: Text) -> Int {
  range_list(0, bids.size).sum(at => if @has(at) { amount_at(bids, at, good) } else { 0 })
}

pub spec fn Selection.count(self, bids: [Bid]) -> Int {
  range_list(0, bids.size).sum(at => if @has(at) { 1 } else { 0 })
}

// Just those of the selected bids that the team made.
pub spec fn Selection.of_team(self, bids: [Bid], team: Text) -> Selection {
  claim every at: Int { result.has(at) == (@has(at) and is_by(bids, at, team)) }

  Selection { positions: @positions.filter(at => is_by(bids, at, team)) }
}

// The bid at `at`, and the selected bids that come ahead of a bid of 0 there: all those above 0,
// and those that are listed before it.
pub spec fn Selection.at_turn_of(self, at: Int, bids: [Bid]) -> Selection {
  claim every each: Int {
    result.has(each) == (each == at or (@has(each) and (each < at or value_at(bids, each) > 0)))
  }

  Selection { positions: @positions.filter(each => each < at or value_at(bids, each) > 0) + [at] }
}

// A bid of 0 is selected just if it can win beside those that come ahead of it.
pub spec fn Selection.shares_spares(self, goods: [Good], bids: [Bid], teams: [Team]) -> Bool {
  every at, bid in bids {
    if bid.value == 0 {
      @has(at) == @at_turn_of(at, bids).can_win(goods, bids, teams)
    }
  }
}

// No bid above 0 that's left out could join the selected bids above 0.
pub spec fn Selection.leaves_no_room(self, goods: [Good], bids: [Bid], teams: [Team]) -> Bool {
  every at, bid in bids {
    if bid.value > 0 and not @has(at) { not @joined_by(at, bids).can_win(goods, bids, teams) }
  }
}

// The bid at `at`, and the selected bids above 0.
pub spec fn Selection.joined_by(self, at: Int, bids: [Bid]) -> Selection {
  claim every each: Int {
    result.has(each) == (each == at or (@has(each) and value_at(bids, each) > 0))
  }

  Selection { positions: @positions.filter(each => value_at(bids, each) > 0) + [at] }
}

// The team has no more bids than its limit, and they ask for no more than any of its quotas.
pub spec fn Selection.is_within(self, bids: [Bid], team: Team) -> Bool {
  own = @of_team(bids, team.name)
  (if team.limit is some(limit) { own.count(bids) <= limit })
    and every quota in team.quotas { own.demand(bids, quota.0) <= quota.1 }
}

// There's enough of every good for the whole bundles, every team is within its limit and quotas,
// and no two of the bids are alternatives.
pub spec fn Selection.can_win(self, goods: [Good], bids: [Bid], teams: [Team]) -> Bool {
  (every good in goods { @demand(bids, good.name) <= good.quantity })
    and (every team in teams { @is_within(bids, team) })
    and every a in 0..bids.size {
      every b in 0..bids.size {
        if @has(a) and @has(b) and are_one_set(bids, a, b) { a == b }
      }
    }
}

pub spec fn is_upper_bound(bound: Int, goods: [Good], bids: [Bid], teams: [Team]) -> Bool {
  every selection: Selection {
    if selection.can_win(goods, bids, teams) { selection.value(bids) <= bound }
  }
}

// The selection can win, and has neither the bid at `absent`, if there is one, nor its
// alternatives.
pub spec fn Selection.can_win_without(
  self,
  goods: [Good],
  bids: [Bid],
  teams: [Team],
  absent: Size?,
) -> Bool {
  @can_win(goods, bids, teams)
    and if absent is some(position) {
      every at in 0..bids.size { not (@has(at) and are_one_set(bids, position, at)) }
    }
}

pub spec fn Selection.is_best(
  self,
  goods: [Good],
  bids: [Bid],
  teams: [Team],
  absent: Size?,
) -> Bool {
  @can_win_without(goods, bids, teams, absent) and every other: Selection {
    if other.can_win_without(goods, bids, teams, absent) { other.value(bids) <= @value(bids) }
  }
}

// The bid is in a best selection. The cost is the most that the others could win without it and its
// alternatives, less what they win beside it.
pub spec fn is_exact_cost(
  cost: Int,
  position: Size,
  goods: [Good],
  bids: [Bid],
  teams: [Team],
) -> Bool {
  any beside: Selection {
    beside.is_best(goods, bids, teams, none) and beside.has(position) and any without: Selection {
      without.is_best(goods, bids, teams, position)
        and cost == without.value(bids) - (beside.value(bids) - value_at(bids, position))
    }
  }
}

pub spec fn Selection.can_win_without_team(
  self,
  goods: [Good],
  bids: [Bid],
  teams: [Team],
  team: Text,
) -> Bool {
  @can_win(goods, bids, teams)
    and every at in 0..bids.size { not (@has(at) and is_by(bids, at, team)) }
}

pub spec fn Selection.is_best_without_team(
  self,
  goods: [Good],
  bids: [Bid],
  teams: [Team],
  team: Text,
) -> Bool {
  @can_win_without_team(goods, bids, teams, team) and every other: Selection {
    if other.can_win_without_team(goods, bids, teams, team) { other.value(bids) <= @value(bids) }
  }
}

// Some best selection has just the same bids of the team's as `won` does. The cost is the most that
// everyone else could win without the team, less what they win beside it.
pub spec fn is_exact_team_cost(
  cost: Int,
  team: Text,
  won: Selection,
  goods: [Good],
  bids: [Bid],
  teams: [Team],
) -> Bool {
  any beside: Selection {
    beside.is_best(goods, bids, teams, none)
      and (every at in 0..bids.size {
        if is_by(bids, at, team) { beside.has(at) == won.has(at) }
      })
      and any without: Selection {
        without.is_best_without_team(goods, bids, teams, team)
          and cost
            == without.value(bids) - (beside.value(bids) - won.of_team(bids, team).value(bids))
      }
  }
}

// Any best selection can become one with only `contenders`, by agreeing with `won` on more bids.
pub spec fn are_enough(
  contenders: [Bool],
  won: Selection,
  goods: [Good],
  bids: [Bid],
  teams: [Team],
) -> Bool {
  every best: Selection {
    if best.is_best(goods, bids, teams, none) {
      any narrow: Selection {
        narrow.is_best(goods, bids, teams, none) and narrow.narrows(best, contenders, won)
      }
    }
  }
}

pub spec fn Selection.narrows(self, best: Selection, contenders: [Bool], won: Selection) -> Bool {
  every at, is_contender in contenders {
    (is_contender or not @has(at)) and (@has(at) == best.has(at) or @has(at) == won.has(at))
  }
}

// The bids whose flags are set.
pub spec fn flagged(flags: [Bool]) -> Selection {
  claim every at: Int { result.has(at) == is_flagged(flags, at) }

  Selection { positions: range_list(0, flags.size).filter(at => is_flagged(flags, at)) }
}

pub spec fn is_flagged(flags: [Bool], at: Int) -> Bool { 0 <= at < flags.size and flags[at] }

// These are the same bid, or are alternatives.
pub spec fn are_one_set(bids: [Bid], a: Int, b: Int) -> Bool {
  0 <= a < bids.size
    and 0 <= b < bids.size
    and (a == b or (bids[a].one_of is not none and bids[a].one_of == bids[b].one_of))
}

pub spec fn is_by(bids: [Bid], at: Int, team: Text) -> Bool {
  0 <= at < bids.size and bids[at].team == team
}

pub spec fn value_at(bids: [Bid], at: Int) -> Int {
  if 0 <= at < bids.size { bids[at].value } else { 0 }
}

pub spec fn amount_at(bids: [Bid], at: Int, good: Text) -> Int {
  if 0 <= at < bids.size { amount_of(bids[at].bundle, good) } else { 0 }
}
