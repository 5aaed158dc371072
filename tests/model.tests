// A slow and obvious version of the spec, which calls nothing of the package's.

import bundles { Bid, Good, Team }

pub fn amount_wanted(bids: [Bid], good: Text) -> i128 {
  var total = i128(0)
  for bid in bids {
    for (name, amount) in bid.bundle {
      if name == good { total += amount }
    }
  }

  total
}

pub fn bids_of(team: Team, bids: [Bid]) -> List<Bid> { bids.filter(bid => bid.team == team.name) }

fn stays_within(team: Team, won: [Bid]) -> Bool {
  if team.limit is some(limit) and won.size > limit { return false }
  team.quotas.all(((good, most)) => amount_wanted(won, good) <= most)
}

pub fn can_all_win(goods: [Good], bids: [Bid], teams: [Team] = []) -> Bool {
  labels = bids.filter_map(bid => bid.one_of)
  Set.of(labels).size == labels.size
    and goods.all(good => amount_wanted(bids, good.name) <= good.quantity)
    and teams.all(team => stays_within(team, bids_of(team, bids)))
}

// The losers above 0 that could each join the winners above 0.
pub fn left_out(goods: [Good], bids: [Bid], won: [Bid], teams: [Team] = []) -> List<Bid> {
  picked = won.filter(bid => bid.value > 0)
  bids.filter(
    bid => bid.value > 0 and not won.has(bid) and can_all_win(goods, picked + [bid], teams)
  )
}

// Tries every selection.
pub fn best_value(goods: [Good], bids: [Bid], teams: [Team] = []) -> Int {
  best_with(goods, teams, [], bids)
}

// What the others would win without the winner and its alternatives, less what they did win.
pub fn cost_to_others(
  goods: [Good],
  bids: [Bid],
  won: [Bid],
  winner: Bid,
  teams: [Team] = [],
) -> Int {
  best_value(goods, others(bids, winner), teams) - others(won, winner).sum(bid => bid.value)
}

// What everyone else would win had the team made no bids, less what they did win.
pub fn team_cost(goods: [Good], bids: [Bid], won: [Bid], team: Team, teams: [Team]) -> Int {
  best_value(goods, bids.filter(bid => bid.team != team.name), teams)
    - won.filter(bid => bid.team != team.name).sum(bid => bid.value)
}

// Whether some best selection has all of the chosen bids.
pub fn are_in_a_best(goods: [Good], bids: [Bid], chosen: List<Bid>, teams: [Team]) -> Bool {
  rest = bids.filter(bid => not chosen.has(bid))
  best_with(goods, teams, chosen, rest) == best_value(goods, bids, teams)
}

// All the winners, in listed order, once each bid of 0 has had its turn at what's spare.
pub fn with_spares(goods: [Good], bids: [Bid], picked: [Bid], teams: [Team]) -> List<Bid> {
  var won = copy picked
  for bid in bids {
    if bid.value == 0 and can_all_win(goods, won + [bid], teams) { won.push(bid) }
  }

  bids.filter(bid => won.has(bid))
}

fn others(bids: [Bid], winner: Bid) -> List<Bid> {
  bids.filter(
    bid => bid.name != winner.name and (bid.one_of is none or bid.one_of != winner.one_of)
  )
}

fn best_with(goods: [Good], teams: [Team], chosen: List<Bid>, rest: [Bid]) -> Int {
  next = rest.first() else return chosen.sum(bid => bid.value)
  without = best_with(goods, teams, chosen, rest[1..])
  more = chosen + [next]
  if not can_all_win(goods, more, teams) { return without }
  max(without, best_with(goods, teams, more, rest[1..]))
}

expect best_value(
  [Good { name: "x", quantity: 2 }],
  [
    Bid { name: "a", value: 5, bundle: [("x", 2)] },
    Bid { name: "b", value: 3, bundle: [("x", 1)], one_of: "either" },
    Bid { name: "c", value: 4, bundle: [("x", 1)], one_of: "either" },
    Bid { name: "d", value: 2, bundle: [("x", 1)] },
  ],
) == 6
