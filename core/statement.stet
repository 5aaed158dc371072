// Sums up what each team won. Like the rest of the outcome, this works from the caller's own input,
// so a bug in the search can't take a team past its limit or a quota.

import ./auction { Bid, Good, Team }
import ./outcome { Winner }

pub data Statement {
  // The team's name.
  name: Text,

  // The team's winning bids, in the order that they were listed, and the sum of their values.
  winners: List<Winner>,
  value: Int,

  // How much the winners hold of each good, in the goods' order. Those with none are left out.
  holdings: Map<Text, Int>,

  // How much more everyone else would have won in all, had the team made no bids. This is what to
  // bill the team, and its winners' own costs don't add up to it. It's between 0 and `value`, and
  // is none unless all the searches behind it finished.
  cost_to_others: Int?,
}

// Returns none if the winners take some team past its limit or a quota, or a cost is impossible.
pub fn draw_up(
  goods: [Good],
  bids: [Bid],
  teams: [Team],
  winners: [Winner],
  costs: [Int?],
) -> List<Statement>? {
  require costs.size == teams.size

  if teams.is_empty() { return [] }

  var good_numbers = Map<Text, Size>()
  for number, good in goods { good_numbers[good.name] = number }

  by_team = winners.group_by(winner => bids[winner.position].team)
  var statements = List<Statement>()
  for number, team in teams {
    won = by_team.get(team.name) else []
    holdings = holdings_of(won, bids, good_numbers)
    if team.limit is some(limit) and won.size > limit { return none }
    if team.quotas.any(((good, most)) => (holdings.get(good) else 0) > most) { return none }

    value = won.sum(winner => winner.value)
    cost_to_others = costs[number]
    if cost_to_others is some(cost) and not (0 <= cost <= value) { return none }

    statements.push(Statement { name: team.name, winners: won, value, holdings, cost_to_others })
  }

  statements
}

fn holdings_of(winners: [Winner], bids: [Bid], good_numbers: Map<Text, Size>) -> Map<Text, Int> {
  var amounts = Map<Text, Int>()
  for winner in winners {
    for (good, amount) in bids[winner.position].bundle {
      if amount > 0 { amounts.get_or_insert(good, 0) += amount }
    }
  }

  Map.of(amounts.keys().sorted_by(good => good_numbers[good]), good => (good, amounts[good]))
}
