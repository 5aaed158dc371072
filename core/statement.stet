// Sums up what each team won. Like the rest of the outcome, this works from the caller's own input,
// so a bug in the search can't take a team past its limit or a quota.

import ./auction { Bid, Good, Team, amount_of }
import ./outcome { Winner, granted }
import ./selection { is_by }

pub data Statement {
  // The team's name.
  name: Text,

  // The team's winning bids, in the order that they were listed, and the sum of their values.
  winners: List<Winner>,
  value: Int,

  // How much the winners hold of each good, in the goods' order. Those with none are left out.
  holdings: Map<Text, Int>,

  // How much more everyone else would have won in all, had the team made no bids. This is what to
  // bill the team, and its winners' own costs don't add up to it. It's between 0 and `value`, and
  // is none unless all the searches behind it finished.
  cost_to_others: Int?,
}

// Returns none if the winners take some team past its limit or a quota, or a cost is impossible.
pub fn draw_up(
  goods: [Good],
  bids: [Bid],
  teams: [Team],
  winners: [Winner],
  costs: [Int?],
) -> List<Statement>? {
  proved require auction.are_valid_bids(bids, goods)
  require costs.size == teams.size
  claim if result is some(statements) {
    are_true(statements, winners, bids, teams)
      and keep_limits(statements, bids, teams)
      and have_fair_costs(statements)
      and every number, statement in statements { statement.cost_to_others == costs[number] }
  }

  if teams.is_empty() { return [] }

  var good_numbers = Map<Text, Size>()
  for number, good in goods { good_numbers[good.name] = number }

  by_team = winners.group_by(winner => bids[winner.position].team)
  var statements = List<Statement>()
  for number, team in teams {
    invariant are_true(statements, winners, bids, teams[..number])
    invariant keep_limits(statements, bids, teams[..number]) and have_fair_costs(statements)
    invariant every i, statement in statements { statement.cost_to_others == costs[i] }

    won = by_team.get(team.name) else []
    holdings = holdings_of(won, bids, good_numbers)
    if team.limit is some(limit) and won.size > limit { return none }
    if team.quotas.any(((good, most)) => (holdings.get(good) else 0) > most) { return none }

    value = won.sum(winner => winner.value)
    cost_to_others = costs[number]
    if cost_to_others is some(cost) and not (0 <= cost <= value) { return none }

    statements.push(Statement { name: team.name, winners: won, value, holdings, cost_to_others })
  }

  statements
}

fn holdings_of(winners: [Winner], bids: [Bid], good_numbers: Map<Text, Size>) -> Map<Text, Int> {
  proved require every bid in bids {
    every line in bid.bundle { line.1 >= 0 }
  }

  claim are_holdings(result, winners, bids)

  var amounts = Map<Text, Int>()
  for at, winner in winners {
    invariant are_holdings(amounts, winners[..at], bids)

    bundle = bids[winner.position].bundle
    for line, (good, amount) in bundle {
      invariant every name: Text {
        (amounts.get(name) else 0)
          == granted(winners[..at], bids, name) + amount_of(bundle[..line], name)
      }

      invariant every _, total in amounts { total > 0 }

      if amount > 0 { amounts.get_or_insert(good, 0) += amount }
    }
  }

  Map.of(amounts.keys().sorted_by(good => good_numbers[good]), good => (good, amounts[good]))
}

// There's a statement for each team, in order. It has just the team's winners, in their order, and
// what they're worth and hold.
pub spec fn are_true(
  statements: [Statement],
  winners: [Winner],
  bids: [Bid],
  teams: [Team],
) -> Bool {
  statements.size == teams.size and every number, statement in statements {
    statement.name == teams[number].name
      and statement.winners
        == winners.filter(winner => is_by(bids, winner.position, statement.name))
      and statement.value == statement.winners.sum(winner => winner.value)
      and are_holdings(statement.holdings, statement.winners, bids)
  }
}

spec fn are_holdings(holdings: Map<Text, Int>, winners: [Winner], bids: [Bid]) -> Bool {
  (every _, amount in holdings { amount > 0 })
    and every good: Text { (holdings.get(good) else 0) == granted(winners, bids, good) }
}

pub spec fn keep_limits(statements: [Statement], bids: [Bid], teams: [Team]) -> Bool {
  statements.size == teams.size and every number, team in teams {
    (if team.limit is some(limit) { statements[number].winners.size <= limit })
      and every quota in team.quotas {
        granted(statements[number].winners, bids, quota.0) <= quota.1
      }
  }
}

pub spec fn have_fair_costs(statements: [Statement]) -> Bool {
  every statement in statements {
    if statement.cost_to_others is some(cost) { 0 <= cost <= statement.value }
  }
}
