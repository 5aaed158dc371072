// Awards the goods to the bids that were chosen. This works from the caller's own goods and
// bids and takes nothing on trust from the search, so a bug there can't overcommit anything.

import ./auction { Bid, Good, Team, amount_of }
import ./selection { Selection, amount_at, is_by, is_exact_cost, is_exact_team_cost, value_at }
import ./statement { Statement }
import ./sums

pub data Winner {
  // Where the bid is in the list of bids, counting from 0.
  position: Size,
  name: Text,
  value: Int,

  // How much more the other bids would have won in all, had this one and its alternatives not been
  // made. It's between 0 and `value`, and is none unless all the searches behind it finished.
  cost_to_others: Int?,
}

pub data Outcome {
  // These are in the order that the bids were listed.
  winners: List<Winner>,

  // How many of each good are left over. Every good is here, in order, even if none are left.
  unused: Map<Text, Int>,

  // The sum of the winners' values.
  value: Int,

  // No selection is worth more than this. It's above `value` only if the step limit was reached.
  upper_bound: Int,

  // There's one for each team, in the order that the teams were listed.
  statements: List<Statement> = [],
}

// Whether the winners are known to be the most valuable selection.
pub fn Outcome.is_best(self) -> Bool { @value == @upper_bound }

// What the search decided about one bid.
pub type Verdict = lost | won(cost_to_others: Int?)

// Returns none if the chosen bids can't all be granted, or if a cost is impossible.
pub fn award(
  goods: [Good],
  bids: [Bid],
  verdicts: [Verdict],
  upper_bound: Int,
  teams: [Team] = [],
  team_costs: [Int?] = [],
) -> Outcome? {
  proved require auction.are_valid_goods(goods) and auction.are_valid_bids(bids, goods)
  require verdicts.size == bids.size, team_costs.size == teams.size
  claim if result is some(outcome) {
    are_distinct_bids(outcome.winners, bids)
      and accounts_for_goods(outcome.unused, outcome.winners, goods, bids)
      and respects_alternatives(outcome.winners, bids)
      and has_fair_costs(outcome.winners)
      and outcome.value == outcome.winners.sum(winner => winner.value)
      and outcome.upper_bound == upper_bound
      and follows_verdicts(outcome.winners, verdicts)
  }

  claim if result is some(outcome) {
    statement.are_true(outcome.statements, outcome.winners, bids, teams)
      and statement.keep_limits(outcome.statements, bids, teams)
      and statement.have_fair_costs(outcome.statements)
      and every number, each in outcome.statements { each.cost_to_others == team_costs[number] }
  }

  var unused = Map.of(goods, good => (good.name, good.quantity))
  var winners = List<Winner>(), served = Set<Text>()
  for position, bid in bids {
    invariant every winner in winners {
      if label_of(winner, bids) is some(label) { served.has(label) }
    }

    invariant follows_verdicts(winners, verdicts[..position])

    :won(cost_to_others) = verdicts[position] else continue
    if cost_to_others is some(cost) and not (0 <= cost <= bid.value) { return none }
    if bid.one_of is some(label) and not served.add(label) { return none }
    if not take_bundle(edit unused, bid) { return none }

    winners.push(Winner { position, name: bid.name, value: bid.value, cost_to_others })
  }

  value = winners.sum(winner => winner.value)
  statements = try statement.draw_up(goods, bids, teams, winners, team_costs)
  Outcome { winners, unused, value, upper_bound, statements }
}

// Returns false, with only part of the bundle taken, if some good runs out.
fn take_bundle(edit unused: Map<Text, Int>, bid: Bid) -> Bool {
  claim if result {
    every good, before in old unused {
      unused.get(good) is some(left)
        and left == before - amount_of(bid.bundle, good)
        and (left >= 0 or before < 0)
    }
  }

  for (good, amount) in bid.bundle {
    if amount > unused[good] { return false }
    unused[good] -= amount
  }

  true
}

// Each winner is one of the bids, and none is listed twice.
pub spec fn are_distinct_bids(winners: [Winner], bids: [Bid]) -> Bool {
  (every winner in winners {
    winner.position < bids.size
      and winner.name == bids[winner.position].name
      and winner.value == bids[winner.position].value
  })
    and every i in 0..winners.size {
      every j in 0..i { winners[j].position < winners[i].position }
    }
}

// The winners' whole bundles and what's unused add up to each good's quantity.
pub spec fn accounts_for_goods(
  unused: Map<Text, Int>,
  winners: [Winner],
  goods: [Good],
  bids: [Bid],
) -> Bool {
  every good in goods {
    unused.get(good.name) is some(left)
      and left >= 0
      and left + granted(winners, bids, good.name) == good.quantity
  }
}

pub spec fn respects_alternatives(winners: [Winner], bids: [Bid]) -> Bool {
  every i in 0..winners.size {
    every j in 0..i {
      label_of(winners[i], bids) is none or label_of(winners[i], bids) != label_of(winners[j], bids)
    }
  }
}

pub spec fn has_fair_costs(winners: [Winner]) -> Bool {
  every winner in winners {
    if winner.cost_to_others is some(cost) { 0 <= cost <= winner.value }
  }
}

pub spec fn has_exact_costs(winners: [Winner], goods: [Good], bids: [Bid], teams: [Team]) -> Bool {
  every winner in winners {
    if winner.cost_to_others is some(cost) {
      is_exact_cost(cost, winner.position, goods, bids, teams)
    }
  }
}

pub spec fn has_exact_team_costs(
  outcome: Outcome,
  goods: [Good],
  bids: [Bid],
  teams: [Team],
) -> Bool {
  every each in outcome.statements {
    if each.cost_to_others is some(cost) {
      is_exact_team_cost(cost, each.name, selection_of(outcome.winners), goods, bids, teams)
    }
  }
}

// The winners are just the bids that the search chose, with the costs that it gave them.
pub spec fn follows_verdicts(winners: [Winner], verdicts: [Verdict]) -> Bool {
  (every winner in winners {
    winner.position < verdicts.size
      and verdicts[winner.position] is :won(cost)
      and cost == winner.cost_to_others
  })
    and every position, verdict in verdicts {
      verdict is :lost or any winner in winners { winner.position == position }
    }
}

pub spec fn chosen_in(verdicts: [Verdict]) -> Selection {
  claim every at: Int {
    result.has(at) == (0 <= at < verdicts.size and verdicts[at] is :won(_))
  }

  selection.flagged(verdicts.map(verdict => verdict is :won(_)))
}

pub spec fn are_exact(verdicts: [Verdict], goods: [Good], bids: [Bid], teams: [Team]) -> Bool {
  verdicts.size == bids.size and every position: Size {
    if verdicts.get(position) is some(:won(some(cost))) {
      is_exact_cost(cost, position, goods, bids, teams)
    }
  }
}

pub spec fn are_exact_for_teams(
  costs: [Int?],
  won: Selection,
  goods: [Good],
  bids: [Bid],
  teams: [Team],
) -> Bool {
  costs.size == teams.size and every number, team in teams {
    if costs[number] is some(cost) { is_exact_team_cost(cost, team.name, won, goods, bids, teams) }
  }
}

spec fn label_of(winner: Winner, bids: [Bid]) -> Text? {
  if winner.position < bids.size { bids[winner.position].one_of } else { none }
}

pub spec fn granted(winners: [Winner], bids: [Bid], good: Text) -> Int {
  winners.sum(winner => if winner.position < bids.size {
    amount_of(bids[winner.position].bundle, good)
  } else {
    0
  })
}

pub spec fn selection_of(winners: [Winner]) -> Selection {
  Selection { positions: winners.map(winner => Int(winner.position)) }
}

// So no upper bound is below the winners' value.
pub proof fn winners_can_win(outcome: Outcome, goods: [Good], bids: [Bid], teams: [Team]) {
  require are_distinct_bids(outcome.winners, bids), respects_alternatives(outcome.winners, bids)
  require accounts_for_goods(outcome.unused, outcome.winners, goods, bids)
  require statement.are_true(outcome.statements, outcome.winners, bids, teams)
  require statement.keep_limits(outcome.statements, bids, teams)

  spec won = selection_of(outcome.winners)
  claim won.can_win(goods, bids, teams)
    and won.value(bids) == outcome.winners.sum(winner => winner.value)

  totals_agree(outcome.winners, won, bids)
  prove every number, team in teams { won.is_within(bids, team) } by {
    team_is_distinct(outcome.winners, bids, team.name)
    totals_agree(outcome.statements[number].winners, won.of_team(bids, team.name), bids)
  }
}

proof fn team_is_distinct(winners: [Winner], bids: [Bid], team: Text) {
  require are_distinct_bids(winners, bids)
  claim are_distinct_bids(winners.filter(winner => is_by(bids, winner.position, team)), bids)
}

proof fn totals_agree(winners: [Winner], won: Selection, bids: [Bid]) {
  require are_distinct_bids(winners, bids)
  require every at in 0..bids.size {
    won.has(at) == any winner in winners { winner.position == at }
  }

  claim won.value(bids) == winners.sum(winner => winner.value) and won.count(bids) == winners.size
  claim every good: Text { won.demand(bids, good) == granted(winners, bids, good) }

  sums.sum_by_key(
    winners,
    winner => winner.position,
    bids.size,
    winner => winner.value,
    at => if won.has(at) { value_at(bids, at) } else { 0 },
  )
  sums.sum_by_key(
    winners,
    winner => winner.position,
    bids.size,
    _ => 1,
    at => if won.has(at) { 1 } else { 0 },
  )
  prove every good: Text { won.demand(bids, good) == granted(winners, bids, good) } by {
    sums.sum_by_key(
      winners,
      winner => winner.position,
      bids.size,
      winner => amount_at(bids, winner.position, good),
      at => if won.has(at) { amount_at(bids, at, good) } else { 0 },
    )
  }
}
