// Compares the package with the model on many small auctions.

import bundles { Bid, Good, Outcome, Team }
import random
import ./model

fn expect_feasible(goods: [Good], bids: [Bid], outcome: Outcome, teams: [Team] = []) {
  won = outcome.winners.map(winner => bids[winner.position])
  expect model.can_all_win(goods, won, teams)
  expect outcome.value == won.sum(bid => bid.value)
  expect outcome.unused.keys() == goods.map(good => good.name)
  for good in goods {
    expect outcome.unused[good.name] == good.quantity - model.amount_wanted(won, good.name)
  }

  expect outcome.statements.map(statement => statement.name) == teams.map(team => team.name)
  for at, statement in outcome.statements {
    own = model.bids_of(teams[at], won)
    expect statement.winners == outcome.winners.filter(winner => own.has(bids[winner.position]))
    expect statement.value == own.sum(bid => bid.value)
    held = goods.map(good => (good.name, Int(model.amount_wanted(own, good.name))))
    expect statement.holdings.into_list() == held.filter(line => line.1 != 0)
  }
}

fn expect_agreement(goods: [Good], bids: [Bid], teams: [Team] = []) {
  expect_best(goods, bids, bundles.pick(goods, bids, teams: teams), teams)
  if bids.any(bid => bid.value == 0) {
    expect_best(goods, bids, checked_spares(goods, bids, bundles.no_limit, teams), teams)
  }
}

fn expect_best(goods: [Good], bids: [Bid], outcome: Outcome, teams: [Team]) {
  expect_feasible(goods, bids, outcome, teams)
  expect outcome.value == model.best_value(goods, bids, teams) and outcome.is_best()

  won = outcome.winners.map(winner => bids[winner.position])
  for at, winner in outcome.winners {
    expect winner.cost_to_others == model.cost_to_others(goods, bids, won, won[at], teams)
  }

  for at, statement in outcome.statements {
    expect statement.cost_to_others == model.team_cost(goods, bids, won, teams[at], teams)
  }
}

// Returns the outcome with spare goods handed out, after comparing it with the one without.
fn checked_spares(goods: [Good], bids: [Bid], step_limit: Int, teams: [Team]) -> Outcome {
  plain = bundles.pick(goods, bids, step_limit, teams)
  outcome = bundles.pick(goods, bids, step_limit, teams, hand_out_spares: true)
  expect_feasible(goods, bids, outcome, teams)
  expect outcome.winners.filter(winner => winner.value > 0) == plain.winners
  expect outcome.value == plain.value and outcome.upper_bound == plain.upper_bound

  picked = plain.winners.map(winner => bids[winner.position])
  expect outcome.winners.map(winner => bids[winner.position])
    == model.with_spares(goods, bids, picked, teams)

  for at, statement in outcome.statements {
    is_withheld = statement.winners.any(each => each.value == 0 and each.cost_to_others is none)
    expect statement.cost_to_others
      == if is_withheld { none } else { plain.statements[at].cost_to_others }
  }

  outcome
}

// With so few goods, labels and values, clashes and ties are common.
type Small = Int where 0 <= it <= 3
type SmallBid { value: Small, bundle: List<(Small, Small)>, one_of: Bool? }
type SmallBids = List<SmallBid> where it.size <= 8

fn tiny_auction(quantities: [Small; 4], sketches: SmallBids) -> (List<Good>, List<Bid>) {
  goods = List.filled_by(4, i => Good { name: "g{i}", quantity: quantities[i] })
  bids = List.filled_by(sketches.size, i => Bid {
    name: "b{i}",
    value: sketches[i].value,
    bundle: sketches[i].bundle.first_items(3).map(((good, amount)) => ("g{good}", Int(amount))),
    one_of: sketches[i].one_of.map(label => "{label}"),
  })

  (goods, bids)
}

test "tiny auctions agree with the model" (quantities: [Small; 4], sketches: SmallBids) {
  (goods, bids) = tiny_auction(quantities, sketches)
  expect_agreement(goods, bids)
}

// Twelve bids, which each want a fair part of up to three goods. Values and amounts are small
// multiples of their units plus a little noise, so that large ones differ only in their last
// digits.
fn crowded_auction(seed: Int, value_unit: Int, amount_unit: Int) -> (List<Good>, List<Bid>) {
  var rng = random.new(seed), goods = List<Good>(), bids = List<Bid>()
  for i in 0..rng.between(1, 8) {
    goods.push(Good { name: "g{i}", quantity: rng.between(3, 8) * amount_unit + rng.below(3) })
  }

  for i in 0..12 {
    var bundle = List<(Text, Int)>()
    for good in rng.sample(goods, rng.between(1, min(3, goods.size))) {
      bundle.push((good.name, rng.between(1, 4) * amount_unit + rng.below(2)))
    }

    value = rng.between(1, 6) * value_unit + rng.below(3)
    one_of: Text? = if rng.chance(0.4) { "t{rng.below(3)}" } else { none }
    bids.push(Bid { name: "b{i}", value, bundle, one_of })
  }

  (goods, bids)
}

test "crowded auctions agree with the model, with numbers of every size" {
  value_unit = each(1, 1000, Int.max_value() / 73)
  amount_unit = each(1, 1 << 30, Int.max_value() / 9)
  for seed in 0..60 {
    (goods, bids) = crowded_auction(seed, value_unit, amount_unit)
    expect_agreement(goods, bids)
  }
}

test "wherever the steps run out, what's reported is true" {
  seed = each(0..40)
  var (goods, bids) = crowded_auction(seed, 1000, 1)
  teams = if each(false, true) { form_teams(seed, goods, edit bids) } else { List<Team>() }
  best = model.best_value(goods, bids, teams)
  unlimited = bundles.pick(goods, bids, teams: teams)

  var step_limit = 0, outcome = bundles.pick(goods, bids, 0, teams)
  while outcome != unlimited {
    expect_feasible(goods, bids, outcome, teams)
    expect outcome.value <= best <= outcome.upper_bound
    for winner in outcome.winners {
      if winner.cost_to_others is not none { expect unlimited.winners.has(winner) }
    }

    for at, statement in outcome.statements {
      settled = unlimited.statements[at]
      if statement.cost_to_others is some(cost) {
        expect cost == settled.cost_to_others and statement.value == settled.value
      }
    }

    step_limit += 20 + step_limit / 8
    outcome = bundles.pick(goods, bids, step_limit, teams)
  }
}

// A search seldom passes over a bid that fits. It's likeliest with small bids among many large ones
// that pay about the same rate.
test "wherever the steps run out, no loser above 0 could join the winners above 0" {
  seed = each(0..100)
  var rng = random.new(seed)
  goods = List.filled_by(8, i => Good { name: "g{i}", quantity: rng.between(10, 20) })
  var bids = List.filled_by(40, i => {
    (count, most) = if i % 4 == 0 { (1, 2) } else { (4, 6) }
    bundle = rng.sample(goods, count).map(good => (good.name, rng.between(1, most)))
    value = if i == 0 { 0 } else { rng.between(8, 12) * bundle.sum(line => line.1) }
    one_of: Text? = if rng.chance(0.2) { "t{rng.below(3)}" } else { none }
    Bid { name: "b{i}", value, bundle, one_of }
  })

  teams = if each(false, true) { form_teams(seed, goods, edit bids) } else { List<Team>() }
  for stop in 0..30 {
    outcome = checked_spares(goods, bids, step_limit: 200 * stop * stop, teams)
    won = outcome.winners.map(winner => bids[winner.position])
    expect model.left_out(goods, bids, won, teams) == []
  }
}

// A set of alternatives wins at most once, so the cable can't run out. If it joined two groups, or
// was searched at all, the same steps wouldn't get as far.
test "a good with enough for each set's largest request changes nothing, at any step limit" {
  seed = each(0..60)
  (goods, bids) = crowded_auction(seed, 1000, 1)
  var rng = random.new(seed), cabled = copy bids, largest = Map<Text, Int>()
  for edit bid in cabled {
    (set, amount) = (bid.one_of else bid.name, rng.below(4))
    largest[set] = max(largest.get(set) else 0, amount)
    bid.bundle.push(("cable", amount))
  }

  enough = largest.values().sum()
  for step_limit in [0, 300, 1000, 3000, 10_000, bundles.no_limit] {
    plain = bundles.pick(goods, bids, step_limit)
    outcome = bundles.pick(goods + [Good { name: "cable", quantity: enough }], cabled, step_limit)
    expect outcome.winners == plain.winners and outcome.upper_bound == plain.upper_bound
  }

  expect_agreement(goods + [Good { name: "cable", quantity: enough - 1 }], cabled)
}

// Floating point can't tell the small numbers here from nothing, so its prices are poor.
test "huge and tiny numbers in one auction agree with the model" {
  var rng = random.new(each(0..500))
  goods =
    List.filled_by(3, i => Good { name: "g{i}", quantity: (1 << rng.below(63)) + rng.below(4) })
  bids = List.filled_by(10, i => {
    bundle =
      rng.sample(goods, 2).map(good => (good.name, tiny_or_near(edit rng, good.quantity / 2)))
    Bid { name: "b{i}", value: tiny_or_near(edit rng, 1 << 59), bundle }
  })

  expect_agreement(goods, bids)
}

fn tiny_or_near(edit rng: random.Rng, large: Int) -> Int {
  rng.below(4) + if rng.chance(0.5) { large } else { 0 }
}

// Nothing proves that the search's arithmetic stays in range, so these go to the ends of an Int.
type Amount = Int where it >= 0
type Value = Int where 0 <= it <= Int.max_value() / 8
type WideBid { value: Value, amounts: [Amount; 3], one_of: Bool? }
type WideBids = List<WideBid> where it.size <= 8

test "numbers of any size agree with the model, wherever the steps run out" (
  quantities: [Amount; 3],
  sketches: WideBids,
  step_limit: u8,
) {
  goods = List.filled_by(3, i => Good { name: "g{i}", quantity: quantities[i] })
  bids = List.filled_by(sketches.size, i => Bid {
    name: "b{i}",
    value: sketches[i].value,

    // Most of the amounts would be more than there is, and those bids would never be searched.
    bundle: List.filled_by(3, good => {
      amount = sketches[i].amounts[good]
      ("g{good}", if amount <= quantities[good] { amount } else { amount % (quantities[good] + 1) })
    }),
    one_of: sketches[i].one_of.map(label => "{label}"),
  })

  expect_agreement(goods, bids)
  stopped = bundles.pick(goods, bids, step_limit)
  expect_feasible(goods, bids, stopped)
  expect stopped.upper_bound >= model.best_value(goods, bids)
  _ = checked_spares(goods, bids, step_limit, [])
}

type SmallTeam { limit: Small?, quotas: [Small?; 4] }

test "tiny auctions with teams agree with the model" (
  quantities: [Small; 4],
  sketches: SmallBids,
  members: [Small; 10],
  limits: [SmallTeam; 3],
) {
  var (goods, bids) = tiny_auction(quantities, sketches)
  teams = List.filled_by(3, i => Team {
    name: "t{i}",
    limit: limits[i].limit.map(limit => Int(limit)),
    quotas: [3, 2, 1, 0].filter_map(
      good => limits[i].quotas[good].map(most => ("g{good}", Int(most)))
    ),
  })

  for at, edit bid in bids {
    // The last two members are for the two sets of alternatives.
    member = sketches[at].one_of.map(label => if label { 8 } else { 9 }) else at
    bid.team = teams.get(members[member])?.name
  }

  expect_agreement(goods, bids, teams)
}

// Puts most of the bids in one of three teams, which have some limits and quotas of their own.
fn form_teams(seed: Int, goods: [Good], edit bids: List<Bid>) -> List<Team> {
  var rng = random.new(seed), teams = List<Team>(), members = Map<Text, Int>()
  for i in 0..3 {
    limit: Int? = if rng.chance(0.5) { rng.below(4) } else { none }
    quotas = rng.sample(goods, rng.between(0, goods.size))
      .map(good => (good.name, good.quantity / 4 * rng.below(5) + rng.below(3)))
    teams.push(Team { name: "t{i}", limit, quotas })
  }

  for edit bid in bids {
    member = members.get_or_insert(bid.one_of else bid.name, rng.below(4))
    bid.team = teams.get(member)?.name
  }

  teams
}

test "crowded auctions with teams agree with the model, with numbers of every size" {
  value_unit = each(1, 1000, Int.max_value() / 73)
  amount_unit = each(1, 1 << 30, Int.max_value() / 9)
  for seed in 0..40 {
    var (goods, bids) = crowded_auction(seed, value_unit, amount_unit)
    teams = form_teams(seed, goods, edit bids)
    expect_agreement(goods, bids, teams)
  }
}

// If one of these caps joined two groups, or was searched at all, the steps wouldn't get as far.
test "caps that a team couldn't exceed change nothing, at any step limit" {
  seed = each(0..40)
  var (goods, bids) = crowded_auction(seed, 1000, 1)
  free = form_teams(seed, goods, edit bids).map(team => Team { name: team.name })
  capped = free.map(team => {
    sets = model.bids_of(team, bids).group_by(bid => bid.one_of else bid.name).values()
    quotas = goods.map(good => (good.name, sets.sum(set => largest_request(set, good))))
    Team { ..team, limit: sets.size, quotas }
  })

  for step_limit in [0, 300, 1000, 3000, 10_000, bundles.no_limit] {
    expect bundles.pick(goods, bids, step_limit, capped)
      == bundles.pick(goods, bids, step_limit, free)
  }

  tighter = capped.map(team => Team {
    ..team,
    limit: team.limit.map(limit => max(limit - 1, 0)),
    quotas: team.quotas.map(((good, most)) => (good, max(most - 1, 0))),
  })

  expect_agreement(goods, bids, tighter)
}

fn largest_request(set: [Bid], good: Good) -> Int {
  set.map(bid => Int(model.amount_wanted([bid], good.name))).max() else 0
}

test "spare goods go where the model says, and costs stay exact, wherever the steps run out" {
  seed = each(0..100)
  var (goods, bids) = crowded_auction(seed, 1000, each(1, Int.max_value() / 9))
  for at in 0..bids.size by 2 { bids[at].value = 0 }

  teams = if each(false, true) { form_teams(seed, goods, edit bids) } else { List<Team>() }
  for step_limit in [0, 30, 100, 300, 1000, bundles.no_limit] {
    outcome = checked_spares(goods, bids, step_limit, teams)
    spares = outcome.winners.filter(winner => winner.value == 0)
    free = spares.filter(winner => winner.cost_to_others is not none)
    expect free.all(winner => winner.cost_to_others == 0)
    expect model.are_in_a_best(goods, bids, free.map(winner => bids[winner.position]), teams)
    if outcome.is_best() { expect free == spares }
  }
}
