import random
import ./market { Need, Offer, indexes_below }

// Twelve sets of two alternatives share five goods. Values follow the bundles' sizes,
// which makes for close contests and so for many branches.
fn crowded_market(seed: Int) -> Market {
  var rng = random.new(seed)
  offers = List.filled_by(24, position => {
    set = position / 2
    needs = rng.sample(indexes_below(5), 3).map(good => Need { good, amount: rng.between(1, 4) })
    value = 20 * needs.sum(need => need.amount) + rng.below(15)
    Offer { position, value, set, needs: needs + [Need { good: 5 + set, amount: 1 }] }
  })

  Market { supply: List.filled(5, 9) + List.filled(12, 1), offers }
}

// Tries every selection of the offers.
fn most_from(offers: [Offer], edit left: List<Int>) -> Int {
  var most = 0
  for at, offer in offers {
    if offer.needs.any(need => need.amount > left[need.good]) { continue }
    for need in offer.needs { left[need.good] -= need.amount }
    most = max(most, offer.value + most_from(offers[at + 1..], edit left))
    for need in offer.needs { left[need.good] += need.amount }
  }

  most
}

fn most_without(market: Market, set: Size?) -> Int {
  var left = copy market.supply
  most_from(market.offers.filter(offer => offer.set != set), edit left)
}

fn expect_true_bounds(search: MainSearch, market: Market, most: Int) {
  expect search.best_value() <= most <= search.upper_bound()
  expect search.best_value() == search.best().sum(offer => market.offers[offer].value)
  for good, quantity in market.supply {
    needs = search.best().flat_map(offer => market.offers[offer].needs)
    expect needs.filter(need => need.good == good).sum(need => need.amount) <= quantity
  }
}

// With no room the search is depth first, and with a little it goes back and forth between orders.
test "whatever the agenda's room, the bounds are true at every step and the costs are exact" {
  market = crowded_market(each(0..12))
  room = each(0, 8, 30, 120, 1_000_000)
  var contest = Contest { main: :live(Search(market)), market }
  most = most_without(market, none)
  while not contest.main.is_finished() {
    expect_true_bounds(contest.main, market, most)
    var stopped = copy contest
    stopped.wind_up()
    expect_true_bounds(stopped.main, market, most)
    expect stopped.costs.is_empty()
    _ = contest.advance(room)
  }

  expect contest.main.best_value() == most and contest.upper_bound() == most
  for at, index in copy contest.main.best() {
    winner = market.offers[index]
    most_for_others = most_without(market, winner.set)
    while contest.costs.size == at {
      if contest.rerun is some(rerun) { expect_true_bounds(:live(rerun), market, most_for_others) }
      _ = contest.advance(room)
    }

    expect contest.costs[at] == most_for_others - (most - winner.value)
  }

  expect contest.is_finished() and contest.main is :retired(_, _)
  expect contest.main.best_value() == most and contest.upper_bound() == most
  expect_true_bounds(contest.main, market, most)
}

// Each offer is worth about what it takes, so prices rule out hardly any branch.
fn hard_market(seed: Int) -> Market {
  var rng = random.new(seed)
  offers = List.filled_by(30, position => {
    amount = rng.between(100_000_000, 200_000_000)
    Offer {
      position,
      value: amount + rng.below(2),
      set: position,
      needs: [Need { good: 0, amount }],
    }
  })

  Market { supply: [2_000_000_000], offers }
}

// Runs hard groups until the steps run out, and returns how many decisions each is left holding.
fn held_by_groups(count: Size, step_limit: Int, room: Size) -> List<Int> {
  var contests = List.filled_by(count, seed => {
    market = hard_market(seed)
    Contest { main: :live(Search(market)), market }
  })

  run_all(edit contests, step_limit, room)
  contests.map(contest => if contest.main is :live(main) { main.agenda.held } else { 0 })
}

test "forty hard groups hold less than five times what one may" {
  expect held_by_groups(40, step_limit: 2_000_000, room: 500).sum() < 5 * 500
}

type GroupCount = Size where 1 <= it <= 64

test "what's held grows only with the logarithm of the groups, wherever the steps run out" (
  count: GroupCount,
  steps_each: u8,
  room: u8,
) {
  held = held_by_groups(count, step_limit: 40 * count * steps_each, room: room)
  expect held.all(amount => 0 <= amount <= room) and held.sum() <= count.bit_width() * room
}
