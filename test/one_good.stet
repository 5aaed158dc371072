// Draws auctions of one good, up to the README's 3,000 units and 200 bids. A billion steps have to
// give the best winners and every cost, whatever the values and amounts.

import bundles { Bid, Good, Team }
import random

const most_units = 3000
const most_bids = 200

type Pricing =
  | list_prices
  | about_equal
  | one_huge
  | all_huge
  | flat_rate
  | rate_and_fee
  | unrelated

fn drawn_bids(edit rng: random.Rng, pricing: Pricing, count: Int, quantity: Int) -> List<Bid> {
  // The good covers from a sixth of the demand to nearly all of it.
  largest = max(rng.between(2 * quantity, 12 * quantity) / count, 2)
  standards =
    List.filled_by(rng.between(2, 4), _ => (rng.between(1, largest), rng.between(95, 105)))
  List.filled_by(count, i => {
    (size, rate) = standards[i % standards.size]
    amount = if pricing is :list_prices { size } else { rng.between(1, largest) }
    value = match pricing {
      :list_prices => rate * amount
      :about_equal => rng.between(100, 110)
      :one_huge => if i == 0 { 10.pow(18) + 1 } else { 100 }
      :all_huge => Int.max_value() / count - rng.below(1000)
      :flat_rate => 1000 * amount + rng.below(2)
      :rate_and_fee => 100 * amount + 301
      :unrelated => rng.below(1000)
    }

    Bid { name: "b{i}", value, bundle: [("light", amount)] }
  })
}

// Works out the best value for each exact number of units that the bids can add up to.
fn best_value(bids: [Bid], quantity: Int) -> Int {
  var best = List<Int?>.filled(quantity + 1, none)
  best[0] = 0
  for bid in bids {
    amount = bid.bundle[0].1
    for used in reverse amount..quantity + 1 {
      if best[used - amount] is some(rest) { best[used] = max(best[used] else 0, rest + bid.value) }
    }
  }

  best.filter_map(value => value).max() else 0
}

fn is_settled(quantity: Int, bids: [Bid], teams: [Team]) -> Bool {
  outcome = bundles.pick([Good { name: "light", quantity }], bids, step_limit: 1_000_000_000, teams)
  best = best_value(bids, quantity)
  outcome.is_best()
    and outcome.value == best
    and outcome.winners.all(winner => {
      others = bids.filter(bid => bid.name != winner.name)
      winner.cost_to_others == best_value(others, quantity) - (best - winner.value)
    })
    and outcome.statements.all(team => {
      others = bids.filter(bid => bid.team != team.name)
      team.cost_to_others == best_value(others, quantity) - (best - team.value)
    })
}

fn main() -> u8 {
  var failures = 0
  for pricing in Pricing.all {
    for seed in 0..12 {
      var rng = random.new(100 * Int(pricing) + seed)
      quantity = if seed < 3 { most_units } else { rng.between(1, most_units) }
      count = if seed < 3 { most_bids } else { rng.between(1, most_bids) }
      var bids = drawn_bids(edit rng, pricing, count, quantity)

      // A team for each bid makes for the most searches.
      teams = List.filled_by([0, 5, count][seed % 3], i => Team { name: "t{i}" })
      for at, edit bid in bids { bid.team = teams.get(at % max(teams.size, 1))?.name }

      if not is_settled(quantity, bids, teams) {
        Log.line("{pricing} with seed {seed} is unfinished or wrong")
        failures += 1
      }
    }
  }

  if failures == 0 { 0 } else { 1 }
}
