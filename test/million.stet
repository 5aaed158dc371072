// Runs the README's largest auction: a million bids, in two hundred thousand unrelated groups. Each
// is for one good, so the highest bid has to win it, and cost the others the second highest.

import bundles { Bid, Good }
import random

const good_count = 200_000
const bid_count = 1_000_000

fn main() -> u8 {
  var rng = random.new(1), bids = List<Bid>()
  var highest = List.filled(good_count, 0), second = List.filled(good_count, 0)
  goods = List.filled_by(good_count, i => Good { name: "g{i}", quantity: 1 })
  for i in 0..bid_count {
    good = i % good_count
    value = rng.between(1, 1000)
    bids.push(Bid { name: "b{i}", value, bundle: [(goods[good].name, 1)] })
    second[good] = max(second[good], min(highest[good], value))
    highest[good] = max(highest[good], value)
  }

  outcome = bundles.pick(goods, bids, step_limit: 1_000_000_000)
  if not outcome.is_best() or outcome.winners.size != good_count {
    Log.line("{outcome.winners.size} winners are worth {outcome.value} of {outcome.upper_bound}")
    return 1
  }

  for winner in outcome.winners {
    good = winner.position % good_count
    if winner.value != highest[good] or winner.cost_to_others != second[good] {
      Log.line("the winner of good {good} has the wrong value or cost")
      return 1
    }
  }

  0
}
