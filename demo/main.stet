// Four film crews want the same equipment on the same day.

import bundles { Bid, Good }

fn main() {
  goods = [
    Good { name: "camera", quantity: 3 },
    Good { name: "drone", quantity: 1 },
    Good { name: "van", quantity: 2 },
  ]

  bids = [
    Bid { name: "Feature", value: 900, bundle: [("camera", 3), ("van", 2)] },
    Bid {
      name: "Nature by air",
      value: 500,
      bundle: [("camera", 1), ("drone", 1)],
      one_of: "Nature",
    },
    Bid {
      name: "Nature by road",
      value: 400,
      bundle: [("camera", 1), ("van", 1)],
      one_of: "Nature",
    },
    Bid { name: "Sports", value: 450, bundle: [("camera", 1), ("drone", 1)] },
    Bid { name: "News", value: 200, bundle: [("camera", 1)] },
  ]

  outcome = bundles.pick(goods, bids, step_limit: 1_000_000_000)
  if not outcome.is_best() {
    Console.print("Out of steps. Up to {outcome.upper_bound} may be possible.")
  }

  for winner in outcome.winners {
    cost = winner.cost_to_others.map(amount => "{amount}") else "an unknown amount"
    Console.print("{winner.name} wins with {winner.value}, and costs the others {cost}")
  }

  for good, left in outcome.unused {
    if left > 0 { Console.print("Unused: {left} {good}") }
  }
}
