# bundles

A Stet package that picks the most valuable all-or-nothing bids on overlapping bundles of limited
goods. It returns the winners, the unused goods, and what each winner's presence costs the others.

Add it to a project with `stet add PATH/TO/THIS/FOLDER local/bundles`.

```stet
import local/bundles { Bid, Good }

fn main() {
  goods = [Good { name: "camera", quantity: 2 }, Good { name: "drone", quantity: 1 }]
  bids = [
    Bid { name: "Feature", value: 700, bundle: [("camera", 2)] },
    Bid { name: "Sports", value: 450, bundle: [("camera", 1), ("drone", 1)] },
    // Bids with the same `one_of` are one team's alternatives.
    Bid { name: "Nature A", value: 500, bundle: [("camera", 1), ("drone", 1)], one_of: "Nature" },
    Bid { name: "Nature B", value: 400, bundle: [("camera", 1)], one_of: "Nature" },
  ]

  outcome = bundles.pick(goods, bids, step_limit: 1_000_000_000)
  if not outcome.is_best() { Console.print("A better selection may exist.") }
  for winner in outcome.winners {
    cost = winner.cost_to_others.map(amount => "{amount}") else "unknown"
    Console.print("{winner.name} wins, and costs the others {cost}")
  }

  Console.print("Cameras left: {outcome.unused["camera"]}")
}
```
```text
Sports wins, and costs the others 300
Nature B wins, and costs the others 250
Cameras left: 0
```

Without Sports, the others would get 700 and not 400, so Sports costs them 300. This is the price
that a Vickrey-Clarke-Groves auction charges. demo/main.stet is a longer example, which
`stet build demo/main.stet -o tmp/demo` builds.

## What you get

| In the `Outcome` | What it is |
|-|-|
| `winners` | Each has its bid's `position` in your list, `name` and `value`, and its `cost_to_others`. |
| `unused` | How many of each good are left, by name, including zeros. |
| `value` | The winners' total. |
| `upper_bound` | A total that no selection can beat. `is_best()` says whether `value` reaches it. |

A winner's cost is found by solving again without it and its alternatives. To keep two different
teams from both winning, don't make them alternatives, but have both ask for a good of quantity 1.

Values and quantities are whole numbers. `pick` fails with an `InputError` if one is negative, two
goods or two bids share a name, a bid asks for a good that isn't listed, or the values add up to
more than an Int holds.

## Time

Bids that don't compete for a scarce good, even through others, are split into groups. Each group is
searched by branch and bound, with bounds from prices on the goods, and then once more for each of
its winners. That can take exponential time, and without a `step_limit` it runs until it's done.

The limit is for all the searches together, and the same limit always gives the same answer. If it's
reached, you get the best selection that was found, and each cost that wasn't finished is `none`.
A billion steps took 2 to 5 seconds on most of the auctions in bench/main.stet, and 10 on the largest.

| Auction | Result |
|-|-|
| 1,000,000 bids in 200,000 unrelated groups | Everything in 4 s, and under 800 MB |
| 5,000 bids for runs of 1,000 time slots | Everything in 1 s |
| 2,000 bids for shares of one pool | Everything in 2 s |
| 30 teams with 3 alternatives each, 20 goods | Everything in 0.3 s |
| 100 such teams, 30 goods | The best winners and 5 of 35 costs in 2 billion steps |
| 100 such teams, 50 goods | Winners within 2.2% of the bound, and no costs, in 2 billion steps |

## What's proved and what's tested

**Checked on every call.** The search's answer is checked against your own goods and bids, and a
wrong one would panic. It's proved that any `Outcome` that's returned keeps these rules:
- Each winner is one of your bids, listed once, and `value` is their total.
- For each good, the winners' whole bundles and what's unused add up to its quantity, and what's
  unused isn't negative.
- No two winners are alternatives.
- A cost is never negative, and never more than the winner's bid.

**Proved.**
- `pick` fails for the bad input that's listed above, and for nothing else.
- The bound from prices is never below what the remaining bids can really add, whatever errors
  floating point made in the prices.
- Counting a good in whole lots (five make only two pairs) never rules out amounts that fit.
- The step that works out a cost is only given two searches that have no branches left.

**Only tested.** That the search uses those bounds rightly and comes to an end without a panic, and
so that the winners are the best, the costs are exact and `upper_bound` holds. The tests compare it
with trying every selection on small auctions, with ties, extreme numbers and many step limits, and
with dynamic programming on auctions of up to 300 bids.
