# bundles

A Stet package that picks the most valuable all-or-nothing bids on overlapping bundles of limited
goods. It returns the winners, the unused goods, and what each winner's presence costs the others.

Add it to a project with `stet add PATH/TO/THIS/FOLDER local/bundles`.

```stet
import local/bundles { Bid, Good }

fn main() {
  goods = [Good { name: "camera", quantity: 2 }, Good { name: "drone", quantity: 1 }]
  bids = [
    Bid { name: "Feature", value: 700, bundle: [("camera", 2)] },
    Bid { name: "Sports", value: 450, bundle: [("camera", 1), ("drone", 1)] },
    // Bids with the same `one_of` are one team's alternatives.
    Bid { name: "Nature A", value: 500, bundle: [("camera", 1), ("drone", 1)], one_of: "Nature" },
    Bid { name: "Nature B", value: 400, bundle: [("camera", 1)], one_of: "Nature" },
  ]

  outcome = bundles.pick(goods, bids, step_limit: 1_000_000_000)
  if not outcome.is_best() { Console.print("A better selection may exist.") }
  for winner in outcome.winners {
    cost = winner.cost_to_others.map(amount => "{amount}") else "unknown"
    Console.print("{winner.name} wins, and costs the others {cost}")
  }

  Console.print("Cameras left: {outcome.unused["camera"]}")
}
```
```text
Sports wins, and costs the others 300
Nature B wins, and costs the others 250
Cameras left: 0
```

Without Sports, the others would get 700 and not 400, so Sports costs them 300. This is the price
that a Vickrey-Clarke-Groves auction charges. demo/main.stet is a longer example, which
`stet build demo/main.stet -o tmp/demo` builds.

## What you get

| In the `Outcome` | What it is |
|-|-|
| `winners` | Each has its bid's `position` in your list, `name` and `value`, and its `cost_to_others`. |
| `unused` | How many of each good are left, by name, including zeros. |
| `value` | The winners' total. |
| `upper_bound` | A total that no selection can beat. `is_best()` says whether `value` reaches it. |

A winner's cost is found by solving again without it and its alternatives. To keep two different
teams from both winning, don't make them alternatives, but have both ask for a good of quantity 1.

Values and quantities are whole numbers. `pick` fails with an `InputError` if one is negative, two
goods or two bids share a name, a bid asks for a good that isn't listed, or the values add up to
more than an Int holds.

## Time and memory

A good is scarce if there isn't enough for every team's largest request at once.
Bids that don't compete for a scarce good, even through others, are split into groups. Each group is
searched by branch and bound, with bounds from prices on the goods, and then once more for each of
its winners. That can take exponential time, and without a `step_limit` it runs until it's done.

The limit is for all the searches together, and the same limit always gives the same answer. If it's
reached, you get the best selection that was found, and each cost that wasn't finished is `none`.
A billion steps took 2 to 5 seconds on most of the auctions in bench/main.stet, and 10 on the largest.

| Auction | Result |
|-|-|
| 1,000,000 bids in 200,000 unrelated groups | Everything in 4 s, and under 800 MB |
| 5,000 bids for runs of 1,000 time slots | Everything in 1 s |
| 2,000 bids for shares of one pool | Everything in 2 s |
| 30 teams with 3 alternatives each, 20 goods | Everything in 0.3 s |
| 100 such teams, 30 goods | The best winners and 5 of 35 costs in 2 billion steps |
| 100 such teams, 50 goods | Winners within 2.2% of the bound, and no costs, in 2 billion steps |
| 1,000,000 bids that are all linked | A bound of 19 times the winners' value, and no costs, in 2 billion steps |

Prices are estimated to about 15 digits. One huge value or amount among small ones is handled, but
if several competing bids are each worth 10^15 or more, even 60 bids may never finish. Use a coarser
unit for those. Bids whose values closely follow their large amounts of a good are also hard.

A hard group keeps about 64 MB of branches to come back to. Each further group that's unfinished
gets less, so 200 of them took 350 MB.

## What's proved and what's tested

The claims are on `pick`, in bundles.stet. They're about your own goods and bids, and hold for any
step limit. core/selection.stet defines the words that they use, such as "best" and "exact".

**Proved** of every call that returns or fails:
- `pick` fails for the bad input that's listed above, and for nothing else.
- No selection is worth more than `upper_bound`, which is at least `value`. So if `is_best()` is
  true, no selection is worth more than the winners.
- A cost that's given is exact. Its winner is in a best selection of the whole auction, and the cost
  is the most that the others could win without it and its alternatives, less what they win beside
  it. It's only worked out from two searches that have finished.
- Unless all the steps were used, `is_best()` is true and every cost is given.
- If any selection is worth more than 0, there's a winner. A bid of 0 never wins.
- No counted piece of work starts once the steps are used up.

None of that assumes anything about floating point, which only suggests prices and where to split.
It does rely on the claims of Stet's own libraries. Your project's first `stet prove` repeats part of
these proofs, which takes about half a minute.

**Checked on every call.** The search's answer is checked against your own goods and bids, and a
wrong one would panic. It's proved that any `Outcome` that's returned keeps these rules:
- Each winner is one of your bids, listed once, and `value` is their total.
- For each good, the winners' whole bundles and what's unused add up to its quantity, and what's
  unused isn't negative.
- No two winners are alternatives.
- A cost is never negative, and never more than the winner's bid.

**Only tested.**
- That `pick` doesn't panic, at that check or on an index or an overflow, and that a search finishes
  if it's given enough steps. The tests compare it with trying every selection on small auctions,
  with ties and extreme numbers, and with dynamic programming on auctions of up to 300 bids, each at
  many step limits. They also run searches that have little or no memory for branches that are put
  off, and one auction of a million bids.
- That it does much with its steps: that unrelated groups are searched separately and share the
  steps, that one huge number doesn't stall a search, and that a small auction's `upper_bound` is
  useful when it's stopped. The proofs take each piece of work's word for how many steps it took.
- That the branches that are kept grow only with the logarithm of the number of unfinished groups.
- Which `InputError` a bad input gets, and the order of `unused`.
- That the example above builds, proves and runs in a project of its own.

How long a step takes, and how many bytes are used, were only measured.
