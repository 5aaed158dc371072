# bundles

A Stet package that picks the most valuable all-or-nothing bids on overlapping bundles of limited
goods. It returns the winners, the unused goods, and what each winner's presence costs the others.
It can also limit what each team wins, give each team one cost, and let bids of 0 have what's spare.

Add it to a project with `stet add PATH/TO/THIS/FOLDER local/bundles`.

```stet
import local/bundles { Bid, Good }

fn main() {
  goods = [Good { name: "camera", quantity: 2 }, Good { name: "drone", quantity: 1 }]
  bids = [
    Bid { name: "Feature", value: 700, bundle: [("camera", 2)] },
    Bid { name: "Sports", value: 450, bundle: [("camera", 1), ("drone", 1)] },
    // Bids with the same `one_of` are alternatives, and at most one of them wins.
    Bid { name: "Nature A", value: 500, bundle: [("camera", 1), ("drone", 1)], one_of: "Nature" },
    Bid { name: "Nature B", value: 400, bundle: [("camera", 1)], one_of: "Nature" },
  ]

  outcome = bundles.pick(goods, bids, step_limit: 1_000_000_000)
  if not outcome.is_best() { Console.print("A better selection may exist.") }
  for winner in outcome.winners {
    cost = winner.cost_to_others.map(amount => "{amount}") else "unknown"
    Console.print("{winner.name} wins, and costs the others {cost}")
  }

  Console.print("Cameras left: {outcome.unused["camera"]}")
}
```
```text
Sports wins, and costs the others 300
Nature B wins, and costs the others 250
Cameras left: 0
```

Without Sports, the others would get 700 and not 400, so Sports costs them 300. This is the price
that a Vickrey-Clarke-Groves auction charges. demo/main.stet is a longer example, which
`stet build demo/main.stet -o tmp/demo` builds.

## What you get

| In the `Outcome` | What it is |
|-|-|
| `winners` | Each has its bid's `position` in your list, `name` and `value`, and its `cost_to_others`. |
| `unused` | How many of each good are left, by name, including zeros. |
| `value` | The winners' total. |
| `upper_bound` | A total that no selection can beat. `is_best()` says whether `value` reaches it. |
| `statements` | One for each team that you listed, in order. See "Teams". |

A winner's cost is found by solving again without it and its alternatives. To keep two different
bidders from both winning, don't make them alternatives, but have both ask for a good of quantity 1.

Values and quantities are whole numbers. `pick` fails with an `InputError` if one is negative, two
goods or two bids share a name, a bid asks for a good that isn't listed, or the values add up to
more than an Int holds. It also fails, with `:empty_label` and the bid's name, if a bid's `one_of`
is `""`. For a bid with no alternatives, leave it `none`.

## Teams

You can list teams, and a bid can name one. A team may have a `limit` on how many of its bids win,
and `quotas` for the most of a good that its winners hold together.

**Bill a team by its statement, and not by adding up its winners' costs.** A winner's own cost may
count the team's other bids, so their sum can be far too high or too low.

```stet
import local/bundles { Bid, Good, Team }

fn main() {
  goods = [Good { name: "camera", quantity: 1 }, Good { name: "drone", quantity: 1 }]
  teams = [Team { name: "Film", limit: 2, quotas: [("camera", 1)] }, Team { name: "News" }]
  bids = [
    Bid { name: "Interview", value: 500, bundle: [("camera", 1)], team: "Film" },
    Bid { name: "Flyover", value: 500, bundle: [("drone", 1)], team: "Film" },
    Bid { name: "Storm", value: 700, bundle: [("camera", 1), ("drone", 1)], team: "News" },
  ]

  outcome = bundles.pick(goods, bids, step_limit: 1_000_000_000, teams)
  for statement in outcome.statements {
    bill = statement.cost_to_others.map(amount => "{amount}") else "unknown"
    Console.print("{statement.name} wins {statement.winners.size} bids, and its bill is {bill}")
  }
}
```
```text
Film wins 2 bids, and its bill is 700
News wins 0 bids, and its bill is 0
```

Without Film, News would get 700 and not 0, so that's Film's bill. Each of Film's two winners has a
cost of only 200, since without that one bid, Film's other would lose too.

| In a `Statement` | What it is |
|-|-|
| `name` | The team's name. |
| `winners` | Its winning bids, in the order that you listed them. |
| `value` | Their total. |
| `holdings` | How much they hold of each good, in the goods' order, without zeros. |
| `cost_to_others` | The most that everyone else could win if the team made no bids, less what they win beside it. |

A team's cost is `none` unless its searches finished in every group where it has a bid, even a losing
one. Within a group, the teams' costs get the steps before the single winners' do.

The winners, the upper bound and all the costs are judged among the selections that keep every limit
and quota. A bid that breaks a quota by itself just loses, a winning empty bundle counts as a win,
and 0 is allowed. A quota reserves nothing.

`pick` also fails if two teams share a name, a bid names a team that isn't listed, a limit or quota
is negative, a quota names a good that isn't listed, a team has two quotas for one good, or
alternatives don't all name the same team, or all none.

**A tight limit or quota can make an easy auction hard.** Being in one team doesn't join unrelated
groups, and nor does a limit or quota that the team couldn't exceed by winning all that its
alternatives allow. A tighter one may join every group where it applies. Three teams at 2,000
separate sites took 14 ms. When one of them could win only 1,999 bids, a billion steps found the
best winners, but didn't show that they were, and gave no costs.

## Spare goods

A bid of 0 loses, unless you pass `hand_out_spares: true`. Then it means "only if nobody else needs
it". The other winners are picked as usual, and then each bid of 0 wins if its whole bundle fits in
what's still unused. **Listing order decides among bids of 0.** One that doesn't fit is passed over,
and later ones still get their turn.

```stet
import local/bundles { Bid, Good }

fn main() {
  goods = [Good { name: "light", quantity: 5 }]
  bids = [
    Bid { name: "Practice", value: 0, bundle: [("light", 2)] },
    Bid { name: "Feature", value: 100, bundle: [("light", 2)] },
    Bid { name: "Rehearsal", value: 0, bundle: [("light", 2)] },
    Bid { name: "Screen test", value: 0, bundle: [("light", 1)] },
  ]

  outcome = bundles.pick(goods, bids, step_limit: 1_000_000_000, hand_out_spares: true)
  for winner in outcome.winners { Console.print("{winner.name} wins") }

  Console.print("Lights left: {outcome.unused["light"]}")
}
```
```text
Practice wins
Feature wins
Screen test wins
Lights left: 0
```

Such a winner is like any other. It has its listed place in `winners` and in its team's statement,
and its goods count in the team's holdings. So a bid of 0 is also passed over, even with an empty
bundle, if one of its alternatives has won, or if it would take its team past its limit or a quota.

The option never changes which bids above 0 win, their costs, `value` or `upper_bound`. A winning
bid of 0 costs 0, and adds nothing to its team's cost.

This uses no steps, and also happens if the step limit was reached. But then a bid of 0 may hold
what a better selection needs. So its cost and its team's are `none`, unless there would be room for
it even if every bid won in the groups whose winners might still be beaten.

## Time and memory

A good is scarce if there isn't enough for all the bids at once, counting only the largest request
in each set of alternatives. A limit or a quota acts like a good that only its team needs.
Bids that don't compete for a scarce good, even through others, are split into groups. Each group is
searched by branch and bound, with bounds from prices on the goods, and then once more for each team
that wins there and for each winner. That can take exponential time, and without a `step_limit` it
runs until it's done.

The limit is for all the searches together, and the same limit always gives the same answer. If it's
reached, you get the best selection that was found, topped up until no other bid above 0 fits, and
each cost that wasn't finished is `none`.
A billion steps took 2 to 5 seconds on most of the auctions in bench/main.stet, and 10 on the largest.

| Auction | Result |
|-|-|
| 1,000,000 bids in 200,000 unrelated groups | Everything in 4 s, and under 800 MB |
| 5,000 bids for runs of 1,000 time slots | Everything in 1 s |
| 2,000 bids for shares of one pool | Everything in 2 s |
| 30 bidders with 3 alternatives each, 20 goods | Everything in 0.3 s |
| 100 such bidders, 30 goods | The best winners and 5 of 35 costs in 2 billion steps |
| 100 such bidders, 50 goods | Winners within 2.2% of the bound, and no costs, in 2 billion steps |
| 1,000,000 bids that are all linked | A bound of 19 times the winners' value, and no costs, in 2 billion steps |

**Given one good with a quantity of up to 3,000, and up to 200 bids with no alternatives, limits or
quotas, a billion steps give the best winners, called the best, and every cost, whatever the values
and amounts.** That's because a group with only one scarce good has a second method, a table of the
best value for each amount, which takes bids × (quantity + 1) steps. A search goes over to the table
once it has taken that many itself, so even with a team for each bid, all the searches need under
half a billion. A larger group of one good gets a table too, if that fits in 64 MB at about a byte
for each step. There's only ever one table at a time.

Other groups have only the prices, and many bids of about equal worth, or of a few standard sizes,
can still stall them. So can bids whose values closely follow their large amounts of a good. Prices
are estimated to about 15 digits. One huge value or amount among small ones doesn't spoil them, but
if several competing bids are each worth 10^15 or more, even 60 bids may never finish. Use a coarser
unit for those.

A hard group keeps about 64 MB of branches to come back to. Each further group that's unfinished
gets less, so 200 of them took 350 MB. A group that has finished frees all that its searches built
up, and needs only the memory for its bids and its answers.

## What's proved and what's tested

The main claims are on `pick`, in bundles.stet. They're about your own goods, bids and teams, and
hold for any step limit. core/selection.stet defines the words that they use. A selection is a set
of bids that could win together, given the goods, the alternatives, and every limit and quota.

**Proved** of every call that returns or fails:
- `pick` fails for the bad input that's listed above, and for nothing else.
- No selection is worth more than `upper_bound`, which is at least `value`. So if `is_best()` is
  true, no selection is worth more than the winners.
- A winner's cost that's given is exact. The winner is in a best selection of the whole auction, and
  the cost is the most that the others could win without it and its alternatives, less what they win
  beside it there. For a bid above 0, it's only worked out from two searches that have finished.
- A team's cost that's given is exact. The team wins exactly the same bids in a best selection of
  the whole auction. The cost is the most that everyone else could win without the team, less what
  they win beside it there.
- Each listed team has a statement, in order. It has just the team's winners, in order, their total,
  and what they hold of each good, with no zeros.
- Unless all the steps were used, `is_best()` is true and every cost of both kinds is given.
- No losing bid above 0 could join the winners above 0. It lacks goods, has a winning alternative,
  or would break its team's limit or a quota.
- Without `hand_out_spares`, a bid of 0 never wins. With it, one wins exactly when it could join the
  winners above 0 and the winning bids of 0 that are listed before it.
- Once the search is over, handing out spare goods changes no result or cost of a bid above 0. It
  may turn a team's cost into `none`, but never into another amount. That the search itself is the
  same with and without the option is only tested.
- The searches stop once the steps are used up, after the piece of work that they're on. Reading the
  input, making a first selection, tightening the bounds one last time, topping up the winners and
  handing out spare goods aren't counted, and happen at any limit.

The proofs leave two gaps:
- **They don't say how much work a step is.** The search counts its own steps, so it isn't proved
  that a limit bounds the time, or that any limit is enough to finish.
- **If the steps run out, they don't say that the winners are good, or that `upper_bound` is close.**

The proofs assume nothing about floating point, which only guides the search. They do rely on the
claims of Stet's own libraries. Your project's first `stet prove` repeats part of them, which takes
about half a minute.

**Checked on every call.** The search's answer is checked against your own input, and a
wrong one would panic. It's proved that any `Outcome` that's returned keeps these rules:
- Each winner is one of your bids, listed once, and `value` is their total.
- For each good, the winners' whole bundles and what's unused add up to its quantity, and what's
  unused isn't negative.
- No two winners are alternatives.
- No team wins more bids than its limit, or holds more than a quota.
- A cost is never negative, and never more than the winner's bid, or the total of the team's winners.

**Only tested.**
- That `pick` doesn't panic, at that check or on an index or an overflow, and that a search finishes
  if it's given enough steps. The tests compare it with trying every selection on small auctions,
  with ties and extreme numbers, and with dynamic programming on auctions of up to 300 bids, each at
  many step limits. They also run searches that have little or no memory for branches that are put
  off, and auctions of a million bids. Auctions with teams are compared with trying every selection,
  and not with dynamic programming.
- That it does much with its steps: that unrelated groups are searched separately and share the
  steps, that one huge number doesn't spoil the prices, and that a small auction's `upper_bound` is
  useful when it's stopped.
- That a billion steps are enough for 200 bids on 3,000 of one good. It's proved that no selection
  beats a table's value. That the table's winners reach it is checked on every call.
- That a team, or a limit or quota that it couldn't exceed, joins no groups, that teams' costs get
  the steps first, and that a team's cost isn't withheld by a group where it has no bids, except
  as "Spare goods" says.
- That two calls, with and without `hand_out_spares`, have the same `value`, `upper_bound` and
  winners above 0, with the same costs.
- That a winning bid of 0 makes a cost `none` only where "Spare goods" says so.
- That the branches that are kept grow only with the logarithm of the number of unfinished groups.
- That hundreds of groups which have finished add little to the peak memory.
- Which `InputError` a bad input gets, and the order of `unused` and of `holdings`.
- That the examples above build, prove and run in a project of their own.

How long a step takes, and how many bytes an unfinished group uses, were only measured.
