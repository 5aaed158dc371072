# bundles

This Stet package shares out limited goods, such as equipment, among bidders who each want a whole
bundle or none of it. You give it the goods and the bids. It picks the bids that are worth the most
together, and tells you which goods are unused and what each winner's presence costs the others. It
can also limit what each team wins, give each team one bill, and let bids of 0 have what's spare.

## Run an auction

In an empty folder, create a project and add this package to it.

```sh
stet new . tool empty
stet add PATH/TO/THIS/PACKAGE local/bundles
```

Replace src/main.stet with this program.

```stet
import local/bundles { Bid, Good }

fn main() {
  goods = [Good { name: "camera", quantity: 2 }, Good { name: "drone", quantity: 1 }]
  bids = [
    Bid { name: "Feature", value: 700, bundle: [("camera", 2)] },
    Bid { name: "Sports", value: 450, bundle: [("camera", 1), ("drone", 1)] },
    // Bids with the same `one_of` label are alternatives, and at most one of them wins.
    Bid { name: "Nature A", value: 500, bundle: [("camera", 1), ("drone", 1)], one_of: "Nature" },
    Bid { name: "Nature B", value: 400, bundle: [("camera", 1)], one_of: "Nature" },
  ]

  outcome = bundles.pick(goods, bids, step_limit: 1_000_000_000)
  if not outcome.is_best() { Console.print("A better selection may exist.") }
  for winner in outcome.winners {
    cost = winner.cost_to_others.map(amount => "{amount}") else "unknown"
    Console.print("{winner.name} wins, and costs the others {cost}")
  }

  Console.print("Cameras left: {outcome.unused["camera"]}")
}
```

Then run it.

```sh
stet run
```
```text
Sports wins, and costs the others 300
Nature B wins, and costs the others 250
Cameras left: 0
```

A winner's cost is found by solving again without it and its alternatives. Without Sports, the
others would get 700 and not 400, so Sports costs them 300. This is the price that a
Vickrey-Clarke-Groves auction charges. There's a longer example in demo/main.stet.

Values and quantities are whole numbers. A bundle may be empty, so a bidder can put a value on doing
without. Alternatives are for one bidder's choices. To keep two different bidders from both winning,
have both ask for a good whose quantity is 1.

A *selection* is a set of bids that could all win together. `pick` returns its selection in an
`Outcome`, which has these fields.

| Field | What it is |
|-|-|
| `winners` | Each has its bid's `position` in your list, `name` and `value`, and its `cost_to_others`. |
| `unused` | This says how many of each good are left, by name, including zeros. |
| `value` | This is the winners' total. |
| `upper_bound` | No selection is worth more than this. `is_best()` says whether `value` reaches it. |
| `statements` | There's one for each team that you listed, in order. See "Teams". |

## Choose a step limit

A hard auction can take longer than anyone would wait, and without a `step_limit`, `pick` runs until
it's done. So give a limit whenever you don't control the bids. **A billion steps is a good start.**
Using them all took 2 to 10 seconds in the benchmarks, and an easy auction stops once it's finished.

The limit covers the searches for the winners and for all the costs, and the same input and limit
always give the same answer. If it's reached, you still get winners that fit together, and no other
bid above 0 could join them. If `is_best()` is false, a better selection may exist, but it's worth
no more than `upper_bound`.

The limit is tested between small pieces of work, so it can be passed by one piece. Reading the
input, making a first selection and finishing off the answer aren't counted, so even a limit of 0
gives winners.

These auctions are from bench/main.stet.

| Auction | Result |
|-|-|
| 1,000,000 bids in 200,000 unrelated groups | It finished in 4 s, and took under 800 MB. |
| 5,000 bids for runs of 1,000 time slots | It finished in 1 s. |
| 2,000 bids for shares of one pool | It finished in 2 s. |
| 30 bidders with 3 alternatives each, 20 goods | It finished in 0.3 s. |
| 100 such bidders, 30 goods | Two billion steps gave the best winners, and 5 of 35 costs. |
| 100 such bidders, 50 goods | Two billion steps gave winners within 2.2% of the bound, and no costs. |
| 1,000,000 bids that are all linked | Two billion steps gave a bound of 19 times the winners' value, and no costs. |

Given one good with a quantity of up to 3,000, and up to 200 bids with no alternatives, limits or
quotas, a billion steps give the best winners, called the best, and every cost, whatever the values
and amounts.

## If a cost is missing

A cost is `none` if the steps ran out before all the searches behind it finished. That can happen
even when `is_best()` is true. The costs that are given are still exact.

**Don't treat a missing cost as 0.** It could be anything from 0 to the whole bid. Call `pick` again
with more steps, and use the whole new outcome, since its winners may differ. If ten times the steps
don't help, see "Known limits". You may have to make the auction easier, by dropping a bid that
links many others, loosening a team's limit or using coarser units. Otherwise you'll need a rule of
your own for those bills.

## Teams

You can list teams, and a bid can name one. A team may have a `limit` on how many of its bids win,
and `quotas` for the most of a good that its winners hold together.

**Bill a team by its statement, and not by adding up its winners' costs.** A winner's own cost may
count the team's other bids, so their sum can be far too high or too low.

```stet
import local/bundles { Bid, Good, Team }

fn main() {
  goods = [Good { name: "camera", quantity: 1 }, Good { name: "drone", quantity: 1 }]
  teams = [Team { name: "Film", limit: 2, quotas: [("camera", 1)] }, Team { name: "News" }]
  bids = [
    Bid { name: "Interview", value: 500, bundle: [("camera", 1)], team: "Film" },
    Bid { name: "Flyover", value: 500, bundle: [("drone", 1)], team: "Film" },
    Bid { name: "Storm", value: 700, bundle: [("camera", 1), ("drone", 1)], team: "News" },
  ]

  outcome = bundles.pick(goods, bids, step_limit: 1_000_000_000, teams)
  for statement in outcome.statements {
    bill = statement.cost_to_others.map(amount => "{amount}") else "unknown"
    Console.print("{statement.name} wins {statement.winners.size} bids, and its bill is {bill}")
  }
}
```
```text
Film wins 2 bids, and its bill is 700
News wins 0 bids, and its bill is 0
```

Without Film, News would get 700 and not 0, so that's Film's bill. Each of Film's two winners has a
cost of only 200, since without that one bid, Film's other would lose too.

| Field of a `Statement` | What it is |
|-|-|
| `name` | This is the team's name. |
| `winners` | These are its winning bids, in the order that you listed them. |
| `value` | This is their total. |
| `holdings` | This says how much they hold of each good, in the goods' order, without zeros. |
| `cost_to_others` | This is the most that everyone else could win if the team made no bids, less what they win beside it. |

A team's cost is `none` unless its searches finished in every group of competing bids where it has
a bid, even a losing one. Within a group, the teams' costs get the steps before the single winners'
do.

The winners, the upper bound and all the costs are judged among the selections that keep every limit
and quota. A bid that breaks a quota by itself just loses, and a winning empty bundle counts as a
win. A limit or a quota may be 0. A quota reserves nothing.

## Spare goods

A bid of 0 loses, unless you pass `hand_out_spares: true`. Then it means "only if nobody else needs
it". The other winners are picked as usual, and then each bid of 0 wins if its whole bundle fits in
what's still unused. **Listing order decides among bids of 0.** One that doesn't fit is passed over,
and later ones still get their turn.

```stet
import local/bundles { Bid, Good }

fn main() {
  goods = [Good { name: "light", quantity: 5 }]
  bids = [
    Bid { name: "Practice", value: 0, bundle: [("light", 2)] },
    Bid { name: "Feature", value: 100, bundle: [("light", 2)] },
    Bid { name: "Rehearsal", value: 0, bundle: [("light", 2)] },
    Bid { name: "Screen test", value: 0, bundle: [("light", 1)] },
  ]

  outcome = bundles.pick(goods, bids, step_limit: 1_000_000_000, hand_out_spares: true)
  for winner in outcome.winners { Console.print("{winner.name} wins") }

  Console.print("Lights left: {outcome.unused["light"]}")
}
```
```text
Practice wins
Feature wins
Screen test wins
Lights left: 0
```

Such a winner is like any other. It has its listed place in `winners` and in its team's statement,
and its goods count in the team's holdings. So a bid of 0 is also passed over, even with an empty
bundle, if one of its alternatives has won, or if it would take its team past its limit or a quota.

The option never changes which bids above 0 win, their costs, `value` or `upper_bound`. A winning
bid of 0 costs 0, and adds nothing to its team's cost.

This uses no steps, and also happens if the step limit was reached. But then a bid of 0 may hold
what a better selection needs. So its cost and its team's are `none`, unless there would be room for
it even if every bid won in the groups whose winners might still be beaten.

## Input errors

If its input is bad, `pick` fails with one of these cases of `InputError`. Their fields are names
from your input, and `"{error}"` gives a message that you can show.

| Error | What's wrong |
|-|-|
| `:repeated_good(good)` | Two goods have the same name. |
| `:negative_quantity(good)` | A good's quantity is negative. |
| `:repeated_bid(bid)` | Two bids have the same name. |
| `:negative_value(bid)` | A bid's value is negative. |
| `:values_too_large` | The bids' values add up to more than an Int holds. |
| `:empty_label(bid)` | A bid's `one_of` is `""`. For a bid with no alternatives, leave it `none`. |
| `:unknown_good(bid, good)` | A bid asks for a good that isn't listed. |
| `:negative_amount(bid, good)` | A bid asks for a negative amount. |
| `:repeated_team(team)` | Two teams have the same name. |
| `:negative_limit(team)` | A team's limit is negative. |
| `:unknown_quota_good(team, good)` | A quota names a good that isn't listed. |
| `:negative_quota(team, good)` | A quota is negative. |
| `:repeated_quota(team, good)` | A team has two quotas for one good. |
| `:unknown_team(bid, team)` | A bid names a team that isn't listed. |
| `:mixed_alternatives(label, bid)` | Alternatives name different teams, or only some of them name one. |

## Known limits

An auction *stalls* if a billion steps aren't enough to finish it. A *site* is a few goods with bids
of their own.

- Costs take quadratic time even in a plain queue of equal bids, so 20,000 bids take many seconds.
- One low bid that spans 40 small sites joins them, and a billion steps then give no costs.
- A team's tight limit or quota joins sites too, and a tight limit can stall as few as 30 sites.
- Bids for all pairs of 15 or 21 goods stall, as do 24 parties choosing among 8 like vans.
- With several scarce goods, or a very large quantity of one, many bids of about equal worth or of a
  few standard sizes can stall. So can bids whose values closely follow their large amounts.
- Values under 10^13 can stall the costs when the winners' total passes 10^15, and several bids of
  10^15 or more can stall an auction of only 60. Use a coarser unit for those.
- At a step limit, a team's winning bid of 0 can get its whole bill withheld.
- More steps can give worse winners, until the search finishes.

## How the search works

A good is scarce if there isn't enough for all the bids at once, counting only the largest request
in each set of alternatives. Bids that don't compete for a scarce good, even through others, are
split into groups. A limit or a quota acts like a good that only its team needs. So being in one
team joins no groups, and nor does a limit or quota that the team couldn't exceed.

Each group is searched by branch and bound, and then once more for each team that wins there and for
each winner. That can take exponential time. The bounds come from prices on the goods, which are
estimated to about 15 digits. One huge value or amount among small ones doesn't spoil them.

A group with only one scarce good has a second method, a table of the best value for each amount,
which takes bids × (quantity + 1) steps. A search goes over to the table once it has taken that many
itself, if the table fits in 64 MB at about a byte for each step. There's only one table at a time.

A hard group keeps about 64 MB of branches to come back to. Each further group that's unfinished
gets less, so 200 of them took 350 MB. A group that has finished keeps only its bids and answers.

## What's proved and what's tested

The claims are on `pick`, in bundles.stet, and core/selection.stet defines the words that they use.
They hold at any step limit, for every call that returns or fails. They rely on the claims of Stet's
own libraries, and assume nothing about floating point. Your project's first `stet prove` repeats
some of the proofs, which takes up to a minute.

**These rules are proved.**
- `pick` fails for the bad input that's listed above, and for nothing else.
- No selection is worth more than `upper_bound`, so winners that are called the best are the best.
- Each cost that's given, for a winner or a team, is exact for a best selection of the whole auction.
- Each listed team's statement has just its winners, their total and what they hold.
- Once the steps are used up, the searches stop after the piece of work that they're on, apart from
  finishing off the answer. If any steps are left, `is_best()` is true and every cost is given.
- No losing bid above 0 could join the winners above 0.
- A bid of 0 wins exactly when you ask for spare goods and there's room for it in its turn.

The proofs don't say how much work a step is, or that any limit is enough. If the steps run out,
they don't say that the winners are good, or that `upper_bound` is close.

**These rules are checked on every call,** against your own input. A wrong answer from the search
would panic, and it's proved that no `Outcome` that breaks one is returned.
- Each winner is one of your bids, listed once, and `value` is their total.
- No good is overcommitted, and `unused` is exactly what the winners' whole bundles leave.
- No two winners are alternatives, and no team passes its limit or a quota.
- A cost is never negative, and never more than the winner's bid, or the total of the team's winners.

**The rest is only tested.** The tests compare `pick` with trying every selection on small auctions,
and with dynamic programming on auctions of up to 300 bids. They also run a million bids.
- `pick` doesn't panic on valid input, and finishes if it's given enough steps.
- A billion steps are enough for 200 bids on 3,000 of one good.
- Unrelated groups are searched separately and share the steps, teams' costs get the steps first,
  and a cost is withheld only where this page says so.
- One huge number doesn't spoil the prices, and a small auction that's stopped gets a useful bound.
- Calls with and without `hand_out_spares` have the same `value`, `upper_bound` and winners above 0,
  with the same costs.
- Finished groups add little to the peak memory, and the branches that are kept grow only with the
  logarithm of the number of unfinished groups.
- A bad input gets the right `InputError`, and `unused` and `holdings` are in the goods' order.
- The commands and examples above run as shown.

The times on this page, and the bytes that unfinished groups use, were only measured.
