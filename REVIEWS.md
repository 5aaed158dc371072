# Reviews

## 2027-01-08, of cc040ff

Two bugs. I found no panic, no overcommitted good, and no wrong cost or bound.

I called `pick` from a separate project, built with `stet build`, and tried:
- 24,000 auctions of up to 11 bids against a brute force of my own, each at 7 step limits, with and
  without spare goods. They had ties, alternatives, limits, quotas, repeated and empty bundles, empty
  and look-alike names, and numbers up to the largest Int. All agreed.
- 1,400 auctions of up to 90 bids at 19 step limits. Handing out spares never changed a winner above
  0, its cost or the bound.
- Stopped searches of up to 160 bids, and of 1,000 groups, looking for losers that still fit.
- Many ties: bids of a few standard sizes, queues, assignments, and bookings for any of several days.
- Bundles and quotas of 100,000 goods, 100,000 teams, and 100,000 alternatives. Each took under 1 s.

### Bug 1: 100 bids of two standard sizes, for one good, don't finish in 9 minutes

**Input.** There are 150 lights. 50 bids offer 150 for 1 light, and 50 bids offer 800 for 8. There
are no alternatives or teams, and no step limit.

**Right answer.** 46 small bids and 13 large ones win 17,300. Each costs its whole bid, since an
equal bid lost. Only the number of winners of each size matters, so there are 51 × 51 cases to try,
and well under a second would do. Standard requests at list prices are ordinary input. README.md
says that a search can take exponential time, but it also gives 2 s for 2,000 bids on one pool, and
this has none of the huge values, large amounts or tight limits that it warns of.

**What it did.** I stopped it after 9 minutes. A billion steps give 17,300, a bound of 17,500 and no
costs. It's common:
- With 100 lights and 30 of each of those bids, it took 91 s.
- With 100 lights, 30 bids of 710 for 7, and 30 of 500 for 5, I stopped it after 9 minutes. A billion
  steps give winners worth 10,020, and the best are worth 10,100.
- I drew 400 auctions of one good, with 2 to 4 sizes from 1 to 8, and 15 to 30 equal bids of each
  size. 94 of them were unfinished after 100 million steps.

### Bug 2: when the steps run out, a bid of 0 can beat a higher bid for the very same bundle

**Input.** There are 10 cameras and 6 lights, `step_limit: 600` and `hand_out_spares: true`.

| Bid | Value | Bundle |
|-|-|-|
| A | 4 | 1 light |
| B | 9 | 2 lights |
| C | 15 | 1 camera |
| D | 39 | 4 cameras |
| E | 30 | 6 cameras, 5 lights |
| S | 0 | 1 light |

**Right answer.** If D and E win, the last light goes to A and not to S. README.md says that a bid
of 0 means "only if nobody else needs it". A needs it, and would displace nobody. README.md does
warn that a bid of 0 may hold what a better selection needs, and a stopped search needn't find the
best one. But it takes no search to see this, and nobody could explain to A why it lost.

**What it did.** D, E and S win 69, and A loses. Without the option, A loses and its light is
reported as unused, at every limit from 514 to 651. `is_best()` is false, as it should be.

It also happens at README.md's limit of a billion steps. Among 1,000 unrelated sites, each with 20
goods and 60 drawn bids, 17 losers fitted in the unused goods, one of them worth 819. I added a bid
of 0 for the first one's bundle, and it won.

### For the owner to decide

README.md or NOTES.md allows each of these, but they could hurt a user.
1. **Costs take quadratic time, even in a plain queue.** Take bids of 1 for one light each, and half
   as many lights. 20,000 bids took 9 s, and 40,000 took 44 s. 200,000, which is the spare-goods
   ticket's case 7 with values of 1, didn't finish in 9 minutes. SPEC.md does say to solve again for
   each winner. Is that wanted even where many winners are alike?
2. **One hopeless bid can stall everyone.** Each of 40 sites has a camera, a drone and a light, and
   bids of 12 for camera and drone, 11 for drone and light, and 10 for camera and light. That takes
   under 1 ms. Add a bid of 1 for all 40 cameras, and it doesn't finish in 9 minutes. Two billion
   steps give no costs, so any bidder can keep all the bills from being given.
3. **Tight limits stall far smaller auctions than README.md's 2,000 sites.** At 30 such sites, where
   the bids of 12 are one team's and it may win 29, two billion steps gave no costs. Nor did they for
   30 teams with 8 drawn bids each for one pool, and a quota of 16 each.
4. **A team can get its own bill withheld by bidding 0.** Beside those 30 sites, at a million steps,
   Film bids 500 for a van and a rival bids 300, so Film's bill is 300. If Film also wins a spare
   light at one of the sites, its bill is `none`. This is NOTES.md's second open question.
5. **More steps can give worse winners.** There's one each of a, c and d, and two of b. The bids are
   5 for a, 11 for b and d, 12 for c and d, and 7 for a and c. 40 steps give 18, and 50 give 17.

## 2027-01-08, second review, of 8cdfc15

Three more bugs, one in memory and two in time, numbered on from those above. The code hasn't changed
since that review. I found no panic, and no wrong winner, cost or bound.

I called `pick` from a separate project, built with `stet build`, and tried:
- 10,000 auctions of 15 to about 150 bids, with alternatives, limits and quotas, values up to 10^16
  and amounts up to 10^18. Each ran at 5 step limits and once shuffled, and no run beat another's
  bound. In the 9,422 that finished, I checked each team's cost and up to three winners' by calling
  again without them.
- One huge value or amount, and several, among bookings, assignments and shares of a pool.
- Nearly equal values, flat rates, odd against even counts, and choices among goods that are alike.
- Peak memory, with up to 10,000 groups. README.md's figures for 1 and 200 unfinished groups hold.
- Whether steps bound the time, on chains and stars of up to 100,000 goods, and on dense bundles. A
  billion steps took under 5 s on each. README.md's table of times holds too.
- Each of the 14 input errors, an empty auction, and `stet release` of a program that imports this.

The inputs below have no teams and no step limit, unless they say so.

### Bug 3: 2,000 small, unrelated sites take 5 GB, though each takes 7 MB alone

**Input.** Each site has its own good, with a quantity of 527, and 50 bids that want 1, 2, … 50 of
it. The bid for 1 is worth 101, and the others 100 each.

**Right answer.** About 70 MB. The whole input takes 59 MB at a step limit of 0, and one site alone
gets its winners and every cost in 54 ms and 7 MB. README.md says that unfinished groups keep
branches, and gives 350 MB for 200 hard ones. Here every site finishes.

**What it did.** The peak resident memory was 507 MB for 200 sites, 2,561 MB for 1,000, and 5,122 MB
for 2,000, which took 105 s. All gave every cost, but a smaller machine would run out of memory.
With a quantity of 500, 200 sites take over three times as long, and only 10 MB.

### Bug 4: bids for pairs of 21 goods don't finish in 9 minutes, though 20 or 22 goods take 1 ms

**Input.** There's one each of 21 goods, numbered from 0. For each pair i < j, a bid of
100 + (i × j mod 7) wants both, as when crew are paired off. That's 210 bids, with no alternatives.

**Right answer.** Ten pairs win 1,054, and are called the best, with costs. A plain Python program
that goes through the subsets of the goods finds that value in 0.1 s. No two bids have the same
bundle, so this isn't bug 1's input. README.md says that a search can take exponential time, but
this has none of the huge values, large amounts or tight limits that it warns of.

**What it did.** I stopped it after 9 minutes. A billion steps give 1,054, a bound of 1,098 and no
costs. They give no costs for 15 goods either, which is 105 bids, nor for 17, 19 or 25.

### Bug 5: raising one of 100 bids from 100 to 101 turns under 1 ms into 3 minutes

**Input.** There are 3,000 of one good, and 100 bids that want 1, 2, … 100 of it. The bid for 1 is
worth 101, and the others 100 each.

**Right answer.** 76 bids win 7,601, since even the 77 smallest need 3,003. The bids for 1 and for 2
cost 0, and the other winners 100 each. With that bid at 100, the package gives everything in under
1 ms, and the bid wins either way. Requests of different sizes and about equal worth are ordinary
input. No two bids are the same, as they were in bug 1, and the values don't follow the amounts.

**What it did.** It took 193 s. A billion steps give 7,601, a bound of 7,680 and no costs.
- Nor do they give costs if that bid is worth 10^15 + 1, though README.md says that one huge value
  among small ones is handled.
- Nor if all 100 bids are worth 100, and one more bids 1 for all 3,000.
- I drew 12 auctions of 100 bids, worth 100 to 110 each, for 1 to 20 of a good with a quantity of
  about 500. None finished in 100 million steps. With equal values, 12 such took under 1 ms at the
  median, and all finished.

### More for the owner to decide

README.md or NOTES.md allows or half warns of each of these, but they could hurt a user.

6. **"Any one of these vans" is slow at everyday sizes.** There are 8 vans, each a good of 16 seats.
   Party k, from 1 to 24, has one alternative for each van, of (37k mod 100) + 1 for (7k mod 16) + 1
   seats. That took 441 s, and a billion steps give 1 of 17 costs. One pool of 128 seats gives the
   same total of 1,087 in under 1 ms.
7. **Large values stall a search well below README.md's 10^15.** There's one each of 200 goods.
   Bidder i has an alternative for each good j, worth 3^(100 + 200i + j) mod (10^13 + 1), with i and
   j from 0 to 199. That didn't finish in 9 minutes. With each value divided by 10, it took 5 s. No
   bid is above 10^13, but the winners' total is 2 × 10^15. Should the warning be about the total?
8. **A blank label silently makes strangers alternatives.** A bids 500 for the camera, and B 400 for
   the drone, both with `one_of: ""`, as a blank column of a spreadsheet would give. A alone wins, at
   a cost of 0, the drone is unused, and that's called the best. NOTES.md has this rule, but
   README.md doesn't. A blank `team` is refused, unless a team has that name.
