# Reviews

## 2027-01-08, of cc040ff

Two bugs. I found no panic, no overcommitted good, and no wrong cost or bound.

I called `pick` from a separate project, built with `stet build`, and tried:
- 24,000 auctions of up to 11 bids against a brute force of my own, each at 7 step limits, with and
  without spare goods. They had ties, alternatives, limits, quotas, repeated and empty bundles, empty
  and look-alike names, and numbers up to the largest Int. All agreed.
- 1,400 auctions of up to 90 bids at 19 step limits. Handing out spares never changed a winner above
  0, its cost or the bound.
- Stopped searches of up to 160 bids, and of 1,000 groups, looking for losers that still fit.
- Many ties: bids of a few standard sizes, queues, assignments, and bookings for any of several days.
- Bundles and quotas of 100,000 goods, 100,000 teams, and 100,000 alternatives. Each took under 1 s.

### Bug 1: 100 bids of two standard sizes, for one good, don't finish in 9 minutes

**Input.** There are 150 lights. 50 bids offer 150 for 1 light, and 50 bids offer 800 for 8. There
are no alternatives or teams, and no step limit.

**Right answer.** 46 small bids and 13 large ones win 17,300. Each costs its whole bid, since an
equal bid lost. Only the number of winners of each size matters, so there are 51 × 51 cases to try,
and well under a second would do. Standard requests at list prices are ordinary input. README.md
says that a search can take exponential time, but it also gives 2 s for 2,000 bids on one pool, and
this has none of the huge values, large amounts or tight limits that it warns of.

**What it did.** I stopped it after 9 minutes. A billion steps give 17,300, a bound of 17,500 and no
costs. It's common:
- With 100 lights and 30 of each of those bids, it took 91 s.
- With 100 lights, 30 bids of 710 for 7, and 30 of 500 for 5, I stopped it after 9 minutes. A billion
  steps give winners worth 10,020, and the best are worth 10,100.
- I drew 400 auctions of one good, with 2 to 4 sizes from 1 to 8, and 15 to 30 equal bids of each
  size. 94 of them were unfinished after 100 million steps.

### Bug 2: when the steps run out, a bid of 0 can beat a higher bid for the very same bundle

**Input.** There are 10 cameras and 6 lights, `step_limit: 600` and `hand_out_spares: true`.

| Bid | Value | Bundle |
|-|-|-|
| A | 4 | 1 light |
| B | 9 | 2 lights |
| C | 15 | 1 camera |
| D | 39 | 4 cameras |
| E | 30 | 6 cameras, 5 lights |
| S | 0 | 1 light |

**Right answer.** If D and E win, the last light goes to A and not to S. README.md says that a bid
of 0 means "only if nobody else needs it". A needs it, and would displace nobody. README.md does
warn that a bid of 0 may hold what a better selection needs, and a stopped search needn't find the
best one. But it takes no search to see this, and nobody could explain to A why it lost.

**What it did.** D, E and S win 69, and A loses. Without the option, A loses and its light is
reported as unused, at every limit from 514 to 651. `is_best()` is false, as it should be.

It also happens at README.md's limit of a billion steps. Among 1,000 unrelated sites, each with 20
goods and 60 drawn bids, 17 losers fitted in the unused goods, one of them worth 819. I added a bid
of 0 for the first one's bundle, and it won.

### For the owner to decide

README.md or NOTES.md allows each of these, but they could hurt a user.
1. **Costs take quadratic time, even in a plain queue.** Take bids of 1 for one light each, and half
   as many lights. 20,000 bids took 9 s, and 40,000 took 44 s. 200,000, which is the spare-goods
   ticket's case 7 with values of 1, didn't finish in 9 minutes. SPEC.md does say to solve again for
   each winner. Is that wanted even where many winners are alike?
2. **One hopeless bid can stall everyone.** Each of 40 sites has a camera, a drone and a light, and
   bids of 12 for camera and drone, 11 for drone and light, and 10 for camera and light. That takes
   under 1 ms. Add a bid of 1 for all 40 cameras, and it doesn't finish in 9 minutes. Two billion
   steps give no costs, so any bidder can keep all the bills from being given.
3. **Tight limits stall far smaller auctions than README.md's 2,000 sites.** At 30 such sites, where
   the bids of 12 are one team's and it may win 29, two billion steps gave no costs. Nor did they for
   30 teams with 8 drawn bids each for one pool, and a quota of 16 each.
4. **A team can get its own bill withheld by bidding 0.** Beside those 30 sites, at a million steps,
   Film bids 500 for a van and a rival bids 300, so Film's bill is 300. If Film also wins a spare
   light at one of the sites, its bill is `none`. This is NOTES.md's second open question.
5. **More steps can give worse winners.** There's one each of a, c and d, and two of b. The bids are
   5 for a, 11 for b and d, 12 for c and d, and 7 for a and c. 40 steps give 18, and 50 give 17.
