# Notes

## Open questions about the spec
None.

## Rules that must always hold
1. A winner gets its whole bundle, once, and a loser gets nothing.
2. No good is overcommitted, and what's reported as unused is exactly what's left.
3. At most one bid wins from each set of alternatives.
4. No team wins more bids than its limit or holds more than a quota, however few the steps.
5. No selection that keeps rules 2 to 4 is worth more than the upper bound. When the winners are
   called the best, none is worth more than they are.
6. A winner's or a team's cost to others is given only when all the searches behind it finished, and
   then it's exact.
7. A cost to others is never negative, and never more than the winner's bid, or the total of the
   team's winning bids.
8. Each listed team has a statement, which agrees exactly with the list of winners.
9. Unless the steps run out, the winners are called the best and every cost of both kinds is given.
10. Handing out spare goods never changes which bids above 0 win, the total value or the upper
    bound, at any step limit.
11. A caller that doesn't ask for spare goods to be handed out needn't mention them, and they cost
    it no time. Its bids of 0 never win.
12. However few the steps, a bid above 0 never loses if it could simply join the winners above 0.
13. Whatever its bids, a group that has finished needs no more memory than its input and answers do.
14. Given one good with a quantity of up to 3,000, and up to 200 bids with no alternatives, limits
    or quotas, a billion steps give the best winners, called the best, and every cost.

## Other rules that a user would notice
- A bid for more of a good than exists, or than its team's quota, just loses. It isn't an error.
- An empty bundle is allowed, so a bidder can put a value on doing without.
- Names and labels are compared exactly, so "Lens" isn't "lens". A label that's only a space is a
  label like any other. A team may share its name with a label, a bid or a good, and that means
  nothing.
- The same input always gives the same winners. In a tie, being listed first promises nothing.
- A negative step limit is the caller's mistake, and panics.
- The searches behind a winner's cost are those of its own group, and those behind a team's are of
  every group where it has a bid. So a cost can be given while an unrelated group is unfinished and
  `is_best()` is false.
- A bid that's worth 0, or that couldn't win even alone, is in no group. So it doesn't count toward
  what its team could exceed, and if it loses, it never withholds its team's cost. A team with only
  such losers costs 0 at any step limit.
- A group withholds no cost from a winning bid of 0 once its winners reach its upper bound, even if
  its own costs are unfinished.
- Unfinished groups share the steps equally. A group's costs are worked out one at a time, once its
  winners are settled: first those of the teams that win there, and then the single winners'.
- The step limit is tested between pieces of work, so it can be passed by one piece. Reading the
  input and making a first greedy selection aren't counted, so a limit of 0 still gives winners.
  Nor is the last pass in which each unfinished group tightens its bound and tops up its winners.
