# Notes

## Open questions about the spec
None.

## Rules that must always hold
These hold at every step limit.
1. A winner gets its whole bundle, once, and a loser gets nothing.
2. No good is overcommitted, and what's reported as unused is exactly what's left.
3. At most one bid wins from each set of alternatives.
4. No team wins more bids than its limit or holds more than a quota.
5. No selection that keeps rules 2 to 4 is worth more than the upper bound. When the winners are
   called the best, none is worth more than they are.
6. A winner's or a team's cost to others is given only when all the searches behind it finished.
   Then it's exact, never negative, and never more than the winner's bid, or the total of the team's
   winning bids.
7. Each listed team has a statement, which agrees exactly with the list of winners.
8. Unless the steps run out, the winners are called the best and every cost of both kinds is given.
   A billion steps are enough for one good with a quantity of up to 3,000, and up to 200 bids with
   no alternatives, limits or quotas.
9. A bid above 0 never loses if it could simply join the winners above 0.
10. A bid of 0 wins only if the caller asks for spare goods to be handed out. Asking never changes
    which bids above 0 win, the total value or the upper bound.
11. Whatever its bids, a group that has finished needs no more memory than its input and answers do.

## Other rules that a user would notice
- A bid for more of a good than exists just loses. It isn't an error.
- Names and labels are compared exactly, so "Lens" isn't "lens". A label that's only a space is a
  label like any other. A team may share its name with a label, a bid or a good, and that means
  nothing.
- In a tie, being listed first promises nothing.
- A negative step limit is the caller's mistake, and panics.
- The searches behind a winner's cost are those of its own group. So it can be given while an
  unrelated group is unfinished and `is_best()` is false.
- A bid that's worth 0, or that couldn't win even alone, is in no group. So it doesn't count toward
  what its team could exceed, and if it loses, it never withholds its team's cost. A team with only
  such losers costs 0 at any step limit.
- Unfinished groups share the steps equally. A group's costs are worked out one at a time, once the
  search for its winners has finished.
