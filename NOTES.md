# Notes

## Open questions about the spec
- **What does "solving again without them" leave out?** The spec has bids but no bidders. A set of
  alternatives is taken to be one team's choices, so the winner's whole set is left out. Otherwise
  a team would be told that it cost "the others" the value of its own second choice. Bids that
  aren't alternatives of each other count as different teams'.
- **Which of two equally valuable selections wins?** The spec doesn't say. The same input always
  gives the same winners, but being listed first promises nothing.
- **How large do values have to go?** The spec gives no range. They're refused if all of them,
  losers included, add up to more than an Int holds. Below that every answer is right, but a search
  with several competing values of 10^15 or more may never finish. The alternatives are to refuse
  those too, or to work out prices more precisely and more slowly.

## Rules that must always hold
1. A winner gets its whole bundle, once, and a loser gets nothing.
2. No good is overcommitted, and what's reported as unused is exactly what's left.
3. At most one bid wins from each set of alternatives.
4. No selection is worth more than the upper bound. When the winners are called the best, no other
   selection is worth more than they are.
5. A cost to others is given only when all the searches behind it finished, and then it's exact.
6. A cost to others is never negative, and never more than the winner's bid.
7. Unless the steps run out, the winners are called the best and every cost is given.

## Other rules that a user would notice
- A bid whose value is 0 never wins, even if its goods are spare.
- A bid for more of a good than exists just loses. It isn't an error.
- An empty bundle is allowed, so a team can put a value on doing without.
- Names and labels are compared exactly, so "Lens" isn't "lens". An empty label is a label like any
  other, so bids that have one are all alternatives.
- A negative step limit is the caller's mistake, and panics.
- The searches behind a cost are those of the winner's own group. So a cost can be given while an
  unrelated group is unfinished and `is_best()` is false.
- Unfinished groups share the steps equally. A group's costs are worked out one at a time, once its
  winners are settled.
- The step limit is tested between pieces of work, so it can be passed by one piece. Reading the
  input and making a first greedy selection aren't counted, so a limit of 0 still gives winners.
  Nor is the one last pass in which each unfinished group tightens its bound.
