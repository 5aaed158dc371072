# Notes

## Open questions about the spec
- **What does "solving again without them" leave out?** The spec has bids but no bidders. A set of
  alternatives is taken to be one team's choices, so the winner's whole set is left out. Otherwise
  a team would be told that it cost "the others" the value of its own second choice. Bids that
  aren't alternatives of each other count as different teams'.
- **Which of two equally valuable selections wins?** The spec doesn't say. The same input always
  gives the same winners, but being listed first promises nothing.

## Rules that must always hold
1. A winner gets its whole bundle, once, and a loser gets nothing.
2. No good is overcommitted, and what's reported as unused is exactly what's left.
3. At most one bid wins from each set of alternatives.
4. When the winners are called the best, no other selection is worth more.
5. A cost to others is given only when all the searches behind it finished, and then it's exact.
6. A cost to others is never negative, and never more than the winner's bid.
