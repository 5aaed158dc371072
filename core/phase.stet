// When a search goes over from branches to a table. It tries branches for as many steps as the
// table would take, so it takes at most about twice as many as the quicker of the two methods.

import ./knapsack
import ./market { Market }

// A search goes through these in order, unless it finishes first.
pub type Phase =
  // A market that can't have a table stays in this phase.
  | branching

  // The table's steps are counted in advance, a row at a time, while no work is done. That way it
  // can't take other groups' shares of the steps, and a group that's waiting holds no table.
  | paying_for_table(row_steps: Int)

  // The table is filled in all at once, which finishes the search.
  | filling_table

pub fn Phase.after(steps_taken: Int, market: Market) -> Phase {
  claim result is :branching or market.supply.size > 0

  table_steps = knapsack.steps_for(market) else return :branching
  if steps_taken < table_steps { return :branching }

  paid = steps_taken - table_steps
  if paid < table_steps { return :paying_for_table(table_steps / market.offers.size) }
  :filling_table
}
