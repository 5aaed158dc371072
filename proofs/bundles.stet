// Why the outcome has what the contests found.

part of bundles

proof fn costs_are_exact(
  winners: [Winner],
  verdicts: [Verdict],
  contests: [Contest],
  whole: Market,
  goods: [Good],
  bids: [Bid],
) {
  spec markets = contests.map(group => group.market)

  require auction.are_valid_goods(goods), auction.are_valid_bids(bids, goods)
  require combining.divide_auction(markets, whole, goods, bids)
  require contest.reports(verdicts, contests), outcome.follows_verdicts(winners, verdicts)

  claim outcome.has_exact_costs(winners, goods, bids)

  prove every i, group in contests {
    every at, cost in group.costs {
      is_exact_cost(cost, group.market.offers[group.main.best[at]].position, goods, bids)
    }
  } by {
    search.best_is_a_selection(group.main, group.market)
    search.finished_search_is_best(group.main, group.market)
    combining.cost_is_exact(
      markets,
      whole,
      goods,
      bids,
      i,
      group.market.selection_of(group.main.best),
      group.market.offers[group.main.best[at]],
      cost,
    )
  }
}
