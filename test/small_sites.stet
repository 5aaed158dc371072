// Runs a hundred small, unrelated sites, which together mustn't need much more memory than one.

import bundles { Bid, Good }
import unix

const site_count = 100

fn main() -> u8 {
  goods = List.filled_by(site_count, i => Good { name: "g{i}", quantity: 527 })
  bids = goods.flat_map(good => List.filled_by(50, i => Bid {
    name: "{good.name}.{i}",
    value: if i == 0 { 101 } else { 100 },
    bundle: [(good.name, i + 1)],
  }))

  outcome = bundles.pick(goods, bids)
  sites = outcome.winners.group_by(winner => winner.position / 50)
  if not outcome.is_best()
      or outcome.value != 310_100
      or sites.any((_, winners) => winners.size != 31)
      or outcome.winners.any(winner => winner.cost_to_others != 100) {
    Log.line("the sites have the wrong winners or costs")
    return 1
  }

  :ok(_, _, peak) = Process.resource_usage() else panic("can't read the peak memory")
  Log.line("the peak memory was {peak} bytes")
  if peak < 30_000_000 { 0 } else { 1 }
}
