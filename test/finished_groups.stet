// Draws many unrelated groups, and searches them to the end. Each is done before
// the next starts, so they may need little more memory than they do with no steps at all.

import bundles { Bid, Good }
import random
import unix

const group_count = 300

// This is for the answers, and for the one group that's being searched.
const allowed_bytes = 10_000_000

// A group has a few goods, counted in small units or large ones. Its bids are worth about the same,
// and one more of them nearly fits, so it takes many branches to show that the winners are the
// best.
fn add_group(edit goods: List<Good>, edit bids: List<Bid>, seed: Int) {
  var rng = random.new(seed)
  unit = 10.pow(rng.below(10))
  amounts = List.filled_by(rng.between(30, 44), i => (i + 1) * unit + rng.below(2))
  quantity = amounts[..amounts.size * 2 / 3].sum() - 1
  own = List.filled_by(rng.between(1, 3), i => Good { name: "g{goods.size + i}", quantity })
  value = rng.between(50, 5000)
  for at, amount in amounts {
    bundle = own.map(good => (good.name, amount))
    bids.push(Bid { name: "b{bids.size}", value: if at == 0 { value + 1 } else { value }, bundle })
  }

  goods.extend(own)
}

fn peak_memory() -> Int {
  :ok(_, _, peak) = Process.resource_usage() else panic("can't read the peak memory")
  peak
}

fn main() -> u8 {
  var goods = List<Good>(), bids = List<Bid>()
  for seed in 0..group_count { add_group(edit goods, edit bids, seed) }

  _ = bundles.pick(goods, bids, step_limit: 0)
  unsearched = peak_memory()
  outcome = bundles.pick(goods, bids)
  searched = peak_memory()
  Log.line("searching raised the peak memory from {unsearched} to {searched} bytes")
  if outcome.is_best() and searched - unsearched < allowed_bytes { 0 } else { 1 }
}
