// Remembers how far the bound fell each time that the search split on an offer, so that it can
// split where the bound is likely to fall furthest. These are known as pseudocosts.

pub data Split {
  offer: Size,
  is_accepted: Bool,

  // How much of the offer the relaxation had accepted before the split, and the bound then.
  fraction: F64,
  bound: F64,
}

data Mean { sum: F64 = 0.0, count: F64 = 0.0 }

// The falls are for a whole offer, so a split that moved half of one counts double.
data Falls { accepted: Mean = Mean {}, rejected: Mean = Mean {} }

pub type History { offers: List<Falls>, overall: Falls = Falls {} }

// A fraction this close to 0 or 1 says nothing about the offer.
const least_move = 1e-6

pub fn History.new(offer_count: Size) -> History {
  History { offers: List.filled(offer_count, Falls {}) }
}

pub fn History.record(edit self, split: Split, bound_after: F64) {
  moved = if split.is_accepted { 1.0 - split.fraction } else { split.fraction }
  if not (moved > least_move) { return }

  fall = max(split.bound - bound_after, 0.0) / moved
  @offers[split.offer].add(split.is_accepted, fall)
  @overall.add(split.is_accepted, fall)
}

// Higher is better. It's a product, since a split only helps if the bound falls on both sides.
pub fn History.score(self, offer: Size, fraction: F64) -> F64 {
  if not (least_move < fraction < 1.0 - least_move) { return 0.0 }

  accepted = @offers[offer].accepted.value() else @overall.accepted.value() else 1.0
  rejected = @offers[offer].rejected.value() else @overall.rejected.value() else 1.0
  max(accepted * (1.0 - fraction), least_move) * max(rejected * fraction, least_move)
}

fn Falls.add(edit self, is_accepted: Bool, fall: F64) {
  edit mean = if is_accepted { @accepted } else { @rejected }
  mean.sum += fall
  mean.count += 1.0
}

fn Mean.value(self) -> F64? {
  if @count > 0.0 { @sum / @count } else { none }
}
