// The easier problem in which an offer can be accepted in part, solved by the dual simplex method.
// Its prices give the tightest bound that prices can, and its fractions guide the search.
//
// All that it returns is advice. Rounding errors here can slow the search, but can't make it wrong.
//
// There's a variable for the unused part of each good, and then one for each offer. Each good's row
// is divided by at least what's left of it, so every variable lies between 0 and 1. Any basis can
// then be resumed after the search has moved, by putting the others at whichever end they prefer.

import ./inverse { Entry, Inverse, add_multiple, dot }
import ./market { Market, indexes_below }

const tolerance = 1e-9

// The sign of a margin is rounding error if it's below this share of the largest open profit.
const margin_tolerance = 1e-14

// An amount below this share of its good's unit is so near the tolerance that it may get no price.
const faint = 1e-6

data Variable {
  column: List<Entry>,
  profit: F64,
  is_basic: Bool,

  // How much of it is used, and how much may be. The limit is 0 for an offer that isn't open.
  level: F64 = 0.0,
  limit: F64 = 0.0,

  // Its profit less the price of its column.
  margin: F64 = 0.0,

  // While it's basic, the squared length of its row of the inverse (the "steepest edge" weight).
  weight: F64 = 1.0,
}

// How far its level is above its limit, or below 0.
fn Variable.excess(self) -> F64 { @level - @level.clamp(0.0, @limit) }

// A variable that could enter the basis, and how far the prices can move before it has to.
data Candidate { index: Size, distance: F64, strength: F64 }

pub type Relaxation {
  variables: List<Variable>,

  // The amount of each good, and the value, that count as 1.
  units: List<F64>,
  value_unit: F64,

  // The share of each good that's left, and the variables whose limit isn't 0.
  available: List<F64> = [],
  free: List<Size> = [],
  free_size: Size = 0,

  // The variable that's basic in each row, and the inverse of their columns.
  basis: List<Size>,
  inverse: Inverse,

  // Ties can make the method cycle, so it only gets so many pivots for one problem.
  pivots_left: Int = 0,

  // The inverse grows with each pivot. It's rebuilt when that has cost more than rebuilding did.
  rebuilt_size: Size = 0,
  steps_until_rebuild: Int = 0,
}

pub fn Relaxation.new(market: Market) -> Relaxation { Relaxation.scaled_to(market, market.supply) }

// Has units that suit what's `left`, with some room for the search to go back to where there's
// more.
pub fn Relaxation.scaled_to(market: Market, left: [Int]) -> Relaxation {
  units = List.filled_by(left.size, good => {
    min(F64(market.supply[good]), 32.0 * F64(max(left[good], 1)))
  })

  value_unit = F64(market.offers.map(offer => offer.value).max() else 1)

  var variables = List.filled_by(units.size, row => {
    Variable { column: [Entry { row, factor: 1.0 }], profit: 0.0, is_basic: true }
  })

  for offer in market.offers {
    column =
      offer.needs.map(need => Entry { row: need.good, factor: F64(need.amount) / units[need.good] })

    variables.push(Variable { column, profit: F64(offer.value) / value_unit, is_basic: false })
  }

  basis = indexes_below(units.size)
  Relaxation { variables, units, value_unit, basis, inverse: Inverse.identity() }
}

// This is false if what's left of a good is more than its unit, or is so much less that a smaller
// unit would show an amount that's now faint.
pub fn Relaxation.suits(self, open: [Size], left: [Int]) -> Bool {
  var is_any_low = false
  for good, quantity in left {
    if F64(quantity) > @units[good] { return false }
    if quantity > 0 and @is_low(good, quantity) { is_any_low = true }
  }

  not is_any_low or not @faint_goods(open).any(good => @is_low(good, left[good]))
}

fn Relaxation.is_low(self, good: Size, quantity: Int) -> Bool {
  F64(quantity) < @units[good] / 1024.0
}

// Returns the offer that takes the most of any good of which one of them needs a faint amount.
pub fn Relaxation.dwarfing_offer(self, offers: [Size]) -> Size? {
  goods = @faint_goods(offers)
  var largest: Size? = none, most = faint
  for offer in offers {
    for entry in @variables[@units.size + offer].column {
      if entry.factor > most and goods.has(entry.row) { (largest, most) = (offer, entry.factor) }
    }
  }

  largest
}

fn Relaxation.faint_goods(self, offers: [Size]) -> Set<Size> {
  var goods = Set<Size>()
  for offer in offers {
    for entry in @variables[@units.size + offer].column {
      if entry.factor < faint { goods.add(entry.row) }
    }
  }

  goods
}

// Starts on the problem of sharing what's `left` among the `open` offers.
pub fn Relaxation.restrict(edit self, open: [Size], left: [Int]) {
  for index in @free { @variables[index].limit = 0.0 }
  @free = indexes_below(@units.size) + open.map(offer => @units.size + offer)
  for index in @free { @variables[index].limit = 1.0 }

  @free_size = @free.sum(index => 1 + @variables[index].column.size)
  @available = List.filled_by(left.size, good => F64(left[good]) / @units[good])
  @pivots_left = 10 * @free.size
  @recompute()
}

// The price of one of each good.
pub fn Relaxation.prices(self) -> List<F64> {
  var prices = @row_prices()
  for good in 0..prices.size { prices[good] *= @value_unit / @units[good] }
  prices
}

// How much of an open offer is accepted.
pub fn Relaxation.fraction(self, offer: Size) -> F64 { @variables[@units.size + offer].level }

// Orders the open offers by how much of them is accepted. Equals keep their order.
pub fn Relaxation.favorites_first(self, open: [Size]) -> List<Size> {
  claim is_permutation(result, open)

  var favored = List<Size>(), others = List<Size>()
  for at, offer in open {
    invariant is_permutation(favored + others, open[..at])

    if @fraction(offer) > 0.0 { favored.push(offer) } else { others.push(offer) }
  }

  favored.sort_by(offer => -@fraction(offer))
  favored + others
}

// About what the open offers can add. It falls toward the answer with each pivot.
pub fn Relaxation.value(self) -> F64 {
  var sum = 0.0
  for index in @free { sum += @variables[index].profit * @variables[index].level }
  for index in @basis {
    if @variables[index].limit == 0.0 { sum += @variables[index].profit * @variables[index].level }
  }

  sum * @value_unit
}

// About how many numbers a pivot looks at.
pub fn Relaxation.pivot_steps(self) -> Size { @free_size + 2 * @inverse.size }

// Makes one pivot. Returns false if the problem is solved, or no more progress can be made.
pub fn Relaxation.improve(edit self) -> Bool {
  if @pivots_left == 0 { return false }
  @pivots_left -= 1
  row = @most_violated_row() else return false

  var inverse_row = List.filled(@basis.size, 0.0)
  inverse_row[row] = 1.0
  @inverse.solve_row(edit inverse_row)
  effects = @free.map(index => {
    variable = @variables[index]
    if variable.is_basic { 0.0 } else { dot(variable.column, inverse_row) }
  })

  (entering, passed) = @ratio_test(effects, @variables[@basis[row]].excess()) else return false
  solved = @solved_column(entering)
  if not (solved[row].abs() > tolerance) { return false }

  @flip(passed)
  shift = @variables[entering].margin / solved[row]
  for at, index in @free { @variables[index].margin -= shift * effects[at] }
  @variables[@basis[row]].margin = -shift
  @update_weights(row, entering, solved, inverse_row)
  @exchange(row, entering, solved)

  @steps_until_rebuild -= 4 * (@inverse.size - @rebuilt_size)
  if @steps_until_rebuild < 0 { @rebuild() }
  true
}

// Builds the same basis again from the unused goods' columns, which sheds rounding errors too.
fn Relaxation.rebuild(edit self) {
  rows = @basis.size
  offers = @basis.filter(index => index >= rows).sorted_by(index => @variables[index].column.size)
  var vacant = indexes_below(rows).filter(row => not @variables[row].is_basic)
  for index in @basis { @variables[index].is_basic = false }
  @basis = indexes_below(rows)
  @inverse = Inverse.identity()

  for index in offers {
    solved = @solved_column(index)

    // If rounding has made a column depend on the others, an unused good keeps its place.
    at = vacant.find_max_by(row => solved[row].abs()) else continue
    if not (solved[vacant[at]].abs() > tolerance) { continue }
    row = vacant.swap_remove(at)
    @inverse.replace_column(row, solved)
    @basis[row] = index
  }

  for index in @basis { @variables[index].is_basic = true }
  @rebuilt_size = @inverse.size
  @steps_until_rebuild = @free_size + offers.size * (3 * rows + @inverse.size / 4)
  @recompute()
}

fn Relaxation.most_violated_row(self) -> Size? {
  var worst: Size? = none, worst_score = 0.0
  for row, index in @basis {
    excess = @variables[index].excess()
    if excess.abs() <= tolerance { continue }
    score = excess * excess / @variables[index].weight
    if score > worst_score { (worst, worst_score) = (row, score) }
  }

  worst
}

// Chooses the variable that enters the basis to remove an excess. Those that come sooner but can't
// remove all of it are passed over, and are returned so that they can move to their other end.
fn Relaxation.ratio_test(self, effects: [F64], excess: F64) -> (Size, List<Size>)? {
  var candidates = List<Candidate>()
  for at, index in @free {
    if effects[at].abs() <= tolerance { continue }
    direction = if @variables[index].level == 0.0 { 1.0 } else { -1.0 }
    strength = effects[at] * direction * excess.sign()
    if strength < 0.0 { continue }
    distance = max(-direction * @variables[index].margin, 0.0) / strength
    candidates.push(Candidate { index, distance, strength })
  }

  var queue = Heap.of(candidates, comes_sooner), passed = List<Size>(), remaining = excess.abs()
  while queue.pop(comes_sooner) is some(next) {
    remaining -= next.strength
    if remaining <= tolerance or queue.is_empty() { return (next.index, passed) }
    passed.push(next.index)
  }

  none
}

fn comes_sooner(a: Candidate, b: Candidate) -> Bool {
  a.distance < b.distance or (a.distance == b.distance and a.strength > b.strength)
}

// Moves each of these variables, which aren't basic, to the other end of its range.
fn Relaxation.flip(edit self, indexes: [Size]) {
  if indexes.is_empty() { return }
  var change = List.filled(@basis.size, 0.0)
  for index in indexes {
    edit variable = @variables[index]
    add_multiple(edit change, variable.column, 1.0 - 2.0 * variable.level)
    variable.level = 1.0 - variable.level
  }

  @inverse.solve(edit change)
  for row, index in @basis { @variables[index].level -= change[row] }
}

fn Relaxation.update_weights(
  edit self,
  row: Size,
  entering: Size,
  solved: [F64],
  take inverse_row: List<F64>,
) {
  var weight = 0.0
  for factor in inverse_row { weight += factor * factor }
  var overlaps = inverse_row
  @inverse.solve(edit overlaps)

  for other, index in @basis {
    if solved[other] == 0.0 { continue }
    ratio = solved[other] / solved[row]
    edit variable = @variables[index]
    variable.weight = max(variable.weight + ratio * (ratio * weight - 2.0 * overlaps[other]), 1e-4)
  }

  @variables[entering].weight = weight / (solved[row] * solved[row])
}

// Makes `entering` basic in place of the row's variable, which ends at the limit that it was past.
fn Relaxation.exchange(edit self, row: Size, entering: Size, solved: [F64]) {
  leaving = @basis[row]
  target = if @variables[leaving].level > 0.0 { @variables[leaving].limit } else { 0.0 }
  step = (@variables[leaving].level - target) / solved[row]
  for other, index in @basis { @variables[index].level -= step * solved[other] }

  @variables[leaving].level = target
  @variables[leaving].is_basic = false
  @variables[entering].level += step
  @variables[entering].is_basic = true
  @basis[row] = entering
  @inverse.replace_column(row, solved)
}

// Works out the margins and the levels afresh from the basis.
fn Relaxation.recompute(edit self) {
  prices = @row_prices()
  noise = margin_tolerance * @largest_profit()
  var rest = copy @available
  for index in @free {
    edit variable = @variables[index]
    if variable.is_basic { continue }
    variable.margin = variable.profit - dot(variable.column, prices)
    is_used = if variable.margin.abs() > noise {
      variable.margin > 0.0
    } else {
      variable.level > 0.5
    }

    variable.level = if is_used { 1.0 } else { 0.0 }
    if is_used { add_multiple(edit rest, variable.column, -1.0) }
  }

  @inverse.solve(edit rest)
  for row, index in @basis { @variables[index].level = rest[row] }
}

fn Relaxation.largest_profit(self) -> F64 {
  var largest = 0.0
  for index in @free { largest = max(largest, @variables[index].profit) }
  largest
}

fn Relaxation.row_prices(self) -> List<F64> {
  var prices = @basis.map(index => @variables[index].profit)
  @inverse.solve_row(edit prices)
  prices
}

fn Relaxation.solved_column(self, index: Size) -> List<F64> {
  var column = List.filled(@basis.size, 0.0)
  add_multiple(edit column, @variables[index].column, 1.0)
  @inverse.solve(edit column)
  column
}
