// The auction in the form that's searched. Goods are numbered. After the caller's comes one for
// each cap, which only its team needs, and then one for each set of alternatives, of which there's
// one.

part proofs/market

import ./auction { Bid, Good, Team, amount_of }
import ./caps { Caps, Scope, are_caps_of, caps_stand_for_teams }
import ./plenty
import ./selection { Selection, amount_at, are_one_set, is_by, value_at }
import ./sums

pub data Need { good: Size, amount: Int }

// A bid that has some value, and that could be granted if it were the only one.
pub data Offer {
  // Where the bid is in the caller's list.
  position: Size,
  value: Int,

  // Its set of alternatives, named for one of their positions. A bid with none is a set by itself.
  set: Size,

  // Where its team is in the caller's list.
  team: Size? = none,

  // Each amount is positive, and no good appears twice.
  needs: List<Need>,
}

// The offers that a cost is for, which are left out to see what the others would get.
pub type Party = set(Size) | team(Size)

pub data Market {
  supply: List<Int>,
  offers: List<Offer>,

  // How many of the goods are implied, which means that they're just a real one counted in lots.
  // rounding.stet adds them. Before a split, they come last.
  implied_count: Size = 0,
}

data AlternativeSet { good: Size, name: Size }

// The auction's market, in which an offer needs only those of its goods that are scarce.
pub fn Market.of(goods: [Good], bids: [Bid], teams: [Team], caps: Caps) -> Market {
  proved require auction.is_valid(goods, bids, teams) and are_caps_of(caps, teams)
  claim result.is_valid() and result.stands_for(goods, bids, teams)

  var market = with_every_need(goods, bids, teams, caps)
  plenty.drop_plentiful_needs(edit market, first_set_good: goods.size + caps.size)
  market
}

fn with_every_need(goods: [Good], bids: [Bid], teams: [Team], caps: Caps) -> Market {
  proved require auction.is_valid(goods, bids, teams) and are_caps_of(caps, teams)
  claim result.is_valid() and result.stands_for(goods, bids, teams)
  claim result.limits_sets(goods.size + caps.size)

  var supply = goods.map(good => good.quantity) + caps.values(), good_numbers = Map<Text, Size>()
  for number, good in goods {
    invariant every i in 0..number { good_numbers.get(goods[i].name) == i }

    good_numbers[good.name] = number
  }

  var team_numbers = Map<Text, Size>()
  for number, team in teams {
    invariant every i in 0..number { team_numbers.get(teams[i].name) == i }

    team_numbers[team.name] = number
  }

  var offers = List<Offer>(), sets = Map<Text, AlternativeSet>()
  for position, bid in bids {
    invariant supplies(supply, goods, caps)
      and numbers_sets(sets, bids, goods.size + caps.size, supply.size)
    invariant every offer in offers {
      offer.position < position
        and offer.is_valid(supply.size)
        and restates(offer, goods, bids, caps, sets)
        and has_its_team(offer, bids, teams)
    }

    invariant have_distinct_positions(offers)
    invariant every at in 0..position {
      has_position(offers, at) or is_hopeless(bids[at], goods) or breaks_a_cap(bids[at], caps)
    }

    if bid.value == 0 { continue }
    var needs = needs_of(bid, goods, good_numbers) else continue
    needs.extend(cap_needs(bid, needs, goods, caps) else continue)
    prove are_valid_needs(needs, goods.size + caps.size)
      and needs_bundle(needs, bid, goods)
      and needs_caps(needs, bid, goods, caps)

    var set = position
    if bid.one_of is some(label) {
      shared = sets.get_or_insert(label, AlternativeSet { good: supply.size, name: position })
      if shared.good == supply.size { supply.push(1) }
      needs.push(Need { good: shared.good, amount: 1 })
      set = shared.name
    }

    team = bid.team.map(name => team_numbers[name])
    offers.push(Offer { position, value: bid.value, set, team, needs })
  }

  market = Market { supply, offers }
  proof restating_keeps_selections(market, goods, bids, teams, caps, sets)
  proof sets_are_limited(market, goods, bids, teams, caps, sets)
  market
}

// Returns none if the bid asks for more of some good than exists.
fn needs_of(bid: Bid, goods: [Good], good_numbers: Map<Text, Size>) -> List<Need>? {
  proved require auction.are_valid_goods(goods) and auction.is_valid_bundle(bid.bundle, goods)
  proved require every number, good in goods { good_numbers.get(good.name) == number }
  claim if result is none { is_hopeless(bid, goods) }
  claim if result is some(needs) {
    are_valid_needs(needs, goods.size) and needs_bundle(needs, bid, goods)
  }

  var amounts = Map<Size, Int>()
  for line, (name, amount) in bid.bundle {
    invariant every good, total in amounts { good < goods.size and total > 0 }
    invariant every number, good in goods {
      (amounts.get(number) else 0) == amount_of(bid.bundle[..line], good.name)
    }

    if amount == 0 { continue }
    good = good_numbers[name]
    edit total = amounts.get_or_insert(good, 0)
    if amount > goods[good].quantity - total { return none }
    total += amount
  }

  needs = amounts.map((good, amount) => Need { good, amount })
  prove are_valid_needs(needs, goods.size)
  prove every number in 0..goods.size {
    amount_in(needs, number) == (amounts.get(number) else 0)
  } by {
    amount_is_listed(needs, goods.size, number)
  }

  needs
}

// What a bid takes from its team's caps, given what it `needs` of the caller's goods.
// Returns none if the bid would break one by itself.
fn cap_needs(bid: Bid, needs: [Need], goods: [Good], caps: Caps) -> List<Need>? {
  proved require auction.are_valid_goods(goods) and auction.is_valid_bundle(bid.bundle, goods)
  proved require are_valid_needs(needs, goods.size) and needs_bundle(needs, bid, goods)
  claim if result is none { breaks_a_cap(bid, caps) }
  claim if result is some(taken) {
    are_valid_needs(taken, goods.size + caps.size)
      and (every need in taken { need.good >= goods.size })
      and needs_caps(taken, bid, goods, caps)
  }

  team = bid.team else return []
  var taken = List<Need>()
  if caps.position(Scope { team, good: none }) is some(cap) {
    if caps.value_at(cap) < 1 { return none }
    taken.push(Need { good: goods.size + cap, amount: 1 })
  }

  for at, need in needs {
    invariant are_valid_needs(taken, goods.size + caps.size)
    invariant every each in taken { each.good >= goods.size }
    invariant every cap, entry in caps.entry_list() {
      amount_in(taken, goods.size + cap)
        == if is_counted(entry.key, needs[..at], goods) { entry.key.taken_by(bid) } else { 0 }
    }

    proof amount_is_listed(needs, goods.size, need.good)
    cap = caps.position(Scope { team, good: goods[need.good].name }) else continue
    if caps.value_at(cap) < need.amount { return none }
    taken.push(Need { good: goods.size + cap, amount: need.amount })
  }

  taken
}

// The steps that it takes to look through the whole market once.
pub fn Market.size(self) -> Int { @supply.size + @offers.sum(offer => 1 + offer.needs.size) }

pub fn Market.value_of(self, offers: [Size]) -> Int {
  claim result == @total_value(offers)

  offers.sum(offer => @offers[offer].value)
}

// The largest number that divides the value of every selection.
pub fn Market.grain(self) -> Int {
  proved require @is_valid()
  claim result > 0 and every offer in @offers { offer.value % result == 0 }

  var grain = 0
  for at, offer in @offers {
    invariant grain >= 0 and every earlier in @offers[..at] { is_multiple(earlier.value, grain) }

    grain = grain.gcd(offer.value)
  }

  max(grain, 1)
}

// Puts first the offers that a greedy choice should try first, which are those that give the most
// value for their share of the goods. The square root keeps a large bundle from ranking too low.
pub fn Market.sort_by_promise(edit self) {
  proved require @is_valid()
  claim @is_valid() and @is_like(old self)

  @offers.sort_by(offer => {
    var share = 0.0
    for need in offer.needs { share += F64(need.amount) / F64(@supply[need.good]) }
    share.sqrt() / F64(offer.value)
  })
}

pub fn indexes_below(count: Size) -> List<Size> { List.filled_by(count, index => index) }

pub fn Offer.is_in(self, party: Party?) -> Bool {
  match party {
    none => false
    some(:set(set)) => @set == set
    some(:team(team)) => @team == team
  }
}

pub fn Offer.fits(self, left: [Int]) -> Bool {
  claim if @is_valid(left.size) and (every quantity in left { quantity >= 0 }) {
    result == every good in 0..left.size { amount_in(@needs, good) <= left[good] }
  }

  @needs.all(need => need.amount <= left[need.good])
}

pub fn Offer.take_from(self, edit left: List<Int>) {
  claim left.size == old left.size
  claim every good in 0..left.size { left[good] == (old left)[good] - amount_in(@needs, good) }

  for need in @needs { left[need.good] -= need.amount }
}

pub fn Offer.give_back(self, edit left: List<Int>) {
  claim left.size == old left.size
  claim every good in 0..left.size { left[good] == (old left)[good] + amount_in(@needs, good) }

  for need in @needs { left[need.good] += need.amount }
}

pub spec fn Market.is_valid(self) -> Bool {
  (every quantity in @supply { quantity >= 0 })
    and (every offer in @offers { offer.is_valid(@supply.size) })
    and have_distinct_positions(@offers)
}

pub spec fn Offer.is_valid(self, good_count: Int) -> Bool {
  @value > 0 and are_valid_needs(@needs, good_count)
}

pub spec fn are_valid_needs(needs: [Need], good_count: Int) -> Bool {
  (every need in needs { need.good < good_count and need.amount > 0 })
    and every i in 0..needs.size {
      every j in 0..i { needs[j].good != needs[i].good }
    }
}

pub spec fn have_distinct_positions(offers: [Offer]) -> Bool {
  every i in 0..offers.size {
    every j in 0..i { offers[j].position != offers[i].position }
  }
}

pub spec fn has_position(offers: [Offer], position: Int) -> Bool {
  any offer in offers { offer.position == position }
}

pub spec fn has_team(offers: [Offer], team: Int) -> Bool {
  any offer in offers { offer.team == team }
}

pub spec fn amount_in(needs: [Need], good: Int) -> Int {
  needs.sum(need => if need.good == good { need.amount } else { 0 })
}

pub spec fn Market.value_at(self, index: Int) -> Int {
  if 0 <= index < @offers.size { @offers[index].value } else { 0 }
}

pub spec fn Market.amount_at(self, index: Int, good: Int) -> Int {
  if 0 <= index < @offers.size { amount_in(@offers[index].needs, good) } else { 0 }
}

pub spec fn Market.total_value(self, indexes: [Size]) -> Int {
  indexes.sum(index => @value_at(index))
}

pub spec fn Market.team_value(self, indexes: [Size], team: Int) -> Int {
  indexes.sum(index => if index < @offers.size and @offers[index].team == team {
    @value_at(index)
  } else {
    0
  })
}

pub spec fn Market.total_amount(self, indexes: [Size], good: Int) -> Int {
  indexes.sum(index => @amount_at(index, good))
}

// These are different offers, and there's enough for all of them.
pub spec fn Market.can_grant(self, indexes: [Size]) -> Bool {
  (every i, index in indexes {
    index < @offers.size and every j in 0..i { indexes[j] != index }
  }) and every good in 0..@supply.size { @total_amount(indexes, good) <= @supply[good] }
}

// A selection names offers by their bids' positions, so it means the same in every market that's
// made from one auction. It may name bids that aren't in this one, and they count for nothing.
pub spec fn value_in(offers: [Offer], selection: Selection) -> Int {
  offers.sum(offer => if selection.has(offer.position) { offer.value } else { 0 })
}

pub spec fn demand_in(offers: [Offer], selection: Selection, good: Int) -> Int {
  offers.sum(offer => if selection.has(offer.position) { amount_in(offer.needs, good) } else { 0 })
}

// The same, of just the offers at some indexes.
pub spec fn value_from(offers: [Offer], indexes: [Size], selection: Selection) -> Int {
  indexes.sum(index => selected_value(offers, index, selection))
}

pub spec fn demand_from(offers: [Offer], indexes: [Size], selection: Selection, good: Int) -> Int {
  indexes.sum(index => selected_amount(offers, index, selection, good))
}

pub spec fn selected_value(offers: [Offer], index: Int, selection: Selection) -> Int {
  if is_selected(offers, index, selection) { offers[index].value } else { 0 }
}

pub spec fn selected_amount(offers: [Offer], index: Int, selection: Selection, good: Int) -> Int {
  if is_selected(offers, index, selection) { amount_in(offers[index].needs, good) } else { 0 }
}

pub spec fn is_selected(offers: [Offer], index: Int, selection: Selection) -> Bool {
  0 <= index < offers.size and selection.has(offers[index].position)
}

pub spec fn Market.allows(self, selection: Selection) -> Bool {
  every good in 0..@supply.size { demand_in(@offers, selection, good) <= @supply[good] }
}

// Even without the first `good_count` goods, the others keep a set from winning twice.
pub spec fn Market.limits_sets(self, good_count: Size) -> Bool {
  every selection: Selection {
    if every good in good_count..@supply.size {
      demand_in(@offers, selection, good) <= @supply[good]
    } {
      has_one_per_set(@offers, selection)
    }
  }
}

pub spec fn has_one_per_set(offers: [Offer], selection: Selection) -> Bool {
  every i, a in offers {
    every j, b in offers {
      if selection.has(a.position) and selection.has(b.position) and a.set == b.set { i == j }
    }
  }
}

// The selection fits, and has none of the absent party's offers.
pub spec fn Market.admits(self, selection: Selection, absent: Party?) -> Bool {
  @allows(selection)
    and every offer in @offers { not (offer.is_in(absent) and selection.has(offer.position)) }
}

pub spec fn Market.is_upper_bound(self, bound: Int, absent: Party?) -> Bool {
  every selection: Selection {
    if @admits(selection, absent) { value_in(@offers, selection) <= bound }
  }
}

// Nothing of any value can be added to these offers.
pub spec fn Market.is_filled_by(self, indexes: [Size]) -> Bool {
  every selection: Selection {
    if @allows(selection) and (every index in indexes { is_selected(@offers, index, selection) }) {
      value_in(@offers, selection) <= @total_value(indexes)
    }
  }
}

// Some selection is worth this much, and none is worth more.
pub spec fn Market.is_best_value(self, value: Int, absent: Party?) -> Bool {
  @is_upper_bound(value, absent) and any selection: Selection {
    @admits(selection, absent) and value_in(@offers, selection) == value
  }
}

// The team costs this much here, where `own` is its part of what's `won`. If it has no offers then
// it costs nothing, and the winners needn't be the best.
pub spec fn Market.has_team_cost(
  self,
  cost: Int,
  team: Size,
  won: Selection,
  own: Selection,
) -> Bool {
  if not has_team(@offers, team) { return cost == 0 }
  value = value_in(@offers, won)
  @is_upper_bound(value, none)
    and @is_best_value(value - value_in(@offers, own) + cost, :team(team))
}

pub spec fn Market.selection_of(self, indexes: [Size]) -> Selection {
  Selection {
    positions: indexes.map(index => if index < @offers.size {
      Int(@offers[index].position)
    } else {
      -1
    }),
  }
}

// The market has the auction's selections and no others, with the same values, sets and teams.
pub spec fn Market.stands_for(self, goods: [Good], bids: [Bid], teams: [Team]) -> Bool {
  are_from(@offers, bids, teams)
    and (every selection: Selection {
      if selection.can_win(goods, bids, teams) {
        @allows(selection) and value_in(@offers, selection) == selection.value(bids)
      }
    })
    and every selection: Selection {
      if @allows(selection) and is_among(selection, @offers) {
        selection.can_win(goods, bids, teams)
      }
    }
}

pub spec fn are_from(offers: [Offer], bids: [Bid], teams: [Team]) -> Bool {
  (every offer in offers {
    offer.position < bids.size
      and offer.value == bids[offer.position].value
      and has_its_team(offer, bids, teams)
  })
    and every a in offers {
      every b in offers {
        (a.set == b.set) == are_one_set(bids, a.position, b.position)
      }
    }
}

spec fn has_its_team(offer: Offer, bids: [Bid], teams: [Team]) -> Bool {
  every number, team in teams {
    (offer.team == number) == is_by(bids, offer.position, team.name)
  }
}

pub spec fn is_among(selection: Selection, offers: [Offer]) -> Bool {
  every position in selection.positions { has_position(offers, position) }
}

// The two markets have the same selections, with the same values.
pub spec fn Market.is_like(self, other: Market) -> Bool {
  are_among(@offers, other.offers) and every selection: Selection {
    @allows(selection) == other.allows(selection)
      and value_in(@offers, selection) == value_in(other.offers, selection)
  }
}

pub spec fn are_among(offers: [Offer], others: [Offer]) -> Bool {
  every offer in offers {
    any other in others { offer.is_same_bid(other) }
  }
}

pub spec fn Offer.is_same_bid(self, other: Offer) -> Bool {
  @position == other.position
    and @value == other.value
    and @set == other.set
    and @team == other.team
}
