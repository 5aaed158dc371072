// The auction in the form that's searched. Goods are numbered, and each set of alternatives is one
// more good, of which there's only one.

import ./auction { Bid, Good }

pub data Need { good: Size, amount: Int }

// A bid that has some value, and that could be granted if it were the only one.
pub data Offer {
  // Where the bid is in the caller's list.
  position: Size,
  value: Int,

  // Offers have the same team only if they're alternatives.
  team: Size,

  // Each amount is positive, and no good appears twice.
  needs: List<Need>,
}

pub data Market { supply: List<Int>, offers: List<Offer> }

data AlternativeSet { good: Size, team: Size }

// The goods and bids have to be valid.
pub fn Market.of(goods: [Good], bids: [Bid]) -> Market {
  var supply = goods.map(good => good.quantity), good_numbers = Map<Text, Size>()
  for number, good in goods { good_numbers[good.name] = number }

  var offers = List<Offer>(), sets = Map<Text, AlternativeSet>()
  for position, bid in bids {
    if bid.value == 0 { continue }
    var needs = needs_of(bid, good_numbers, supply) else continue
    var team = position
    if bid.one_of is some(label) {
      set = sets.get_or_insert(label, AlternativeSet { good: supply.size, team })
      if set.good == supply.size { supply.push(1) }
      needs.push(Need { good: set.good, amount: 1 })
      team = set.team
    }

    offers.push(Offer { position, value: bid.value, team, needs })
  }

  Market { supply, offers }
}

// Returns none if the bid asks for more of some good than exists.
fn needs_of(bid: Bid, good_numbers: Map<Text, Size>, supply: [Int]) -> List<Need>? {
  var amounts = Map<Size, Int>()
  for (name, amount) in bid.bundle {
    if amount == 0 { continue }
    good = good_numbers[name]
    edit total = amounts.get_or_insert(good, 0)
    if amount > supply[good] - total { return none }
    total += amount
  }

  amounts.map((good, amount) => Need { good, amount })
}

// The steps that it takes to look through the whole market once.
pub fn Market.size(self) -> Int { @supply.size + @offers.sum(offer => 1 + offer.needs.size) }

pub fn Market.value_of(self, offers: [Size]) -> Int { offers.sum(offer => @offers[offer].value) }

// The largest number that divides the value of every selection.
pub fn Market.grain(self) -> Int {
  var grain = 0
  for offer in @offers { grain = grain.gcd(offer.value) }
  max(grain, 1)
}

// Puts first the offers that a greedy choice should try first, which are those that give the most
// value for their share of the goods. The square root keeps a large bundle from ranking too low.
pub fn Market.sort_by_promise(edit self) {
  @offers.sort_by(offer => {
    var share = 0.0
    for need in offer.needs { share += F64(need.amount) / F64(@supply[need.good]) }
    share.sqrt() / F64(offer.value)
  })
}

pub fn indexes_below(count: Size) -> List<Size> { List.filled_by(count, index => index) }

pub fn Offer.fits(self, left: [Int]) -> Bool { @needs.all(need => need.amount <= left[need.good]) }

pub fn Offer.take_from(self, edit left: List<Int>) {
  for need in @needs { left[need.good] -= need.amount }
}

pub fn Offer.give_back(self, edit left: List<Int>) {
  for need in @needs { left[need.good] += need.amount }
}
