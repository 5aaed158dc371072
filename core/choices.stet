// The offers that have been accepted or rejected on the way to one branch of a search. Offers are
// named by their indexes, and every call has to be given the same market.

import ./market { Market }

pub data Decision { offer: u32, is_accepted: Bool }

pub type Choices {
  pub readonly decisions: List<Decision> = [],
  is_decided: List<Bool>,

  // What the accepted offers leave of each good, and what they're worth.
  pub readonly left: List<Int>,
  pub readonly value: Int = 0,
}

pub fn Choices.new(market: Market) -> Choices {
  Choices { is_decided: List.filled(market.offers.size, false), left: market.supply }
}

pub fn Choices.accepted(self) -> List<Size> {
  @decisions.filter(decision => decision.is_accepted).map(decision => Size(decision.offer))
}

pub fn Choices.can_accept(self, market: Market, offer: Size) -> Bool {
  not @is_decided[offer] and market.offers[offer].fits(@left)
}

pub fn Choices.decide(edit self, market: Market, offer: Size, is_accepted: Bool) {
  @is_decided[offer] = true
  @decisions.push(Decision { offer: u32(offer), is_accepted })
  if is_accepted {
    market.offers[offer].take_from(edit @left)
    @value += market.offers[offer].value
  }
}

// Takes back all but the first `depth` decisions.
pub fn Choices.undo_to(edit self, market: Market, depth: Size) {
  for decision in @decisions.split_off(depth) {
    @is_decided[decision.offer] = false
    if decision.is_accepted {
      market.offers[decision.offer].give_back(edit @left)
      @value -= market.offers[decision.offer].value
    }
  }
}

// Rejects the undecided offers that no longer fit, and returns the others.
pub fn Choices.open_offers(edit self, market: Market) -> List<Size> {
  var open = List<Size>()
  for index, offer in market.offers {
    if @is_decided[index] { continue }
    if offer.fits(@left) { open.push(index) } else { @decide(market, index, is_accepted: false) }
  }

  open
}
