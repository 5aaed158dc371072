import random
import ./market { Need, Offer }

fn crowded_market(seed: Int) -> Market {
  var rng = random.new(seed)
  offers = List.filled_by(30, position => {
    needs = rng.sample(indexes_below(8), 3).map(good => Need { good, amount: rng.between(1, 3) })
    Offer { position, value: rng.between(50, 100), set: position, needs }
  })

  Market { supply: List.filled(8, 7), offers }
}

fn finished(market: Market, room: Size) -> Search {
  proved require market.is_valid()

  var search = Search(market)
  while not search.is_finished() { _ = search.advance(market, room) }
  search
}

test "the answer is the same when the agenda runs out of room" {
  market = crowded_market(each(0..10))
  search = finished(market, each(0, 60))
  expect search.best_value == finished(market, 1 << 23).best_value
  expect search.best_value == market.value_of(search.best)
}

test "a search without a team finds what one of a market without its offers does" {
  var market = crowded_market(each(0..10))
  for edit offer in market.offers { offer.team = offer.position % 3 }

  var search = finished(market, 60).without(market, :team(1))
  while not search.is_finished() { _ = search.advance(market, 60) }
  others = Market { ..market, offers: market.offers.filter(offer => offer.team != 1) }
  expect search.best_value == finished(others, 60).best_value
  expect search.best.all(offer => market.offers[offer].team != 1)
}
