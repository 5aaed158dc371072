// Lists, for each good, the offers that need it.

import ./market { Market, Offer, amount_in }

// An offer's index, and how much of some good it needs.
pub type Request = (Size, Int)

pub fn requests_by_good(whole: Market) -> List<List<Request>> {
  proved require whole.is_valid()
  claim result.size == whole.supply.size
  claim every good, wanted in result { are_requests(wanted, whole.offers, good) }

  var requests = List.filled(whole.supply.size, List<Request>())
  for index, offer in whole.offers {
    invariant every good, wanted in requests { are_requests(wanted, whole.offers[..index], good) }

    spec before = requests
    for at, need in offer.needs {
      invariant every good, wanted in requests {
        if any i in 0..at { offer.needs[i].good == good } {
          wanted == before[good] + [(index, amount_in(offer.needs, good))]
        } else {
          wanted == before[good]
        }
      }

      requests[need.good].push((index, need.amount))
    }
  }

  requests
}

// These are the offers that need the good, in order, each with its amount.
pub spec fn are_requests(wanted: [Request], offers: [Offer], good: Int) -> Bool {
  (every request in wanted {
    request.0 < offers.size and request.1 == amount_in(offers[request.0].needs, good)
  })
    and (every i in 0..wanted.size {
      every j in 0..i { wanted[j].0 < wanted[i].0 }
    })
    and every index, offer in offers {
      amount_in(offer.needs, good) == 0 or any request in wanted { request.0 == index }
    }
}
