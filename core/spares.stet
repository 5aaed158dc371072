// Lets bids of 0 have what the search's winners leave unused.

import ./auction { Bid }
import ./ledger { Ledger }
import ./outcome { Verdict }

// Takes the bids of 0 in order, and lets each win if it fits in the `supply` beside the winners.
pub fn hand_out(edit verdicts: List<Verdict>, bids: [Bid], supply: Ledger) {
  won = verdicts.map(verdict => verdict is :won(_))
  granted = supply.first_fit(bids, reserved: won, candidates: bids.map(bid => bid.value == 0))
  for at, edit verdict in verdicts {
    if granted[at] { verdict = :won(0) }
  }
}
