// Picks the most valuable all-or-nothing bids on bundles of limited goods.

pub module

import ./core/auction
import ./core/outcome

pub type Good = auction.Good
pub type Bid = auction.Bid
pub type InputError = auction.InputError
pub type Outcome = outcome.Outcome
pub type Winner = outcome.Winner
