// Why the right bids of 0 win, and why the costs that are given stay exact.

part of spares

proof fn spares_are_shared(
  supply: Ledger,
  goods: [Good],
  bids: [Bid],
  teams: [Team],
  reserved: [Bool],
  granted: [Bool],
  before: Selection,
  after: Selection,
) {
  spec zeros = bids.map(bid => bid.value == 0)

  require supply.stands_for(goods, bids, teams), supply.is_first_fit(granted, bids, reserved, zeros)
  require before.can_win(goods, bids, teams), reserved.size == bids.size
  require every at, bid in bids {
    before.has(at) == reserved[at]
      and after.has(at) == (reserved[at] or granted[at])
      and if reserved[at] { bid.value > 0 }
  }

  claim after.shares_spares(goods, bids, teams)

  prove every at, bid in bids {
    if bid.value == 0 {
      after.has(at) == after.at_turn_of(at, bids).can_win(goods, bids, teams)
    }
  } by {
    earlier = granted[..at]
    ahead = joined(before, earlier)
    ledger.fitted_can_join(
      supply,
      goods,
      bids,
      teams,
      reserved,
      zeros[..at],
      earlier,
      before,
      ahead,
    )
    ledger.next_fits_if_it_can_win(
      supply,
      goods,
      bids,
      teams,
      reserved,
      earlier,
      ahead,
      after.at_turn_of(at, bids),
    )
  }
}

spec fn joined(base: Selection, flags: [Bool]) -> Selection {
  claim every at: Int { result.has(at) == (base.has(at) or is_flagged(flags, at)) }

  Selection { positions: base.positions + flagged(flags).positions }
}

// These bids are worth 0, and can join any best selection of the contenders.
spec fn are_harmless(
  harmless: [Bool],
  contenders: [Bool],
  goods: [Good],
  bids: [Bid],
  teams: [Team],
) -> Bool {
  harmless.size == bids.size
    and contenders.size == bids.size
    and (every at, bid in bids {
      if harmless[at] { bid.value == 0 and not contenders[at] }
    })
    and every best: Selection {
      if best.is_best(goods, bids, teams, none) and has_only(best, contenders) {
        joined(best, harmless).is_best(goods, bids, teams, none)
      }
    }
}

spec fn has_only(chosen: Selection, flags: [Bool]) -> Bool {
  every at, flag in flags { flag or not chosen.has(at) }
}

proof fn harmless_can_join(
  supply: Ledger,
  goods: [Good],
  bids: [Bid],
  teams: [Team],
  contenders: [Bool],
  granted: [Bool],
  harmless: [Bool],
) {
  require supply.stands_for(goods, bids, teams),
    supply.is_first_fit(harmless, bids, contenders, granted)
  require harmless.size == bids.size, contenders.size == bids.size
  require every at, bid in bids {
    if harmless[at] { bid.value == 0 and not contenders[at] }
  }

  claim are_harmless(harmless, contenders, goods, bids, teams)

  prove every best: Selection {
    if best.is_best(goods, bids, teams, none) and has_only(best, contenders) {
      joined(best, harmless).is_best(goods, bids, teams, none)
    }
  } by {
    both = joined(best, harmless)
    ledger.fitted_can_join(supply, goods, bids, teams, contenders, granted, harmless, best, both)
    prove both.value(bids) == best.value(bids)
  }
}

proof fn costs_stay_exact(
  goods: [Good],
  bids: [Bid],
  teams: [Team],
  contenders: [Bool],
  granted: [Bool],
  harmless: [Bool],
  before: Selection,
  after: Selection,
) {
  require auction.are_valid_bids(bids, goods), before.can_win(goods, bids, teams)
  require selection.are_enough(contenders, before, goods, bids, teams)
  require are_harmless(harmless, contenders, goods, bids, teams), granted.size == bids.size
  require every at in 0..bids.size {
    after.has(at) == (before.has(at) or granted[at]) and (granted[at] or not harmless[at])
  }

  claim every at: Size {
    if is_flagged(harmless, at) { is_exact_cost(0, at, goods, bids, teams) }
  } by {
    harmless_costs_nothing(goods, bids, teams, contenders, harmless, before, at)
  }

  claim every team: Text {
    every cost: Int {
      if is_exact_team_cost(cost, team, before, goods, bids, teams)
          and not is_withheld(team, bids, granted, harmless) {
        is_exact_team_cost(cost, team, after, goods, bids, teams)
      }
    }
  } by {
    team_cost_stays(goods, bids, teams, contenders, harmless, before, after, team, cost)
  }
}

// One best selection has the bid, and another has neither it nor its alternatives.
proof fn harmless_costs_nothing(
  goods: [Good],
  bids: [Bid],
  teams: [Team],
  contenders: [Bool],
  harmless: [Bool],
  won: Selection,
  at: Size,
) {
  require auction.are_valid_bids(bids, goods), won.can_win(goods, bids, teams)
  require selection.are_enough(contenders, won, goods, bids, teams)
  require are_harmless(harmless, contenders, goods, bids, teams), is_flagged(harmless, at)

  claim is_exact_cost(0, at, goods, bids, teams)

  combining.best_exists(goods, bids, teams, won)
  prove every without: Selection {
    if without.is_best(goods, bids, teams, none) and has_only(without, contenders) {
      is_exact_cost(0, at, goods, bids, teams)
    }
  } by {
    // `without` has none of the alternatives, or the bid could not join it.
    beside = joined(without, harmless)
    prove beside.is_best(goods, bids, teams, none) and beside.has(at)
    prove without.is_best(goods, bids, teams, at)
    prove beside.value(bids) == without.value(bids)
  }
}

// A team's cost is the same `after` it has won some harmless bids.
proof fn team_cost_stays(
  goods: [Good],
  bids: [Bid],
  teams: [Team],
  contenders: [Bool],
  harmless: [Bool],
  before: Selection,
  after: Selection,
  team: Text,
  cost: Int,
) {
  require selection.are_enough(contenders, before, goods, bids, teams)
  require are_harmless(harmless, contenders, goods, bids, teams)
  require is_exact_team_cost(cost, team, before, goods, bids, teams)
  require every at in 0..bids.size {
    if is_by(bids, at, team) { after.has(at) == (before.has(at) or harmless[at]) }
  }

  claim is_exact_team_cost(cost, team, after, goods, bids, teams)

  prove after.of_team(bids, team).value(bids) == before.of_team(bids, team).value(bids)
  prove every narrow: Selection {
    if narrow.is_best(goods, bids, teams, none)
        and has_only(narrow, contenders)
        and (every at in 0..bids.size {
          if is_by(bids, at, team) { narrow.has(at) == before.has(at) }
        }) {
      is_exact_team_cost(cost, team, after, goods, bids, teams)
    }
  } by {
    beside = joined(narrow, harmless)
    prove beside.is_best(goods, bids, teams, none)
    prove every at in 0..bids.size {
      if is_by(bids, at, team) { beside.has(at) == after.has(at) }
    }
  }
}
