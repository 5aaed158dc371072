// All the searches for one group: the first finds its winners. Then one more for each team that
// wins, and after those one for each winner, finds what the others would have got without it.

import ./main_search { MainSearch }
import ./market { Market, Offer, Party, has_position, has_team, value_in }
import ./outcome { Verdict }
import ./search { Search }
import ./selection { Selection }
import ./sums

// This many decisions take 64 MB. A search that needs more goes on depth first.
const default_room = 1 << 23

pub type Contest {
  pub readonly market: Market,
  pub readonly main: MainSearch,

  // The winning teams' costs that are known so far. The first `passed` winners need no more.
  pub readonly team_costs: Map<Size, Int> = Map(),
  passed: Size = 0,

  // The winners' costs that are known so far, in the order of `main.best()`.
  pub readonly costs: List<Int> = [],

  // The search for the next cost. It's boxed because few contests have one at the same time.
  rerun: Box<Search>? = none,
}
  claim (@costs.is_empty() and @team_costs.is_empty() and @passed == 0) or @main.is_finished()
  claim @main.is_sound(@market)
  // The main search is kept for as long as a cost may have to start from it.
  claim @main is :live(_) or @costs.size == @main.best().size
  claim if @rerun is some(rerun) {
    @main.is_finished()
      and rerun.is_sound(@market)
      and rerun.absent is some(party)
      and if party is :set(set) {
        @passed == @main.best().size and winner_at(@market, @main, @costs.size)?.set == set
      }
  }
  // The teams' costs come first.
  claim @costs.is_empty() or @passed == @main.best().size
  claim every at in 0..@passed {
    winner_at(@market, @main, at) is some(winner)
      and if winner.team is some(team) { @team_costs.has(team) }
  }
  // Each cost, and what the other winners get, add up to the most that the others could get alone.
  claim every at, cost in @costs {
    winner_at(@market, @main, at) is some(winner)
      and @market.is_best_value(@main.best_value() - winner.value + cost, :set(winner.set))
  }
  claim every team, cost in @team_costs {
    @market.is_best_value(
      @main.best_value() - @market.team_value(@main.best(), team) + cost,
      :team(team),
    )
  }

pub fn Contest.new(take market: Market) -> Contest {
  proved require market.is_valid()
  claim result.market.is_like(market)

  market.sort_by_promise()
  Contest { main: :live(Search(market)), market }
}

// Advances the contests until they're all finished or the steps run out. They get equal shares, and
// then share what's left over, so a hard group can't keep the easy ones from finishing.
//
// Those that are waiting for more steps keep their branches. So the second unfinished one gets half
// the `room`, the third a third and so on, which for a million of them adds up to 15 times as much.
pub fn run_all(edit contests: List<Contest>, step_limit: Int, room: Size = default_room) {
  claim contests.size == old contests.size
  claim every i, contest in contests { contest.market == (old contests)[i].market }
  claim every contest in contests { contest.market.is_filled_by(contest.main.best()) }

  claim before Contest.advance(_, _) { steps_taken() < step_limit }
  claim are_finished(contests) or steps_taken() >= step_limit

  var left = step_limit
  while left > 0 {
    invariant left == step_limit - steps_taken()

    unfinished = contests.count(contest => not contest.is_finished())
    if unfinished == 0 { break }

    share = left.ceil_div(unfinished)
    var waiting = 0
    for edit contest in contests {
      stop_at = max(left - share, 0)
      while left > stop_at and not contest.is_finished() {
        invariant left == step_limit - steps_taken()

        left -= contest.advance(room / (waiting + 1))
      }

      if not contest.is_finished() { waiting += 1 }
    }
  }

  for edit contest in contests { contest.wind_up() }
}

pub fn Contest.upper_bound(self) -> Int {
  claim @market.is_upper_bound(result, none)
  claim if @main.is_finished() { result == @main.best_value() }

  proof main_search.answer_holds(@main, @market)
  @main.upper_bound()
}

// Whether the winners are known to be the group's best.
pub fn Contest.is_settled(self) -> Bool {
  claim if result { @market.is_upper_bound(@main.best_value(), none) }
  claim if @main.is_finished() { result }

  @upper_bound() == @main.best_value()
}

fn Contest.is_finished(self) -> Bool { @main.is_finished() and @costs.size == @main.best().size }

// Does a little more of an unfinished contest, and returns about how many steps it took.
fn Contest.advance(edit self, room: Size) -> Int {
  proved require not @is_finished()
  claim @market == old @market

  if edit @main is :live(main) and not main.is_finished() { return main.advance(@market, room) }

  edit rerun = @rerun else {
    party = @next_party()
    :live(main) = @main else panic("only a finished contest has a retired search")
    @rerun = Box.of(main.without(@market, party))
    return @market.size()
  }

  if not rerun.is_finished() { return rerun.advance(@market, room) }
  proof search.finished_search_is_best(rerun, @market)
  if rerun.absent is some(:team(team)) {
    @team_costs[team] = cost_to_others(won_by(team, @market, @main), @main, rerun)
  } else {
    winner = @market.offers[@main.best()[@costs.size]]
    @costs.push(cost_to_others(winner.value, @main, rerun))
  }

  @rerun = none

  // A finished contest is kept until every other one is done too.
  if @is_finished() { @main.retire(proof_only(@market)) }
  1
}

// A team that only loses here needs no search, since the same winners would be best without it.
fn Contest.next_party(edit self) -> Party {
  proved require @main.is_finished() and @rerun is none
  claim identical(self, Contest { ..old self, passed: @passed })
  claim if result is :set(set) {
    @passed == @main.best().size and winner_at(@market, @main, @costs.size)?.set == set
  }

  while @passed < @main.best().size {
    winner = @market.offers[@main.best()[@passed]]
    if winner.team is some(team) and not @team_costs.has(team) { return :team(team) }
    @passed += 1
  }

  :set(@market.offers[@main.best()[@costs.size]].set)
}

fn won_by(team: Size, market: Market, main: MainSearch) -> Int {
  claim result == market.team_value(main.best(), team)

  market.value_of(main.best().filter(index => market.offers[index].team == team))
}

fn Contest.wind_up(edit self) {
  claim @market == old @market and @market.is_filled_by(@main.best())
  claim if (old self).main.is_finished() { identical(self, old self) }

  if edit @main is :live(main) and not main.is_finished() { main.wind_up(@market) }
}

// What the others get without the winner, less what they get beside it.
fn cost_to_others(winning_value: Int, with_winner: MainSearch, without_winner: Search) -> Int {
  proved require with_winner.is_finished() and without_winner.is_finished()

  without_winner.best_value - (with_winner.best_value() - winning_value)
}

// Returns a verdict for each of the caller's bids.
pub fn verdicts(contests: [Contest], bid_count: Size) -> List<Verdict> {
  claim result.size == bid_count and reports(result, contests)

  var all = List.filled(bid_count, Verdict.lost)
  for contest in contests { contest.report(edit all) }

  all
}

fn Contest.report(self, edit all: List<Verdict>) {
  claim all.size == old all.size
  claim every position, verdict in all {
    verdict == (old all)[position] or @gives(position, verdict)
  }

  claim every offer in @main.best() { all.get(@market.offers[offer].position) is some(:won(_)) }

  for at, offer in @main.best() { all[@market.offers[offer].position] = :won(@costs.get(at)) }
}

// Says, for each of the caller's bids, whether a best selection might need it. Those are the
// winners, and every other offer in a group whose winners might still be beaten.
pub fn contenders(contests: [Contest], bid_count: Size) -> List<Bool> {
  claim result.size == bid_count and reports_contenders(result, contests)

  var all = List.filled(bid_count, false)
  for contest in contests { contest.report_contenders(edit all) }

  all
}

fn Contest.report_contenders(self, edit all: List<Bool>) {
  claim all.size == old all.size
  claim every position, flag in all { flag == ((old all)[position] or @has_contender(position)) }

  if @is_settled() {
    for offer in @main.best() { all[@market.offers[offer].position] = true }
  } else {
    for offer in @market.offers { all[offer.position] = true }
  }
}

// Returns a cost for each of the caller's teams, which is the sum of its costs in the groups.
pub fn team_costs(contests: [Contest], team_count: Size) -> List<Int?> {
  claim result.size == team_count and reports_teams(result, contests)
  claim if are_finished(contests) {
    every cost in result { cost is not none }
  }

  var all = List<Int?>.filled(team_count, 0)
  for contest in contests { contest.report_teams(edit all) }

  all
}

fn Contest.report_teams(self, edit all: List<Int?>) {
  claim all.size == old all.size
  claim every team, cost in all {
    if (old all)[team] is some(before) and @knows_cost(team) {
      cost is some(total) and total == before + @team_cost(team)
    } else {
      cost is none
    }
  }

  for team, cost in @team_costs {
    invariant all.size == old all.size and every each, total in all {
      if (old all)[each] is some(before) {
        total is some(after)
          and after == before + if _rest.has(each) { 0 } else { @team_cost(each) }
      } else {
        total is none
      }
    }

    all[team] = all[team].map(total => total + cost)
  }

  spec added = all
  for at, index in @main.best() {
    invariant all.size == added.size and every team, cost in all {
      cost == if @has_searched(team, @main.best()[..at]) { added[team] } else { none }
    }

    if @market.offers[index].team is some(team) and not @team_costs.has(team) { all[team] = none }
  }

  // Until the main search has finished, a team's losing offers might still win.
  if @main.is_finished() { return }
  spec searched = all
  for at, offer in @market.offers {
    invariant all.size == searched.size and every team, cost in all {
      cost == if has_team(@market.offers[..at], team) { none } else { searched[team] }
    }

    if offer.team is some(team) { all[team] = none }
  }
}

// Just the contests' winners have won, and each has its contest's cost.
pub spec fn reports(all: [Verdict], contests: [Contest]) -> Bool {
  (every position, verdict in all {
    verdict is :lost or any contest in contests { contest.gives(position, verdict) }
  })
    and every contest in contests {
      every offer in contest.main.best() {
        all.get(contest.market.offers[offer].position) is some(:won(_))
      }
    }
}

pub spec fn Contest.gives(self, position: Int, verdict: Verdict) -> Bool {
  any at, offer in @main.best() {
    @market.offers[offer].position == position and verdict is :won(cost) and cost == @costs.get(at)
  }
}

pub spec fn reports_contenders(all: [Bool], contests: [Contest]) -> Bool {
  every position, flag in all {
    flag == any contest in contests { contest.has_contender(position) }
  }
}

pub spec fn Contest.has_contender(self, position: Int) -> Bool {
  if not @is_settled() { return has_position(@market.offers, position) }
  any offer in @main.best() { @market.offers[offer].position == position }
}

// A team has a cost just if every contest knows its part, and then the cost is their sum.
pub spec fn reports_teams(all: [Int?], contests: [Contest]) -> Bool {
  every team, cost in all {
    (cost is not none) == (every contest in contests { contest.knows_cost(team) })
      and if cost is some(total) { total == contests.sum(contest => contest.team_cost(team)) }
  }
}

pub spec fn Contest.knows_cost(self, team: Size) -> Bool {
  (@main.is_finished() or not has_team(@market.offers, team)) and @has_searched(team, @main.best())
}

spec fn Contest.has_searched(self, team: Size, winners: [Size]) -> Bool {
  every index in winners {
    if @market.offers.get(index) is some(winner) and winner.team == team { @team_costs.has(team) }
  }
}

pub spec fn Contest.team_cost(self, team: Size) -> Int { @team_costs.get(team) else 0 }

pub spec fn winner_at(market: Market, main: MainSearch, at: Int) -> Offer? {
  index = main.best().get(at) else return none
  market.offers.get(index)
}

pub spec fn are_finished(contests: [Contest]) -> Bool {
  every contest in contests {
    contest.main.is_finished() and contest.costs.size == contest.main.best().size
  }
}

// The steps that all the pieces of work have reported.
pub spec fn steps_taken() -> Int { Contest.advance.calls.sum(call => call.result else 0) }

// Of this group's offers, the selection has just the best that were found.
pub spec fn Contest.is_won_by(self, won: Selection) -> Bool {
  every index, offer in @market.offers { won.has(offer.position) == @main.best().has(index) }
}

pub proof fn winners_are_best(group: Contest, won: Selection) {
  require group.is_won_by(won)
  claim group.market.allows(won) and value_in(group.market.offers, won) == group.main.best_value()

  main_search.answer_holds(group.main, group.market)
}

pub proof fn known_cost_is_exact(group: Contest, team: Size, won: Selection, own: Selection) {
  spec offers = group.market.offers

  require group.knows_cost(team), group.is_won_by(won)
  require every offer in offers {
    own.has(offer.position) == (won.has(offer.position) and offer.team == team)
  }

  claim group.market.has_team_cost(group.team_cost(team), team, won, own)

  winners_are_best(group, won)
  sums.sum_by_key(
    group.main.best(),
    index => index,
    offers.size,
    index => if index < offers.size and offers[index].team == team {
      group.market.value_at(index)
    } else {
      0
    },
    index => market.selected_value(offers, index, own),
  )
  prove value_in(offers, own) == group.market.team_value(group.main.best(), team)
  main_search.answer_holds(group.main, group.market)
}
