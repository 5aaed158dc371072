// Short ways to write an auction and to read its outcome, for the worked examples.

import bundles { Bid, Good, Outcome, Team }
import random

pub const film = Team { name: "Film" }
pub const news = Team { name: "News" }

pub fn one_each(names: [Str]) -> List<Good> { names.map(name => Good { name, quantity: 1 }) }

pub fn lights(quantity: Int) -> List<Good> { [Good { name: "light", quantity }] }

// A bid for this `amount` of each good. It's Film's if its name starts with a capital F, and News's
// if it starts with a capital N. Any other has no team.
pub fn bid(name: Str, value: Int, goods: [Str], amount: Int = 1, one_of: Text? = none) -> Bid {
  team: Text? = match name[0] {
    'F' => film.name
    'N' => news.name
    else => none
  }

  Bid { name, value, bundle: goods.map(good => (copy good, amount)), one_of, team }
}

// A group that a few hundred thousand steps can't finish. Its goods are named "g0" to "g39".
pub fn hard_group() -> (List<Good>, List<Bid>) {
  var rng = random.new(1)
  goods = List.filled_by(40, i => Good { name: "g{i}", quantity: 1 })
  bids = List.filled_by(200, i => Bid {
    name: "b{i}",
    value: rng.between(900, 1000),
    bundle: rng.sample(goods, 4).map(good => (good.name, 1)),
  })

  (goods, bids)
}

// Each winner's name and its own cost.
pub fn winners(outcome: Outcome) -> List<(Text, Int?)> {
  outcome.winners.map(winner => (winner.name, winner.cost_to_others))
}

pub fn winner_names(outcome: Outcome) -> List<Text> { outcome.winners.map(winner => winner.name) }

pub fn winner_costs(outcome: Outcome) -> List<Int?> {
  outcome.winners.map(winner => winner.cost_to_others)
}

pub fn team_costs(outcome: Outcome) -> List<Int?> {
  outcome.statements.map(statement => statement.cost_to_others)
}

// Each team's name, its winners, their value and what they hold.
pub fn summaries(outcome: Outcome) -> List<Text> {
  outcome.statements.map(statement => {
    names = statement.winners.map(winner => winner.name).join(" ")
    held = statement.holdings.map((good, amount) => "{amount} {good}").join(", ")
    "{statement.name}: [{names}] {statement.value} [{held}]"
  })
}
