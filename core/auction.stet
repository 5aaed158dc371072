// The goods, bids and teams that a caller gives, and what makes them acceptable.

pub data Good { name: Text, quantity: Int }

pub data Bid {
  name: Text,

  // What the whole bundle is worth to the bidder, in any whole unit, such as cents or points.
  value: Int,

  // The name of each good, and how many are wanted. If a good is named twice, the amounts add up.
  bundle: List<(Text, Int)>,

  // Bids with the same label are alternatives, and at most one of them wins. It can't be empty.
  one_of: Text? = none,

  // The name of the team that makes the bid. Alternatives have to name the same one, or all none.
  team: Text? = none,
}

pub data Team {
  name: Text,

  // The most bids that it may win.
  limit: Int? = none,

  // The name of a good, and the most of it that the team's winners may hold together.
  quotas: List<(Text, Int)> = [],
}

pub type InputError =
  | repeated_good(Text)
  | negative_quantity(Text)
  | repeated_bid(Text)
  | negative_value(Text)
  | unknown_good(bid: Text, good: Text)
  | negative_amount(bid: Text, good: Text)
  | values_too_large
  | repeated_team(Text)
  | negative_limit(Text)
  | unknown_quota_good(team: Text, good: Text)
  | negative_quota(team: Text, good: Text)
  | repeated_quota(team: Text, good: Text)
  | unknown_team(bid: Text, team: Text)
  | mixed_alternatives(label: Text, bid: Text)
  | empty_label(Text)

InputError is Shown {
  fn text(self) -> Text {
    match self {
      :repeated_good(good) => "two goods are named '{good}'"
      :negative_quantity(good) => "the quantity of '{good}' is negative"
      :repeated_bid(bid) => "two bids are named '{bid}'"
      :negative_value(bid) => "the value of bid '{bid}' is negative"
      :unknown_good(bid, good) => "bid '{bid}' asks for '{good}', which isn't one of the goods"
      :negative_amount(bid, good) => "bid '{bid}' asks for a negative amount of '{good}'"
      :values_too_large => "the bids' values add up to more than {Int.max_value()}"
      :repeated_team(team) => "two teams are named '{team}'"
      :negative_limit(team) => "the limit of team '{team}' is negative"
      :unknown_quota_good(team, good) =>
        "team '{team}' has a quota for '{good}', which isn't one of the goods"
      :negative_quota(team, good) => "team '{team}' has a negative quota for '{good}'"
      :repeated_quota(team, good) => "team '{team}' has two quotas for '{good}'"
      :unknown_team(bid, team) => "bid '{bid}' names '{team}', which isn't one of the teams"
      :mixed_alternatives(label, bid) =>
        "bid '{bid}' doesn't have the same team as the other alternatives labeled '{label}'"
      :empty_label(bid) => "bid '{bid}' has an empty label for its alternatives"
    }
  }
}

pub fn validate(goods: [Good], bids: [Bid], teams: [Team] = []) fails InputError {
  claim succeeds == is_valid(goods, bids, teams)

  var good_names = Set<Text>()
  for at, good in goods {
    invariant are_valid_goods(goods[..at])
    invariant every name: Text { good_names.has(name) == has_good(goods[..at], name) }

    if not good_names.add(good.name) { fail :repeated_good(good.name) }
    if good.quantity < 0 { fail :negative_quantity(good.name) }
  }

  var bid_names = Set<Text>(), total = 0
  for at, bid in bids {
    invariant are_valid_bids(bids[..at], goods) and total == bids[..at].sum(each => each.value)
    invariant every name: Text {
      bid_names.has(name) == any i in 0..at { bids[i].name == name }
    }

    // A bid that was entered twice by mistake could otherwise win twice.
    if not bid_names.add(bid.name) { fail :repeated_bid(bid.name) }
    if bid.value < 0 { fail :negative_value(bid.name) }
    total = total.checked_add(bid.value) else fail :values_too_large

    // A blank column of labels would otherwise make all the bids alternatives.
    if bid.one_of == "" { fail :empty_label(bid.name) }

    for line, (good, amount) in bid.bundle {
      invariant is_valid_bundle(bid.bundle[..line], goods)

      if not good_names.has(good) { fail :unknown_good(bid.name, good) }
      if amount < 0 { fail :negative_amount(bid.name, good) }
    }
  }

  validate_teams(teams, good_names, proof_only(goods))
  validate_members(bids, teams)
}

fn validate_teams(teams: [Team], good_names: Set<Text>, goods: ProofOnly<List<Good>>)
    fails InputError {
  proved require every name: Text { good_names.has(name) == has_good(goods, name) }
  claim succeeds == are_valid_teams(teams, goods)

  var team_names = Set<Text>()
  for at, team in teams {
    invariant are_valid_teams(teams[..at], goods)
    invariant every name: Text { team_names.has(name) == has_team(teams[..at], name) }

    if not team_names.add(team.name) { fail :repeated_team(team.name) }
    if team.limit is some(limit) and limit < 0 { fail :negative_limit(team.name) }

    var limited = Set<Text>()
    for line, (good, most) in team.quotas {
      invariant are_valid_quotas(team.quotas[..line], goods)
      invariant every name: Text {
        limited.has(name) == any i in 0..line { team.quotas[i].0 == name }
      }

      if not good_names.has(good) { fail :unknown_quota_good(team.name, good) }
      if most < 0 { fail :negative_quota(team.name, good) }
      if not limited.add(good) { fail :repeated_quota(team.name, good) }
    }
  }
}

fn validate_members(bids: [Bid], teams: [Team]) fails InputError {
  claim succeeds == are_valid_members(bids, teams)

  team_names = Set.of(teams.map(team => team.name))
  var first_bids = Map<Text, Size>()
  for at, bid in bids {
    invariant every label, first in first_bids { first < at and bids[first].one_of == label }
    invariant teams.is_empty() or every i in 0..at {
      if bids[i].one_of is some(label) { first_bids.has(label) }
    }

    if bid.team is some(team) and not team_names.has(team) { fail :unknown_team(bid.name, team) }

    // Without teams the alternatives can't disagree, and looking up every label would be slower.
    if not teams.is_empty() and bid.one_of is some(label) {
      first = first_bids.get_or_insert(label, at)
      if bids[first].team != bid.team { fail :mixed_alternatives(label, bid.name) }
    }
  }
}

pub spec fn is_valid(goods: [Good], bids: [Bid], teams: [Team]) -> Bool {
  are_valid_goods(goods)
    and are_valid_bids(bids, goods)
    and are_valid_teams(teams, goods)
    and are_valid_members(bids, teams)
}

pub spec fn are_valid_goods(goods: [Good]) -> Bool {
  every i, good in goods {
    good.quantity >= 0 and every j in 0..i { goods[j].name != good.name }
  }
}

pub spec fn are_valid_bids(bids: [Bid], goods: [Good]) -> Bool {
  (every bid in bids {
    bid.value >= 0 and is_valid_bundle(bid.bundle, goods) and bid.one_of != ""
  })
    and (every i, bid in bids {
      every j in 0..i { bids[j].name != bid.name }
    })
    and bids.sum(bid => bid.value) <= Int.max_value()
}

pub spec fn is_valid_bundle(bundle: [(Text, Int)], goods: [Good]) -> Bool {
  every line in bundle { has_good(goods, line.0) and line.1 >= 0 }
}

pub spec fn are_valid_teams(teams: [Team], goods: [Good]) -> Bool {
  every i, team in teams {
    (if team.limit is some(limit) { limit >= 0 })
      and are_valid_quotas(team.quotas, goods)
      and every j in 0..i { teams[j].name != team.name }
  }
}

pub spec fn are_valid_quotas(quotas: [(Text, Int)], goods: [Good]) -> Bool {
  every i, quota in quotas {
    has_good(goods, quota.0) and quota.1 >= 0 and every j in 0..i { quotas[j].0 != quota.0 }
  }
}

// A bid names a listed team or none, and its alternatives name the same.
pub spec fn are_valid_members(bids: [Bid], teams: [Team]) -> Bool {
  every i, bid in bids {
    (if bid.team is some(name) { has_team(teams, name) }) and every j in 0..i {
      if bid.one_of is not none and bids[j].one_of == bid.one_of { bids[j].team == bid.team }
    }
  }
}

spec fn has_team(teams: [Team], name: Text) -> Bool {
  any team in teams { team.name == name }
}

spec fn has_good(goods: [Good], name: Text) -> Bool {
  any good in goods { good.name == name }
}

pub spec fn amount_of(bundle: [(Text, Int)], good: Text) -> Int {
  bundle.sum(line => if line.0 == good { line.1 } else { 0 })
}
