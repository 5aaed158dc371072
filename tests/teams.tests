// Worked examples of teams. F bids are Film's, N bids are News's, and the others name no team.

import bundles { Bid, Good, InputError, Team }

const film = Team { name: "Film" }
const news = Team { name: "News" }

fn one_each(names: [Str]) -> List<Good> { names.map(name => Good { name, quantity: 1 }) }

fn bid(name: Str, value: Int, goods: [Str], one_of: Text? = none) -> Bid {
  team: Text? = match name[0] {
    'F' => "Film"
    'N' => "News"
    else => none
  }

  Bid { name, value, bundle: goods.map(good => (copy good, 1)), one_of, team }
}

fn camera_bids() -> List<Bid> {
  [bid("F1", 500, ["camera"]), bid("F2", 400, ["camera"]), bid("N1", 100, ["camera"])]
}

fn refusal(bids: [Bid], teams: [Team]) -> InputError? {
  _ = bundles.pick(one_each(["camera"]), bids, teams: teams) catch error { return error }
  none
}

test "a bad team is refused by name" {
  bids = camera_bids()
  expect refusal(bids, [film, news]) is none
  expect refusal(bids, [film, news, film]) == :repeated_team("Film")
  expect refusal(bids, [Team { ..film, limit: -1 }, news]) == :negative_limit("Film")
  expect refusal(bids, [Team { ..film, quotas: [("camera", -1)] }, news])
    == :negative_quota("Film", "camera")
  expect refusal(bids, [Team { ..film, quotas: [("lens", 1)] }, news])
    == :unknown_quota_good("Film", "lens")
  expect refusal(bids, [Team { ..film, quotas: [("camera", 1), ("camera", 1)] }, news])
    == :repeated_quota("Film", "camera")
}

test "two teams may each have a quota for one good, and a limit or a quota may be 0" {
  teams = [film, news].map(team => Team { ..team, limit: 0, quotas: [("camera", 0)] })
  expect refusal(camera_bids(), teams) is none
}

test "a bid has to name a listed team exactly" {
  var bids = camera_bids()
  expect refusal(bids, []) == :unknown_team("F1", "Film")
  bids[0].team = "film"
  expect refusal(bids, [film, news]) == :unknown_team("F1", "film")
}

test "alternatives have to name the same team, or all name none" {
  first = each(0, 1)
  (f1, f2, n1) = (bid("F1", 5, [], "a"), bid("F2", 4, [], "a"), bid("N1", 0, [], "a"))
  (x, y) = (bid("X", 3, [], "a"), bid("Y", 2, [], "a"))
  expect refusal([f1, f2], [film, news]) is none and refusal([x, y], [film, news]) is none
  for pair in [[f1, n1], [f1, x]] {
    expect refusal([pair[first], pair[1 - first]], [film, news])
      == :mixed_alternatives("a", pair[1 - first].name)
  }
}

expect "{InputError.repeated_quota("Film", "camera")}" == "team 'Film' has two quotas for 'camera'"
