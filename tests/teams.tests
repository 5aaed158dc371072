// Worked examples of teams. F bids are Film's, N bids are News's, and the others name no team.

import bundles { Bid, Good, InputError, Outcome, Team }
import ./helpers { bid, film, hard_group, news, one_each, summaries, team_costs, winners }

fn camera_bids() -> List<Bid> {
  [bid("F1", 500, ["camera"]), bid("F2", 400, ["camera"]), bid("N1", 100, ["camera"])]
}

test "a team isn't charged for outbidding itself" {
  outcome = bundles.pick(one_each(["camera"]), camera_bids(), teams: [film, news])
  expect winners(outcome) == [("F1", 400)]
  expect summaries(outcome) == ["Film: [F1] 500 [1 camera]", "News: [] 0 []"]
  expect team_costs(outcome) == [100, 0]
}

fn pair_bids() -> List<Bid> {
  [bid("F1", 500, ["camera"]), bid("F2", 500, ["drone"]), bid("N1", 700, ["camera", "drone"])]
}

test "a team is charged for the rival that its two bids outbid together" {
  outcome = bundles.pick(one_each(["camera", "drone"]), pair_bids(), teams: [film, news])
  expect winners(outcome) == [("F1", 200), ("F2", 200)]
  expect summaries(outcome) == ["Film: [F1 F2] 1000 [1 camera, 1 drone]", "News: [] 0 []"]
  expect team_costs(outcome) == [700, 0]
}

fn pick_two_of_three(step_limit: Int) -> Outcome {
  bids = [
    bid("F1", 500, ["camera"]),
    bid("X", 450, ["camera"]),
    bid("F2", 400, ["drone"]),
    bid("Y", 100, ["drone"]),
    bid("F3", 300, ["light"]),
    bid("Z", 50, ["light"]),
  ]

  bundles.pick(one_each(["camera", "drone", "light"]), bids, step_limit, [
    Team { ..film, limit: 2 },
  ])
}

test "a team at its limit gives up the bid that others would replace best" {
  outcome = pick_two_of_three(bundles.no_limit)
  expect winners(outcome) == [("X", 250), ("F2", 150), ("F3", 100)] and outcome.value == 1150
  expect summaries(outcome) == ["Film: [F2 F3] 700 [1 drone, 1 light]"]
  expect team_costs(outcome) == [150]
}

test "a limit holds however few the steps are" {
  for step_limit in 0..1000 {
    outcome = pick_two_of_three(step_limit)
    expect outcome.winners.count(winner => winner.name.starts_with("F")) <= 2
    expect outcome.upper_bound >= 1150
    expect team_costs(outcome)[0] is none | some(150)
  }
}

test "a team's winners share its quota, which reserves nothing" {
  bids = [
    bid("F1", 2000, ["camera"], 4),
    bid("F2", 600, ["camera"], 2),
    bid("F3", 500, ["camera"], 2, one_of: "a"),
    bid("F4", 300, ["camera"], 1, one_of: "a"),
    bid("N1", 250, ["camera"], 3),
    bid("N2", 40, ["camera"], 1),
  ]

  teams = [Team { ..film, quotas: [("camera", 3)] }, news]
  outcome = bundles.pick([Good { name: "camera", quantity: 5 }], bids, teams: teams)
  expect winners(outcome) == [("F2", 410), ("F4", 210), ("N2", 0)] and outcome.value == 940
  expect outcome.unused == Map.of_pairs([("camera", 1)])
  expect summaries(outcome) == ["Film: [F2 F4] 900 [3 camera]", "News: [N2] 40 [1 camera]"]
  expect team_costs(outcome) == [250, 0]
}

test "a good that a bundle names twice counts twice toward a quota" {
  bids = [
    Bid { name: "F1", value: 900, bundle: [("camera", 2), ("camera", 2)], team: "Film" },
    Bid { name: "F2", value: 400, bundle: [("camera", 1), ("camera", 2)], team: "Film" },
    bid("X", 100, ["camera"], 3),
  ]

  teams = [Team { ..film, quotas: [("camera", 3)] }]
  outcome = bundles.pick([Good { name: "camera", quantity: 5 }], bids, 1_000_000_000, teams)
  expect outcome.is_best() and winners(outcome) == [("F2", 100)] and outcome.unused["camera"] == 2
  expect summaries(outcome) == ["Film: [F2] 400 [3 camera]"]
  expect team_costs(outcome) == [100]
}

test "a team, a bid, a label and a good may all have the same name" {
  goods = [Good { name: "camera", quantity: 2 }, Good { name: "drone", quantity: 1 }]
  bids = [
    Bid { name: "camera", value: 500, bundle: [("camera", 2)], one_of: "camera", team: "camera" },
    Bid { name: "B", value: 400, bundle: [("drone", 1)], team: "camera" },
    bid("X", 50, ["camera"]),
  ]

  outcome = bundles.pick(goods, bids, 1_000_000_000, [Team { name: "camera", limit: 1 }])
  expect outcome.is_best() and winners(outcome) == [("camera", 450)]
  expect outcome.unused == Map.of_pairs([("camera", 0), ("drone", 1)])
  expect summaries(outcome) == ["camera: [camera] 500 [2 camera]"]
  expect team_costs(outcome) == [50]
}

test "an empty bundle counts as a win, and a team with a limit of 0 wins nothing" {
  bids = [
    bid("F1", 500, ["camera"]),
    bid("N1", 900, ["camera"]),
    bid("X", 250, ["camera"]),
    bid("F2", 300, []),
  ]

  teams = [Team { ..film, limit: 1 }, Team { ..news, limit: 0 }, Team { name: "Sport" }]
  outcome = bundles.pick(one_each(["camera"]), bids, teams: teams)
  expect winners(outcome) == [("X", 200), ("F2", 250)] and outcome.value == 550
  expect summaries(outcome) == ["Film: [F2] 300 []", "News: [] 0 []", "Sport: [] 0 []"]
  expect team_costs(outcome) == [0, 0, 0]
}

test "neither a team nor a limit that it can't exceed joins its sites" {
  var goods = List<Good>(), bids = List<Bid>()
  for site in 0..2000 {
    (camera, drone, light) = ("camera {site}", "drone {site}", "light {site}")
    goods.extend(one_each([camera, drone, light]))
    bids.push(Bid { ..bid("A{site}", 12, [camera, drone]), team: "A" })
    bids.push(Bid { ..bid("B{site}", 11, [drone, light]), team: "B" })
    bids.push(Bid { ..bid("C{site}", 10, [camera, light]), team: "C" })
  }

  teams = ["A", "B", "C"].map(name => Team { name, limit: 2000 })
  outcome = bundles.pick(goods, bids, 1_000_000_000, teams)
  expect outcome.is_best() and outcome.winners.all(winner => winner.cost_to_others == 11)
  expect outcome.statements.map(statement => statement.winners.size) == [2000, 0, 0]
  expect outcome.statements[0].value == 24_000 and team_costs(outcome) == [22_000, 0, 0]
}

// Runs the pair of bids and these others beside a group that's too hard to settle.
fn pick_beside_hard_group(others: [Bid]) -> Outcome {
  (goods, hard) = hard_group()
  teams = [Team { ..film, quotas: [("g1", 0)] }, news]
  bundles.pick(goods + one_each(["camera", "drone"]), hard + pair_bids() + others, 200_000, teams)
}

test "an unfinished group withholds the cost of a team that only loses there, and no other's" {
  outcome = pick_beside_hard_group([bid("N2", 1, ["g0", "g1", "g2", "g3"])])
  expect not outcome.is_best() and outcome.statements[1].winners.is_empty()
  expect team_costs(outcome) == [700, none]
}

test "a bid that could never win doesn't withhold its team's cost" {
  hopeless = [bid("F3", 5000, ["g0", "g1"]), bid("N2", 0, ["g0"]), bid("N3", 9, ["g0", "g0"])]
  outcome = pick_beside_hard_group(hopeless)
  expect not outcome.is_best() and team_costs(outcome) == [700, 0]
}

test "a group's teams all get their costs before any of its winners does" {
  bids = [
    bid("X", 9, ["camera"], 1),
    bid("F1", 8, ["camera"], 1),
    bid("N1", 7, ["camera"], 1),
    bid("Y", 6, ["camera"], 1),
  ]
  var were_teams_ahead = false
  for step_limit in 0..500 {
    outcome = bundles.pick([Good { name: "camera", quantity: 3 }], bids, step_limit, [film, news])
    has_own_cost = outcome.winners.any(winner => winner.cost_to_others is not none)
    if has_own_cost { expect team_costs(outcome) == [6, 6] }
    if not has_own_cost and team_costs(outcome) == [6, 6] { were_teams_ahead = true }
  }

  expect were_teams_ahead
}

// A search for each of them would take 100 million steps.
test "teams that only lose take no steps" {
  teams = List.filled_by(5000, i => Team { name: "t{i}" })
  bids = List.filled_by(5000, i => Bid { ..bid("b{i}", i + 1, ["camera"]), team: teams[i].name })
  outcome = bundles.pick(one_each(["camera"]), bids, 1_000_000, teams)
  expect team_costs(outcome) == List<Int?>.filled(4999, 0) + [4999]
}

fn refusal(bids: [Bid], teams: [Team]) -> InputError? {
  _ = bundles.pick(one_each(["camera"]), bids, teams: teams) catch error { return error }
  none
}

test "a bad team is refused by name" {
  bids = camera_bids()
  expect refusal(bids, [film, news]) is none
  expect refusal(bids, [film, news, film]) == :repeated_team("Film")
  expect refusal(bids, [Team { ..film, limit: -1 }, news]) == :negative_limit("Film")
  expect refusal(bids, [Team { ..film, quotas: [("camera", -1)] }, news])
    == :negative_quota("Film", "camera")
  expect refusal(bids, [Team { ..film, quotas: [("lens", 1)] }, news])
    == :unknown_quota_good("Film", "lens")
  expect refusal(bids, [Team { ..film, quotas: [("camera", 1), ("camera", 1)] }, news])
    == :repeated_quota("Film", "camera")
}

test "two teams may each have a quota for one good, and a limit or a quota may be 0" {
  teams = [film, news].map(team => Team { ..team, limit: 0, quotas: [("camera", 0)] })
  expect refusal(camera_bids(), teams) is none
}

test "a bid has to name a listed team exactly" {
  var bids = camera_bids()
  expect refusal(bids, []) == :unknown_team("F1", "Film")
  bids[0].team = "film"
  expect refusal(bids, [film, news]) == :unknown_team("F1", "film")
}

test "alternatives have to name the same team, or all name none" {
  first = each(0, 1)
  f1 = bid("F1", 5, [], one_of: "a")
  f2 = bid("F2", 4, [], one_of: "a")
  n1 = bid("N1", 0, [], one_of: "a")
  x = bid("X", 3, [], one_of: "a")
  y = bid("Y", 2, [], one_of: "a")
  expect refusal([f1, f2], [film, news]) is none and refusal([x, y], [film, news]) is none
  for pair in [[f1, n1], [f1, x]] {
    expect refusal([pair[first], pair[1 - first]], [film, news])
      == :mixed_alternatives("a", pair[1 - first].name)
  }
}

expect "{InputError.repeated_quota("Film", "camera")}" == "team 'Film' has two quotas for 'camera'"
