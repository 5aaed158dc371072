// Worked examples of handing out spare goods. F bids are Film's, and N bids are News's.

import bundles { Bid, Good, Outcome, Team }
import ./helpers { bid, film, lights, news, one_each, team_costs, winners }

fn pick(goods: [Good], bids: [Bid], teams: [Team] = [], steps: Int = bundles.no_limit) -> Outcome {
  bundles.pick(goods, bids, steps, teams, hand_out_spares: true)
}

test "a bid of 0 gets a spare good, but only if the caller asks" {
  goods = one_each(["camera", "light"])
  bids = [bid("A", 500, ["camera"]), bid("B", 300, ["camera"]), bid("S", 0, ["light"])]
  outcome = pick(goods, bids)
  expect winners(outcome) == [("A", 300), ("S", 0)] and outcome.value == 500
  expect outcome.unused.values() == [0, 0]

  plain = bundles.pick(goods, bids)
  expect winners(plain) == [("A", 300)] and plain.unused.values() == [0, 1]
}

test "a bid of 0 gets nothing if only part of its bundle is spare" {
  bids = [bid("A", 500, ["camera"]), bid("B", 300, ["camera"]), bid("S", 0, ["camera", "light"])]
  outcome = pick(one_each(["camera", "light"]), bids)
  expect winners(outcome) == [("A", 300)] and outcome.unused.values() == [0, 1]
}

test "bids of 0 take turns in listed order, and keep their places among the winners" {
  bids = [
    bid("S1", 0, ["light"], 2),
    bid("A", 100, ["light"], 2),
    bid("S2", 0, ["light"], 2),
    bid("S3", 0, ["light"]),
  ]

  outcome = pick(lights(5), bids)
  expect winners(outcome) == [("S1", 0), ("A", 0), ("S3", 0)]
  expect outcome.value == 100 and outcome.unused["light"] == 0
}

test "the first bid of 0 wins, even if two later ones could have" {
  bids = [bid("S1", 0, ["light"], 2), bid("S2", 0, ["light"]), bid("S3", 0, ["light"])]
  outcome = pick(lights(2), bids)
  expect winners(outcome) == [("S1", 0)]
  expect outcome.value == 0 and outcome.upper_bound == 0 and outcome.is_best()
}

test "a winning bid of 0 is in its team's statement" {
  bids = [bid("F1", 500, ["camera"]), bid("N1", 300, ["camera"]), bid("N2", 0, ["light"])]
  outcome = pick(one_each(["camera", "light"]), bids, [film, news])
  expect winners(outcome) == [("F1", 300), ("N2", 0)]

  statements = outcome.statements
  expect statements.map(each => each.winners) == [[outcome.winners[0]], [outcome.winners[1]]]
  expect statements.map(each => (each.value, each.cost_to_others)) == [(500, 300), (0, 0)]
  expect statements.map(each => each.holdings.into_list()) == [[("camera", 1)], [("light", 1)]]
}

test "a good that a bid of 0 names twice counts twice, and an empty bundle fits" {
  outcome = pick(lights(3), [bid("S1", 0, ["light", "light"], 2), bid("S2", 0, [])])
  expect winners(outcome) == [("S2", 0)] and outcome.unused["light"] == 3
}

test "an empty label is refused even on a bid of 0, or on one that could never win" {
  blank = each(bid("S", 0, ["camera"], one_of: ""), bid("S", 900, ["camera"], 2, one_of: ""))
  bids = [bid("A", 500, ["camera"]), blank]
  hand_out_spares = each(false, true)
  expect bundles.pick(
    one_each(["camera"]),
    bids,
    1_000_000_000,
    [],
    hand_out_spares,
  ) fails :empty_label("S")
}

test "a bid of 0 is passed over if one of its alternatives has won" {
  bids = [
    bid("A2", 0, ["light"], one_of: "A"),
    bid("A3", 0, [], one_of: "A"),
    bid("A1", 500, ["camera"], one_of: "A"),
    bid("B1", 300, ["camera"], one_of: "B"),
    bid("B2", 0, ["light"], one_of: "B"),
    bid("B3", 0, [], one_of: "B"),
  ]

  expect winners(pick(one_each(["camera", "light"]), bids)) == [("A1", 300), ("B2", 0)]
}

test "a bid of 0 is passed over if its team is at its limit" {
  bids = [bid("F1", 0, ["light"]), bid("F2", 0, ["light"]), bid("F3", 0, []), bid("F4", 9, [])]
  expect winners(pick(lights(2), bids, [Team { ..film, limit: 2 }])) == [("F1", 0), ("F4", 0)]
}

test "a bid of 0 is passed over if it would break a quota" {
  bids = [
    bid("F1", 0, ["light"], 2),
    bid("F2", 0, ["light"]),
    bid("F3", 0, ["light"]),
    bid("F4", 9, ["light"]),
    bid("N1", 0, ["light"], 3),
  ]

  outcome = pick(lights(5), bids, [Team { ..film, quotas: [("light", 2)] }, news])
  expect winners(outcome) == [("F2", 0), ("F4", 0), ("N1", 0)]
}

test "a bid of 0 for what nobody else wants costs 0, however few the steps are" {
  bids = [bid("A", 500, ["camera"]), bid("B", 300, ["camera"]), bid("N1", 0, ["light"])]
  for steps in 0..200 {
    outcome = pick(one_each(["camera", "light"]), bids, [news], steps)
    expect winners(outcome)[1] == ("N1", 0) and outcome.statements[0].cost_to_others == 0
  }
}

// With no steps, "all" wins, though "left" and "right" are worth more and would need a light.
fn pick_too_soon(light_count: Int, others: [Bid]) -> Outcome {
  bids = [
    bid("all", 10, ["x", "y"]),
    bid("left", 6, ["x", "light"]),
    bid("right", 6, ["y"], one_of: "right"),
  ]

  pick(one_each(["x", "y"]) + lights(light_count), bids + others, [film, news], steps: 0)
}

test "a bid of 0 that holds what a better selection needs wins, with no cost for it or its team" {
  outcome = pick_too_soon(1, [bid("N1", 0, ["light"]), bid("N2", 0, []), bid("F1", 0, ["x"], 0)])
  expect winners(outcome) == [("all", none), ("N1", none), ("N2", 0), ("F1", 0)]
  expect team_costs(outcome) == [0, none]
}

test "a bid of 0 costs 0 if it leaves enough for an unfinished group" {
  outcome = pick_too_soon(2, [bid("N1", 0, ["light"])])
  expect winners(outcome) == [("all", none), ("N1", 0)]
  expect team_costs(outcome) == [0, 0]
}

test "a bid of 0 has no cost while its alternative might still win" {
  outcome = pick_too_soon(1, [bid("S", 0, [], one_of: "right")])
  expect winners(outcome) == [("all", none), ("S", none)]
}

test "a bid of 0 has no cost while its team's last win might be needed" {
  bids = [bid("all", 10, ["x", "y"]), bid("F1", 6, ["x"]), bid("B", 6, ["y"]), bid("F2", 0, [])]
  limit = each(1, 2)
  outcome = pick(one_each(["x", "y"]), bids, [Team { ..film, limit }], steps: 0)
  expect winners(outcome) == [("all", none), ("F2", if limit == 1 { none } else { 0 })]
}
