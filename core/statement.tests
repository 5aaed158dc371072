const stock: List<Good> = [
  Good { name: "van", quantity: 9 },
  Good { name: "cable", quantity: 9 },
  Good { name: "lens", quantity: 9 },
]

const requests: List<Bid> = [
  Bid { name: "a", value: 5, bundle: [("lens", 1), ("cable", 0), ("lens", 1)], team: "Film" },
  Bid { name: "b", value: 7, bundle: [("lens", 2)] },
  Bid { name: "c", value: 4, bundle: [("lens", 1), ("van", 1)], team: "Film" },
]

// The team's statement, if every request wins.
fn statement_for(team: Team, cost: Int? = none) -> Statement? {
  winners = List.filled_by(requests.size, position => Winner {
    position,
    name: requests[position].name,
    value: requests[position].value,
    cost_to_others: none,
  })

  statements = try draw_up(stock, requests, [team], winners, [cost])
  statements[0]
}

test "a team's holdings are added up, in the goods' order and without zeros" {
  statement = try statement_for(Team { name: "Film" })
  expect statement.winners.map(winner => winner.name) == ["a", "c"] and statement.value == 9
  expect statement.holdings.into_list() == [("van", 1), ("lens", 3)]
}

test "winners that break a limit or a quota get no statements" {
  most = each(0..=4)
  expect (statement_for(Team { name: "Film", limit: most }) is none) == (most < 2)
  expect (statement_for(Team { name: "Film", quotas: [("lens", most)] }) is none) == (most < 3)
}

test "a team's cost has to be between 0 and its winners' total" {
  cost = each(-1..=10)
  expect (statement_for(Team { name: "Film" }, cost) is none) == (cost == -1 or cost == 10)
}
