const path: List<Decision> = List.filled_by(3, i => Decision { offer: u32(i), is_accepted: true })

// Has a branch at each depth from 0, with these ceilings.
fn agenda_of(ceilings: [Int]) -> Agenda {
  var agenda = Agenda()
  for depth, ceiling in ceilings {
    agenda.put_off(
      path[..depth],
      Split { offer: depth, is_accepted: false, fraction: 0.5, bound: 0.0 },
      ceiling,
    )
  }

  agenda
}

test "with room, the highest branch is next, and it carries its own decisions" {
  var agenda = agenda_of([7, 9, 8])
  branch = try agenda.next(path, 0, room: 100)
  expect branch.ceiling == 9 and branch.depth == 0 and branch.replay == path[..1]
  expect agenda.ceiling() == 8
}

test "without room, the latest branch is next" {
  var agenda = agenda_of([7, 9, 8])
  branch = try agenda.next(path, 0, room: 0)
  expect branch.ceiling == 8 and branch.depth == 2 and branch.replay.is_empty()
  expect agenda.ceiling() == 9
}

test "whatever the room, each branch that could beat the best is resumed once" {
  room = each(0..8)
  var agenda = agenda_of([7, 9, 8, 10]), resumed = List<Int>()
  while agenda.next(path, 7, room) is some(branch) { resumed.push(branch.ceiling) }
  expect resumed.sorted() == [8, 9, 10] and agenda.is_empty() and agenda.held == 0
}
