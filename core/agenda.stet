// The branches that a search has put off.
//
// It's best to resume the one with the highest ceiling, but each then needs its own copy of the
// decisions that lead to it. Once those fill their room, the latest branch is resumed first. That
// takes no more memory, since its decisions are the start of the current branch's.

import ./choices { Decision }
import ./history { Split }

// A branch that keeps the first `depth` of the current decisions, makes those in `replay`, and then
// makes its split. It has no selection that's worth more than its ceiling.
pub data Branch { depth: Size, replay: List<Decision> = [], split: Split, ceiling: Int }

pub type Agenda {
  recent: List<Branch> = [],
  shelved: Heap<Branch> = Heap(),

  // How many more decisions the shelved branches may hold.
  room: Int,
}

pub fn Agenda.new(room: Size) -> Agenda { Agenda { room } }

pub fn Agenda.is_empty(self) -> Bool { @recent.is_empty() and @shelved.is_empty() }

// The highest ceiling of any branch, or 0 if there are none.
pub fn Agenda.ceiling(self) -> Int {
  claim if @is_empty() { result == 0 }

  max(@recent.map(branch => branch.ceiling).max() else 0, @shelved.peek()?.ceiling else 0)
}

pub fn Agenda.put_off(edit self, depth: Size, split: Split, ceiling: Int) {
  @recent.push(Branch { depth, split, ceiling })
}

// Removes the branch to resume after the current `decisions`, and drops any on the way that can't
// beat `best_value`.
pub fn Agenda.next(edit self, decisions: [Decision], best_value: Int) -> Branch? {
  while @recent.pop() is some(branch) {
    if branch.ceiling <= best_value { continue }
    if branch.depth >= @room { return branch }

    @room -= branch.depth + 1
    @shelved.push(Branch { ..branch, depth: 0, replay: decisions[..branch.depth] }, is_higher)
  }

  while @shelved.pop(is_higher) is some(branch) {
    @room += branch.replay.size + 1
    if branch.ceiling > best_value { return branch }
  }

  none
}

// Among equals the deeper one goes first, as it's nearer to a whole selection.
fn is_higher(a: Branch, b: Branch) -> Bool {
  (a.ceiling, a.replay.size) > (b.ceiling, b.replay.size)
}
