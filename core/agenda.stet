// The branches that a search has put off.
//
// It's best to resume the one with the highest ceiling, but each then needs its own copy of the
// decisions that lead to it. Once those fill their room, the latest branch is resumed first. That
// takes no more memory, since its decisions are the start of the current branch's.

import ./choices { Decision }
import ./history { Split }

// A branch that keeps the first `depth` of the current decisions, makes those in `replay`, and then
// makes its split. It has no selection that's worth more than its ceiling.
pub data Branch {
  depth: Size,
  replay: List<Decision> = [],
  split: Split,
  ceiling: Int,

  // All the decisions before its split, as they were when it was put off.
  path: ProofOnly<List<Decision>>,
}

pub type Agenda {
  recent: List<Branch> = [],
  shelved: Heap<Branch> = Heap(),

  // How many decisions the shelved branches hold.
  pub readonly held: Int = 0,
}
  claim is_heap(@shelved.items(), is_higher)

pub fn Agenda.new() -> Agenda {
  claim result.is_empty()

  Agenda {}
}

pub fn Agenda.is_empty(self) -> Bool {
  claim result == @branches().is_empty()

  @recent.is_empty() and @shelved.is_empty()
}

// The highest ceiling of any branch, or 0 if there are none.
pub fn Agenda.ceiling(self) -> Int {
  claim if @is_empty() { result == 0 }
  claim every branch in @branches() { branch.ceiling <= result }

  // No shelved branch is higher than the first.
  proof heap_root_is_minimum(@shelved.items(), is_higher)
  max(@recent.map(branch => branch.ceiling).max() else 0, @shelved.peek()?.ceiling else 0)
}

// Puts off the branch that makes this split after the current `decisions`.
pub fn Agenda.put_off(edit self, decisions: [Decision], split: Split, ceiling: Int) {
  spec added = Branch { depth: 0, split, ceiling, path: proof_only(decisions) }
  claim if (old self).can_resume_from(decisions) { @can_resume_from(decisions) }
  claim @has(added) and every branch in (old self).branches() { @has(branch) }
  claim every branch in @branches() { (old self).has(branch) or branch.is_same(added) }

  @recent.push(Branch { depth: decisions.size, split, ceiling, path: proof_only(decisions) })
}

// Removes the branch to resume after the current `decisions`, and drops any on the way that can't
// beat `best_value`. It shelves a branch only if they'd then hold at most `room` decisions.
pub fn Agenda.next(edit self, decisions: [Decision], best_value: Int, room: Size) -> Branch? {
  spec could_resume = (old self).can_resume_from(decisions)
  claim if result is none { @is_empty() }

  // No branch is made up, and none that could beat the best is lost.
  claim every branch in @branches() { (old self).has(branch) }
  claim if result is some(next) { (old self).has(next) }
  claim every branch in (old self).branches() {
    branch.ceiling <= best_value or @has(branch) or (result is some(next) and next.is_same(branch))
  }

  // The result leads back to where it was put off, and going there leaves the others in reach.
  claim if could_resume and result is some(next) {
    next.depth <= decisions.size
      and next.path == decisions[..next.depth] + next.replay
      and @can_resume_from(decisions[..next.depth])
  }

  while @recent.pop() is some(branch) {
    invariant @is_left_of(old self, best_value)
    invariant if could_resume { @can_resume_from(decisions) }

    if branch.ceiling <= best_value { continue }
    if @held + branch.depth >= room { return branch }

    @held += branch.depth + 1
    @shelved.push(Branch { ..branch, depth: 0, replay: decisions[..branch.depth] }, is_higher)
  }

  while @shelved.pop(is_higher) is some(branch) {
    invariant @recent.is_empty() and @is_left_of(old self, best_value)

    @held -= branch.replay.size + 1

    // An empty heap keeps its memory, and this isn't called again if the last branch is ruled out.
    if @shelved.is_empty() { @shelved = Heap() }
    if branch.ceiling > best_value { return branch }
  }

  none
}

// Among equals the deeper one goes first, as it's nearer to a whole selection.
fn is_higher(a: Branch, b: Branch) -> Bool {
  (a.ceiling, a.replay.size) > (b.ceiling, b.replay.size)
}

pub spec fn Agenda.branches(self) -> [Branch] { @recent + @shelved.items() }

pub spec fn Agenda.has(self, branch: Branch) -> Bool {
  any each in @branches() { each.is_same(branch) }
}

// Shelving a branch changes only how it's reached.
pub spec fn Branch.is_same(self, other: Branch) -> Bool {
  @path == other.path
    and @split.offer == other.split.offer
    and @split.is_accepted == other.split.is_accepted
    and @ceiling == other.ceiling
}

// The recent branches were put off on the way to these decisions, in order, and the shelved ones
// hold all of theirs.
pub spec fn Agenda.can_resume_from(self, decisions: [Decision]) -> Bool {
  (every i, branch in @recent {
    branch.depth <= decisions.size
      and branch.path == decisions[..branch.depth]
      and branch.replay.is_empty()
      and every j in 0..i { @recent[j].depth <= branch.depth }
  }) and every branch in @shelved.items() { branch.depth == 0 and branch.path == branch.replay }
}

spec fn Agenda.is_left_of(self, before: Agenda, best_value: Int) -> Bool {
  (every branch in @branches() { before.has(branch) })
    and every branch in before.branches() { branch.ceiling <= best_value or @has(branch) }
}
