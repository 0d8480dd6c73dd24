// The plans that undo and redo lead to.
import ./plan { Plan }
import ./selection { Selection }

// An earlier or later plan, and where to look to see how it differs.
pub data Version { plan: Frozen<Plan>, selection: Selection }

pub type History { earlier: List<Version> = [], later: List<Version> = [] }

pub fn History.new() -> History { History {} }

// Records how things stood before a new change, which leaves nothing to redo.
pub fn History.record(edit self, take before: Version) {
  @earlier.push(before)
  @later.clear()
}

// Returns the version to go back to, and keeps the current plan for redo.
pub fn History.undo(edit self, take current: Frozen<Plan>) -> Version? {
  version = try @earlier.pop()
  @later.push(Version { ..version, plan: current })
  version
}

// Returns the version to go on to, and keeps the current plan for undo.
pub fn History.redo(edit self, take current: Frozen<Plan>) -> Version? {
  version = try @later.pop()
  @earlier.push(Version { ..version, plan: current })
  version
}
