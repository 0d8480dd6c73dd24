// Checks nested under the pass and fail branches of other checks.
//
// A place in a tree is named by its *trail*: the readings that lead there from the top.
import ./bench { CheckId, Outcome }

pub type Tree = end | step(check: CheckId, on_pass: Frozen<Tree>, on_fail: Frozen<Tree>)

// What one check showed.
pub data Reading { check: CheckId, outcome: Outcome }

pub fn Tree.fork(check: CheckId, take on_pass: Tree = :end, take on_fail: Tree = :end) -> Tree {
  :step(check, Frozen.of(on_pass), Frozen.of(on_fail))
}

// Returns the part of the tree that the trail leads to, if it leads anywhere.
pub spec fn Tree.at(self, trail: [Reading]) -> Tree? {
  [reading, ..] = trail else return self
  :step(check, on_pass, on_fail) = self else return none
  if reading.check != check { return none }
  match reading.outcome {
    :passed => on_pass.at(trail[1..])
    :failed => on_fail.at(trail[1..])
  }
}

// Returns the check that the tree asks for after these readings.
pub spec fn Tree.next_check(self, trail: [Reading]) -> CheckId? {
  if @at(trail) is some(:step(check, _, _)) { check } else { none }
}

pub type Edit =
  // Puts a check here. Whatever was here moves under its pass branch.
  | insert(CheckId)
  // Removes the step, and moves one of its branches up to take its place.
  | keep_only(Outcome)
  | swap_branches
  // Removes the step and all that's under it.
  | clear

// Returns the tree with an edit made at the end of the trail.
pub fn Tree.edited(self, trail: [Reading], change: Edit) -> Tree {
  [reading, ..] = trail else return @edited_at_top(change)
  :step(check, on_pass, on_fail) = self else panic("a trail leads to a place in the tree")
  match reading.outcome {
    :passed => Tree.fork(check, on_pass.edited(trail[1..], change), on_fail.value)
    :failed => Tree.fork(check, on_pass.value, on_fail.edited(trail[1..], change))
  }
}

fn Tree.edited_at_top(self, change: Edit) -> Tree {
  match (change, self) {
    (:insert(check), _) => Tree.fork(check, self)
    (:keep_only(:passed), :step(_, on_pass, _)) => on_pass.value
    (:keep_only(:failed), :step(_, _, on_fail)) => on_fail.value
    (:swap_branches, :step(check, on_pass, on_fail)) => :step(check, on_fail, on_pass)
    (:clear, _) | (_, :end) => :end
  }
}
