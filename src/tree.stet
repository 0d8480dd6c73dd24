// Checks nested under the pass and fail branches of other checks.
//
// A place in a tree is named by its *trail*: the readings that lead there from the top.
import ./bench { CheckId, Outcome }

pub type Tree = end | step(check: CheckId, on_pass: Frozen<Tree>, on_fail: Frozen<Tree>)

// What one check showed.
pub data Reading { check: CheckId, outcome: Outcome }

pub fn Tree.fork(check: CheckId, take on_pass: Tree = :end, take on_fail: Tree = :end) -> Tree {
  :step(check, Frozen.of(on_pass), Frozen.of(on_fail))
}

// Returns the part of the tree that the trail leads to, if it leads anywhere.
pub spec fn Tree.at(self, trail: [Reading]) -> Tree? {
  [reading, ..] = trail else return self
  :step(check, on_pass, on_fail) = self else return none
  if reading.check != check { return none }
  match reading.outcome {
    :passed => on_pass.at(trail[1..])
    :failed => on_fail.at(trail[1..])
  }
}

pub proof fn Tree.goes_one_further(self, trail: [Reading], last: Reading) {
  claim @at(trail + [last]) == if @at(trail) is some(branch) { branch.at([last]) } else { none }

  if trail.first() is some(reading) and self is :step(_, on_pass, on_fail) {
    branch = if reading.outcome is :passed { on_pass.value } else { on_fail.value }
    branch.goes_one_further(trail[1..], last)
  }
}

// Returns the check that the tree asks for after these readings.
pub spec fn Tree.next_check(self, trail: [Reading]) -> CheckId? {
  if @at(trail) is some(:step(check, _, _)) { check } else { none }
}

pub proof fn Tree.asks_for_each_reading(self, trail: [Reading], depth: Int) {
  require @at(trail) is not none, 0 <= depth < trail.size
  claim @next_check(trail[..depth]) == trail[depth].check

  if depth > 0 and self is :step(_, on_pass, on_fail) {
    branch = if trail[0].outcome is :passed { on_pass.value } else { on_fail.value }
    branch.asks_for_each_reading(trail[1..], depth - 1)
  }
}

pub spec fn Tree.has(self, id: CheckId) -> Bool {
  :step(check, on_pass, on_fail) = self else return false
  check == id or on_pass.has(id) or on_fail.has(id)
}

// Whether the check is at the end of the trail, or anywhere under that.
pub fn Tree.has_from(self, trail: [Reading], id: CheckId) -> Bool {
  claim if @at(trail) is some(branch) { result == branch.has(id) }

  :step(check, on_pass, on_fail) = self else return false
  match trail.first()?.outcome {
    some(:passed) => on_pass.has_from(trail[1..], id)
    some(:failed) => on_fail.has_from(trail[1..], id)
    none => check == id or on_pass.has_from([], id) or on_fail.has_from([], id)
  }
}

pub type Edit =
  // Puts a check here. Whatever was here moves under its pass branch.
  | insert(CheckId)
  // Removes the step, and moves one of its branches up to take its place.
  | keep_only(Outcome)
  | swap_branches
  // Removes the step and all that's under it.
  | clear

// What each edit leaves in the place where it's made.
spec fn Edit.turns(self, before: Tree, after: Tree) -> Bool {
  match (self, before) {
    (:insert(check), _) => after is :step(top, on_pass, on_fail)
      and top == check
      and on_pass.value == before
      and on_fail.value is :end
    (:keep_only(outcome), :step(check, _, _)) => before.at([Reading { check, outcome }]) == after
    (:swap_branches, :step(check, on_pass, on_fail)) => after == :step(check, on_fail, on_pass)
    (:clear, _) | (_, :end) => after is :end
  }
}

// The trees are the same but for this edit, at the end of the trail.
pub spec fn Edit.turns_at(self, trail: [Reading], before: Tree, after: Tree) -> Bool {
  [reading, ..] = trail else return @turns(before, after)
  (:step(check, on_pass, on_fail), :step(new_check, new_pass, new_fail)) =
    (before, after) else return false
  new_check == check and match reading.outcome {
    :passed =>
      new_fail.value == on_fail.value and @turns_at(trail[1..], on_pass.value, new_pass.value)
    :failed =>
      new_pass.value == on_pass.value and @turns_at(trail[1..], on_fail.value, new_fail.value)
  }
}

// Returns the tree with an edit made at the end of the trail.
pub fn Tree.edited(self, trail: [Reading], change: Edit) -> Tree {
  claim change.turns_at(trail, self, result)
  claim @at(trail) is some(before)
    and result.at(trail) is some(after)
    and change.turns(before, after)

  // **Every other branch is left as it was,** and so are the steps above this place.
  claim every route: List<Reading> {
    trail.is_prefix_of(route) or result.next_check(route) == @next_check(route)
  }

  [reading, ..] = trail else return @edited_at_top(change)
  :step(check, on_pass, on_fail) = self else panic("a trail leads to a place in the tree")
  if reading.check != check { panic("a trail names the checks on its way") }
  match reading.outcome {
    :passed => Tree.fork(check, on_pass.edited(trail[1..], change), on_fail.value)
    :failed => Tree.fork(check, on_pass.value, on_fail.edited(trail[1..], change))
  }
}

fn Tree.edited_at_top(self, change: Edit) -> Tree {
  match (change, self) {
    (:insert(check), _) => Tree.fork(check, self)
    (:keep_only(:passed), :step(_, on_pass, _)) => on_pass.value
    (:keep_only(:failed), :step(_, _, on_fail)) => on_fail.value
    (:swap_branches, :step(check, on_pass, on_fail)) => :step(check, on_fail, on_pass)
    (:clear, _) | (_, :end) => :end
  }
}
