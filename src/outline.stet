// The tree laid out from top to bottom, with the suspects that are left at every point.
import ./bench { CheckId, Outcome }
import ./order
import ./plan { Plan }
import ./suspects
import ./tree { Reading, Tree }

// A point in a diagnosis: what has been read so far, and the faults that fit that.
pub data Point {
  // In the outline, these are the trail to the point's place. A real board's needn't be a trail.
  readings: List<Reading>,
  suspects: List<Size>,
  // The check to do here, or none at the end of a branch.
  check: CheckId?,
}

pub fn Point.is_confused(self) -> Bool {
  @check is none and suspects.verdict(@suspects) is :confused
}

// **The real fault is never ruled out,** and no fault that contradicts a reading is kept. The check
// here is the tree's, and is safe to do after these readings.
pub spec fn is_right(plan: Plan, point: Point) -> Bool {
  suspects.are_exact(plan, point.readings, point.suspects)
    and plan.tree.at(point.readings) is not none
    and point.check == plan.tree.next_check(point.readings)
    and if point.check is some(check) {
      order.may_follow(plan.checks, point.readings, check)
    } else {
      true
    }
}

// This outcome of the point's check leads straight to `next`.
pub spec fn Point.leads_to(self, outcome: Outcome, next: Point) -> Bool {
  @check is some(check) and next.readings == @readings + [Reading { check, outcome }]
}

pub spec fn has_both_branches(all: [Point], row: Int) -> Bool {
  0 <= row < all.size
    and (all[row].check is none
      or (any later in row + 1..all.size { all[row].leads_to(:passed, all[later]) })
        and (any later in row + 1..all.size { all[row].leads_to(:failed, all[later]) }))
}

// The list starts at the top of the tree, misses no branch, and has no place twice.
pub spec fn is_outline(plan: Plan, all: [Point]) -> Bool {
  all.size > 0
    and all[0].readings.size == 0
    and (every point in all { is_right(plan, point) })
    and (every row in 0..all.size { has_both_branches(all, row) })
    and (every row in 0..all.size {
      every earlier in 0..row { all[earlier].readings != all[row].readings }
    })
}

// **No board falls off the outline.** Wherever its readings lead in the tree, that place is listed.
pub proof fn has_every_place(plan: Plan, all: [Point], trail: [Reading]) {
  require is_outline(plan, all), plan.tree.at(trail) is not none
  claim any point in all { point.readings == trail }
  decreases trail.size

  if trail.last() is some(last) {
    above = trail[..trail.size - 1]
    plan.tree.goes_one_further(above, last)
    has_every_place(plan, all, above)
  }
}

// Each step is followed by all of its fail branch, which is usually the shorter, and then by all of
// its pass branch.
pub fn points(plan: Plan) -> List<Point> {
  claim is_outline(plan, result)

  var found = List<Point>()
  add_points(edit found, plan, plan.tree, [], suspects.at_start(plan))
  found
}

fn add_points(edit found: List<Point>, plan: Plan, tree: Tree, trail: [Reading], left: [Size]) {
  proved require suspects.are_exact(plan, trail, left), order.is_in_order(plan.checks, trail, tree)
  proved require plan.tree.at(trail) == tree
  spec top = old found.size
  claim found.size > top, found[top].readings == trail
  claim every row in 0..top { identical(found[row], (old found)[row]) }
  claim every row in top..found.size { is_right(plan, found[row]) }
  claim every row in top..found.size { has_both_branches(found, row) }
  claim every row in top..found.size { trail.is_prefix_of(found[row].readings) }
  claim every row in top..found.size {
    every earlier in top..row { found[earlier].readings != found[row].readings }
  }

  :step(check, on_pass, on_fail) =
    tree else return found.push(Point { readings: trail, suspects: left, check: none })

  found.push(Point { readings: trail, suspects: left, check })
  failed = Reading { check, outcome: :failed }
  passed = Reading { check, outcome: :passed }
  proof plan.tree.goes_one_further(trail, failed)
  proof plan.tree.goes_one_further(trail, passed)
  add_points(edit found, plan, on_fail.value, trail + [failed], suspects.narrow(plan, left, failed))
  spec pass_row = found.size
  add_points(edit found, plan, on_pass.value, trail + [passed], suspects.narrow(plan, left, passed))

  // These are the rows at which the two branches begin.
  prove found[top].leads_to(:failed, found[top + 1])
    and found[top].leads_to(:passed, found[pass_row])
}

// Returns the row that this outcome of the step in `row` leads to.
pub fn branch_row(all: [Point], row: Size, outcome: Outcome) -> Size {
  proved require has_both_branches(all, row), all[row].check is not none
  claim row < result < all.size, all[row].leads_to(outcome, all[result])

  check = all[row].check else panic("only a step has branches")
  trail = all[row].readings + [Reading { check, outcome }]
  for later in row + 1..all.size {
    if all[later].readings == trail { return later }
  }

  prove false  // The search never gets this far.
  panic("both branches of a step come after it")
}
