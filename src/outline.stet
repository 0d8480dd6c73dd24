// The tree laid out from top to bottom, with the suspects that are left at every point.
import ./bench { CheckId }
import ./order
import ./plan { Plan }
import ./suspects
import ./tree { Reading, Tree }

pub data Point {
  trail: List<Reading>,
  suspects: List<Size>,
  // The check to do here, or none at the end of a branch.
  check: CheckId?,
}

pub fn Point.is_confused(self) -> Bool {
  @check is none and suspects.verdict(@suspects) is :confused
}

// **The real fault is never ruled out,** and no fault that contradicts a reading is kept. The check
// here is also safe to do after these readings.
spec fn is_right(plan: Plan, point: Point) -> Bool {
  suspects.are_exact(plan, point.trail, point.suspects)
    and if point.check is some(check) {
      order.may_follow(plan.checks, point.trail, check)
    } else {
      true
    }
}

// Each step is followed by all of its fail branch, which is usually the shorter, and then by all of
// its pass branch.
pub fn points(plan: Plan) -> List<Point> {
  claim every point in result { is_right(plan, point) }

  var found = List<Point>()
  add_points(edit found, plan, plan.tree, [], suspects.at_start(plan))
  found
}

fn add_points(edit found: List<Point>, plan: Plan, tree: Tree, trail: [Reading], left: [Size]) {
  proved require suspects.are_exact(plan, trail, left), order.is_in_order(plan.checks, trail, tree)
  proved require every point in found { is_right(plan, point) }
  claim every point in found { is_right(plan, point) }

  :step(check, on_pass, on_fail) =
    tree else return found.push(Point { trail, suspects: left, check: none })

  found.push(Point { trail, suspects: left, check })
  failed = Reading { check, outcome: :failed }
  passed = Reading { check, outcome: :passed }
  add_points(edit found, plan, on_fail.value, trail + [failed], suspects.narrow(plan, left, failed))
  add_points(edit found, plan, on_pass.value, trail + [passed], suspects.narrow(plan, left, passed))
}

// Returns the rows at which the pass and fail branches of the step in this row begin.
pub fn branch_rows(all: [Point], row: Size) -> (Size, Size) {
  var pass_row = row + 2
  while all[pass_row].trail.size > all[row].trail.size + 1 { pass_row += 1 }
  (pass_row, row + 1)
}
