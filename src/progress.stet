// How far a board has got through today's guide.
import ./bench { CheckId }
import ./board { Board }
import ./forecast
import ./guide { Guide }
import ./outline { Point }
import ./plan { Plan }
import ./suspects

pub data Progress {
  // Its trail is all of the board's readings, including any that are off today's route.
  point: Point,
  // What the board is asked for. That's none at an end, and once its fault is confirmed.
  step: Step?,
}

pub data Step { number: Size, check: CheckId }

pub fn Progress.new(guide: Guide, board: Board) -> Progress {
  plan = guide.plan.value
  row = row_reached(guide, board)
  left = suspects.narrow_by_all(plan, guide.points[row].suspects, board.readings)
  point = Point { trail: board.readings, suspects: left, check: guide.points[row].check }
  if point.check is some(check) and board.fault is none {
    Progress { point, step: Step { number: guide.numbers[row], check } }
  } else {
    Progress { point, step: none }
  }
}

// Follows the tree from the top, for as long as the board has a reading for the check.
fn row_reached(guide: Guide, board: Board) -> Size {
  var row: Size = 0
  while guide.points[row].check is some(check) and board.outcome(check) is some(outcome) {
    row = outline.branch_row(guide.points, row, outcome)
  }

  row
}

// What a board can be confirmed with: its suspects, the likeliest first, then the other faults, and
// then none, for "not known".
pub fn Progress.faults_to_offer(self, plan: Plan) -> List<Size?> {
  var offered = List<Size?>()
  for (suspect, _) in forecast.chances(plan, @point) { offered.push(suspect) }
  suspected = Set.of(@point.suspects)
  for fault in 0..plan.faults.size {
    if not suspected.has(fault) { offered.push(fault) }
  }

  offered.push(none)
  offered
}
