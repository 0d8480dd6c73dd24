// How far a board has got through today's guide.
import ./board { Board }
import ./guide { Guide }
import ./outline { Point }
import ./suspects

pub data Progress {
  // Its trail is all of the board's readings, including any that are off today's route.
  point: Point,
  // The number of the step at which the board stands, or none at an end.
  step: Size?,
}

pub fn Progress.new(guide: Guide, board: Board) -> Progress {
  plan = guide.plan.value
  row = row_reached(guide, board)
  left = suspects.narrow_by_all(plan, guide.points[row].suspects, board.readings)
  Progress {
    point: Point { trail: board.readings, suspects: left, check: guide.points[row].check },
    step: guide.numbers.get(row),
  }
}

// Follows the tree from the top, for as long as the board has a reading for the check.
fn row_reached(guide: Guide, board: Board) -> Size {
  var row: Size = 0
  while guide.points[row].check is some(check) and board.outcome(check) is some(outcome) {
    row = outline.branch_row(guide.points, row, outcome)
  }

  row
}
