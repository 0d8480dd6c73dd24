// How far a board has got through today's guide.
import ./bench { CheckId }
import ./board { Board }
import ./forecast
import ./guide { Guide }
import ./order
import ./outline { Point }
import ./plan { Plan }
import ./suspects

pub data Progress {
  // This has all of the board's readings, including any that are off today's route.
  point: Point,
  // What the board is asked for. That's none at an end, unless a check is chosen out of turn, and
  // once its fault is confirmed.
  step: Step?,
}

// A check that's out of turn has no number.
pub data Step { number: Size?, check: CheckId }

pub fn Progress.new(guide: Guide, board: Board, out_of_turn: CheckId? = none) -> Progress {
  proved require if out_of_turn is some(check) { board.may_do(guide.plan.checks, check) }

  // Its suspects are the faults that fit all its readings.
  claim result.point.readings == board.readings
  claim suspects.are_exact(guide.plan.value, board.readings, result.point.suspects)

  // It stands where its readings lead, and unless it's confirmed, is asked for the step there,
  // or for the check that's out of turn.
  claim any row, point in guide.points {
    stands_at(board, point)
      and result.point.check == point.check
      and if out_of_turn is some(check) {
        result.step == Step { number: none, check }
      } else if result.step is some(step) {
        board.fault is none
          and point.check == step.check
          and step.number is not none
          and guide.numbers.get(row) == step.number
      } else {
        board.fault is not none or point.check is none
      }
  }

  // **No check is done twice, and no board is powered before that's safe.**
  claim if result.step is some(step) {
    order.may_follow(guide.plan.checks, board.readings, step.check)
  }

  plan = guide.plan.value
  row = row_reached(guide, board)
  left = suspects.narrow_by_all(plan, guide.points[row].suspects, board.readings)
  point = Point { readings: board.readings, suspects: left, check: guide.points[row].check }
  if out_of_turn is some(check) {
    Progress { point, step: Step { number: none, check } }
  } else if point.check is some(check) and board.fault is none {
    Progress { point, step: Step { number: guide.numbers[row], check } }
  } else {
    Progress { point, step: none }
  }
}

// **A board's confirmed fault is always among its suspects.**
pub proof fn suspects_the_confirmed_fault(guide: Guide, index: Size) {
  require index < guide.plan.boards.size

  spec board = guide.plan.boards[index].value
  claim if board.fault is some(fault) { Progress.new(guide, board).point.suspects.has(fault) }
}

// The board has every reading on the way to this point, and none for the check here.
spec fn stands_at(board: Board, point: Point) -> Bool {
  (every reading in point.readings { board.readings.has(reading) })
    and every reading in board.readings { reading.check != point.check }
}

// Follows the tree from the top, for as long as the board has a reading for the check.
fn row_reached(guide: Guide, board: Board) -> Size {
  claim result < guide.points.size, stands_at(board, guide.points[result])

  var row: Size = 0
  while guide.points[row].check is some(check) and board.outcome(check) is some(outcome) {
    row = outline.branch_row(guide.points, row, outcome)
  }

  row
}

// What a board can be confirmed with: its suspects, the likeliest first, then the other faults, and
// then none, for "not known".
pub fn Progress.faults_to_offer(self, plan: Plan) -> List<Size?> {
  var offered = List<Size?>()
  for (suspect, _) in forecast.chances(plan, @point) { offered.push(suspect) }
  suspected = Set.of(@point.suspects)
  for fault in 0..plan.faults.size {
    if not suspected.has(fault) { offered.push(fault) }
  }

  offered.push(none)
  offered
}
