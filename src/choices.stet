// The checks that boards have been told to do out of turn. They aren't part of the plan.
import ./bench { CheckId }
import ./board { Board }
import ./plan { Plan }

// These go by serial, since an undo can move a board to another row.
pub type Choices { by_serial: Map<Text, CheckId> = Map() }

pub fn Choices.new() -> Choices { Choices {} }

pub fn Choices.get(self, board: Board) -> CheckId? { @by_serial.get(board.serial) }

pub fn Choices.set(edit self, board: Board, check: CheckId) { @by_serial[board.serial] = check }

pub fn Choices.remove(edit self, board: Board) { _ = @by_serial.swap_remove(board.serial) }

// Drops each choice that this plan doesn't allow. Returns the serials of the boards that were still
// waiting to do theirs, as opposed to having answered it or been confirmed.
pub fn Choices.keep_allowed(edit self, plan: Plan) -> List<Text> {
  @by_serial.retain((serial, _) => plan.boards.any(board => board.serial == serial))
  var interrupted = List<Text>()
  for board in plan.boards {
    check = @get(board.value) else continue
    if board.may_do(plan.checks, check) { continue }
    @remove(board.value)
    if board.fault is none and board.outcome(check) is none { interrupted.push(board.serial) }
  }

  interrupted
}
