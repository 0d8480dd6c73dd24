// The checks that boards have been told to do out of turn. They aren't part of the plan.
import ./bench { CheckId }
import ./board { Board }
import ./plan { Plan }

// These go by serial, since an undo can move a board to another row.
pub type OutOfTurn { by_serial: Map<Text, CheckId> = Map() }

pub fn OutOfTurn.new() -> OutOfTurn { OutOfTurn {} }

pub fn OutOfTurn.get(self, board: Board) -> CheckId? { @by_serial.get(board.serial) }

pub fn OutOfTurn.set(edit self, board: Board, check: CheckId) { @by_serial[board.serial] = check }

pub fn OutOfTurn.remove(edit self, board: Board) { _ = @by_serial.swap_remove(board.serial) }

pub spec fn OutOfTurn.are_allowed(self, plan: Plan) -> Bool {
  every board in plan.boards {
    if @get(board.value) is some(check) { board.may_do(plan.checks, check) }
  }
}

// Drops each choice that this plan doesn't allow. Returns the serials of the boards that were still
// waiting to do theirs, as opposed to having answered it or been confirmed.
pub fn OutOfTurn.keep_allowed(edit self, plan: Plan) -> List<Text> {
  claim every board in plan.boards {
    chosen = (old self).get(board.value)
    is_allowed = chosen is some(check) and board.may_do(plan.checks, check)
    @get(board.value) == if is_allowed { chosen } else { none }
  }

  before = copy self
  @by_serial.retain((serial, check) => {
    plan.boards.any(board => board.serial == serial and board.may_do(plan.checks, check))
  })

  plan.boards
    .filter(board => before.is_waiting(board.value) and not @is_waiting(board.value))
    .map(board => "{board.serial}")
}

fn OutOfTurn.is_waiting(self, board: Board) -> Bool {
  @get(board) is some(check) and board.fault is none and board.outcome(check) is none
}
