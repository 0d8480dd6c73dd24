// Editing the lists of faults, checks and boards, and the table of results.
part of app

pub fn App.submit_fault(edit self, form: FaultForm) {
  @change_or_fail((edit plan) => form.enter(edit plan))
  if form.index is none { @selection.fault_row = @plan.faults.size - 1 }
}

pub fn App.delete_fault(edit self) {
  index = @selection.fault_row
  @change((edit plan) => plan.remove_fault(index))
}

pub fn App.selected_check(self) -> CheckId { @plan.checks.key_at(@selection.check_row) }

pub fn App.submit_check(edit self, form: CheckForm) {
  @change_or_fail((edit plan) => form.enter(edit plan))
  if form.id is none { @selection.check_row = @plan.checks.size - 1 }
}

pub fn App.delete_check(edit self) {
  id = @selected_check()
  @change((edit plan) => plan.remove_check(id))
}

pub fn App.submit_board(edit self, form: BoardForm) {
  @change_or_fail((edit plan) => form.enter(edit plan))
  @selection.board_row = @plan.boards.size - 1
  @selection.is_board_open = true
}

pub fn App.delete_board(edit self) {
  index = @selection.board_row
  @change((edit plan) => plan.remove_board(index))
}

// Sets the selected fault's result on the selected check, and moves on to the next cell, so that a
// whole table can be typed without the arrow keys.
pub fn App.enter_result(edit self, outcome: Outcome?) {
  (fault, check) = (@selection.result_row, @plan.checks.key_at(@selection.result_column))
  if not @change((edit plan) => plan.set_result(fault, check, outcome)) { return }
  if @selection.result_row + 1 < @plan.faults.size {
    @selection.result_row += 1
  } else if @selection.result_column + 1 < @plan.checks.size {
    @selection.result_row = 0
    @selection.result_column += 1
  }
}
