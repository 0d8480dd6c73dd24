// Diagnosing the open board.
part of app

// The board that's selected, or open.
pub fn App.board(self) -> read Board { @plan.boards[@selection.board_row].value }

pub fn App.progress(self) -> Progress { @progress_of(@selection.board_row) }

pub fn App.progress_of(self, row: Size) -> Progress {
  board = @plan.boards[row].value
  Progress.new(@guide.value, board, @out_of_turn.get(board))
}

pub fn App.choose_out_of_turn(edit self, check: CheckId) {
  require @board().may_do(@plan.checks, check)
  claim @progress().step == Step { number: none, check }

  // There's nothing to save, or to undo.
  claim identical(self, App { ..old self, out_of_turn: @out_of_turn, dialog: none })

  @out_of_turn.set(@board(), check)
  @dialog = none
}

pub fn App.is_out_of_turn(self) -> Bool { @out_of_turn.get(@board()) is not none }

pub fn App.drop_out_of_turn(edit self) { @out_of_turn.remove(@board()) }

pub fn App.record_reading(edit self, outcome: Outcome) {
  // **A reading goes to the open board, for the check that it's asked for,** and nowhere else.
  claim @plan.keeps_faults_checks_and_tree(old @plan.value)
  claim if (old self).progress().step is some(step) {
    readings = (old self).board().readings + [Reading { check: step.check, outcome }]
    @plan.has_set_board_record(old @plan.value, old @selection.board_row, readings, none)
  } else {
    @revision == old @revision
  }

  check = @progress().step?.check else return @warning.add("This board has no check to do.")
  index = @selection.board_row
  @change((edit plan) => plan.add_reading(index, Reading { check, outcome }))
}

pub fn App.take_back_reading(edit self) {
  index = @selection.board_row
  @change((edit plan) => plan.take_back_reading(index))
}

pub fn App.offer_faults(edit self) {
  confirmed = @board().fault
  options = @progress().faults_to_offer(@plan.value)
  row = options.find(confirmed) else panic("every fault is offered, and so is none")
  @dialog = :pick_fault(Picker { options, row: if confirmed is none { 0 } else { row } })
}

// Confirms the fault, or asks first if the open board's readings rule it out.
pub fn App.choose_fault(edit self, choice: Size?) {
  if choice is some(fault) and not @progress().point.suspects.has(fault) {
    @dialog = :overrule_results(fault)
    return
  }

  index = @selection.board_row
  @change((edit plan) => plan.confirm(index, choice))
}

pub fn App.overrule_results(edit self, fault: Size) {
  index = @selection.board_row
  @change((edit plan) => plan.confirm_despite_results(index, fault))
}
