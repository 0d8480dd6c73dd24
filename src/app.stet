// The state of the editor, and what the user can do to it. This module draws nothing.
import ./advice { Advice }
import ./bench { CheckId, Outcome }
import ./board { Board }
import ./forms { BoardForm, CheckForm, FaultForm, Invalid }
import ./guide { Guide }
import ./history { History, Version }
import ./order
import ./out_of_turn { OutOfTurn }
import ./outline { Point }
import ./plan { Plan }
import ./progress { Progress, Step }
import ./refusal { Refusal }
import ./selection { Selection }
import ./tree { Edit, Reading }

pub type Dialog =
  | fault(FaultForm)
  | check(CheckForm)
  | pick_check(row: Size)
  | delete_step
  | replace_guide(path: Text)
  | board(BoardForm)
  | pick_out_of_turn(row: Size)
  | pick_fault(row: Size)
  | overrule_results(fault: Size)

// Asks the workspace to write the guide to its file.
pub type WriteRequest = if_new | replacing

pub type App {
  pub readonly plan: Frozen<Plan>,
  // This is worked out again whenever the plan changes.
  pub readonly guide: Frozen<Guide>,
  // Goes up whenever the plan changes, even by an undo.
  pub readonly revision: Int = 0,
  history: History = History.new(),
  out_of_turn: OutOfTurn = OutOfTurn.new(),
  pub selection: Selection = Selection {},
  pub dialog: Dialog? = none,
  // What the last key did, or why it did nothing. The next key clears them.
  pub notice: Text = "",
  pub warning: Text = "",
  pub save_failure: Text? = none,
  pub write_request: WriteRequest? = none,
}
  // What's shown and printed is never that of an earlier plan.
  claim identical(@guide.plan.value, @plan.value)
  // **No choice outlasts a change that makes it unsafe,** or answers it, or confirms its board.
  claim @out_of_turn.are_allowed(@plan.value)
  // Saving goes by the revision, so no change may get past it.
  claim every method {
    @revision > old @revision
      or @revision == old @revision and identical(@plan.value, old @plan.value)
  }

pub fn App.new(take plan: Plan) -> App {
  frozen = Frozen.of(plan)
  App { plan: frozen, guide: Frozen.of(Guide.new(frozen)) }
}

// Whether the plan has been changed since it was opened, even if that was undone.
pub fn App.has_changed(self) -> Bool { @revision != 0 }

// Makes a change to the plan and returns true, or else tells the user why it can't be made.
fn App.change(edit self, apply: fn(edit Plan) fails Refusal | Invalid) -> ignorable Bool {
  var changed = copy @plan.value
  apply(edit changed) catch e {
    @warning = match e {
      Refusal(refusal) => refusal.message()
      Invalid(invalid) => invalid.message
    }

    return false
  }

  @dialog = none
  if changed != @plan.value {
    @history.record(Version { plan: @plan, selection: @selection })
    @replace_plan(Frozen.of(changed))
  }

  true
}

pub fn App.undo(edit self) {
  version = @history.undo(@plan) else return @warning.add("There's nothing to undo.")
  @restore(version)
}

pub fn App.redo(edit self) {
  version = @history.redo(@plan) else return @warning.add("There's nothing to redo.")
  @restore(version)
}

fn App.restore(edit self, version: Version) {
  @selection.return_to(version.selection)
  @replace_plan(version.plan)
}

// Puts another plan in place, and brings all that depends on it up to date.
fn App.replace_plan(edit self, take plan: Frozen<Plan>) {
  @plan = plan
  @revision += 1
  @guide = Frozen.of(Guide.new(@plan))
  @selection.keep_within(@guide.value)
  for serial in @out_of_turn.keep_allowed(@plan.value) {
    @warning.add("Board {serial} can no longer do its check out of turn, so that's dropped. ")
  }
}

pub fn App.submit_fault(edit self, form: FaultForm) {
  if @change((edit plan) => form.enter(edit plan)) and form.index is none {
    @selection.fault_row = @plan.faults.size - 1
  }
}

pub fn App.delete_fault(edit self) {
  index = @selection.fault_row
  @change((edit plan) => plan.remove_fault(index))
}

pub fn App.selected_check(self) -> CheckId { @plan.checks.key_at(@selection.check_row) }

pub fn App.submit_check(edit self, form: CheckForm) {
  if @change((edit plan) => form.enter(edit plan)) and form.id is none {
    @selection.check_row = @plan.checks.size - 1
  }
}

pub fn App.delete_check(edit self) {
  id = @selected_check()
  @change((edit plan) => plan.remove_check(id))
}

// Sets the selected fault's result on the selected check, and moves on to the next cell, so that a
// whole table can be typed without the arrow keys.
pub fn App.enter_result(edit self, outcome: Outcome?) {
  (fault, check) = (@selection.result_row, @plan.checks.key_at(@selection.result_column))
  if not @change((edit plan) => plan.set_result(fault, check, outcome)) { return }
  if @selection.result_row + 1 < @plan.faults.size {
    @selection.result_row += 1
  } else if @selection.result_column + 1 < @plan.checks.size {
    @selection.result_row = 0
    @selection.result_column += 1
  }
}

// The point of the tree that's selected.
pub fn App.point(self) -> read Point { @guide.points[@selection.tree_row] }

pub fn App.edit_tree(edit self, change: Edit) -> ignorable Bool {
  trail = copy @point().readings
  @change((edit plan) => plan.edit_tree(trail, change))
}

pub fn App.offer_checks(edit self) {
  if not order.allowed_checks(@plan.checks, @point().readings).is_empty() {
    @dialog = :pick_check(0)
  } else if order.is_power_withheld(@plan.checks, @point().readings) {
    @warning = "The checks that are left need power, and a required check hasn't passed here."
  } else {
    @warning = "There's no check left to add here. Press 2 to list another."
  }
}

// Adds the check, and moves to the first of its two branches that still needs one.
pub fn App.place_check(edit self, check: CheckId) {
  if not @edit_tree(:insert(check)) { return }
  depth = @point().readings.size
  for row in @selection.tree_row + 1..@guide.points.size {
    point = @guide.points[row]
    if point.readings.size <= depth { return }
    if point.readings.size == depth + 1 and point.is_confused() {
      @selection.tree_row = row
      return
    }
  }
}

// Passes over the ends where no check would help, unless only those are left.
pub fn App.go_to_next_confusion(edit self) {
  rows = @guide.forecast.confusions
    .map(confusion => confusion.row)
    .sorted_by(row => (row <= @selection.tree_row, row))
  next = rows.first_where(row => advice.recommend(@plan.value, @guide.points[row]) is :next(_))
    else rows.first()
  if next is some(row) { @selection.tree_row = row } else { @warning = "No faults are confused." }
}

pub fn App.advice(self) -> Advice { advice.recommend(@plan.value, @point()) }

pub fn App.take_advice(edit self) {
  match @advice() {
    :next(best) if @point().check == best.check => @warning = "That check is already here."
    :next(best) => @place_check(best.check)
    other => @warning = other.sentence(@plan.value)
  }
}

pub fn App.submit_board(edit self, form: BoardForm) {
  if @change((edit plan) => form.enter(edit plan)) {
    @selection.board_row = @plan.boards.size - 1
    @selection.is_board_open = true
  }
}

pub fn App.delete_board(edit self) {
  index = @selection.board_row
  @change((edit plan) => plan.remove_board(index))
}

// The board that's selected, or open.
pub fn App.board(self) -> read Board { @plan.boards[@selection.board_row].value }

pub fn App.progress(self) -> Progress { @progress_of(@selection.board_row) }

pub fn App.progress_of(self, row: Size) -> Progress {
  board = @plan.boards[row].value
  Progress.new(@guide.value, board, @out_of_turn.get(board))
}

pub fn App.offer_out_of_turn(edit self) {
  if @board().fault is not none {
    @warning = "This board is confirmed, so it has no check to do."
  } else if not order.allowed_checks(@plan.checks, @board().readings).is_empty() {
    @dialog = :pick_out_of_turn(0)
  } else if order.is_power_withheld(@plan.checks, @board().readings) {
    @warning = "The checks that are left need power, and a required check failed on this board."
  } else {
    @warning = "There's no check left to do on this board."
  }
}

pub fn App.choose_out_of_turn(edit self, check: CheckId) {
  require @board().may_do(@plan.checks, check)
  claim @progress().step == Step { number: none, check }

  // There's nothing to save, or to undo.
  claim identical(self, App { ..old self, out_of_turn: @out_of_turn, dialog: none })

  @out_of_turn.set(@board(), check)
  @dialog = none
}

pub fn App.is_out_of_turn(self) -> Bool { @out_of_turn.get(@board()) is not none }

pub fn App.drop_out_of_turn(edit self) { @out_of_turn.remove(@board()) }

pub fn App.record_reading(edit self, outcome: Outcome) {
  // **A reading goes to the open board, for the check that it's asked for,** and nowhere else.
  claim @plan.keeps_faults_checks_and_tree(old @plan.value)
  claim if (old self).progress().step is some(step) {
    readings = (old self).board().readings + [Reading { check: step.check, outcome }]
    @plan.has_set_board_record(old @plan.value, old @selection.board_row, readings, none)
  } else {
    @revision == old @revision
  }

  check = @progress().step?.check else return @warning.add("This board has no check to do.")
  index = @selection.board_row
  @change((edit plan) => plan.add_reading(index, Reading { check, outcome }))
}

pub fn App.take_back_reading(edit self) {
  index = @selection.board_row
  @change((edit plan) => plan.take_back_reading(index))
}

pub fn App.offer_faults(edit self) {
  confirmed = @board().fault
  offered = @progress().faults_to_offer(@plan.value)
  row = offered.find(confirmed) else panic("every fault is offered, and so is none")
  @dialog = :pick_fault(if confirmed is none { 0 } else { row })
}

// Confirms the fault, or asks first if the open board's readings rule it out.
pub fn App.choose_fault(edit self, choice: Size?) {
  if choice is some(fault) and not @progress().point.suspects.has(fault) {
    @dialog = :overrule_results(fault)
    return
  }

  index = @selection.board_row
  @change((edit plan) => plan.confirm(index, choice))
}

pub fn App.overrule_results(edit self, fault: Size) {
  index = @selection.board_row
  @change((edit plan) => plan.confirm_despite_results(index, fault))
}
