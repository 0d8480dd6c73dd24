// The state of the editor, and what the user can do to it. This module draws nothing.
import ./bench { CheckId, Outcome }
import ./forms { CheckForm, FaultForm, Invalid }
import ./plan { Plan, Refusal }

pub table Screen | key: Char | title: Str {
  faults         | '1'       | "Faults"
  checks         | '2'       | "Checks"
  results        | '3'       | "Results"
}

pub type Dialog = fault(FaultForm) | check(CheckForm)

pub type App {
  pub readonly plan: Frozen<Plan>,
  pub screen: Screen = :faults,
  pub dialog: Dialog? = none,
  // Why the last key did nothing. The next key clears it.
  pub warning: Text = "",
  pub fault_row: Size = 0,
  pub check_row: Size = 0,
  // The table of results has a row for each fault and a column for each check.
  pub result_row: Size = 0,
  pub result_column: Size = 0,
}

pub fn App.new(take plan: Plan) -> App { App { plan: Frozen.of(plan) } }

// Makes a change to the plan and returns true, or else tells the user why it can't be made.
fn App.change(edit self, apply: fn(edit Plan) fails Refusal | Invalid) -> ignorable Bool {
  var changed = copy @plan.value
  apply(edit changed) catch e {
    @warning = match e {
      Refusal(refusal) => refusal.message()
      Invalid(invalid) => invalid.message
    }

    return false
  }

  @dialog = none
  @show_plan(Frozen.of(changed))
  true
}

fn App.show_plan(edit self, take plan: Frozen<Plan>) {
  @plan = plan
  @fault_row = nearest_row(@fault_row, @plan.faults.size)
  @check_row = nearest_row(@check_row, @plan.checks.size)
  @result_row = nearest_row(@result_row, @plan.faults.size)
  @result_column = nearest_row(@result_column, @plan.checks.size)
}

// Keeps a cursor on a list that may have become shorter.
fn nearest_row(row: Size, count: Size) -> Size { max(min(row, count - 1), 0) }

pub fn App.submit_fault(edit self, form: FaultForm) {
  if @change((edit plan) => form.enter(edit plan)) and form.index is none {
    @fault_row = @plan.faults.size - 1
  }
}

pub fn App.delete_fault(edit self) {
  index = @fault_row
  @change((edit plan) => plan.remove_fault(index))
}

pub fn App.selected_check(self) -> CheckId { @plan.checks.key_at(@check_row) }

pub fn App.submit_check(edit self, form: CheckForm) {
  if @change((edit plan) => form.enter(edit plan)) and form.id is none {
    @check_row = @plan.checks.size - 1
  }
}

pub fn App.delete_check(edit self) {
  id = @selected_check()
  @change((edit plan) => plan.remove_check(id))
}

// Sets the selected fault's result on the selected check, and moves on to the next cell, so that a
// whole table can be typed without the arrow keys.
pub fn App.enter_result(edit self, outcome: Outcome?) {
  (fault, check) = (@result_row, @plan.checks.key_at(@result_column))
  @change((edit plan) => plan.set_result(fault, check, outcome))
  if @result_row + 1 < @plan.faults.size {
    @result_row += 1
  } else if @result_column + 1 < @plan.checks.size {
    @result_row = 0
    @result_column += 1
  }
}
