// The state of the editor, and the one path that every change to its plan takes. Its parts have
// what the user can do on each screen. This module draws nothing.
part app/diagnosis, app/lists, app/nesting, app/picking

import ./advice { Advice }
import ./bench { CheckId, Outcome }
import ./board { Board }
import ./forms { BoardForm, CheckForm, FaultForm }
import ./guide { Guide }
import ./history { History, Version }
import ./order
import ./out_of_turn { OutOfTurn }
import ./outline { Point }
import ./plan { Plan }
import ./progress { Progress, Step }
import ./refusal { Refusal }
import ./selection { Selection }
import ./tree { Edit, Reading }

// What has been typed or picked so far in the dialog that's open.
pub type Dialog =
  | fault(FaultForm)
  | check(CheckForm)
  | board(BoardForm)
  | pick_check(Purpose, Picker<CheckId>)
  | pick_fault(Picker<Size?>)
  | overrule_results(fault: Size)
  | delete_step(chosen: Edit?)
  | replace_guide(path: Text)

// Asks the workspace to write the guide to its file.
pub type WriteRequest = if_new | replacing

pub type App {
  pub readonly plan: Frozen<Plan>,
  // This is worked out again whenever the plan changes.
  pub readonly guide: Frozen<Guide>,
  // Goes up whenever the plan changes, even by an undo.
  pub readonly revision: Int = 0,
  history: History = History.new(),
  out_of_turn: OutOfTurn = OutOfTurn.new(),
  pub selection: Selection = Selection {},
  pub dialog: Dialog? = none,
  // What the last key did, or why it did nothing. The next key clears them.
  pub notice: Text = "",
  pub warning: Text = "",
  pub save_failure: Text? = none,
  pub write_request: WriteRequest? = none,
}
  // What's shown and printed is never that of an earlier plan.
  claim identical(@guide.plan.value, @plan.value)
  // **No choice outlasts a change that makes it unsafe,** or answers it, or confirms its board.
  claim @out_of_turn.are_allowed(@plan.value)
  // Saving goes by the revision, so no change may get past it.
  claim every method {
    @revision > old @revision
      or @revision == old @revision and identical(@plan.value, old @plan.value)
  }

pub fn App.new(take plan: Plan) -> App {
  frozen = Frozen.of(plan)
  App { plan: frozen, guide: Frozen.of(Guide.new(frozen)) }
}

// Whether the plan has been changed since it was opened, even if that was undone.
pub fn App.has_changed(self) -> Bool { @revision != 0 }

// Makes a change to the plan and closes any dialog, or else fails and leaves both as they were.
fn App.change_or_fail<E>(edit self, apply: fn(edit Plan) fails E) {
  var changed = copy @plan.value
  apply(edit changed)
  @dialog = none
  if changed != @plan.value {
    @history.record(Version { plan: @plan, selection: @selection })
    @replace_plan(Frozen.of(changed))
  }
}

// Makes a change and returns true, or else tells the user why it can't be made.
fn App.change(edit self, apply: fn(edit Plan) fails Refusal) -> ignorable Bool {
  @change_or_fail(apply) catch e {
    @warning = e.message()
    return false
  }

  true
}

pub fn App.undo(edit self) {
  version = @history.undo(@plan) else return @warning.add("There's nothing to undo.")
  @restore(version)
}

pub fn App.redo(edit self) {
  version = @history.redo(@plan) else return @warning.add("There's nothing to redo.")
  @restore(version)
}

fn App.restore(edit self, version: Version) {
  @selection.return_to(version.selection)
  @replace_plan(version.plan)
}

// Puts another plan in place, and brings all that depends on it up to date.
fn App.replace_plan(edit self, take plan: Frozen<Plan>) {
  @plan = plan
  @revision += 1
  @guide = Frozen.of(Guide.new(@plan))
  @selection.keep_within(@guide.value)
  for serial in @out_of_turn.keep_allowed(@plan.value) {
    @warning.add("Board {serial} can no longer do its check out of turn, so that's dropped. ")
  }
}
