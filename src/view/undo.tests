// Undo and redo, on any screen.
import random
import /src/driver { Driver }
import /src/keystrokes {
  delete_with_branches, down, enter, escape, home, left, open_board, redo, right, tab, to_checks,
  to_confused, to_faults, to_guide, to_results, to_tree, undo,
}
import /src/plan { Plan }
import /src/plan_json
import /src/samples
import /src/selection { Screen }
import /src/tree { Reading }

test "undo brings back a deleted fault with its results, on the screen where it was deleted" {
  var editor = Driver.new(samples.nested(), "d" + to_tree + delete_with_branches)
  editor.press(to_guide + undo + undo)
  expect editor.app.plan.value == samples.nested() and editor.app.selection.screen == :faults
  editor.press(undo)
  expect editor.shows("There's nothing to undo.")
  editor.press(redo + redo)
  expect editor.app.plan.faults.size == 3 and editor.app.plan.tree == :end
}

test "undoing a result shows its page and its cell again, and brings back the figures" {
  var editor = Driver.new(samples.example(), to_results + right.repeat(6))
  editor.select("Blank flash")
  expect editor.shows(`"Blank flash" may pass or fail "Crystal on the scope"`)
  editor.press("p")
  expect editor.shows("one cause for 73% of boards · 2 confused ends")
  editor.press(home + left.repeat(3) + to_guide + undo)
  expect editor.shows("checks 5-8") and editor.highlighted.contains("[?]")
  expect editor.shows(`"Blank flash" may pass or fail "Crystal on the scope"`)
  expect editor.shows("one cause for 47% of boards · 3 confused ends")
}

test "a new edit ends redo, but one that changes nothing doesn't" {
  // The first cell of Results is already a fail.
  undo_a_deletion = "d" + undo + to_results
  expect Driver.new(samples.nested(), undo_a_deletion + "p" + redo)
    .shows("There's nothing to redo.")
  expect Driver.new(samples.nested(), undo_a_deletion + "f" + redo).app.plan.faults.size == 3
}

test "undo goes back to what was selected when the change was made" (seed: u64) {
  (screen, change) = each(
    (to_faults, "d"),
    (to_checks, enter + "s" + enter),
    (to_results, "p"),
    (to_tree, delete_with_branches),
  )

  var editor = Driver.new(samples.nested(), screen), rng = random.new(seed)
  editor.press(random_arrows(edit rng))
  before = copy editor.highlighted
  editor.press(change)
  if editor.app.plan.value == samples.nested() { return }
  editor.press("{random_arrows(edit rng)}{Screen.all[rng.below(6)].key}{undo}")
  expect editor.highlighted == before
}

test "undo leaves the selection on Confused where it is" {
  reword_a_fix = enter + tab + tab + "!" + enter
  var editor = Driver.new(samples.example(), reword_a_fix + to_confused + down)
  before = copy editor.highlighted
  editor.press(undo + to_confused)
  expect editor.app.plan.value == samples.example()
  expect editor.app.selection.confusion_row == 1 and editor.highlighted == before
}

fn random_arrows(edit rng: random.Rng) -> Text {
  arrows = [down, left, right]
  List.filled_by(6, _ => arrows[rng.below(3)]).join("")
}

test "any keys and clicks can be undone" (seed: u64, starts_empty: Bool) {
  start = if starts_empty { Plan.new() } else { samples.random_plan(seed) }
  var editor = Driver.new(start), rng = random.new(seed)
  for _ in 0..60 {
    events = editor.session.active_events().filter(event => event is not :key(:char('q'), _))
    editor.session.send_event(events[rng.below(events.size)])
    editor.press("")
  }

  editor.press(escape)
  editor.press(undo.repeat(60))
  expect editor.app.plan.value == start
}

test "with boards, any keys leave a plan that opens again, and only screen 7 changes them" (
  seed: u64,
) {
  start = samples.with_random_boards(samples.random_plan(seed), seed)
  var editor = Driver.new(start, each(to_results, open_board)), rng = random.new(seed)
  for _ in 0..40 {
    before = records(editor.app.plan.value)
    may_leave = rng.below(4) == 0
    events = editor.session.active_events().filter(event => match event {
      :key(:char('q'), _) => false
      :key(:char('1'..='7'), _) => may_leave
      else => true
    })

    editor.session.send_event(events[rng.below(events.size)])
    editor.press("")
    expect editor.app.selection.screen is :boards or records(editor.app.plan.value) == before
  }

  saved = plan_json.encode(editor.app.plan.value)
  expect plan_json.encode(plan_json.decode(saved)) == saved
  editor.press(escape + undo.repeat(40))
  expect editor.app.plan.value == start
}

// Each board's readings, and whether it's confirmed.
fn records(plan: Plan) -> List<(List<Reading>, Bool)> {
  plan.boards.map(board => (board.readings, board.fault is not none))
}
