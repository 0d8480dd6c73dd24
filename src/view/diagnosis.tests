import random
import /src/bench { Outcome }
import /src/driver { Driver }
import /src/keystrokes {
  add_board, add_check, add_fault, backspace, confirm_not_known, confirm_the_likeliest,
  delete_with_branches, down, enter, escape, open_board, redo, rename, right, to_boards, to_checks,
  to_faults, to_guide, to_results, to_tree, undo,
}
import /src/plan { Plan }
import /src/samples { example }
import /src/tree { Reading }

test "a board is taken through the guide to its cause" {
  var editor = Driver.on_board(example(), "SN-1")
  for (step, answer) in [
    ("1. Battery polarity (0.5 min, power off) Passes if: The red wire goes to pin 1 of J2", "p"),
    ("2. 3V3 to ground ohms (1 min, power off)", "p"),
    ("4. 3V3 rail voltage (1.5 min, POWER ON)", "f"),
    ("5. Fuse continuity (1 min, power off)", "p"),
  ] {
    expect editor.shows(step) and editor.shows("POWER ON") == step.starts_with("4")
    editor.press(answer)
  }

  expect editor.shows("SN-1 · 4 min") and editor.shows("fail 3V3 rail voltage")
  expect editor.shows("Cause: Dead regulator") and editor.shows("Fix: Replace U2")
  editor.press("p")
  expect editor.shows("4 readings") and editor.shows("has no check to do")
  expect editor.shows("Average diagnosis 8.52 min")
}

test "a board goes on from where it was left, and a reading can be taken back" {
  var editor = Driver.on_board(example(), "SN-2", "pp").reopened(open_board)
  expect editor.shows("SN-2 · 1.5 min so far 4. 3V3 rail voltage") and editor.shows("6 suspects")
  expect editor.shows("╮ │ 35% Blank flash")
  editor.press(backspace)
  expect editor.shows("2. 3V3 to ground ohms") and editor.shows("8 suspects")
  editor.press(undo)
  expect editor.shows("4. 3V3 rail voltage")
  editor.press(escape + add_board(each("sn-2", "")))
  expect not editor.app.warning.is_empty() and editor.app.plan.boards.size == 1
}

fn with_late_required_check() -> Driver {
  var editor = Driver.on_board(example(), "SN-6", "pp")
  editor.press(to_checks + add_check("Connector seated", "1"))
  editor.add_step("Connector seated", above: "1. Battery polarity")
  editor.set_power("Connector seated", :required)
  expect editor.shows("Connector seated 1 required to power up")
  editor.press(to_boards)
  expect editor.shows("1. Connector seated (1 min, power off)")
  editor
}

test "a board does a required check that was added late, and then skips those that it has had" {
  var editor = with_late_required_check()
  editor.press("p")
  expect editor.shows("5. 3V3 rail voltage")
  editor.press(backspace)
  expect editor.shows("1. Connector seated") and editor.shows("2 readings")
}

test "readings that are off the route still rule faults out" {
  var editor = with_late_required_check()
  editor.press("f")
  expect editor.shows("6 suspects") and editor.shows("No single cause.")
  expect editor.shows("- Blank flash (35%)") and editor.shows("Fix: Load the firmware again")
  expect editor.shows("2.5 min so far") and not editor.shows("Solder bridge")
  expect editor.app.guide.section(1).count("%)") == 9
}

test "a board in an empty plan is at an end at once" {
  var editor = Driver.on_board(Plan.new(), "SN-8")
  expect editor.shows("SN-8 · 0 min") and editor.shows("No listed fault fits.")
  editor.press(to_faults + add_fault("A", "1") + add_fault("B", "3") + to_boards)
  expect editor.shows("No single cause.") and editor.shows("B (75%)") and editor.shows("A (25%)")
  editor.confirm("A")
  expect editor.shows("B (60%)") and editor.shows("A (40%)")
}

test "an end that's too long for the screen scrolls" {
  var editor = Driver.new(example(), to_tree + delete_with_branches + to_boards + add_board("SN-1"))
  expect not editor.shows("Fix: Replace U1")
  editor.press(down.repeat(9))
  expect editor.shows("Fix: Replace U1")
}

test "undo opens the board that it changes, and closes one that it removes" {
  var editor = Driver.on_board(example(), "SN-1")
  editor.press(escape + add_board("SN-2", "p"))
  editor.open("SN-1")
  editor.press(to_faults + undo)
  expect editor.shows("Board SN-2") and editor.shows("0 readings")
  editor.press(undo.repeat(2))
  expect editor.shows("Press a to take a dead board")
  editor.press(redo.repeat(3))
  expect editor.shows("Board SN-2") and editor.shows("1 reading")
}

test "undoing a change on another screen doesn't switch the open board" {
  var editor = Driver.on_board(example(), "SN-1")
  editor.press(escape + add_board("SN-2"))
  editor.press(to_faults + "d" + to_boards)
  editor.open("SN-1")
  editor.press(undo + to_boards)
  expect editor.shows("Board SN-1")
}

test "an open board's keys all fit in 80 columns" {
  editor = Driver.on_board(example(), "SN-1", "p")
  expect editor.shows("p pass f fail") and editor.shows("q quit") and editor.shows("Backspace")
  expect editor.shows("a checks")
}

fn with_dead_regulator() -> Driver {
  var editor = Driver.on_board(example(), "SN-1", "ppfp")
  editor.confirm("Dead regulator")
  editor
}

test "a confirmed board counts until it's withdrawn or deleted" {
  var editor = with_dead_regulator()
  editor.press(backspace)
  expect editor.shows("4 readings") and editor.shows("its readings can't change")
  editor.press(escape)
  expect editor.shows("SN-1 4 min Confirmed: Dead regulator")
  editor.press(to_faults)
  expect editor.shows("Dead regulator 6 +1 14%") and editor.shows("Average diagnosis 8.43 min")
  expect editor.reopened(to_guide).shows("An average diagnosis takes 8.43 min.")
  editor.press(each(open_board + confirm_not_known, to_boards + "d"))
  expect editor.shows("Average diagnosis 8.52 min")
}

test "a board that's confirmed partway is asked for no check" {
  var editor = Driver.on_board(example(), "SN-1", "pp")
  editor.confirm("Dead MCU")
  editor.press(each("p", "f"))
  expect editor.shows("Confirmed: Dead MCU Fix: Replace U1") and editor.shows("2 readings")
  expect not editor.shows("3V3 rail voltage") and not editor.shows("p pass")
  expect not editor.shows("Backspace")
  editor.confirm("not known")
  expect editor.shows("4. 3V3 rail voltage")
}

test "c offers the suspects first, then every other fault, and starts at the confirmed one" {
  var editor = Driver.on_board(example(), "SN-3", "pppppf")
  expect editor.app.progress().faults_to_offer(example()) == [6, 7, 0, 1, 2, 3, 4, 5, 8, none]
  editor.confirm("Blank flash")
  editor.press("c")
  expect editor.highlighted.contains("Blank flash")

  var without_faults = Driver.on_board(Plan.new(), "SN-8")
  without_faults.press("c")
  expect without_faults.highlighted.contains("not known")
}

test "a fault that's ruled out is confirmed only after y, as one change" {
  var editor = Driver.on_board(example(), "SN-5", "ppfp")
  before = copy editor.app.plan.value
  editor.confirm("Blown fuse")
  expect editor.shows("- Fuse continuity passed") and editor.screen.count("- ") == 1
  editor.press(each("n", escape))
  expect editor.app.plan.value == before and editor.app.dialog is none

  editor.confirm("Blown fuse")
  editor.press("y")
  expect editor.app.plan.faults[3].results.size == before.faults[3].results.size - 1
  for suspect in ["Dead regulator (75%)", "Blown fuse (25%)"] {
    expect editor.shows(suspect) and editor.app.guide.section(5).contains(suspect)
  }

  editor.press(undo)
  expect editor.app.plan.value == before
}

test "the question lists every check that disagrees, even off today's route" {
  var editor = Driver.on_board(example(), "SN-1", "pppp")
  editor.press(to_tree + delete_with_branches + to_boards)
  editor.confirm("Dead regulator")
  expect editor.shows("- 3V3 rail voltage passed") and editor.shows("- Reset line passed")
}

test "a board's records outlast its step, and follow a renaming" {
  var editor = with_dead_regulator()
  editor.press(to_tree)
  editor.select("5. Fuse continuity")
  editor.press(delete_with_branches + to_boards)
  expect editor.shows("4 readings") and editor.shows("Cause: Dead regulator")
  for (screen, name, new_name) in [
    (to_checks, "Fuse continuity", "F1 beeps"),
    (to_faults, "Dead regulator", "U2 dead"),
  ] {
    editor.press(screen)
    editor.select(name)
    editor.press("d")
    expect editor.shows("Board SN-1") and editor.shows("\"{name}\", so that can't be deleted")
    editor.press(rename(new_name))
  }

  again = editor.reopened(open_board)
  expect again.shows("pass F1 beeps") and again.shows("Confirmed: U2 dead")
}

// Returns the rows that `a` lists, and closes the list again.
fn listed_checks(edit editor: Driver) -> List<Text> {
  var rows = List<Text>()
  editor.press("a")
  for _ in 0..editor.app.plan.checks.size {
    rows.push_unique(editor.highlighted.words().list().join(" "))
    editor.press(down)
  }

  editor.press(escape)
  rows
}

test "a lists the checks that a board could do next, and it goes on from the one that's done" {
  var editor = Driver.on_board(example(), "SN-1", "pp")
  expect listed_checks(edit editor) == [
    "Visual inspection 3 min 6 on pass, 1 on fail",
    "Fuse continuity 1 min 5 on pass, 1 on fail",
    "3V3 rail voltage 1.5 min 4 on pass, 2 on fail",
    "Reset line 2 min 3 on pass, 4 on fail",
    "Crystal on the scope 6 min 1 on pass, 6 on fail",
    "Debugger connects 4 min 2 on pass, 4 on fail",
  ]

  editor.choose("Fuse continuity")
  expect editor.shows("so far Out of turn. Fuse continuity (1 min, power off) Passes if: F1 beeps")
  expect editor.shows("p pass f fail a checks c confirm escape drop") and editor.shows("q quit")
  if each(true, false) {
    editor.press("p")
    expect editor.shows("2.5 min so far 4. 3V3 rail voltage") and editor.shows("5 suspects")
    expect editor.shows("╮ │ 39% Blank flash")
    editor.press("f")
    expect editor.shows("4 min so far The guide ends") and editor.shows("Cause: Dead regulator")
  } else {
    editor.press("f")
    expect editor.shows("2.5 min so far 4. 3V3 rail voltage") and editor.shows("100% Blown fuse")
  }
}

test "a reading out of turn is saved, and taken back like any other" {
  var editor = Driver.on_board(example(), "SN-2", "pppp")
  editor.choose("Crystal on the scope")
  expect editor.shows("Out of turn. Crystal on the scope (6 min, POWER ON)")
  editor.press("p")
  expect editor.shows("11 min so far 8. Debugger") and editor.shows("100% Blank flash")
  expect editor.reopened(open_board).screen == editor.screen
  editor.press(each(backspace, undo))
  expect editor.shows("· 5 min so far 8. Debugger") and editor.shows("3 suspects")
}

test "a check after the guide's end can rule out its cause" {
  var editor = Driver.on_board(example(), "SN-3", "ppfp")
  rows = listed_checks(edit editor)
  expect rows.size == 4 and rows[0] == "Visual inspection 3 min 1 on pass, 0 on fail"
  editor.choose("Visual inspection")
  expect editor.shows("Out of turn. Visual inspection") and editor.shows("p pass f fail")
  editor.press("f")
  expect editor.shows("7 min so far") and editor.shows("No listed fault fits.")
  editor.confirm("Dead regulator")
  expect editor.shows("- Visual inspection failed") and editor.screen.count("- ") == 1
}

test "a check that isn't in the tree can be done, and counts in Results" {
  var editor = Driver.new(example(), to_checks + add_check("Flash reads back", "2", :powered))
  editor.press(to_results + right.repeat(8))
  editor.select("Crystal not starting")
  editor.press("p")
  editor.press(to_boards + add_board("SN-4", "pppppf"))
  before = editor.app.guide.to_text()
  expect listed_checks(edit editor) == [
    "Visual inspection 3 min 2 on pass, 0 on fail",
    "Fuse continuity 1 min 2 on pass, 0 on fail",
    "Flash reads back 2 min 2 on pass, 1 on fail",
  ]

  editor.choose("Flash reads back")
  expect editor.shows("Flash reads back (2 min, POWER ON)")
  editor.press("f")
  expect editor.shows("17 min so far") and editor.shows("Cause: Blank flash")
  expect editor.app.guide.to_text() == before
  editor.confirm("Blank flash")
  editor.press(to_results)
  editor.select("Blank flash")
  expect editor.shows("[?*]") and editor.shows("0 passed and 1 failed")
  editor.press(to_boards + "a")
  expect editor.app.dialog is none and editor.shows("This board is confirmed")
  expect not editor.shows("a checks")
}

test "a choice outlasts other screens, but not Esc or quitting" {
  var editor = Driver.on_board(example(), "SN-5", "pp")
  editor.choose("Visual inspection")
  editor.press(to_checks + rename("Microscope") + to_boards)
  expect editor.shows("SN-5 · 1.5 min so far Out of turn. Microscope")
  editor.press(escape)
  expect editor.shows("so far 4. 3V3 rail voltage")
  editor.press(escape)
  expect editor.shows("SN-5 1.5 min Step 4")
  editor.press(enter)
  editor.choose("Microscope")
  again = editor.reopened(open_board)
  expect again.shows("so far 4. 3V3 rail voltage") and again.shows("2 readings")
}

test "a says why there's nothing to list" {
  pass_the_last_check = "a" + enter + "p"
  (plan, answers, reason) = each(
    (Plan.new(), "", "no check left to do"),
    (samples.nested(), "ppp" + pass_the_last_check, "no check left to do"),
    (samples.nested(), "f" + pass_the_last_check, "need power, and a required check failed"),
  )

  var editor = Driver.on_board(plan, "SN-6", answers)
  revision = editor.app.revision
  editor.press("a")
  expect editor.shows(reason) and editor.app.dialog is none and editor.app.revision == revision
}

test "a board with a backward battery can have its fuse checked, but can't be powered" {
  var editor = Driver.on_board(example(), "SN-7", "f")
  expect listed_checks(edit editor) == [
    "Visual inspection 3 min 1 on pass, 0 on fail",
    "3V3 to ground ohms 1 min 1 on pass, 0 on fail",
    "Fuse continuity 1 min 1 on pass, 1 on fail",
  ]
}

// SN-1 has passed both required checks, and is asked for one that needs power.
fn with_reset_line_chosen() -> Driver {
  var editor = Driver.on_board(example(), "SN-1", "pp")
  editor.choose("Reset line")
  editor
}

// That board has six suspects, and `c` lists the other faults after them.
fn pick_a_ruled_out_fault() -> Text { "c" + down.repeat(6) + enter }

test "choosing isn't a change, so undo passes over it and redo survives it" {
  var editor = Driver.on_board(example(), "SN-1", "ppp")
  editor.press(undo)
  revision = editor.app.revision
  editor.choose("Fuse continuity")
  expect editor.app.revision == revision
  editor.press(redo)
  expect editor.shows("3 readings") and editor.shows("Out of turn. Fuse continuity")
  editor.press(undo + backspace)
  expect editor.shows("1 reading") and editor.shows("Out of turn. Fuse continuity")
}

test "a choice is kept when a dialog comes to nothing, and a replaces it" {
  var editor = with_reset_line_chosen()
  editor.press(each("a" + escape, "c" + escape, confirm_not_known, pick_a_ruled_out_fault() + "n"))
  expect editor.app.dialog is none and editor.shows("Out of turn. Reset line")
  editor.choose("Fuse continuity")
  editor.press("p")
  expect editor.shows("pass Fuse continuity") and not editor.shows("Reset line")
}

test "confirming a fault drops the choice for good" {
  var editor = with_reset_line_chosen()
  editor.press(each(confirm_the_likeliest, pick_a_ruled_out_fault() + "y"))
  expect editor.shows("so far Confirmed") and editor.app.warning.is_empty()
  editor.press(each(undo, confirm_not_known))
  expect editor.shows("so far 4. 3V3 rail voltage")
}

test "a choice is dropped, with a warning, once it's unsafe to power the board" {
  var editor = with_reset_line_chosen()
  require_another =
    to_tree + delete_with_branches + to_checks + add_check("Connector seated", "1", :required)
  editor.press(each(backspace, undo, require_another))
  expect editor.shows("Board SN-1 can no longer do its check out of turn")
  editor.press(to_boards)
  expect not editor.shows("POWER ON")
  editor.press("p")
  expect not editor.shows("Reset line")
}

test "a choice is dropped, with a warning, once its check is edited to need power too soon" {
  var editor = Driver.on_board(example(), "SN-1")
  editor.choose("Fuse continuity")
  editor.set_power("Fuse continuity", :powered)
  expect editor.shows("Board SN-1 can no longer do its check out of turn")
  editor.press(to_boards)
  expect editor.shows("so far 1. Battery polarity")
}

test "a choice doesn't pass from a check that's gone to the next one that's added" {
  var editor = Driver.on_board(example(), "SN-1")
  editor.press(to_checks + add_check("Sniff", "1") + to_boards)
  editor.choose("Sniff")
  editor.press(each(to_checks + "d", undo))
  expect editor.shows("Board SN-1 can no longer do its check out of turn")
  editor.press(add_check("Tap", "1") + to_boards)
  expect editor.shows("so far 1. Battery polarity")
}

test "a choice ends when undo or redo brings back a reading for it" {
  (away, back) = each((backspace, undo), (undo, redo))
  var editor = with_reset_line_chosen()
  editor.press("p" + away)
  editor.choose("Reset line")
  editor.press(back)
  expect editor.shows("pass Reset line") and editor.shows("so far 4. 3V3 rail voltage")
}

test "when undo shows another board, each keeps its own choice" {
  var editor = Driver.on_board(example(), "SN-1")
  editor.press(escape + add_board("SN-2", "p"))
  editor.open("SN-1")
  editor.choose("Fuse continuity")
  editor.press(undo)
  expect editor.shows("SN-2 · 0 min so far 1. Battery polarity")
  editor.choose("Visual inspection")
  editor.press("p" + escape)
  expect editor.shows("SN-1 0 min Out of turn: Fuse continuity")
  expect editor.shows("SN-2 3 min Step 1")
}

test "a choice follows its board when undo moves that down the list" {
  var editor = Driver.on_board(example(), "SN-1")
  editor.press(escape + add_board("SN-2"))
  editor.press(escape)
  editor.select("SN-1")
  editor.press("d" + enter)
  editor.choose("Fuse continuity")
  editor.press(undo)
  expect editor.shows("SN-1 0 min Step 1") and editor.shows("SN-2 0 min Out of turn")
}

test "after any keys, p and f record what the screen asks for, and nothing else" (seed: u64) {
  start = samples.with_random_boards(samples.random_plan(seed), seed)
  var editor = Driver.new(start, open_board), rng = random.new(seed)
  for _ in 0..30 {
    moves = down.repeat(rng.below(3))
    keys: List<Text> = [
      "a" + moves + enter,
      "a" + enter + undo,
      backspace,
      escape,
      undo,
      redo,
      confirm_the_likeliest,
      to_checks + moves + "d" + to_boards,
    ]

    editor.press(if editor.app.is_board_open { keys[rng.below(keys.size)] } else { moves + enter })
    editor.press(to_boards)
    if rng.below(2) == 0 { continue }

    var expected = copy editor.app.plan.value
    outcome = Outcome.all[rng.below(2)]
    shown = expected.boards.find_where(board => editor.shows("Board {board.serial} ·"))
    asked = expected.checks.keys().filter(id => editor.shows(". {expected.checks[id].name} ("))
    if editor.app.dialog is none and shown is some(row) and asked is [check] {
      expected.add_reading(row, Reading { check, outcome })
    }

    editor.press(if outcome is :passed { "p" } else { "f" })
    expect editor.app.plan.value == expected
  }
}
