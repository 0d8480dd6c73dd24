// Choosing a check for an open board to do out of turn, and how long that choice lasts.
import /src/driver { Driver }
import /src/keystrokes {
  add_board, add_check, backspace, choose_the_first_check, confirm_not_known, confirm_the_likeliest,
  delete_with_branches, down, enter, escape, open_board, redo, rename, right, to_boards, to_checks,
  to_results, to_tree, undo,
}
import /src/plan { Plan }
import /src/samples { example }

test "a lists the checks that a board could do next, and it goes on from the one that's done" {
  var editor = Driver.on_board(example(), "SN-1", "pp")
  expect editor.rows_listed_by("a") == [
    "Visual inspection 3 min 6 on pass, 1 on fail",
    "Fuse continuity 1 min 5 on pass, 1 on fail",
    "3V3 rail voltage 1.5 min 4 on pass, 2 on fail",
    "Reset line 2 min 3 on pass, 4 on fail",
    "Crystal on the scope 6 min 1 on pass, 6 on fail",
    "Debugger connects 4 min 2 on pass, 4 on fail",
  ]

  editor.choose("Fuse continuity")
  expect editor.shows("so far Out of turn. Fuse continuity (1 min, power off) Passes if: F1 beeps")
  expect editor.shows("p pass f fail a checks c confirm escape drop") and editor.shows("q quit")
  if each(true, false) {
    editor.press("p")
    expect editor.shows("2.5 min so far 4. 3V3 rail voltage") and editor.shows("5 suspects")
    expect editor.shows("╮ │ 39% Blank flash")
    editor.press("f")
    expect editor.shows("4 min so far The guide ends") and editor.shows("Cause: Dead regulator")
  } else {
    editor.press("f")
    expect editor.shows("2.5 min so far 4. 3V3 rail voltage") and editor.shows("100% Blown fuse")
  }
}

test "a reading out of turn is saved, and taken back like any other" {
  var editor = Driver.on_board(example(), "SN-2", "pppp")
  editor.choose("Crystal on the scope")
  expect editor.shows("Out of turn. Crystal on the scope (6 min, POWER ON)")
  editor.press("p")
  expect editor.shows("11 min so far 8. Debugger") and editor.shows("100% Blank flash")
  expect editor.reopened(open_board).screen == editor.screen
  editor.press(each(backspace, undo))
  expect editor.shows("· 5 min so far 8. Debugger") and editor.shows("3 suspects")
}

test "a check after the guide's end can rule out its cause" {
  var editor = Driver.on_board(example(), "SN-3", "ppfp")
  rows = editor.rows_listed_by("a")
  expect rows.size == 4 and rows[0] == "Visual inspection 3 min 1 on pass, 0 on fail"
  editor.choose("Visual inspection")
  expect editor.shows("Out of turn. Visual inspection") and editor.shows("p pass f fail")
  editor.press("f")
  expect editor.shows("7 min so far") and editor.shows("No listed fault fits.")
  editor.confirm("Dead regulator")
  expect editor.shows("- Visual inspection failed") and editor.screen.count("- ") == 1
}

test "a check that isn't in the tree can be done, and counts in Results" {
  var editor = Driver.new(example(), to_checks + add_check("Flash reads back", "2", :powered))
  editor.press(to_results + right.repeat(8))
  editor.select("Crystal not starting")
  editor.press("p")
  editor.press(to_boards + add_board("SN-4", "pppppf"))
  before = editor.app.guide.to_text()
  expect editor.rows_listed_by("a") == [
    "Visual inspection 3 min 2 on pass, 0 on fail",
    "Fuse continuity 1 min 2 on pass, 0 on fail",
    "Flash reads back 2 min 2 on pass, 1 on fail",
  ]

  editor.choose("Flash reads back")
  expect editor.shows("Flash reads back (2 min, POWER ON)")
  editor.press("f")
  expect editor.shows("17 min so far") and editor.shows("Cause: Blank flash")
  expect editor.app.guide.to_text() == before
  editor.confirm("Blank flash")
  editor.press(to_results)
  editor.select("Blank flash")
  expect editor.shows("[?*]") and editor.shows("0 passed and 1 failed")
  editor.press(to_boards + "a")
  expect editor.app.dialog is none and editor.shows("This board is confirmed")
  expect not editor.shows("a checks")
}

test "a choice outlasts other screens, but not Esc or quitting" {
  var editor = Driver.on_board(example(), "SN-5", "pp")
  editor.choose("Visual inspection")
  editor.press(to_checks + rename("Microscope") + to_boards)
  expect editor.shows("SN-5 · 1.5 min so far Out of turn. Microscope")
  editor.press(escape)
  expect editor.shows("so far 4. 3V3 rail voltage")
  editor.press(escape)
  expect editor.shows("SN-5 1.5 min Step 4")
  editor.press(enter)
  editor.choose("Microscope")
  again = editor.reopened(open_board)
  expect again.shows("so far 4. 3V3 rail voltage") and again.shows("2 readings")
}

test "a says why there's nothing to list" {
  pass_the_last_check = choose_the_first_check + "p"
  (plan, answers, reason) = each(
    (Plan.new(), "", "no check left to do"),
    (samples.nested(), "ppp" + pass_the_last_check, "no check left to do"),
    (samples.nested(), "f" + pass_the_last_check, "need power, and a required check failed"),
  )

  var editor = Driver.on_board(plan, "SN-6", answers)
  revision = editor.app.revision
  editor.press("a")
  expect editor.shows(reason) and editor.app.dialog is none and editor.app.revision == revision
}

test "a board with a backward battery can have its fuse checked, but can't be powered" {
  var editor = Driver.on_board(example(), "SN-7", "f")
  expect editor.rows_listed_by("a") == [
    "Visual inspection 3 min 1 on pass, 0 on fail",
    "3V3 to ground ohms 1 min 1 on pass, 0 on fail",
    "Fuse continuity 1 min 1 on pass, 1 on fail",
  ]
}

// SN-1 has passed both required checks, and is asked for one that needs power.
fn with_reset_line_chosen() -> Driver {
  var editor = Driver.on_board(example(), "SN-1", "pp")
  editor.choose("Reset line")
  editor
}

// That board has six suspects, and `c` lists the other faults after them.
fn pick_a_ruled_out_fault() -> Text { "c" + down.repeat(6) + enter }

test "choosing isn't a change, so undo passes over it and redo survives it" {
  var editor = Driver.on_board(example(), "SN-1", "ppp")
  editor.press(undo)
  revision = editor.app.revision
  editor.choose("Fuse continuity")
  expect editor.app.revision == revision
  editor.press(redo)
  expect editor.shows("3 readings") and editor.shows("Out of turn. Fuse continuity")
  editor.press(undo + backspace)
  expect editor.shows("1 reading") and editor.shows("Out of turn. Fuse continuity")
}

test "a choice is kept when a dialog comes to nothing, and a replaces it" {
  var editor = with_reset_line_chosen()
  editor.press(each("a" + escape, "c" + escape, confirm_not_known, pick_a_ruled_out_fault() + "n"))
  expect editor.app.dialog is none and editor.shows("Out of turn. Reset line")
  editor.choose("Fuse continuity")
  editor.press("p")
  expect editor.shows("pass Fuse continuity") and not editor.shows("Reset line")
}

test "confirming a fault drops the choice for good" {
  var editor = with_reset_line_chosen()
  editor.press(each(confirm_the_likeliest, pick_a_ruled_out_fault() + "y"))
  expect editor.shows("so far Confirmed") and editor.app.warning.is_empty()
  editor.press(each(undo, confirm_not_known))
  expect editor.shows("so far 4. 3V3 rail voltage")
}

test "a choice is dropped, with a warning, once it's unsafe to power the board" {
  var editor = with_reset_line_chosen()
  require_another =
    to_tree + delete_with_branches + to_checks + add_check("Connector seated", "1", :required)
  editor.press(each(backspace, undo, require_another))
  expect editor.shows("Board SN-1 can no longer do its check out of turn")
  editor.press(to_boards)
  expect not editor.shows("POWER ON")
  editor.press("p")
  expect not editor.shows("Reset line")
}

test "a choice is dropped, with a warning, once its check is edited to need power too soon" {
  var editor = Driver.on_board(example(), "SN-1")
  editor.choose("Fuse continuity")
  editor.set_power("Fuse continuity", :powered)
  expect editor.shows("Board SN-1 can no longer do its check out of turn")
  editor.press(to_boards)
  expect editor.shows("so far 1. Battery polarity")
}

test "a choice doesn't pass from a check that's gone to the next one that's added" {
  var editor = Driver.on_board(example(), "SN-1")
  editor.press(to_checks + add_check("Sniff", "1") + to_boards)
  editor.choose("Sniff")
  editor.press(each(to_checks + "d", undo))
  expect editor.shows("Board SN-1 can no longer do its check out of turn")
  editor.press(add_check("Tap", "1") + to_boards)
  expect editor.shows("so far 1. Battery polarity")
}

test "a choice ends when undo or redo brings back a reading for it" {
  (away, back) = each((backspace, undo), (undo, redo))
  var editor = with_reset_line_chosen()
  editor.press("p" + away)
  editor.choose("Reset line")
  editor.press(back)
  expect editor.shows("pass Reset line") and editor.shows("so far 4. 3V3 rail voltage")
}

test "when undo shows another board, each keeps its own choice" {
  var editor = Driver.on_board(example(), "SN-1")
  editor.press(escape + add_board("SN-2", "p"))
  editor.open("SN-1")
  editor.choose("Fuse continuity")
  editor.press(undo)
  expect editor.shows("SN-2 · 0 min so far 1. Battery polarity")
  editor.choose("Visual inspection")
  editor.press("p" + escape)
  expect editor.shows("SN-1 0 min Out of turn: Fuse continuity")
  expect editor.shows("SN-2 3 min Step 1")
}

test "a choice follows its board when undo moves that down the list" {
  var editor = Driver.on_board(example(), "SN-1")
  editor.press(escape + add_board("SN-2"))
  editor.press(escape)
  editor.select("SN-1")
  editor.press("d" + enter)
  editor.choose("Fuse continuity")
  editor.press(undo)
  expect editor.shows("SN-1 0 min Step 1") and editor.shows("SN-2 0 min Out of turn")
}
