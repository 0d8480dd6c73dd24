// Taking an open board through the guide.
import random
import /src/bench { Outcome }
import /src/driver { Driver }
import /src/keystrokes {
  add_board, add_check, add_fault, backspace, choose_the_first_check, confirm_the_likeliest,
  delete_with_branches, down, enter, escape, open_board, redo, to_boards, to_checks, to_faults,
  to_tree, undo,
}
import /src/plan { Plan }
import /src/samples { example }
import /src/tree { Reading }

test "a board is taken through the guide to its cause" {
  var editor = Driver.on_board(example(), "SN-1")
  for (step, answer) in [
    ("1. Battery polarity (0.5 min, power off) Passes if: The red wire goes to pin 1 of J2", "p"),
    ("2. 3V3 to ground ohms (1 min, power off)", "p"),
    ("4. 3V3 rail voltage (1.5 min, POWER ON)", "f"),
    ("5. Fuse continuity (1 min, power off)", "p"),
  ] {
    expect editor.shows(step) and editor.shows("POWER ON") == step.starts_with("4")
    editor.press(answer)
  }

  expect editor.shows("SN-1 · 4 min") and editor.shows("fail 3V3 rail voltage")
  expect editor.shows("Cause: Dead regulator") and editor.shows("Fix: Replace U2")
  editor.press("p")
  expect editor.shows("4 readings") and editor.shows("has no check to do")
  expect editor.shows("Average diagnosis 8.52 min")
}

test "a board goes on from where it was left, and a reading can be taken back" {
  var editor = Driver.on_board(example(), "SN-2", "pp").reopened(open_board)
  expect editor.shows("SN-2 · 1.5 min so far 4. 3V3 rail voltage") and editor.shows("6 suspects")
  expect editor.shows("╮ │ 35% Blank flash")
  editor.press(backspace)
  expect editor.shows("2. 3V3 to ground ohms") and editor.shows("8 suspects")
  editor.press(undo)
  expect editor.shows("4. 3V3 rail voltage")
  editor.press(escape + add_board(each("sn-2", "")))
  expect not editor.app.warning.is_empty() and editor.app.plan.boards.size == 1
}

test "a new board has no reading to take back" {
  var editor = Driver.on_board(example(), "SN-1")
  editor.press(backspace)
  expect editor.shows("Board SN-1 has no reading to take back.")
}

fn with_late_required_check() -> Driver {
  var editor = Driver.on_board(example(), "SN-6", "pp")
  editor.press(to_checks + add_check("Connector seated", "1"))
  editor.add_step("Connector seated", above: "1. Battery polarity")
  editor.set_power("Connector seated", :required)
  expect editor.shows("Connector seated 1 required to power up")
  editor.press(to_boards)
  expect editor.shows("1. Connector seated (1 min, power off)")
  editor
}

test "a board does a required check that was added late, and then skips those that it has had" {
  var editor = with_late_required_check()
  editor.press("p")
  expect editor.shows("5. 3V3 rail voltage")
  editor.press(backspace)
  expect editor.shows("1. Connector seated") and editor.shows("2 readings")
}

test "readings that are off the route still rule faults out" {
  var editor = with_late_required_check()
  editor.press("f")
  expect editor.shows("6 suspects") and editor.shows("No single cause.")
  expect editor.shows("- Blank flash (35%)") and editor.shows("Fix: Load the firmware again")
  expect editor.shows("2.5 min so far") and not editor.shows("Solder bridge")
  expect editor.app.guide.section(1).count("%)") == 9
}

test "a board in an empty plan is at an end at once" {
  var editor = Driver.on_board(Plan.new(), "SN-8")
  expect editor.shows("SN-8 · 0 min") and editor.shows("No listed fault fits.")
  editor.press(to_faults + add_fault("A", "1") + add_fault("B", "3") + to_boards)
  expect editor.shows("No single cause.") and editor.shows("B (75%)") and editor.shows("A (25%)")
  editor.confirm("A")
  expect editor.shows("B (60%)") and editor.shows("A (40%)")
}

test "an end that's too long for the screen scrolls" {
  var editor = Driver.new(example(), to_tree + delete_with_branches + to_boards + add_board("SN-1"))
  expect not editor.shows("Fix: Replace U1")
  editor.press(down.repeat(9))
  expect editor.shows("Fix: Replace U1")
}

test "undo opens the board that it changes, and closes one that it removes" {
  var editor = Driver.on_board(example(), "SN-1")
  editor.press(escape + add_board("SN-2", "p"))
  editor.open("SN-1")
  editor.press(to_faults + undo)
  expect editor.shows("Board SN-2") and editor.shows("0 readings")
  editor.press(undo.repeat(2))
  expect editor.shows("Press a to take a dead board")
  editor.press(redo.repeat(3))
  expect editor.shows("Board SN-2") and editor.shows("1 reading")
}

test "undoing a change on another screen doesn't switch the open board" {
  var editor = Driver.on_board(example(), "SN-1")
  editor.press(escape + add_board("SN-2"))
  editor.press(to_faults + "d" + to_boards)
  editor.open("SN-1")
  editor.press(undo + to_boards)
  expect editor.shows("Board SN-1")
}

test "an open board's keys all fit in 80 columns" {
  editor = Driver.on_board(example(), "SN-1", "p")
  expect editor.shows("p pass f fail") and editor.shows("q quit") and editor.shows("Backspace")
  expect editor.shows("a checks")
}

test "after any keys, p and f record what the screen asks for, and nothing else" (seed: u64) {
  start = samples.with_random_boards(samples.random_plan(seed), seed)
  var editor = Driver.new(start, open_board), rng = random.new(seed)
  for _ in 0..30 {
    moves = down.repeat(rng.below(3))
    keys: List<Text> = [
      "a" + moves + enter,
      choose_the_first_check + undo,
      backspace,
      escape,
      undo,
      redo,
      confirm_the_likeliest,
      to_checks + moves + "d" + to_boards,
    ]

    editor.press(
      if editor.app.selection.is_board_open { keys[rng.below(keys.size)] } else { moves + enter }
    )
    editor.press(to_boards)
    if rng.below(2) == 0 { continue }

    var expected = copy editor.app.plan.value
    outcome = Outcome.all[rng.below(2)]
    shown = expected.boards.find_where(board => editor.shows("Board {board.serial} ·"))
    asked = expected.checks.keys().filter(id => editor.shows(". {expected.checks[id].name} ("))
    if editor.app.dialog is none and shown is some(row) and asked is [check] {
      expected.add_reading(row, Reading { check, outcome })
    }

    editor.press(if outcome is :passed { "p" } else { "f" })
    expect editor.app.plan.value == expected
  }
}
