import random
import /src/driver { Driver }
import /src/keystrokes {
  add_board, add_check, add_fault, down, enter, escape, home, left, right, to_boards, to_checks,
  to_faults, to_results, undo,
}
import /src/plan { Plan }
import /src/samples

fn two_by_two() -> Driver {
  var editor = Driver.new(Plan.new(), add_fault("Short", "3") + add_fault("Crystal", "1"))
  editor.press(to_checks + add_check("Ohms", "1") + add_check("Clock", "4") + to_results)
  editor
}

test "results start unknown, and are typed a column at a time" {
  var editor = two_by_two()
  expect editor.shows("Short [?] ? Crystal ? ?") and editor.shows("stays in both branches")
  editor.press("fp?f")
  expect editor.shows("Short fail ? Crystal pass [fail]")
  editor.press("?")
  expect editor.shows("Crystal pass [?]")
}

test "results survive renaming a fault and deleting another check" {
  var editor = two_by_two()
  editor.press("fp?f")
  editor.press(to_faults + enter + " dead" + enter + to_checks)
  editor.app.selection.check_row = 0
  editor.press("d" + to_results)
  expect editor.shows("Clock Short ? Crystal dead [fail]")
}

test "columns that don't fit are on a later page" {
  var editor = two_by_two()
  editor.press(to_checks + add_check("C", "1") + add_check("D", "1") + add_check("Last", "1"))
  editor.press(to_results)
  expect editor.shows("checks 1-4 of 5") and not editor.shows("Last")
  editor.press(right.repeat(9))
  expect editor.shows("checks 5-5 of 5 Last")
}

test "a result that's undone and typed again goes in the same cell" {
  var editor = two_by_two()
  editor.press("p" + undo + "f")
  expect editor.shows("Short fail ? Crystal [?] ?")
}

test "a result goes to the selected check on any page, after another is deleted" {
  var editor = Driver.new(Plan.new(), add_fault("Short", "3") + to_checks + add_check("Gone", "1"))
  for number in 0..6 { editor.press(add_check("C{number}", "1")) }
  editor.app.selection.check_row = 0
  column = each(0..6)
  editor.press("d" + to_results + right.repeat(column) + "f")
  editor.press(left.repeat(6) + right.repeat(column))
  expect editor.shows("[fail]") and editor.shows("\"Short\" fails \"C{column}\"")
}

test "a result that contradicts a board is refused, and the cursor stays on it" {
  var plan = samples.with_board()
  plan.confirm(0, 1)
  editor = Driver.new(plan, to_results + down + "f")
  expect editor.shows("can't contradict board SN-1") and editor.shows("Regulator [pass]")
}

// Confirms a board with Blank flash for each run of answers, from SN-3 on, and selects that fault's
// result for Crystal on the scope.
fn after_blank_flash(runs: [Str]) -> Driver {
  var editor = Driver.new(samples.example(), to_boards)
  for index, answers in runs {
    editor.press(add_board("SN-{index + 3}", answers))
    editor.confirm("Blank flash")
    editor.press(escape)
  }

  editor.press(to_results + right.repeat(6))
  editor.select("Blank flash")
  editor
}

test "an unknown result on which the boards agree is marked, and left for me to fill in" {
  var editor = after_blank_flash(["pppppf"])
  expect editor.shows("[?*]") and editor.screen.count("?*") == 1
  expect editor.shows("0 passed and 1 failed. * They all agree.")
  before = editor.app.guide.section(9)
  expect before.contains("Crystal not starting (52%)") and before.contains("Blank flash (48%)")

  editor.press("p")
  expect editor.shows("board SN-3")
  editor.press("f")
  after = editor.app.guide.section(9)
  expect after.contains("Blank flash (65%)") and after.contains("Crystal not starting (35%)")
  expect after.contains("PASS: No listed fault fits.") and not editor.shows("*")
}

test "a result on which the boards differ has to stay unknown" {
  var editor = after_blank_flash(["pppppf", "pppppp"])
  expect editor.shows("1 passed and 1 failed.") and not editor.shows("*")
  editor.press("p")
  expect editor.shows("board SN-3")
  editor.press("f")
  expect editor.shows("board SN-4") and editor.shows("[?]")
}

test "a board only counts for the fault that it's confirmed with" {
  var editor = after_blank_flash(["pppppp", "pppppp"])
  editor.press(to_boards + add_board("Unconfirmed", "pppppf") + escape)
  editor.press(add_board("Crystal", "pppppf"))
  editor.confirm("Crystal not starting")
  editor.press(to_results)
  expect editor.shows("[?*]") and editor.shows("2 passed and 0 failed.")
}

// Clicks the result in this fault's row, under the heading that starts with this text.
fn click_cell(edit editor: Driver, fault: Str, heading: Str) {
  editor.click(editor.place_of(heading).0 + 1, editor.place_of(fault).1)
}

test "the result that's clicked is the one that changes" {
  var editor = Driver.new(samples.example(), to_results)
  click_cell(edit editor, "Battery wired backward", "Fuse cont")
  editor.press("f")
  expect editor.shows("Battery wired backward pass pass fail fail")

  editor.press(right)
  expect editor.shows("checks 5-8")
  click_cell(edit editor, "Blank flash", "Crystal on")
  editor.press("p")
  expect editor.app.guide.section(9).contains("FAIL: Cause: Crystal not starting")
}

test "a click between two columns selects the row, and keeps the column" {
  var editor = Driver.new(samples.example(), to_results + right)
  (column, row) = (editor.place_of("Fuse cont").0 - 1, editor.place_of("Blown fuse").1)
  expect (column, row) == (65, 7)
  editor.click(column, row)
  expect editor.shows(`A board with "Blown fuse" passes "3V3 to ground ohms".`)
  expect editor.app.plan.value == samples.example()
}

test "a click selects the cell or the fault that the screen shows there, and changes no result" (
  seed: u64,
) {
  set_time_limit(120s)
  var plan = samples.uniform(12, List.filled_by(60, _ => "pf?pf?pf?pf?"))

  // A check's column is now different from its id.
  plan.remove_check(CheckId(0))
  var editor = Driver.new(plan, to_results), rng = random.new(seed)
  editor.session.resize((40 + rng.below(100), 12 + rng.below(30)))
  wheel_down = "\x1b[<65;1;5M"
  for _ in 0..8 {
    move = [down, home, left, right, wheel_down][rng.below(5)]
    editor.press(move.repeat(rng.below(12)))
    lines = editor.screen.lines().map(line => "{line}")
    headings = lines[3].words().filter(word => word.starts_with("C")).map(word => "{word}")
    names = lines.filter(line => line.starts_with("F")).map(line => "{line[..3]}")
    (name, heading) = (names[rng.below(names.size)], headings[rng.below(headings.size)])
    selected_check = "{plan.checks.value_at(editor.app.selection.result_column).name}"
    is_on_name = rng.below(4) == 0
    column = if is_on_name {
      rng.below(name_width)
    } else {
      editor.place_of(heading).0 + rng.below(cell_width)
    }

    editor.click(column, editor.place_of(name).1)
    expect plan.faults[editor.app.selection.result_row].name == name
    expect editor.shows("\"{if is_on_name { selected_check } else { heading }}\"")
    expect editor.app.plan.value == plan
  }
}
