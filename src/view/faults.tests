import /src/driver { Driver }
import /src/keystrokes { add_fault, alt, backspace, clear_field, down, enter, escape, tab }
import /src/plan { Plan }
import /src/samples

fn with_two_faults() -> Driver {
  Driver.new(Plan.new(), add_fault("Short", "3", fix: "Reflow U1") + add_fault("Bad crystal", "1"))
}

test "faults are listed with their shares, and the newest is selected" {
  editor = with_two_faults()
  expect editor.shows("Short 3 75% Reflow U1") and editor.shows("Bad crystal 1 25%")
  expect editor.highlighted.contains("Bad crystal")
}

test "a fault is edited, unless the form is canceled" {
  var editor = with_two_faults()
  editor.press(enter + tab + clear_field + "9" + escape)
  expect editor.shows("Bad crystal 1 25%")
  editor.press(enter + tab + clear_field + "9" + enter)
  expect editor.shows("Bad crystal 9 75%")
}

test "a form that's refused says why, and keeps what was typed" {
  var editor = with_two_faults()
  editor.press("aSHORT" + enter)
  expect editor.shows("\"How common\" needs a number")
  editor.press(tab + "2" + enter)
  expect editor.shows("The name \"SHORT\" is already taken.") and editor.app.plan.faults.size == 2
}

test "every fault can be deleted" {
  var editor = with_two_faults()
  editor.press("d")
  expect editor.shows("Short 3 100%")
  editor.press("dd")
  expect editor.shows("Press a to list the first")
}

test "confirmed boards are counted beside the typed figure, which is kept" {
  var plan = samples.with_board()
  plan.add_board("SN-2")
  plan.add_board("SN-3")
  for index in 0..2 { plan.confirm(index, 1) }
  editor = Driver.new(plan, down + enter + enter)
  expect editor.shows("Short 4 33%") and editor.shows("Regulator 3 +2 42%")
}

test "Alt keys move and delete by words in a field" {
  (word_left, word_right) = (alt("b"), alt("f"))
  (delete_word_left, delete_word_right) = (alt(backspace), alt("d"))
  edits = delete_word_left + word_left.repeat(3) + delete_word_right + word_right + "s"
  keys = add_fault("A very bad via here" + edits, "2")
  expect Driver.new(Plan.new(), keys).app.plan.faults[0].name == "A bads via"
}
