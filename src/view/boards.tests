import /src/driver { Driver }
import /src/keystrokes {
  add_board, clear_field, down, enter, escape, redo, to_boards, to_faults, undo,
}
import /src/plan { Plan }
import /src/samples { clock, failed, look, ohms, passed, rail }
import /src/tree { Reading }

fn five_boards() -> Plan {
  var plan = samples.nested()
  all: List<List<Reading>> = [
    [],
    [passed(ohms)],
    [failed(ohms)],
    [passed(ohms), passed(rail), failed(clock)],
    [passed(ohms), failed(rail), failed(look)],
  ]

  for index, readings in all {
    plan.add_board("SN-{index}")
    for reading in readings { plan.add_reading(index, reading) }
  }

  plan
}

test "each board is listed with its minutes, and its next step or how it ended" {
  editor = Driver.new(five_boards(), to_boards)
  expect editor.shows("SN-0 0 min Step 1: Ohms")
  expect editor.shows("SN-1 1 min Step 2: Rail")
  expect editor.shows("SN-2 1 min Cause: Short")
  expect editor.shows("SN-3 8 min No single cause: 2 suspects")
  expect editor.shows("SN-4 6 min No listed fault fits")
}

test "a serial follows the rules for names" {
  var editor = Driver.on_board(Plan.new(), " Rev  B ")
  editor.press(escape + add_board("rev b"))
  expect editor.shows("The name \"rev b\" is already taken.")
  editor.press(clear_field + " " + enter)
  expect editor.shows("It needs a serial.")
  expect editor.app.plan.boards.map(board => "{board.serial}") == ["Rev B"]
}

test "a board that's deleted comes back selected, with its readings" {
  var editor = Driver.new(five_boards(), to_boards + down.repeat(4) + "d")
  expect not editor.shows("SN-4") and editor.highlighted.contains("SN-3")
  editor.press(to_faults + undo)
  expect editor.app.plan.value == five_boards() and editor.highlighted.contains("SN-4")
  editor.press(redo + "d".repeat(5))
  expect editor.shows("Press a to take a dead board")
}

test "long serials that differ only at the end can be told apart" {
  batch = "SENSOR-REV-B-2027-WEEK-01-LOT-0042-"
  var editor = Driver.new(Plan.new(), to_boards)
  for last in ["X", "Y"] { editor.press(add_board(batch + last) + escape) }
  expect editor.shows("X") and editor.shows("Y")
}
