import /src/driver { Driver }
import /src/keystrokes { enter, to_confused, to_results }
import /src/samples

test "confused faults are listed, and lead to their place in the tree" {
  var editor = Driver.new(samples.nested(), to_confused)
  expect editor.shows(
    "Crystal, Firmware 25% of boards, after Ohms passed, Rail passed, Clock failed."
  )
  editor.press(enter)
  expect editor.highlighted.contains("fail → 2 confused") and editor.shows("80% Crystal")
}

test "filling in an unknown result clears up a confusion" {
  var editor = Driver.new(samples.nested(), to_results)
  (editor.app.selection.result_row, editor.app.selection.result_column) = (3, 3)
  editor.press("p" + to_confused)
  expect editor.shows("No faults are confused") and editor.shows("100% of boards")
}

test "Confused says when the check that would help can't have power" {
  var plan = samples.nested()
  plan.add_fault(samples.fault("Bridge", 1, "f?f?"))
  expect Driver.new(plan, to_confused)
    .shows(`"Rail" would help, but these boards can't be powered.`)
}
