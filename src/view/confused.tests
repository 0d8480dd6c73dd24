import /src/driver { Driver }
import /src/samples

test "every screen shows the average time and how much is confused" {
  editor = Driver.new(samples.nested(), each("1", "4", "5"))
  expect editor.shows("Average diagnosis 3.7 min · one cause for 75% of boards · 1 confused end")
}

test "confused faults are listed, and lead to their place in the tree" {
  var editor = Driver.new(samples.nested(), "5")
  expect editor.shows(
    "Crystal, Firmware 25% of boards, after Ohms passed, Rail passed, Clock failed."
  )
  editor.press("\r")
  expect editor.highlighted.contains("fail → 2 confused") and editor.shows("80% Crystal")
}

test "n goes round to the next confused end" {
  var editor = Driver.new(samples.nested(), "4")
  editor.app.tree_row = each(0, 5, 6)
  editor.press("n")
  expect editor.app.tree_row == 5
}

test "filling in an unknown result clears up a confusion" {
  var editor = Driver.new(samples.nested(), "3")
  (editor.app.result_row, editor.app.result_column) = (3, 3)
  editor.press("p5")
  expect editor.shows("No faults are confused") and editor.shows("100% of boards")
}

test "n passes over an end where no check would help" {
  var plan = samples.listed()
  plan.add_fault(samples.fault("Another short", 1, "f???"))
  var editor = Driver.new(plan, "4r")
  editor.app.tree_row = 0
  editor.press("n")
  expect editor.highlighted.contains("pass → 3 confused")
}

test "it says when the check that would help can't have power" {
  var plan = samples.nested()
  plan.add_fault(samples.fault("Bridge", 1, "f?f?"))
  expect Driver.new(plan, "5").shows(`"Rail" would help, but these boards can't be powered.`)
}
