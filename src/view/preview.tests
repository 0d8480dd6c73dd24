import /src/driver { Driver }
import /src/keystrokes { add_recommended, to_guide, to_tree }
import /src/samples

test "the guide follows each edit" {
  var editor = Driver.new(samples.listed(), to_guide)
  expect editor.shows("There are no steps yet.")
  editor.press(to_tree + add_recommended + to_guide)
  expect editor.shows("1. Ohms (1 min, power off)") and editor.shows("FAIL: Cause: Short")
}
