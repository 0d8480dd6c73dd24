import /src/driver { Driver }
import /src/samples

test "the guide follows each edit" {
  var editor = Driver.new(samples.listed(), "6")
  expect editor.shows("There are no steps yet.")
  editor.press("4r6")
  expect editor.shows("1. Ohms (1 min, power off)") and editor.shows("FAIL: Cause: Short")
}
