import /src/driver { Driver, right }
import /src/plan { Plan }
import /src/samples

fn two_by_two() -> Driver {
  Driver.new(Plan.new(), "aShort\t3\raCrystal\t1\r2aOhms\t1\raClock\t4\r3")
}

test "results start unknown, and are typed a column at a time" {
  var editor = two_by_two()
  expect editor.shows("Short [?] ? Crystal ? ?") and editor.shows("stays in both branches")
  editor.press("fp?f")
  expect editor.shows("Short fail ? Crystal pass [fail]")
  editor.press("?")
  expect editor.shows("Crystal pass [?]")
}

test "results survive renaming a fault and deleting another check" {
  var editor = two_by_two()
  editor.press("fp?f1\r dead\r2")
  editor.app.check_row = 0
  editor.press("d3")
  expect editor.shows("Clock Short ? Crystal dead [fail]")
}

test "columns that don't fit are on a later page" {
  var editor = two_by_two()
  editor.press("2aC\t1\raD\t1\raLast\t1\r3")
  expect editor.shows("checks 1-4 of 5") and not editor.shows("Last")
  editor.press(right.repeat(9))
  expect editor.shows("checks 5-5 of 5 Last")
}

test "a result that's undone and typed again goes in the same cell" {
  var editor = two_by_two()
  editor.press("puf")
  expect editor.shows("Short fail ? Crystal [?] ?")
}

test "a result goes to the selected check on any page, after another is deleted" {
  var editor = Driver.new(Plan.new(), "aShort\t3\r2aGone\t1\r")
  for number in 0..6 { editor.press("aC{number}\t1\r") }
  editor.app.check_row = 0
  column = each(0..6)
  editor.press("d3{right.repeat(column)}f{driver.left.repeat(6)}{right.repeat(column)}")
  expect editor.shows("[fail]") and editor.shows("\"Short\" fails \"C{column}\"")
}

test "a result that contradicts a board is refused, and the cursor stays on it" {
  var plan = samples.with_board()
  plan.confirm(0, 1)
  editor = Driver.new(plan, "3{driver.down}f")
  expect editor.shows("can't contradict board SN-1") and editor.shows("Regulator [pass]")
}
