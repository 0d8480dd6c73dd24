import /src/driver { Driver, clear_field, right }
import /src/plan { Plan }

fn with_two_checks() -> Driver {
  Driver.new(Plan.new(), "2aRail ohms\t0.5\tover 1k\t{right}\raClock\t4\r")
}

test "checks are listed with their minutes and their need for power" {
  editor = with_two_checks()
  expect editor.shows("Rail ohms 0.5 required to power up over 1k Clock 4 no power")
}

test "a check is edited, but can't take another's name" {
  var editor = with_two_checks()
  editor.press("\r runs\t\t\t{right}{right}\r")
  expect editor.shows("Clock runs 4 needs power")
  editor.press("\r{clear_field}rail ohms\r")
  expect editor.shows("already taken")
}

test "a check that's added after a deletion replaces no other" {
  var editor = with_two_checks()
  editor.app.check_row = 0
  editor.press("daLook\t1\r")
  expect editor.app.plan.checks.map((_, check) => "{check.name}") == ["Clock", "Look"]
}
