import /src/driver { Driver, clear_field, right }
import /src/plan { Plan }
import /src/samples

fn with_two_checks() -> Driver {
  Driver.new(Plan.new(), "2aRail ohms\t0.5\tover 1k\t{right}\raClock\t4\r")
}

test "checks are listed with their minutes and their need for power" {
  editor = with_two_checks()
  expect editor.shows("Rail ohms 0.5 required to power up over 1k Clock 4 no power")
}

test "a check is edited, but can't take another's name" {
  var editor = with_two_checks()
  editor.press("\r runs\t\t\t{right}{right}\r")
  expect editor.shows("Clock runs 4 needs power")
  editor.press("\r{clear_field}rail ohms\r")
  expect editor.shows("already taken")
}

test "a check that's added after a deletion replaces no other" {
  var editor = with_two_checks()
  editor.app.check_row = 0
  editor.press("daLook\t1\r")
  expect editor.app.plan.checks.map((_, check) => "{check.name}") == ["Clock", "Look"]
}

test "a required check that's thought of late can be added as the refusal says" {
  var editor = Driver.new(samples.nested(), "2aFuse\t1\t\t{right}\r")
  expect editor.app.warning.contains(`Save it as "no power"`)
  editor.press("{driver.left}\r4a{driver.down}{driver.down}\r2\r\t\t\t{right}\r")
  expect editor.shows("Fuse 1 required to power up")
}

test "the selected check is the one that's edited, after another is deleted" {
  editor = Driver.new(samples.listed(), "2d{driver.down}\r volts\r")
  expect editor.app.plan.checks.map((_, check) => "{check.name}") == ["Look", "Rail volts", "Clock"]
}
