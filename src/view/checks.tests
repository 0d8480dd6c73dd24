import /src/driver { Driver, clear_field, right }
import /src/plan { Plan }
import /src/samples

fn with_two_checks() -> Driver {
  Driver.new(Plan.new(), "2aRail ohms\t0.5\tover 1k\t{right}\raClock\t4\r")
}

test "checks are listed with their minutes and their need for power" {
  editor = with_two_checks()
  expect editor.shows("Rail ohms 0.5 required to power up over 1k Clock 4 no power")
}

test "a check is edited, but can't take another's name" {
  var editor = with_two_checks()
  editor.press("\r runs\t\t\t{right}{right}\r")
  expect editor.shows("Clock runs 4 needs power")
  editor.press("\r{clear_field}rail ohms\r")
  expect editor.shows("already taken")
}

test "a check that's added after a deletion replaces no other" {
  var editor = with_two_checks()
  editor.app.check_row = 0
  editor.press("daLook\t1\r")
  expect editor.app.plan.checks.map((_, check) => "{check.name}") == ["Clock", "Look"]
}

test "a required check that's thought of late can be added as the refusal says" {
  var editor = Driver.new(samples.nested(), "2aFuse\t1\t\t{right}\r")
  expect editor.app.warning.contains(`Save it as "no power"`)
  editor.press("{driver.left}\r4a{driver.down}{driver.down}\r2\r\t\t\t{right}\r")
  expect editor.shows("Fuse 1 required to power up")
}

test "the selected check is the one that's edited, after another is deleted" {
  editor = Driver.new(samples.listed(), "2d{driver.down}\r volts\r")
  expect editor.app.plan.checks.map((_, check) => "{check.name}") == ["Look", "Rail volts", "Clock"]
}

test "a new check isn't saved until its power is chosen" {
  var editor = Driver.new(samples.example(), "2aIdle current\t2\tUnder 5 mA")
  expect not editor.shows("←→")
  editor.press("{right}{right}\r")
  expect editor.app.plan.checks.size == 8 and editor.session.focused_name() == "Power"
  expect ["Name Idle current", "Minutes 2", "Passes if Under 5 mA"].all(kept => editor.shows(kept))
  expect editor.shows("Choose a power setting") and editor.shows("←→ choose power")

  editor.press("{right.repeat(3)}\r")
  expect editor.shows("Idle current 2 needs power Under 5 mA")
  editor.press("7aSN-1\ra")
  expect editor.screen.count(" on pass") == 4 and not editor.shows("Idle current")
}

test "a check's other mistakes are reported before its power is asked for" {
  (typed, message) = each(
    ("\t2", "It needs a name."),
    ("Idle current\t", "\"Minutes\" needs a number"),
    ("reset LINE\t2", "already taken"),
  )

  editor = Driver.new(samples.example(), "2a{typed}\r")
  expect editor.shows(message) and editor.session.focused_name() == "Minutes"
}

test "a check that's edited keeps its power, and the arrows move the cursor in its text" {
  var editor = Driver.new(samples.example(), "2")
  editor.select("Reset line")
  editor.press("\r\r")
  expect editor.app.dialog is none and editor.shows("Reset line 2 needs power")
  editor.press("\r{driver.left.repeat(5)}{right}IC \r")
  expect editor.shows("Reset IC line 2 needs power")
}
