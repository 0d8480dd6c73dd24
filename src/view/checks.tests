import random
import /src/driver { Driver }
import /src/keystrokes {
  add_board, add_check, down, enter, left, rename, right, tab, to_boards, to_checks, to_power_field,
}
import /src/plan { Plan }
import /src/samples

fn with_two_checks() -> Driver {
  first = add_check("Rail ohms", "0.5", :required, passes_if: "over 1k")
  Driver.new(Plan.new(), to_checks + first + add_check("Clock", "4"))
}

test "checks are listed with their minutes and their need for power" {
  editor = with_two_checks()
  expect editor.shows("Rail ohms 0.5 required to power up over 1k Clock 4 no power")
}

test "a check is edited, but can't take another's name" {
  var editor = with_two_checks()
  editor.press(enter + " runs" + to_power_field + right + right + enter)
  expect editor.shows("Clock runs 4 needs power")
  editor.press(rename("rail ohms"))
  expect editor.shows("already taken")
}

test "a check that's added after a deletion replaces no other" {
  var editor = with_two_checks()
  editor.app.selection.check_row = 0
  editor.press("d" + add_check("Look", "1"))
  expect editor.app.plan.checks.map((_, check) => "{check.name}") == ["Clock", "Look"]
}

test "a required check that's thought of late can be added as the refusal says" {
  var editor = Driver.new(samples.nested(), to_checks + add_check("Fuse", "1", :required))
  expect editor.app.warning.contains(`Save it as "no power"`)

  // The form is still open at Power, where "no power" is the next on the left.
  editor.press(left + enter)
  editor.add_step("Fuse", above: "1. Ohms")
  editor.set_power("Fuse", :required)
  expect editor.shows("Fuse 1 required to power up")
}

test "the selected check is the one that's edited, after another is deleted" {
  editor = Driver.new(samples.listed(), to_checks + "d" + down + enter + " volts" + enter)
  expect editor.app.plan.checks.map((_, check) => "{check.name}") == ["Look", "Rail volts", "Clock"]
}

test "a new check isn't saved until its power is chosen" {
  var editor = Driver.new(samples.example(), to_checks + "aIdle current{tab}2{tab}Under 5 mA")
  expect not editor.shows("←→")
  expect editor.shows("Power not set no power required to power up needs power")
  editor.press(right + right + enter)
  expect editor.app.plan.checks.size == 8 and editor.session.focused_name() == "Power"
  expect ["Name Idle current", "Minutes 2", "Passes if Under 5 mA"].all(kept => editor.shows(kept))
  expect editor.shows("Choose a power setting") and editor.shows("←→ choose power")
  expect editor.highlighted == "not set"

  editor.press(right.repeat(3) + enter)
  expect editor.shows("Idle current 2 needs power Under 5 mA")
  editor.press(to_boards + add_board("SN-1") + "a")
  expect editor.screen.count(" on pass") == 4 and not editor.shows("Idle current")
}

test "a check's other mistakes are reported before its power is asked for" {
  (name, minutes, message) = each(
    ("", "2", "It needs a name."),
    ("Idle current", "", "\"Minutes\" needs a number"),
    ("reset LINE", "2", "already taken"),
  )

  editor = Driver.new(samples.example(), to_checks + "a" + name + tab + minutes + enter)
  expect editor.shows(message) and editor.session.focused_name() == "Minutes"
}

test "a check that's edited keeps its power, and the arrows move the cursor in its text" {
  var editor = Driver.new(samples.example(), to_checks)
  editor.select("Reset line")
  editor.press(enter + enter)
  expect editor.app.dialog is none and editor.shows("Reset line 2 needs power")
  editor.press(enter + left.repeat(5) + right + "IC " + enter)
  expect editor.shows("Reset IC line 2 needs power")
}

// Presses random keys and clicks in a check's form until it's saved, but leaves its text alone.
// Returns the last setting that one of them moved the bar onto.
fn wander_until_saved(edit editor: Driver, edit rng: random.Rng) -> Text? {
  var chosen: Text? = none
  loop {
    some(:check(before)) = copy editor.app.dialog else return chosen
    events = editor.session.active_events()
      .filter(event => { event is not :key(:escape | :backspace | :char(_), _) })

    event = events[rng.below(events.size)]
    was_at_power = editor.session.focused_name() == "Power"
    editor.session.send_event(event)
    editor.press("")
    if editor.app.dialog is some(:check(after)) and after.power != before.power {
      expect was_at_power or event is :mouse(_)
      chosen = editor.highlighted
    }
  }
}

test "whatever is pressed, a new check only gets the power that was chosen for it" (seed: u64) {
  var editor = Driver.new(Plan.new(), to_checks), rng = random.new(seed)
  for row in 0..5 {
    editor.press("aC{row}{tab}1")
    chosen = wander_until_saved(edit editor, edit rng)
    expect chosen == "{editor.app.plan.checks.value_at(row).power.label}"
  }
}

test "the hint offers the arrows for power just where they choose it" {
  start = Driver.new(samples.listed(), to_checks + each("a", enter) + tab.repeat(each(0..=4)))
  var moved = copy start
  moved.press(right)
  expect start.shows("←→ choose power") == (moved.app.dialog != start.app.dialog)
}
