import random
import /src/bench { Check }
import /src/driver { Driver }
import /src/forecast
import /src/keystrokes { down, escape }
import /src/samples

test "every point of the tree shows its suspects" {
  editor = Driver.new(samples.nested(), "4")
  expect editor.screen.lines()[3..10].map(line => line.trim_end()) == [
    "1. Ohms  1 min · 4 left: Short, Regulator, Crystal, Firmware",
    "├ fail → Cause: Short",
    "└ pass → 2. Rail  2 min · 3 left: Regulator, Crystal, Firmware",
    "  ├ fail → Cause: Regulator",
    "  └ pass → 3. Clock  5 min · 2 left: Crystal, Firmware",
    "    ├ fail → 2 confused: Crystal, Firmware",
    "    └ pass → Cause: Firmware",
  ]
}

test "checks that need power are offered only after the required ones" {
  var editor = Driver.new(samples.listed(), "4a")
  expect editor.shows("Ohms")
    and not editor.shows("Rail")
    and editor.shows("Checks that need power")
  editor.press("\r")
  expect editor.highlighted.contains("pass → 3 confused")
  editor.press("a")
  expect editor.shows("Rail") and not editor.shows("Checks that need power")
}

test "a check is added above a step, and deleted again" {
  var editor = Driver.new(samples.nested(), "4a{down}\r")
  expect editor.shows("└ pass → 2. Ohms")
  editor.press("s")
  expect editor.shows("├ fail → 2. Ohms")
  editor.press("df")
  expect editor.app.plan.value == samples.nested()
}

test "an edit that would power a board too soon is refused, with the reason" {
  var editor = Driver.new(samples.nested(), "4" + each("s", "dp"))
  expect editor.shows(`"Rail" needs power, so it must be under the pass branch of "Ohms".`)
  editor.press(escape)
  expect editor.app.plan.value == samples.nested() and not editor.shows("needs power")
}

test "an empty plan has nothing to add" {
  expect Driver.new(Plan.new(), "4a").shows("There's no check left to add here.")
}

test "r adds the recommended check, until none helps" {
  var editor = Driver.new(samples.listed(), "4")
  expect editor.shows("Ohms (1 min)") and editor.shows("3 on pass, 1 on fail")
  editor.press("rrrr")
  expect editor.app.plan.value == samples.nested()
  expect editor.app.warning.starts_with("No check that's left tells these apart.")
}

test "a check that's already further down isn't recommended" {
  var plan = samples.nested()
  plan.edit_tree([], :insert(samples.look))
  var editor = Driver.new(plan, "4")
  expect editor.shows(`"Ohms" would be best here`) and not editor.shows("Ohms (1 min)")
  editor.press("r")
  expect editor.app.warning.ends_with("it's already further down.")
    and editor.app.plan.value == plan
}

test "the likeliest suspect is shown at a new point, after scrolling those of the last" {
  var plan = Plan.new()
  plan.add_check(Check { name: "Look", minutes: 1 })
  for number in 0..20 {
    plan.add_fault(samples.fault("F{number}", 1, ["f", "p"][number % 2]))
  }

  expect Driver.new(plan, "4\t{down.repeat(20)}\tr").shows("10% F0 ")
}

test "whenever the suspects change, their list starts with the likeliest" (seed: u64) {
  var rng = random.new(seed), plan = samples.nested()
  for number in 0..30 {
    results = List.filled_by(4, _ => ["p", "f", "?"][rng.below(3)]).join("")
    plan.add_fault(samples.fault("F{number}", 1, results))
  }

  var editor = Driver.new(plan, "4")
  for _ in 0..6 {
    before = forecast.chances(editor.app.plan.value, editor.app.point())
    editor.press("\t{down}\t" + [down, "r", "n", "s", "dd", "u", "U"][rng.below(7)])
    now = forecast.chances(editor.app.plan.value, editor.app.point())
    if now == before or now.is_empty() { continue }
    lines = editor.screen.lines()
    title = lines.find_where(line => line.starts_with("╭")) else panic("there's no panel")
    expect lines[title + 1].contains("% {plan.faults[now[0].0].name} ")
  }
}

test "long names that differ only at the end can be told apart" {
  var plan = Plan.new()
  for place in ["TP1", "TP2"] {
    plan.add_check(Check { name: "Resistance from the rail to ground at {place}", minutes: 1 })
    plan.add_fault(samples.fault("Cold solder joint on the connector near {place}", 1, ""))
  }

  expect Driver.new(plan, "4").shows("near TP2")
  expect Driver.new(plan, "4a").shows("at TP2")
}
