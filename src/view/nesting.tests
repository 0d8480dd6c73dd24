import random
import /src/bench { Check }
import /src/driver { Driver }
import /src/forecast
import /src/keystrokes {
  add_board, add_check, add_fault, add_recommended, delete_keeping_fail, delete_keeping_pass,
  delete_with_branches, down, enter, escape, redo, swap_branches, tab, to_boards, to_checks,
  to_results, to_tree, undo,
}
import /src/samples

test "every point of the tree shows its suspects" {
  editor = Driver.new(samples.nested(), to_tree)
  expect editor.screen.lines()[3..10].map(line => line.trim_end()) == [
    "1. Ohms  1 min · 4 left: Short, Regulator, Crystal, Firmware",
    "├ fail → Cause: Short",
    "└ pass → 2. Rail  2 min · 3 left: Regulator, Crystal, Firmware",
    "  ├ fail → Cause: Regulator",
    "  └ pass → 3. Clock  5 min · 2 left: Crystal, Firmware",
    "    ├ fail → 2 confused: Crystal, Firmware",
    "    └ pass → Cause: Firmware",
  ]
}

test "checks that need power are offered only after the required ones" {
  var editor = Driver.new(samples.listed(), to_tree + "a")
  expect editor.shows("Ohms")
    and not editor.shows("Rail")
    and editor.shows("Checks that need power")
  editor.press(enter)
  expect editor.highlighted.contains("pass → 3 confused")
  editor.press("a")
  expect editor.shows("Rail") and not editor.shows("Checks that need power")
}

test "a check is added above a step, and deleted again" {
  var editor = Driver.new(samples.nested())
  editor.add_step("Look", above: "1. Ohms")
  expect editor.shows("└ pass → 2. Ohms")
  editor.press(swap_branches)
  expect editor.shows("├ fail → 2. Ohms")
  editor.press(delete_keeping_fail)
  expect editor.app.plan.value == samples.nested()
}

test "an edit that would power a board too soon is refused, with the reason" {
  var editor = Driver.new(samples.nested(), to_tree + each(swap_branches, delete_keeping_pass))
  expect editor.shows(`"Rail" needs power, so it must be under the pass branch of "Ohms".`)
  editor.press(escape)
  expect editor.app.plan.value == samples.nested() and not editor.shows("needs power")
}

test "an empty plan has nothing to add" {
  expect Driver.new(Plan.new(), to_tree + "a").shows("There's no check left to add here.")
}

test "r adds the recommended check, until none helps" {
  var editor = Driver.new(samples.listed(), to_tree)
  expect editor.shows("Ohms (1 min)") and editor.shows("3 on pass, 1 on fail")
  editor.press(add_recommended.repeat(4))
  expect editor.app.plan.value == samples.nested()
  expect editor.app.warning.starts_with("No check that's left tells these apart.")
}

test "a check that's already further down isn't recommended" {
  var plan = samples.nested()
  plan.edit_tree([], :insert(samples.look))
  var editor = Driver.new(plan, to_tree)
  expect editor.shows(`"Ohms" would be best here`) and not editor.shows("Ohms (1 min)")
  editor.press(add_recommended)
  expect editor.app.warning.ends_with("it's already further down.")
    and editor.app.plan.value == plan
}

test "r changes nothing where its check is already the step, or none is needed" {
  var editor = Driver.new(samples.example(), to_tree)
  expect editor.shows("This is the check here.")
  editor.press(add_recommended)
  expect editor.shows("That check is already here.")
  editor.press("a")
  expect editor.shows("The step here will move under its pass branch.")
  editor.press(escape + down + add_recommended)
  expect editor.shows("No more checks are needed here.")
  expect editor.app.plan.value == samples.example()
}

// Both faults pass Ohms, which is required, and only Rail, which needs power, tells them apart.
fn with_power_needed() -> Driver {
  var editor = Driver.new(Plan.new(), add_fault("A", "1") + add_fault("B", "1"))
  editor.press(to_checks + add_check("Ohms", "1", :required) + add_check("Rail", "2", :powered))
  editor.press(to_results + "pp" + "pf" + to_tree)
  editor
}

test "a required check that tells nothing is recommended for the one that it unlocks" {
  var editor = with_power_needed()
  expect editor.shows("Ohms (1 min)") and editor.shows("2 on pass, 0 on fail")
  expect editor.shows(`It's required before "Rail".`)
  editor.press(add_recommended.repeat(2))
  expect editor.shows("Average diagnosis 3 min · one cause for 100% of boards")
  editor.press("n")
  expect editor.shows("No faults are confused.")
}

test "once a required check has failed, a says why it lists nothing, in the tree and on a board" {
  var editor = with_power_needed()
  editor.press(add_recommended.repeat(2))
  editor.select("fail → No listed fault")
  editor.press("a")
  expect editor.app.dialog is none
  expect editor.shows(
    "The checks that are left need power, and a required check hasn't passed here."
  )
  editor.press(to_boards + add_board("SN-1", "f") + "a")
  expect editor.app.dialog is none
  expect editor.shows(
    "The checks that are left need power, and a required check failed on this board."
  )
}

test "n goes round to the next confused end" {
  var editor = Driver.new(samples.nested(), to_tree)
  editor.app.selection.tree_row = each(0, 5, 6)
  editor.press("n")
  expect editor.app.selection.tree_row == 5
}

test "n passes over an end where no check would help" {
  var plan = samples.listed()
  plan.add_fault(samples.fault("Another short", 1, "f???"))
  var editor = Driver.new(plan, to_tree + add_recommended)
  editor.app.selection.tree_row = 0
  editor.press("n")
  expect editor.highlighted.contains("pass → 3 confused")
}

// This leaves the focus back on the tree.
fn scroll_suspects(rows: Size) -> Text { tab + down.repeat(rows) + tab }

test "the likeliest suspect is shown at a new point, after scrolling those of the last" {
  plan = samples.uniform(1, List.filled_by(20, number => ["f", "p"][number % 2]))
  expect Driver.new(plan, to_tree + scroll_suspects(20) + add_recommended).shows("10% F00 ")
}

test "whenever the suspects change, their list starts with the likeliest" (seed: u64) {
  var rng = random.new(seed), plan = samples.nested()
  for number in 0..30 {
    results = List.filled_by(4, _ => ["p", "f", "?"][rng.below(3)]).join("")
    plan.add_fault(samples.fault("F{number}", 1, results))
  }

  var editor = Driver.new(plan, to_tree)
  for _ in 0..6 {
    before = forecast.chances(editor.app.plan.value, editor.app.point())
    keys = [down, add_recommended, "n", swap_branches, delete_with_branches, undo, redo]
    editor.press(scroll_suspects(1) + keys[rng.below(keys.size)])
    now = forecast.chances(editor.app.plan.value, editor.app.point())
    if now == before or now.is_empty() { continue }
    lines = editor.screen.lines()
    title = lines.find_where(line => line.starts_with("╭")) else panic("there's no panel")
    expect lines[title + 1].contains("% {plan.faults[now[0].0].name} ")
  }
}

test "long names that differ only at the end can be told apart" {
  var plan = Plan.new()
  for place in ["TP1", "TP2"] {
    plan.add_check(Check { name: "Resistance from the rail to ground at {place}", minutes: 1 })
    plan.add_fault(samples.fault("Cold solder joint on the connector near {place}", 1, ""))
  }

  expect Driver.new(plan, to_tree).shows("near TP2")
  expect Driver.new(plan, to_tree + "a").shows("at TP2")
}
