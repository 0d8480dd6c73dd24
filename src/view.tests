import random
import ./driver { Driver }
import ./plan { Plan }
import ./samples

test "undo brings back a deleted fault with its results, on the screen where it was deleted" {
  var editor = Driver.new(samples.nested(), "d4dd6uu")
  expect editor.app.plan.value == samples.nested() and editor.app.screen == :faults
  editor.press("u")
  expect editor.shows("There's nothing to undo.")
  editor.press("UU")
  expect editor.app.plan.faults.size == 3 and editor.app.plan.tree == :end
}

test "a new edit ends redo, but one that changes nothing doesn't" {
  expect Driver.new(samples.nested(), "du3pU").shows("There's nothing to redo.")
  expect Driver.new(samples.nested(), "du3fU").app.plan.faults.size == 3
}

test "any keys and clicks can be undone" (seed: u64, starts_empty: Bool) {
  start = if starts_empty { Plan.new() } else { samples.random_plan(seed) }
  var editor = Driver.new(start), rng = random.new(seed)
  for _ in 0..60 {
    events = editor.session.active_events().filter(event => event is not :key(:char('q'), _))
    editor.session.send_event(events[rng.below(events.size)])
    editor.press("")
  }

  editor.press(driver.escape)
  editor.press("u".repeat(60))
  expect editor.app.plan.value == start
}

test "every screen and dialog can be drawn at any size" (columns: u8, rows: u8) {
  for keys in ["1", "1a", "2", "2a", "3", "4", "4a", "4d", "5", "6"] {
    var editor = Driver.new(samples.nested())
    editor.session.resize((Int(columns), Int(rows)))
    editor.press(keys)
  }
}

test "each screen's keys fit on a line of 80 columns" {
  expect Driver.new(samples.nested(), "{each(Screen.all).key}").shows("q quit")
}
