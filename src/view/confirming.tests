import /src/driver { Driver }
import /src/keystrokes {
  backspace, confirm_not_known, delete_with_branches, escape, open_board, rename, to_boards,
  to_checks, to_faults, to_guide, to_tree, undo,
}
import /src/plan { Plan }
import /src/samples { example }

fn with_dead_regulator() -> Driver {
  var editor = Driver.on_board(example(), "SN-1", "ppfp")
  editor.confirm("Dead regulator")
  editor
}

test "a confirmed board counts until it's withdrawn or deleted" {
  var editor = with_dead_regulator()
  editor.press(backspace)
  expect editor.shows("4 readings") and editor.shows("its readings can't change")
  editor.press(escape)
  expect editor.shows("SN-1 4 min Confirmed: Dead regulator")
  editor.press(to_faults)
  expect editor.shows("Dead regulator 6 +1 14%") and editor.shows("Average diagnosis 8.43 min")
  expect editor.reopened(to_guide).shows("An average diagnosis takes 8.43 min.")
  editor.press(each(open_board + confirm_not_known, to_boards + "d"))
  expect editor.shows("Average diagnosis 8.52 min")
}

test "a board that's confirmed partway is asked for no check" {
  var editor = Driver.on_board(example(), "SN-1", "pp")
  editor.confirm("Dead MCU")
  editor.press(each("p", "f"))
  expect editor.shows("Confirmed: Dead MCU Fix: Replace U1") and editor.shows("2 readings")
  expect not editor.shows("3V3 rail voltage") and not editor.shows("p pass")
  expect not editor.shows("Backspace")
  editor.confirm("not known")
  expect editor.shows("4. 3V3 rail voltage")
}

test "c offers the suspects first, then every other fault, and starts at the confirmed one" {
  var editor = Driver.on_board(example(), "SN-3", "pppppf")
  expect editor.app.progress().faults_to_offer(example()) == [6, 7, 0, 1, 2, 3, 4, 5, 8, none]
  editor.confirm("Blank flash")
  editor.press("c")
  expect editor.highlighted.contains("Blank flash")

  var without_faults = Driver.on_board(Plan.new(), "SN-8")
  without_faults.press("c")
  expect without_faults.highlighted.contains("not known")
}

test "c marks each fault as a suspect or as ruled out" {
  var editor = Driver.on_board(example(), "SN-1", "ppfp")
  others = example().faults
    .filter(fault => fault.name != "Dead regulator")
    .map(fault => "{fault.name} ruled out")
  expect others.size == 8
  expect editor.rows_listed_by("c").join("; ")
    == "Dead regulator suspect; {others.join("; ")}; not known"
}

test "a fault that's ruled out is confirmed only after y, as one change" {
  var editor = Driver.on_board(example(), "SN-5", "ppfp")
  before = copy editor.app.plan.value
  editor.confirm("Blown fuse")
  expect editor.shows("- Fuse continuity passed") and editor.screen.count("- ") == 1
  editor.press(each("n", escape))
  expect editor.app.plan.value == before and editor.app.dialog is none

  editor.confirm("Blown fuse")
  editor.press("y")
  expect editor.app.plan.faults[3].results.size == before.faults[3].results.size - 1
  for suspect in ["Dead regulator (75%)", "Blown fuse (25%)"] {
    expect editor.shows(suspect) and editor.app.guide.section(5).contains(suspect)
  }

  editor.press(undo)
  expect editor.app.plan.value == before
}

test "the question lists every check that disagrees, even off today's route" {
  var editor = Driver.on_board(example(), "SN-1", "pppp")
  editor.press(to_tree + delete_with_branches + to_boards)
  editor.confirm("Dead regulator")
  expect editor.shows("- 3V3 rail voltage passed") and editor.shows("- Reset line passed")
}

test "a board's records outlast its step, and follow a renaming" {
  var editor = with_dead_regulator()
  editor.press(to_tree)
  editor.select("5. Fuse continuity")
  editor.press(delete_with_branches + to_boards)
  expect editor.shows("4 readings") and editor.shows("Cause: Dead regulator")
  for (screen, name, new_name) in [
    (to_checks, "Fuse continuity", "F1 beeps"),
    (to_faults, "Dead regulator", "U2 dead"),
  ] {
    editor.press(screen)
    editor.select(name)
    editor.press("d")
    expect editor.shows("Board SN-1") and editor.shows("\"{name}\", so that can't be deleted")
    editor.press(rename(new_name))
  }

  again = editor.reopened(open_board)
  expect again.shows("pass F1 beeps") and again.shows("Confirmed: U2 dead")
}
