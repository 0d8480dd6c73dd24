// A key with Alt is only for a text field. src/main.tests tries some through the real main.
import /src/app { App }
import /src/driver { Driver }
import /src/forms { BoardForm, CheckForm, FaultForm }
import /src/keystrokes {
  alt, choose_the_first_check, enter, open_board, pick_the_second_fault, redo, tab, to_boards,
  to_checks, to_faults, to_power_field, to_tree, undo,
}
import /src/samples
import /src/selection { Screen }

// The editor's state, apart from the text in the form's field that has the focus.
fn apart_from_typing(editor: Driver) -> App {
  var app = copy editor.app
  app.dialog = match (app.dialog, editor.session.focused_name() else "") {
    (some(:fault(form)), "Name") => :fault(FaultForm { ..form, name: "" })
    (some(:fault(form)), "How common") => :fault(FaultForm { ..form, frequency: "" })
    (some(:fault(form)), "Fix") => :fault(FaultForm { ..form, fix: "" })
    (some(:check(form)), "Name") => :check(CheckForm { ..form, name: "" })
    (some(:check(form)), "Minutes") => :check(CheckForm { ..form, minutes: "" })
    (some(:check(form)), "Passes if") => :check(CheckForm { ..form, passes_if: "" })
    (some(:board(_)), "Serial") => :board(BoardForm {})
    else => app.dialog
  }

  app
}

// Each way that a terminal sends Alt with a key, except Alt-Esc, which looks like two of Esc.
fn alt_keys() -> List<Text> {
  var keys = List<Text>()
  for byte in u8(1)..=127 {
    if byte != 0x1b { keys.push(alt("{Char(byte)}")) }
  }

  for letter in "ABCDFHZ".chars { keys += [alt("\x1b[{letter}"), "\x1b[1;3{letter}"] }
  for number in 2..=6 { keys += [alt("\x1b[{number}~"), "\x1b[{number};3~"] }
  keys
}

test "wherever it's pressed, a key with Alt at most edits the text field that has the focus" {
  screens = Screen.all.map(screen => "{screen.key}")
  boards: List<Text> = [open_board, open_board + choose_the_first_check]
  after_edits: List<Text> = [to_faults + "d", to_faults + "d" + undo, to_faults + redo]
  forms: List<Text> = [
    to_faults + enter,
    to_faults + enter + tab + tab,
    to_checks + enter,
    to_checks + enter + to_power_field,
    to_checks + "a" + enter,
    to_boards + "aSN-2",
  ]

  questions: List<Text> = [
    to_tree + "a",
    to_tree + "d",
    open_board + "a",
    open_board + "c",
    open_board + pick_the_second_fault,
  ]

  start = Driver.new(samples.with_board(), each(screens + boards + after_edits + forms + questions))
  var editor = copy start
  for key in alt_keys() {
    editor.press(key)
    expect apart_from_typing(editor) == apart_from_typing(start)
    expect editor.screen == start.screen or editor.app.dialog != start.app.dialog
    expect editor.session.focused_name() == start.session.focused_name()
    expect not editor.session.has_quit()
  }
}
