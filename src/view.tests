import random
import unicode
import ./bench { Amount, Check, Fault, Line, Name, Power }
import ./driver { Driver }
import ./forms { BoardForm, CheckForm, FaultForm }
import ./keystrokes {
  add_board, add_check, add_fault, add_recommended, alt, choose_the_first_check,
  confirm_the_likeliest, delete_with_branches, down, enter, escape, left, open_board,
  pick_the_second_fault, redo, right, tab, to_boards, to_checks, to_confused, to_faults, to_guide,
  to_power_field, to_results, to_tree, undo,
}
import ./plan { Plan }
import ./plan_json
import ./samples
import ./tree { Reading }

test "undo brings back a deleted fault with its results, on the screen where it was deleted" {
  var editor = Driver.new(samples.nested(), "d" + to_tree + delete_with_branches)
  editor.press(to_guide + undo + undo)
  expect editor.app.plan.value == samples.nested() and editor.app.screen == :faults
  editor.press(undo)
  expect editor.shows("There's nothing to undo.")
  editor.press(redo + redo)
  expect editor.app.plan.faults.size == 3 and editor.app.plan.tree == :end
}

test "a new edit ends redo, but one that changes nothing doesn't" {
  // The first cell of Results is already a fail.
  undo_a_deletion = "d" + undo + to_results
  expect Driver.new(samples.nested(), undo_a_deletion + "p" + redo)
    .shows("There's nothing to redo.")
  expect Driver.new(samples.nested(), undo_a_deletion + "f" + redo).app.plan.faults.size == 3
}

test "any keys and clicks can be undone" (seed: u64, starts_empty: Bool) {
  start = if starts_empty { Plan.new() } else { samples.random_plan(seed) }
  var editor = Driver.new(start), rng = random.new(seed)
  for _ in 0..60 {
    events = editor.session.active_events().filter(event => event is not :key(:char('q'), _))
    editor.session.send_event(events[rng.below(events.size)])
    editor.press("")
  }

  editor.press(escape)
  editor.press(undo.repeat(60))
  expect editor.app.plan.value == start
}

test "with boards, any keys leave a plan that opens again, and only screen 7 changes them" (
  seed: u64,
) {
  start = samples.with_random_boards(samples.random_plan(seed), seed)
  var editor = Driver.new(start, each(to_results, open_board)), rng = random.new(seed)
  for _ in 0..40 {
    before = records(editor.app.plan.value)
    may_leave = rng.below(4) == 0
    events = editor.session.active_events().filter(event => match event {
      :key(:char('q'), _) => false
      :key(:char('1'..='7'), _) => may_leave
      else => true
    })

    editor.session.send_event(events[rng.below(events.size)])
    editor.press("")
    expect editor.app.screen is :boards or records(editor.app.plan.value) == before
  }

  saved = plan_json.encode(editor.app.plan.value)
  expect plan_json.encode(plan_json.decode(saved)) == saved
  editor.press(escape + undo.repeat(40))
  expect editor.app.plan.value == start
}

// Each board's readings, and whether it's confirmed.
fn records(plan: Plan) -> List<(List<Reading>, Bool)> {
  plan.boards.map(board => (board.readings, board.fault is not none))
}

test "every screen and dialog can be drawn at any size" (columns: u8, rows: u8) {
  without_boards: List<Text> = [
    to_faults,
    to_faults + "a",
    to_checks,
    to_checks + "a",
    to_results,
    to_tree,
    to_tree + "a",
    to_tree + "d",
    to_confused,
    to_guide,
  ]

  with_a_board: List<Text> = [
    to_boards,
    to_boards + "a",
    to_boards + add_board("X"),
    open_board,
    open_board + "a",
    open_board + choose_the_first_check,
    open_board + "c",
    open_board + confirm_the_likeliest,
    open_board + pick_the_second_fault,
  ]

  for (plan, routes) in [(samples.nested(), without_boards), (samples.with_board(), with_a_board)] {
    for keys in routes {
      var editor = Driver.new(plan)
      editor.session.resize((Int(columns), Int(rows)))
      editor.press(keys)
    }
  }
}

test "every screen shows the average time and how much is confused" {
  editor = Driver.new(samples.nested(), each(to_faults, to_tree, to_confused))
  expect editor.shows("Average diagnosis 3.7 min · one cause for 75% of boards · 1 confused end")
}

test "each screen's keys fit on a line of 80 columns" {
  expect Driver.new(samples.nested(), "{each(Screen.all).key}").shows("q quit")
}

// Up to 60 characters, in words that no other name has.
type WordCount = Int where 1 <= it <= 12

fn name_words(initial: Str, count: WordCount) -> List<Text> {
  List.filled_by(count, at => "{initial}{at.zero_pad(3)}")
}

fn name_of(words: [Text]) -> Name { Name.of(words.join(" ")) else panic("these make a name") }

test "each screen shows the whole of the names that it's about" (
  fault_size: WordCount,
  check_size: WordCount,
) {
  (fault, check) = (name_words("f", fault_size), name_words("c", check_size))
  var plan = Plan.new()
  plan.add_check(Check { name: name_of(check), minutes: 1 })
  plan.add_fault(samples.fault(name_of(fault), 1, "f"))

  // These aren't recommended, or first in a row of the tree.
  (other_fault, other_check) = (name_words("g", fault_size), name_words("d", check_size))
  plan.add_check(Check { name: name_of(other_check), minutes: 1 })
  plan.add_fault(samples.fault(name_of(other_fault), 1, "p"))

  with_a_step = to_tree + add_recommended
  on_a_board = with_a_step + to_boards + add_board("X")
  after_a_fail = on_a_board + "f"
  routes: List<(Text, List<Text>)> = [
    (to_results, fault + check),
    (to_tree, fault + other_fault + check),
    (to_tree + "a", check + other_check),
    (to_confused, fault + other_fault + check),
    (with_a_step + to_guide, fault + other_fault + check),
    (on_a_board, fault + other_fault + check),
    (on_a_board + escape, check),
    (on_a_board + "a", check + other_check),
    (on_a_board + "a" + down + enter, other_check),
    (after_a_fail, fault + check),
    (after_a_fail + "c", fault + other_fault),
    (after_a_fail + pick_the_second_fault, other_fault + check),
    (after_a_fail + confirm_the_likeliest + escape, fault),
  ]

  for (keys, words) in routes {
    editor = Driver.new(plan, keys)
    expect words.filter(word => not editor.shows(word)) == []
  }
}

test "no screen shows a part of the boards as all or none" (a: Amount, b: Amount, c: Amount) {
  var plan = Plan.new()
  plan.edit_tree([], :insert(plan.add_check(Check { name: "Look", minutes: 1 })))
  plan.add_fault(samples.fault("A", a, "p"))
  plan.add_fault(samples.fault("B", b, "f"))
  plan.add_fault(samples.fault("C", c, "f"))
  for screen in Screen.all {
    editor = Driver.new(plan, "{screen.key}")
    expect ["100%", " 0%", "(0%"].filter(figure => editor.shows(figure)) == []
  }
}

test "undo goes back to what was selected when the change was made" (seed: u64) {
  (screen, change) = each(
    (to_faults, "d"),
    (to_checks, enter + "s" + enter),
    (to_results, "p"),
    (to_tree, delete_with_branches),
  )

  var editor = Driver.new(samples.nested(), screen), rng = random.new(seed)
  editor.press(random_arrows(edit rng))
  before = copy editor.highlighted
  editor.press(change)
  if editor.app.plan.value == samples.nested() { return }
  editor.press("{random_arrows(edit rng)}{Screen.all[rng.below(6)].key}{undo}")
  expect editor.highlighted == before
}

fn random_arrows(edit rng: random.Rng) -> Text {
  arrows = [down, left, right]
  List.filled_by(6, _ => arrows[rng.below(3)]).join("")
}

test "a name can't be used twice by spacing it differently" {
  gap = each("  ", "\u{a0}", " \u{2009}")
  (first, second) = ("Main rail", "Main{gap}rail")
  keys = each(
    to_faults + add_fault(first, "1") + add_fault(second, "1"),
    to_checks + add_check(first, "1") + add_check(second, "1"),
  )

  expect Driver.new(Plan.new(), keys).shows("already taken")
}

test "saving a form without typing in it changes nothing" (
  power: Power,
  amount: Amount,
  note: Line,
) {
  trimmed = Line.of(unicode.trim(note)) else panic("trimming adds nothing")
  var plan = samples.listed()
  plan.add_check(Check { name: "Last", minutes: amount, power, passes_if: trimmed })
  plan.add_fault(Fault { ..samples.fault("Last", amount, "pf?pf"), fix: trimmed })

  // A check's row is now different from its id.
  plan.remove_check(samples.look)
  editor = Driver.new(plan, each(to_faults, to_checks) + down.repeat(4) + enter + enter)
  expect editor.app.plan.value == plan and editor.app.dialog is none
}

// The editor's state, apart from the text in the form's field that has the focus.
fn apart_from_typing(editor: Driver) -> App {
  var app = copy editor.app
  app.dialog = match (app.dialog, editor.session.focused_name() else "") {
    (some(:fault(form)), "Name") => :fault(FaultForm { ..form, name: "" })
    (some(:fault(form)), "How common") => :fault(FaultForm { ..form, frequency: "" })
    (some(:fault(form)), "Fix") => :fault(FaultForm { ..form, fix: "" })
    (some(:check(form)), "Name") => :check(CheckForm { ..form, name: "" })
    (some(:check(form)), "Minutes") => :check(CheckForm { ..form, minutes: "" })
    (some(:check(form)), "Passes if") => :check(CheckForm { ..form, passes_if: "" })
    (some(:board(_)), "Serial") => :board(BoardForm {})
    else => app.dialog
  }

  app
}

// Each way that a terminal sends Alt with a key, except Alt-Esc, which looks like two of Esc.
fn alt_keys() -> List<Text> {
  var keys = List<Text>()
  for byte in u8(1)..=127 {
    if byte != 0x1b { keys.push(alt("{Char(byte)}")) }
  }

  for letter in "ABCDFHZ".chars { keys += [alt("\x1b[{letter}"), "\x1b[1;3{letter}"] }
  for number in 2..=6 { keys += [alt("\x1b[{number}~"), "\x1b[{number};3~"] }
  keys
}

test "wherever it's pressed, a key with Alt at most edits the text field that has the focus" {
  screens = Screen.all.map(screen => "{screen.key}")
  boards: List<Text> = [open_board, open_board + choose_the_first_check]
  after_edits: List<Text> = [to_faults + "d", to_faults + "d" + undo, to_faults + redo]
  forms: List<Text> = [
    to_faults + enter,
    to_faults + enter + tab + tab,
    to_checks + enter,
    to_checks + enter + to_power_field,
    to_checks + "a" + enter,
    to_boards + "aSN-2",
  ]

  questions: List<Text> = [
    to_tree + "a",
    to_tree + "d",
    open_board + "a",
    open_board + "c",
    open_board + pick_the_second_fault,
  ]

  start = Driver.new(samples.with_board(), each(screens + boards + after_edits + forms + questions))
  var editor = copy start
  for key in alt_keys() {
    editor.press(key)
    expect apart_from_typing(editor) == apart_from_typing(start)
    expect editor.screen == start.screen or editor.app.dialog != start.app.dialog
    expect editor.session.focused_name() == start.session.focused_name()
    expect not editor.session.has_quit()
  }
}
