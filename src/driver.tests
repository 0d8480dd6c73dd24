// Runs the editor with no terminal, for the tests of its screens.
import extra/term_ui as ui
import ./app { App }
import ./bench { Power }
import ./keystrokes {
  add_board, down, enter, escape, home, left, pause, right, to_boards, to_checks, to_power_field,
  to_tree,
}
import ./plan { Plan }
import ./plan_json
import ./view

pub data Driver { app: App, session: ui.Session, screen: Text = "", highlighted: Text = "" }

pub fn Driver.new(plan: Plan, keys: Str = "") -> Driver {
  var driver = Driver { app: App.new(plan), session: ui.Session.new((80, 24)) }
  driver.press(keys)
  driver
}

// Starts with a new board open, which has been given these answers.
pub fn Driver.on_board(plan: Plan, serial: Str, answers: Str = "") -> Driver {
  Driver.new(plan, to_boards + add_board(serial, answers))
}

// Starts again from the plan as it would be saved.
pub fn Driver.reopened(self, keys: Str) -> Driver {
  Driver.new(plan_json.decode(plan_json.encode(@app.plan.value)), keys)
}

pub fn Driver.press(edit self, keys: Str) {
  for burst in keys.split_text(pause) { @session.send_keys(burst) }
  frame = @session.render((edit provider) => with ui.View = edit provider { view.show(edit @app) })
  @screen = frame.text()
  @highlighted = ui.highlighted_text(frame)
}

// Presses and releases the left button. The top left corner is (0, 0).
pub fn Driver.click(edit self, column: Int, row: Int) {
  place = "\x1b[<0;{column + 1};{row + 1}"
  @press("{place}M{place}m")
}

// The column and row where this text first appears on the screen.
pub fn Driver.place_of(self, text: Str) -> (Int, Int) {
  for row, line in @screen.lines() {
    if line.cut_text(text) is (before, some(_)) { return (before.char_count(), row) }
  }

  panic("the screen doesn't show {text}")
}

// Looks for the text on the screen, where any run of spaces or line breaks counts as one space.
pub fn Driver.shows(self, text: Str) -> Bool { @screen.words().list().join(" ").contains(text) }

// Moves to the first row of a list that has this text.
pub fn Driver.select(edit self, text: Str) {
  @press(home)
  while not @highlighted.contains(text) {
    before = copy @highlighted
    @press(down)
    if @highlighted == before { panic("no row has {text}") }
  }
}

// Returns the rows of the list that this key opens, and closes the list again.
pub fn Driver.rows_listed_by(edit self, key: Str) -> List<Text> {
  var rows = List<Text>()
  @press(key)
  while not rows.has(@selected_row()) {
    rows.push(@selected_row())
    @press(down)
  }

  @press(escape)
  rows
}

fn Driver.selected_row(self) -> Text { @highlighted.words().list().join(" ") }

// Goes from the open board to another.
pub fn Driver.open(edit self, serial: Str) {
  @press(escape)
  @select(serial)
  @press(enter)
}

// Chooses this fault for the open board.
pub fn Driver.confirm(edit self, fault: Str) {
  @press("c")
  @select(fault)
  @press(enter)
}

// Chooses this check from the list of `a`: on an open board, to do out of turn.
pub fn Driver.choose(edit self, check: Str) {
  @press("a")
  @select(check)
  @press(enter)
}

// Adds a check to the tree, in the place of the first row that has this text.
pub fn Driver.add_step(edit self, check: Str, above: Str) {
  @press(to_tree)
  @select(above)
  @choose(check)
}

// Gives a check another power setting, through its form.
pub fn Driver.set_power(edit self, check: Str, power: Power) {
  @press(to_checks)
  @select(check)
  steps = Int(power) - Int(@app.plan.checks[@app.selected_check()].power)
  arrows = if steps < 0 { left.repeat(-steps) } else { right.repeat(steps) }
  @press(enter + to_power_field + arrows + enter)
}
