// Runs the editor with no terminal, for the tests of its screens.
import extra/term_ui as ui
import ./app { App }
import ./plan { Plan }
import ./plan_json
import ./view

pub const down = "\x1b[B"
pub const left = "\x1b[D"
pub const right = "\x1b[C"
pub const home = "\x1b[H"
pub const end = "\x1b[F"
pub const backspace = "\x7f"
pub const clear_field = "\x15"

// From Minutes in a new check's form, each of these chooses a power setting.
pub const no_power = "\t\t" + right
pub const required = no_power + right
pub const needs_power = required + right

// Esc is only itself if no key is right behind it, so `press` waits at this mark.
const pause = "\0"
pub const escape = "\x1b" + pause

// A terminal sends Alt as an Esc right before the key.
pub fn alt(key: Str) -> Text { "\x1b{key}" }

pub data Driver { app: App, session: ui.Session, screen: Text = "", highlighted: Text = "" }

pub fn Driver.new(plan: Plan, keys: Str = "") -> Driver {
  var driver = Driver { app: App.new(plan), session: ui.Session.new((80, 24)) }
  driver.press(keys)
  driver
}

// Starts again from the plan as it would be saved.
pub fn Driver.reopened(self, keys: Str) -> Driver {
  Driver.new(plan_json.decode(plan_json.encode(@app.plan.value)), keys)
}

pub fn Driver.press(edit self, keys: Str) {
  for burst in keys.split_text(pause) { @session.send_keys(burst) }
  frame = @session.render((edit provider) => with ui.View = edit provider { view.show(edit @app) })
  @screen = frame.text()
  @highlighted = ui.highlighted_text(frame)
}

// Presses and releases the left button. The top left corner is (0, 0).
pub fn Driver.click(edit self, column: Int, row: Int) {
  place = "\x1b[<0;{column + 1};{row + 1}"
  @press("{place}M{place}m")
}

// The column and row where this text first appears on the screen.
pub fn Driver.place_of(self, text: Str) -> (Int, Int) {
  for row, line in @screen.lines() {
    if line.cut_text(text) is (before, some(_)) { return (before.char_count(), row) }
  }

  panic("the screen doesn't show {text}")
}

// Looks for the text on the screen, where any run of spaces or line breaks counts as one space.
pub fn Driver.shows(self, text: Str) -> Bool { @screen.words().list().join(" ").contains(text) }

// Moves to the first row of a list that has this text.
pub fn Driver.select(edit self, text: Str) {
  @press(home)
  while not @highlighted.contains(text) {
    before = copy @highlighted
    @press(down)
    if @highlighted == before { panic("no row has {text}") }
  }
}

// Chooses this fault for the open board.
pub fn Driver.confirm(edit self, fault: Str) {
  @press("c")
  @select(fault)
  @press("\r")
}

// Chooses this check for the open board to do out of turn.
pub fn Driver.choose(edit self, check: Str) {
  @press("a")
  @select(check)
  @press("\r")
}
