// The styles and small pieces that the screens share.
import extra/term_ui as ui
import extra/tui { Style }
import /src/bench { CheckId, Outcome, Power }
import /src/forecast
import /src/outline { Point }
import /src/plan { Plan }
import /src/suspects
import /src/tree { Reading }
import /src/wording

pub const muted = Style { dim: true }
pub const strong = Style { bold: true }
pub const current_tab = Style { color: :cyan, bold: true, underline: true }
pub const good = Style { color: :green }
pub const unsure = Style { color: :yellow }
pub const bad = Style { color: :red }

pub table outcome_style(outcome: Outcome?) -> Style {
  some(:passed) => good
  some(:failed) => bad
  none          => unsure
}

pub table power_style(power: Power) -> Style {
  :unpowered => muted
  :required  => Style { color: :cyan }
  :powered   => Style { color: :magenta }
}

// A labeled input in a form. Returns true when Enter is pressed in it.
pub fn field(label: Str, edit value: Text, placeholder: Str) -> Bool {
  var is_submitted = false
  ui.row(() => {
    field_label(label)
    is_submitted = ui.text_input(label, edit value, placeholder: placeholder)
  })

  is_submitted
}

// The label of the control that has this name.
pub fn field_label(name: Str) {
  style = if ui.has_focus(name) { ui.theme().focus } else { Style {} }
  ui.label(name, style: style, width: :fixed(13))
}

// What the user has just done with a dialog.
pub type Reply = waiting | submitted | canceled

// A dialog that shows the warning, if there is one. `body` returns true when it's submitted. Esc
// cancels it, and so does `decline_key`.
pub fn dialog(
  title: Str,
  hint: Str,
  warning: Str,
  decline_key: Char? = none,
  body: fn() -> Bool,
) -> Reply {
  var reply: Reply = :waiting
  ui.dialog(title, title, width: :fixed(72), () => {
    if body() { reply = :submitted }
    if decline_key is some(key) and ui.is_pressed(:char(key)) { reply = :canceled }
    ui.label("")
    if not warning.is_empty() { ui.text(warning, style: bad) }
    ui.text("{hint}  Esc cancel", style: muted)
    if ui.is_pressed(:escape) { reply = :canceled }
  })

  reply
}

// The suspects at a point with their percentages, the likeliest first.
pub fn suspect_list(name: Str, plan: Plan, point: Point) {
  left = forecast.chances(plan, point)
  ui.scroll_list(name, left.size, row => {
    (suspect, chance) = left[row]
    ui.row(gap: 1, () => {
      ui.label(wording.percent(chance, is_partial: left.size > 1), align: :right, width: :fixed(4))
      ui.text(plan.faults[suspect].name, width: :fill)
    })
  })
}

// Says how many suspects each outcome of a check would leave at a point.
pub fn split(plan: Plan, point: Point, check: CheckId) -> Text {
  Outcome.all
    .map(outcome => {
      left = suspects.narrow(plan, point.suspects, Reading { check, outcome })
      "{left.size} on {wording.outcome(outcome)}"
    })
    .join(", ")
}
