// The list of bench checks, and the form for one.
import extra/term_ui as ui
import /src/app { App }
import /src/bench { Power }
import /src/forms { CheckForm }
import ./widgets { Reply }

const columns = [
  ui.TableColumn { title: "Check" },
  ui.TableColumn { title: "Minutes", width: :fixed(7), align: :right },
  ui.TableColumn { title: "Power", width: :fixed(20) },
  ui.TableColumn { title: "Passes if" },
]

pub fn show(edit app: App) {
  if app.plan.checks.is_empty() {
    ui.text("What can be measured or inspected at the bench? Press a to list the first check.")
    ui.spacer()
  } else {
    check_table(edit app)
  }

  if ui.is_pressed(:char('a'), help: "add") { app.dialog = :check(CheckForm {}) }
  if app.plan.checks.is_empty() { return }
  if ui.is_pressed(:enter, help: "edit") {
    app.dialog = :check(CheckForm.for_check(app.plan.value, app.selected_check()))
  }

  if ui.is_pressed(:char('d'), help: "delete") { app.delete_check() }
}

fn check_table(edit app: App) {
  checks = app.plan.checks
  selected = app.selection.check_row
  chosen = ui.table_list("checks", columns, checks.size, selected, (row, column) => {
    check = checks.value_at(row)
    match column {
      0 => ui.label(check.name)
      1 => ui.label(bench.amount_text(check.minutes), align: :right)
      2 => ui.label(check.power.label, style: widgets.power_style(check.power))
      else => ui.label(check.passes_if)
    }
  })

  app.selection.check_row = chosen
}

pub fn form_dialog(app: App, edit form: CheckForm) -> Reply {
  title = if form.id is none { "New check" } else { "Edit check" }
  arrows = if ui.has_focus(forms.power_field) { "←→ choose power  " } else { "" }
  hint = "Tab next field  {arrows}Enter save"
  widgets.dialog(title, hint, app.warning, () => {
    [
      widgets.field("Name", edit form.name, "what to measure or inspect"),
      widgets.field("Minutes", edit form.minutes, "how long it takes"),
      widgets.field("Passes if", edit form.passes_if, "optional: what a good board shows"),
      power_tabs(edit form.power, is_new: form.id is none),
    ].has(true)
  })
}

// Returns true when Enter is pressed, as a text field does.
fn power_tabs(edit power: Power?, is_new: Bool) -> Bool {
  // "not set" stays after a choice, so that the others don't move under the mouse.
  var options: List<Power?> = if is_new { [none] } else { [] }
  for option in Power.all { options.push(option) }
  var choice: Size = options.find(power) else panic("only a new check has no setting")
  ui.row(() => {
    widgets.field_label(forms.power_field)
    ui.tabs(forms.power_field, options.map(option => option?.label else "not set"), edit choice)
  })

  power = options[choice]
  ui.is_pressed(:enter)
}
