// The list of bench checks, and the form for one.
import extra/term_ui as ui
import /src/app { App }
import /src/bench { Power }
import /src/forms { CheckForm }
import ./widgets

const columns = [
  ui.TableColumn { title: "Check" },
  ui.TableColumn { title: "Minutes", width: :fixed(7), align: :right },
  ui.TableColumn { title: "Power", width: :fixed(20) },
  ui.TableColumn { title: "Passes if" },
]

pub fn show(edit app: App) {
  if app.plan.checks.is_empty() {
    ui.text("What can be measured or inspected at the bench? Press a to list the first check.")
    ui.spacer()
  } else {
    check_table(edit app)
  }

  if ui.is_pressed(:char('a'), help: "add") { app.dialog = :check(CheckForm {}) }
  if app.plan.checks.is_empty() { return }
  if ui.is_pressed(:enter, help: "edit") {
    app.dialog = :check(CheckForm.for_check(app.plan.value, app.selected_check()))
  }

  if ui.is_pressed(:char('d'), help: "delete") { app.delete_check() }
}

fn check_table(edit app: App) {
  checks = app.plan.checks
  app.check_row = ui.table_list("checks", columns, checks.size, app.check_row, (row, column) => {
    check = checks.value_at(row)
    match column {
      0 => ui.label(check.name)
      1 => ui.label(bench.amount_text(check.minutes), align: :right)
      2 => ui.label(check.power.label, style: widgets.power_style(check.power))
      else => ui.label(check.passes_if)
    }
  })
}

pub fn form_dialog(edit app: App, take form: CheckForm) {
  title = if form.id is none { "New check" } else { "Edit check" }
  hint = "Tab next field  ←→ choose power  Enter save"
  var is_submitted = false
  is_canceled = widgets.dialog(title, hint, app.warning, () => {
    is_submitted = [
      widgets.field("Name", edit form.name, "what to measure or inspect"),
      widgets.field("Minutes", edit form.minutes, "how long it takes"),
      widgets.field("Passes if", edit form.passes_if, "optional: what a good board shows"),
      power_field(edit form.power),
    ].has(true)
  })

  app.dialog = if is_canceled { none } else { :check(form) }
  if is_submitted { app.submit_check(form) }
}

// Returns true when Enter is pressed, as a text field does.
fn power_field(edit power: Power) -> Bool {
  var choice: Size = Int(power)
  ui.row(() => {
    widgets.field_label("Power")
    ui.tabs("Power", Power.all.map(option => option.label), edit choice)
  })

  power = Power.all[choice]
  ui.is_pressed(:enter)
}
