// The table of what each check shows for each fault.
import extra/term_ui as ui
import extra/tui { Style }
import /src/app { App }
import /src/bench { CheckId }
import /src/evidence { Evidence }
import /src/plan { Plan }
import /src/wording
import ./widgets

const name_width = 24
const cell_width = 11

// The room that the table itself takes, before each column and for its scrollbar.
const gap = 2

pub fn show(edit app: App) {
  if app.plan.faults.is_empty() or app.plan.checks.is_empty() {
    ui.text("List some faults (1) and checks (2), then say here which checks reveal which faults.")
    return ui.spacer()
  }

  ui.with_size((width, _) => result_table(edit app, width))
  ui.separator()
  ui.column(height: :fixed(2), () => ui.text(selected_cell_meaning(app)))
  ui.text(selected_cell_evidence(app))

  if ui.is_pressed(:left) and app.selection.result_column > 0 { app.selection.result_column -= 1 }
  if ui.is_pressed(:right) and app.selection.result_column + 1 < app.plan.checks.size {
    app.selection.result_column += 1
  }

  if ui.is_pressed(:char('p'), help: "pass") { app.enter_result(:passed) }
  if ui.is_pressed(:char('f'), help: "fail") { app.enter_result(:failed) }
  if ui.is_pressed(:char('?'), help: "unknown") { app.enter_result(none) }
}

// Shows the page of columns that has the selected check.
fn result_table(edit app: App, width: Size) {
  plan = app.plan
  page_size = max((width - name_width - gap) / (cell_width + gap), 1)
  first = app.selection.result_column - app.selection.result_column % page_size
  end = min(first + page_size, plan.checks.size)
  corner = if plan.checks.size > page_size {
    "←→ checks {first + 1}-{end} of {plan.checks.size}"
  } else {
    ""
  }

  var columns: List<ui.TableColumn> = [ui.TableColumn { title: corner, width: :fixed(name_width) }]
  for at in first..end {
    columns.push(ui.TableColumn { title: plan.checks.value_at(at).name })
  }

  selected = (app.selection.result_row, app.selection.result_column)
  var clicked: (Size, Size)? = none
  app.selection.result_row = ui.table_list(
    "results",
    columns,
    plan.faults.size,
    selected.0,
    (row, column) => {
      fault = plan.faults[row]
      if column == 0 { return ui.label(fault.name) }
      at = first + column - 1
      id = plan.checks.key_at(at)
      outcome = fault.results.get(id)
      word = wording.outcome(outcome) + if is_marked(plan.value, row, id) { "*" } else { "" }

      // Colors would break up the bar that marks the selected row.
      style = if row == selected.0 { Style {} } else { widgets.outcome_style(outcome) }
      ui.row(() => {
        ui.label(if (row, at) == selected { "[{word}]" } else { " {word}" }, style: style)
        if ui.is_clicked() { clicked = (row, at) }
      })
    },
  )

  if clicked is some(cell) {
    (app.selection.result_row, app.selection.result_column) = cell
  }
}

// An unknown result is marked, and not filled in, since one board may be a fluke.
fn is_marked(plan: Plan, fault: Size, check: CheckId) -> Bool {
  not plan.faults[fault].results.has(check) and Evidence.new(plan, fault, check).is_unanimous()
}

fn selected_cell_meaning(app: App) -> Text {
  fault = app.plan.faults[app.selection.result_row]
  id = app.plan.checks.key_at(app.selection.result_column)
  check = app.plan.checks[id]
  match fault.results.get(id) {
    some(:passed) => "A board with \"{fault.name}\" passes \"{check.name}\"."
    some(:failed) => "A board with \"{fault.name}\" fails \"{check.name}\"."
    none => "\"{fault.name}\" may pass or fail \"{check.name}\", so it stays in both branches."
  }
}

fn selected_cell_evidence(app: App) -> Text {
  id = app.plan.checks.key_at(app.selection.result_column)
  seen = Evidence.new(app.plan.value, app.selection.result_row, id)
  legend = if is_marked(app.plan.value, app.selection.result_row, id) {
    " * They all agree."
  } else {
    ""
  }

  "Boards confirmed with this fault: {seen.passed} passed and {seen.failed} failed.{legend}"
}
