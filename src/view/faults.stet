// The list of likely faults, and the form for one.
import extra/term_ui as ui
import /src/app { App }
import /src/bench
import /src/evidence
import /src/forecast
import /src/forms { FaultForm }
import /src/wording
import ./widgets { Reply }

const columns = [
  ui.TableColumn { title: "Fault" },
  ui.TableColumn { title: "How common", width: :fixed(10), align: :right },
  ui.TableColumn { title: "Boards", width: :fixed(6), align: :right },
  ui.TableColumn { title: "Share", width: :fixed(5), align: :right },
  ui.TableColumn { title: "Fix" },
]

pub fn show(edit app: App) {
  if app.plan.faults.is_empty() {
    ui.text("What could be wrong with a dead board? Press a to list the first likely fault.")
    ui.spacer()
  } else {
    fault_table(edit app)
  }

  if ui.is_pressed(:char('a'), help: "add") { app.dialog = :fault(FaultForm {}) }
  if app.plan.faults.is_empty() { return }
  if ui.is_pressed(:enter, help: "edit") {
    app.dialog = :fault(FaultForm.for_fault(app.plan.value, app.selection.fault_row))
  }

  if ui.is_pressed(:char('d'), help: "delete") { app.delete_fault() }
}

fn fault_table(edit app: App) {
  faults = app.plan.faults
  counts = evidence.board_counts(app.plan.value)
  shares = forecast.fault_shares(app.plan.value)
  selected = app.selection.fault_row
  chosen = ui.table_list("faults", columns, faults.size, selected, (row, column) => {
    fault = faults[row]
    match column {
      0 => ui.label(fault.name)
      1 => ui.label(bench.amount_text(fault.frequency), align: :right)
      2 => ui.label(if counts[row] == 0 { "" } else { "+{counts[row]}" }, align: :right)
      3 => ui.label(wording.percent(shares[row], is_partial: faults.size > 1), align: :right)
      else => ui.label(fault.fix)
    }
  })

  app.selection.fault_row = chosen
}

pub fn form_dialog(app: App, edit form: FaultForm) -> Reply {
  title = if form.index is none { "New fault" } else { "Edit fault" }
  widgets.dialog(title, "Tab next field  Enter save", app.warning, () => {
    [
      widgets.field("Name", edit form.name, "what is wrong with the board"),
      widgets.field("How common", edit form.frequency, "such as how many boards in 50 have it"),
      widgets.field("Fix", edit form.fix, "optional: what to do about it"),
    ].has(true)
  })
}
