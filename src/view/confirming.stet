// The dialogs that confirm what the open board really had.
import extra/term_ui as ui
import /src/app { App, Picker }
import /src/outline { Point }
import ./widgets { Reply }

pub fn pick_fault_dialog(app: App, edit picker: Picker<Size?>) -> Reply {
  point = app.progress().point
  widgets.dialog("What did it have?", "↑↓ choose  Enter confirm", app.warning, () => {
    picker.row = ui.list("choices", picker.options.size, picker.row, height: :at_most(12), row => {
      fault_row(app, point, picker.options[row])
    })

    ui.is_pressed(:enter)
  })
}

fn fault_row(app: App, point: Point, choice: Size?) {
  fault = choice else return ui.label("not known")
  ui.row(gap: 2, () => {
    ui.text(app.plan.faults[fault].name, width: :fill)
    ui.label(if point.suspects.has(fault) { "suspect" } else { "ruled out" })
  })
}

pub fn overrule_dialog(app: App, index: Size) -> Reply {
  fault = app.plan.faults[index]
  against = app.board().readings_against(fault.value)
  widgets.dialog("Is the table wrong?", "y yes  n no", app.warning, decline_key: 'n', () => {
    ui.text("These readings rule out \"{fault.name}\":")
    ui.scroll_list("against", against.size, height: :at_most(10), row => {
      reading = against[row]
      ui.text("- {app.plan.checks[reading.check].name} {reading.outcome.name}")
    })

    ui.text("Confirm it anyway, and make its results for these checks unknown?")
    ui.is_pressed(:char('y'))
  })
}
