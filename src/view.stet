// The frame around the screens, and the keys that work on all of them.
import extra/term_ui as ui
import ./app { App }
import ./view/faults
import ./view/widgets

// This runs again after every key or timer, so it changes the plan only inside a handler.
pub fn show(edit app: App) {
  ui.intercept_keys(_ => {
    app.warning.clear()
    false
  })

  ui.label("Faults", style: widgets.strong)
  ui.separator()
  faults.show(edit app)
  if not app.warning.is_empty() and app.dialog is none { ui.text(app.warning, style: widgets.bad) }
  if ui.is_pressed(:char('q'), help: "quit") { ui.quit() }
  ui.key_help()
  open_dialog(edit app)
}

fn open_dialog(edit app: App) {
  dialog = app.dialog else return
  match dialog {
    :fault(form) => faults.form_dialog(edit app, form)
  }
}
