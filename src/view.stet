// The frame around the screens, and the keys that work on all of them.
import extra/term_ui as ui
import extra/tui { Run }
import ./app { App }
import ./forecast { Forecast }
import ./selection { Screen }
import ./view/boards
import ./view/checks
import ./view/confused
import ./view/diagnosis
import ./view/dialogs
import ./view/faults
import ./view/nesting
import ./view/preview
import ./view/results
import ./view/widgets
import ./wording

// This runs again after every key or timer, so it changes the plan only inside a handler.
pub fn show(edit app: App) {
  ui.intercept_keys(event => {
    // A key with Alt is only for a text field, so it leaves the messages too.
    if event is :key(_, mods) and mods.has_alt { return false }
    app.notice.clear()
    app.warning.clear()
    false
  })

  screen_tabs(edit app)
  summary(app)
  ui.separator()
  match app.selection.screen {
    :faults => faults.show(edit app)
    :checks => checks.show(edit app)
    :results => results.show(edit app)
    :tree => nesting.show(edit app)
    :confused => confused.show(edit app)
    :guide => preview.show(edit app)
    :boards if app.selection.is_board_open => diagnosis.show(edit app)
    :boards => boards.show(edit app)
  }

  if app.save_failure is some(reason) {
    ui.text("NOT SAVED: {reason}. Quitting writes a rescue file.", style: widgets.bad)
  }

  if not app.notice.is_empty() { ui.text(app.notice, style: widgets.good) }
  if not app.warning.is_empty() and app.dialog is none { ui.text(app.warning, style: widgets.bad) }
  if ui.is_pressed(:char('u'), help: "undo") { app.undo() }
  if ui.is_pressed(:char('U'), help: "redo") { app.redo() }
  if ui.is_pressed(:char('q'), help: "quit") { ui.quit() }
  ui.key_help()
  dialogs.show(edit app)
}

fn screen_tabs(edit app: App) {
  ui.row(
    gap: 3,
    () => for screen in Screen.all {
      ui.row(() => {
        style = if screen == app.selection.screen { widgets.current_tab } else { widgets.muted }
        ui.label("{screen.key} {screen.title}", style: style)
        if ui.is_pressed(:char(screen.key)) or ui.is_clicked() { app.selection.screen = screen }
      })
    },
  )
}

fn summary(app: App) {
  if app.plan.faults.is_empty() { return ui.label("No faults are listed yet") }
  Forecast { average_minutes, share_solved, solved_ends, confusions } = app.guide.forecast
  is_partial = solved_ends > 0 and not confusions.is_empty()
  runs: List<Run> = [
    Run { text: "Average diagnosis " },
    Run { text: wording.average(average_minutes), style: widgets.strong },
    Run { text: " · one cause for " },
    Run { text: wording.percent(share_solved, is_partial), style: widgets.strong },
    Run { text: " of boards · " },
    Run {
      text: confusions.size.with_noun("confused end", "confused ends"),
      style: if confusions.is_empty() { widgets.good } else { widgets.unsure },
    },
  ]

  ui.styled_text(runs, wraps: false)
}
