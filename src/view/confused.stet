// The groups of faults that the tree doesn't yet tell apart.
import extra/term_ui as ui
import /src/advice
import /src/app { App }
import /src/forecast { Confusion, Forecast }
import /src/suspects
import /src/wording
import ./widgets

pub fn show(edit app: App) {
  confusions = app.guide.forecast.confusions
  if confusions.is_empty() {
    ui.text("No faults are confused: every branch ends with one suspect at most.")
    return ui.spacer()
  }

  selected = app.selection.confusion_row
  app.selection.confusion_row =
    ui.list("confusions", confusions.size, selected, row => { entry(app, confusions[row]) })
  if ui.is_pressed(:enter, help: "show in the tree") {
    app.selection.tree_row = confusions[app.selection.confusion_row].row
    app.selection.screen = :tree
  }
}

fn entry(app: App, confusion: Confusion) {
  plan = app.plan.value
  point = app.guide.points[confusion.row]
  readings =
    point.readings.map(reading => "{plan.checks[reading.check].name} {reading.outcome.name}")
  place = if readings.is_empty() { "before any check" } else { "after {readings.join(", ")}" }
  Forecast { solved_ends, confusions, .. } = app.guide.forecast
  share = wording.percent(confusion.share_of_boards, is_partial: solved_ends + confusions.size > 1)
  ui.text(suspects.names(plan, point.suspects), style: widgets.strong)
  ui.column(padding: (2, 0), () => {
    ui.text("{share} of boards, {place}.")
    ui.text(advice.recommend(plan, point).sentence(plan))
  })
}
