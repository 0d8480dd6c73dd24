// The tree of checks, the suspects at the selected point, and the dialog that deletes a step.
import extra/term_ui as ui
import extra/tui { Run, Style }
import /src/app { App }
import /src/outline { Point }
import /src/plan { Plan }
import /src/suspects
import /src/tree { Edit, Reading }
import /src/wording
import ./widgets { Reply }

const indent_width = 2

pub fn show(edit app: App) {
  ui.with_size((width, _) => tree_list(edit app, width))
  ui.row(height: :percent(36), () => {
    suspect_panel(app)
    advice_panel(app)
  })

  if ui.is_pressed(:char('r'), help: "recommended") { app.take_advice() }
  if ui.is_pressed(:char('a'), help: "add") or ui.is_pressed(:enter) {
    app.offer_checks(:add_to_tree)
  }

  if ui.is_pressed(:char('n'), help: "next") { app.go_to_next_confusion() }
  if app.point().check is not none {
    if ui.is_pressed(:char('d'), help: "delete") { app.dialog = :delete_step(none) }
    if ui.is_pressed(:char('s'), help: "swap") { app.edit_tree(:swap_branches) }
  }
}

fn tree_list(edit app: App, width: Size) {
  // A deep tree slides left, so that the selected row has at least two thirds of the screen.
  first_column: Size = max(app.point().readings.size * indent_width - width / 3, 0)
  selected = app.selection.tree_row
  app.selection.tree_row = ui.list("tree", app.guide.points.size, selected, row => {
    point = app.guide.points[row]
    var runs = branch_runs(point.readings)
    if app.guide.numbers.get(row) is some(number) { runs.push(Run { text: "{number}. " }) }
    runs += point_runs(app.plan.value, point)

    // Colors would break up the bar that marks the selected row.
    if row == selected {
      for edit run in runs { run.style = Style {} }
    }

    ui.styled_text(runs, wraps: false, first_column: first_column)
  })
}

// The lines that join a point to the step above it.
fn branch_runs(trail: [Reading]) -> List<Run> {
  last = trail.last() else return []
  var lines = ""
  for reading in trail[..trail.size - 1] {
    lines += if reading.outcome is :failed { "│ " } else { "  " }
  }

  lines += if last.outcome is :failed { "├ " } else { "└ " }
  [
    Run { text: lines, style: widgets.muted },
    Run { text: "{wording.outcome(last.outcome)} → ", style: widgets.outcome_style(last.outcome) },
  ]
}

fn point_runs(plan: Plan, point: Point) -> List<Run> {
  names = suspects.names(plan, point.suspects)
  if point.check is some(id) {
    check = plan.checks[id]
    return [
      Run {
        text: check.name,
        style: Style { color: widgets.power_style(check.power).color, bold: true },
      },
      Run {
        text: "  {wording.minutes(check.minutes)} · {point.suspects.size} left: {names}",
        style: widgets.muted,
      },
    ]
  }

  match suspects.verdict(point.suspects) {
    :cause(_) => [Run { text: "Cause: {names}", style: widgets.good }]
    :confused => [Run { text: "{point.suspects.size} confused: {names}", style: widgets.unsure }]
    :unexplained => [Run { text: "No listed fault", style: widgets.muted }]
  }
}

fn suspect_panel(app: App) {
  left = app.point().suspects
  ui.panel("{left.size.with_noun("suspect", "suspects")} here", width: :fill, () => {
    if ui.has_changed("point", "{app.revision} {app.selection.tree_row}") {
      ui.scroll_to("suspects", 0)
    }

    widgets.suspect_list("suspects", app.plan.value, app.point())
  })
}

fn advice_panel(app: App) {
  plan = app.plan.value
  ui.panel("Recommended next check", width: :fill, () => {
    advice = app.advice()
    :next(best) = advice else return ui.text(advice.sentence(plan))
    check = plan.checks[best.check]
    ui.text("{check.name} ({wording.minutes(check.minutes)})", style: widgets.strong)
    ui.text("Suspects left: {widgets.split(plan, app.point(), best.check)}")
    if best.unlocks is some(id) { ui.text("It's required before \"{plan.checks[id].name}\".") }
    if app.point().check == best.check { ui.text("This is the check here.", style: widgets.good) }
  })
}

table Deletion | key: Char | change: Edit        | label: Str {
  everything   | 'd'       | :clear              | "Delete it and both of its branches"
  keep_pass    | 'p'       | :keep_only(:passed) | "Keep its pass branch in its place"
  keep_fail    | 'f'       | :keep_only(:failed) | "Keep its fail branch in its place"
}

pub fn delete_dialog(app: App, edit chosen: Edit?) -> Reply {
  widgets.dialog("Delete this step", "d, p or f choose", app.warning, () => {
    chosen = none  // An earlier choice may have been refused.
    for deletion in Deletion.all {
      ui.label("{deletion.key}  {deletion.label}")
      if ui.is_pressed(:char(deletion.key)) { chosen = deletion.change }
    }

    chosen is not none
  })
}
