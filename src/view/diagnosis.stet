// An open board: its step, its suspects and its readings.
import extra/term_ui as ui
import extra/tui { Style }
import /src/app { App }
import /src/ending
import /src/guide
import /src/outline { Point }
import /src/page { Paragraph }
import /src/progress { Progress }
import /src/wording
import ./widgets

pub fn show(edit app: App) {
  Progress { point, step } = app.progress()
  spent = wording.time_spent(app.plan.minutes_for(point.trail))
  ui.text("Board {app.board().serial} · {spent} so far")
  if step is some(number) and point.check is some(id) {
    paragraphs(guide.heading(number, app.plan.checks[id]))
  } else {
    ui.text("The guide ends here.")
  }

  ui.row(height: :fill, () => {
    suspect_panel(app, point)
    reading_panel(app)
  })

  // A key with no help isn't listed, but it still says why it does nothing.
  (pass_help, fail_help) = if step is none { ("", "") } else { ("pass", "fail") }
  if ui.is_pressed(:char('p'), help: pass_help) { app.record_reading(:passed) }
  if ui.is_pressed(:char('f'), help: fail_help) { app.record_reading(:failed) }
  if ui.is_pressed(:backspace) { app.take_back_reading() }
  if ui.is_pressed(:escape, help: "list") { app.is_board_open = false }
}

fn paragraphs(said: [Paragraph]) {
  for row, one in said { paragraph(one, is_first: row == 0) }
}

// Draws the guide's words, wrapped to the room that there is.
fn paragraph(said: Paragraph, is_first: Bool) {
  style = if is_first { widgets.strong } else { Style {} }
  ui.row(() => {
    ui.label(" ".repeat(said.indent) + said.label, style: style)
    ui.text(said.text, style: style, width: :fill)
  })
}

fn suspect_panel(app: App, point: Point) {
  plan = app.plan.value
  ui.panel(point.suspects.size.with_noun("suspect", "suspects"), width: :weighted(3), () => {
    if ui.has_changed("suspects", "{app.revision}") { ui.scroll_to("suspects", 0) }
    if point.check is none {
      said = ending.paragraphs(plan, 0, "", point)
      ui.scroll_list("suspects", said.size, row => paragraph(said[row], is_first: row == 0))
    } else {
      widgets.suspect_list("suspects", plan, point)
    }
  })
}

fn reading_panel(app: App) {
  readings = app.board().readings
  ui.panel(readings.size.with_noun("reading", "readings"), width: :weighted(2), () => {
    ui.scroll_list("readings", readings.size, follows_end: true, row => {
      reading = readings[row]
      ui.row(gap: 1, () => {
        ui.label(wording.outcome(reading.outcome), style: widgets.outcome_style(reading.outcome))
        ui.text(app.plan.checks[reading.check].name, width: :fill)
      })
    })

    // The line of keys has no room for this one.
    if not readings.is_empty() {
      ui.label("Backspace takes back the last", style: widgets.muted)
    }
  })
}
