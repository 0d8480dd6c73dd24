// An open board: its step, suspects and readings.
import extra/term_ui as ui
import extra/tui { Style }
import /src/app { App }
import /src/branch_end
import /src/forecast
import /src/guide
import /src/outline { Point }
import /src/page { Paragraph }
import /src/progress { Progress }
import /src/suspects
import /src/wording
import ./widgets

// With the same name as the tree screen's list of suspects, this would hand that the focus.
const list_name = "board's suspects"

pub fn show(edit app: App) {
  Progress { point, step } = app.progress()
  spent = wording.time_spent(forecast.minutes_for(app.plan.value, point.readings))
  ui.text("Board {app.board().serial} · {spent} so far")
  if step is some(next) {
    paragraphs(guide.heading(next.number, app.plan.checks[next.check]))
  } else if app.board().fault is some(index) {
    fault = app.plan.faults[index]
    paragraphs(Paragraph { text: "Confirmed: {fault.name}" }.with_note("Fix: ", fault.fix))
  } else {
    ui.text("The guide ends here. Once you know what the board really had, press c.")
  }

  ui.row(height: :fill, () => {
    suspect_panel(app, point)
    reading_panel(app)
  })

  // A key with no help isn't listed, but it still says why it does nothing.
  (pass_help, fail_help) = if step is none { ("", "") } else { ("pass", "fail") }
  if ui.is_pressed(:char('p'), help: pass_help) { app.record_reading(:passed) }
  if ui.is_pressed(:char('f'), help: fail_help) { app.record_reading(:failed) }
  if ui.is_pressed(:backspace) { app.take_back_reading() }
  if ui.is_pressed(:char('a'), help: if app.board().fault is none { "checks" } else { "" }) {
    app.offer_checks(:do_out_of_turn)
  }

  if ui.is_pressed(:char('c'), help: "confirm") { app.offer_faults() }
  if ui.is_pressed(:escape, help: if app.is_out_of_turn() { "drop" } else { "list" }) {
    if app.is_out_of_turn() { app.drop_out_of_turn() } else { app.selection.is_board_open = false }
  }
}

fn paragraphs(said: [Paragraph]) {
  for row, one in said { paragraph(one, is_first: row == 0) }
}

// Draws the guide's words, wrapped to the room that there is.
fn paragraph(said: Paragraph, is_first: Bool) {
  style = if is_first { widgets.strong } else { Style {} }
  ui.row(() => {
    ui.label(" ".repeat(said.indent) + said.label, style: style)
    ui.text(said.text, style: style, width: :fill)
  })
}

fn suspect_panel(app: App, point: Point) {
  proved require suspects.are_exact(app.plan.value, point.readings, point.suspects)

  plan = app.plan.value
  ui.panel(point.suspects.size.with_noun("suspect", "suspects"), width: :weighted(3), () => {
    if ui.has_changed("plan", "{app.revision}") { ui.scroll_to(list_name, 0) }
    if point.check is none {
      said = branch_end.paragraphs(plan, 0, "", point)
      ui.scroll_list(list_name, said.size, row => paragraph(said[row], is_first: row == 0))
    } else {
      widgets.suspect_list(list_name, plan, point)
    }
  })
}

fn reading_panel(app: App) {
  readings = app.board().readings
  ui.panel(readings.size.with_noun("reading", "readings"), width: :weighted(2), () => {
    ui.scroll_list("readings", readings.size, follows_end: true, row => {
      reading = readings[row]
      ui.row(gap: 1, () => {
        ui.label(wording.outcome(reading.outcome), style: widgets.outcome_style(reading.outcome))
        ui.text(app.plan.checks[reading.check].name, width: :fill)
      })
    })

    // The line of keys has no room for this one.
    if not readings.is_empty() and app.board().fault is none {
      ui.label("Backspace takes back the last", style: widgets.muted)
    }
  })
}
