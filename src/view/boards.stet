// The list of real boards, and the form for a new one.
import extra/term_ui as ui
import /src/app { App }
import /src/forecast
import /src/forms { BoardForm }
import /src/progress { Progress }
import /src/suspects
import /src/wording
import ./widgets { Reply }

const columns = [
  ui.TableColumn { title: "Serial", width: :weighted(1) },
  ui.TableColumn { title: "So far", width: :fixed(11), align: :right },
  ui.TableColumn { title: "Status", width: :weighted(2) },
]

pub fn show(edit app: App) {
  if app.plan.boards.is_empty() {
    ui.text("Press a to take a dead board through the guide, and record what it really had.")
    ui.spacer()
  } else {
    board_table(edit app)
  }

  if ui.is_pressed(:char('a'), help: "add") { app.dialog = :board(BoardForm {}) }
  if app.plan.boards.is_empty() { return }
  if ui.is_pressed(:enter, help: "open") { app.selection.is_board_open = true }
  if ui.is_pressed(:char('d'), help: "delete") { app.delete_board() }
}

fn board_table(edit app: App) {
  plan = app.plan
  boards = plan.boards
  selected = app.selection.board_row
  chosen = ui.table_list("boards", columns, boards.size, selected, (row, column) => {
    board = boards[row].value
    match column {
      0 => ui.text(board.serial)
      1 => {
        minutes = forecast.minutes_for(plan.value, board.readings)
        ui.label(wording.time_spent(minutes), align: :right)
      }
      else => ui.text(status(app, row))
    }
  })

  app.selection.board_row = chosen
}

fn status(app: App, row: Size) -> Text {
  plan = app.plan.value
  if plan.boards[row].fault is some(fault) { return "Confirmed: {plan.faults[fault].name}" }
  Progress { point, step } = app.progress_of(row)
  if step is some(next) {
    turn = if next.number is some(number) { "Step {number}" } else { "Out of turn" }
    return "{turn}: {plan.checks[next.check].name}"
  }

  match suspects.verdict(point.suspects) {
    :cause(suspect) => "Cause: {plan.faults[suspect].name}"
    :confused => "No single cause: {point.suspects.size} suspects"
    :unexplained => "No listed fault fits"
  }
}

pub fn form_dialog(app: App, edit form: BoardForm) -> Reply {
  widgets.dialog("New board", "Enter add", app.warning, () => {
    widgets.field("Serial", edit form.serial, "what's on the board's label")
  })
}
