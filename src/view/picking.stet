// The dialog that picks a check, to add to the tree or to do out of turn.
import extra/term_ui as ui
import /src/app { App, Picker, Purpose }
import /src/bench { CheckId }
import /src/order
import /src/outline { Point }
import /src/plan { Plan }
import /src/wording
import ./widgets { Reply }

pub fn pick_check_dialog(app: App, purpose: Purpose, edit picker: Picker<CheckId>) -> Reply {
  (plan, point) = (app.plan, app.point_for(purpose))
  (title, action) = match purpose {
    :add_to_tree => ("Add a check", "add")
    :do_out_of_turn => ("Do a check out of turn", "do it next")
  }

  widgets.dialog(title, "↑↓ choose  Enter {action}", app.warning, () => {
    if purpose is :add_to_tree and point.check is not none {
      ui.text("The step here will move under its pass branch.")
    }

    ui.label("suspects left", style: widgets.muted, align: :right)
    picker.row = ui.list("choices", picker.options.size, picker.row, height: :at_most(10), row => {
      check_row(plan.value, point, picker.options[row])
    })

    if order.is_power_withheld(plan.checks, point.readings) {
      note = "Checks that need power come after every required check has passed."
      ui.text("\n{note}", style: widgets.muted)
    }

    ui.is_pressed(:enter)
  })
}

fn check_row(plan: Plan, point: Point, id: CheckId) {
  ui.row(gap: 2, () => {
    ui.text(plan.checks[id].name, width: :fill)
    ui.label(wording.minutes(plan.checks[id].minutes))
    ui.label(widgets.split(plan, point, id), align: :right, width: :fixed(24))
  })
}
