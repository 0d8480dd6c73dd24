// Runs the dialog that's open. Each one only draws itself and edits its own state.
import extra/term_ui as ui
import /src/app { App, Dialog }
import /src/forms { Mistake }
import /src/refusal { Refusal }
import ./boards
import ./checks
import ./confirming
import ./faults
import ./nesting
import ./picking
import ./preview
import ./widgets { Reply }

pub fn show(edit app: App) {
  var dialog = app.dialog else return
  reply = draw(app, edit dialog)
  app.dialog = if reply is :canceled { none } else { dialog }
  if reply is not :submitted { return }
  submit(edit app, dialog) catch e {
    match e {
      Refusal(refusal) => app.warning = refusal.message()
      Mistake(mistake) => {
        app.warning = mistake.message()
        if mistake.field_to_focus() is some(field) { ui.focus(field) }
      }
    }
  }
}

fn draw(app: App, edit dialog: Dialog) -> Reply {
  match edit dialog {
    :fault(form) => faults.form_dialog(app, edit form)
    :check(form) => checks.form_dialog(app, edit form)
    :board(form) => boards.form_dialog(app, edit form)
    :pick_check(purpose, picker) => picking.pick_check_dialog(app, purpose, edit picker)
    :pick_fault(picker) => confirming.pick_fault_dialog(app, edit picker)
    :overrule_results(fault) => confirming.overrule_dialog(app, fault)
    :delete_step(chosen) => nesting.delete_dialog(app, edit chosen)
    :replace_guide(path) => preview.replace_dialog(app, path)
  }
}

// Each of these closes the dialog if it succeeds. If it's refused, the dialog stays and says why.
fn submit(edit app: App, dialog: Dialog) {
  match dialog {
    :fault(form) => app.submit_fault(form)
    :check(form) => app.submit_check(form)
    :board(form) => app.submit_board(form)
    :pick_check(:add_to_tree, picker) => app.place_check(picker.chosen())
    // allow(slow-guard): the choice is checked just once, when it's made.
    :pick_check(:do_out_of_turn, picker) => app.choose_out_of_turn(picker.chosen())
    :pick_fault(picker) => app.choose_fault(picker.chosen())
    :overrule_results(fault) => app.overrule_results(fault)
    :delete_step(chosen) => app.edit_tree(chosen else panic("it's submitted by choosing"))
    :replace_guide(_) => (app.write_request, app.dialog) = (:replacing, none)
  }
}
