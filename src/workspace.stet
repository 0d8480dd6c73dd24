// The editor together with its files.
import extra/term_ui as ui
import ./app { App }
import ./plan { Plan }
import ./plan_file { PlanFile }
import ./view

const save_interval = 250ms

pub type Workspace { pub readonly app: App, file: PlanFile, saved_revision: Int }

pub fn Workspace.new(take file: PlanFile, take plan: Plan) -> Workspace {
  app = App.new(plan)
  Workspace { saved_revision: app.revision, app, file }
}

pub fn Workspace.show(edit self) {
  view.show(edit @app)

  // Editing goes on after a failure, and the save is tried again.
  if @app.revision != @saved_revision and ui.every("save", save_interval) {
    @app.save_failure = none
    @save_changes() catch e { @app.save_failure = "{e}" }
  }
}

pub fn Workspace.save_changes(edit self) {
  if @app.revision == @saved_revision { return }
  @file.save(@app.plan.value)
  @saved_revision = @app.revision
}
