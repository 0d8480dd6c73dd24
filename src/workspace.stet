// The editor together with its files.
import io
import extra/term_ui as ui
import ./app { App, WriteRequest }
import ./plan { Plan }
import ./plan_file { PlanFile }
import ./view

const save_interval = 250ms

pub type Workspace {
  pub readonly app: App,
  pub readonly file: PlanFile,
  saved_revision: Int,
  guide_path: Path,
}

pub fn Workspace.new(take file: PlanFile, take plan: Plan, take guide_path: Path) -> Workspace {
  app = App.new(plan)
  Workspace { saved_revision: app.revision, app, file, guide_path }
}

pub fn Workspace.show(edit self) {
  view.show(edit @app)
  if @app.write_request.take() is some(request) {
    @write_guide(request) catch e { @app.warning = "The guide wasn't written: {e}" }
  }

  // Editing goes on after a failure, and the save is tried again.
  if @app.revision != @saved_revision and ui.every("save", save_interval) {
    @app.save_failure = none
    @save_changes() catch e { @app.save_failure = "{e}" }
  }
}

fn Workspace.save_changes(edit self) {
  // Work only counts as saved once it has been written.
  claim if fails { @saved_revision == old @saved_revision }
  claim if succeeds {
    any PlanFile.save(_, saved) returned _ { identical(saved, @app.plan.value) }
  }

  @file.save(@app.plan.value)
  @saved_revision = @app.revision
}

// Makes sure that the file has this session's changes, since it may have lost even those that were
// saved. Fails if it can't.
pub fn Workspace.finish(edit self) {
  claim if not @app.has_changed() { succeeds and PlanFile.save never called }
  claim if succeeds and @app.has_changed() {
    (any PlanFile.save(_, saved) returned _ { identical(saved, @app.plan.value) })
      or (any PlanFile.holds(_, found) returned true { identical(found, @app.plan.value) })
  }

  if not @app.has_changed() { return }

  // Looking comes first, since even a save that changes nothing has to write in the folder.
  if @app.revision == @saved_revision and @file.holds(@app.plan.value) { return }
  @save_changes()
}

fn Workspace.write_guide(edit self, request: WriteRequest) {
  // A file is only replaced when that was asked for, and the guide never goes in the plan's.
  claim never uses files except [files.read, io.save, io.save_new, PlanFile.save]
  claim before io.save(path, _, _) {
    request is :replacing and last io.is_same_file(path, old @file.path) returned false
  }

  claim before io.save_new(path, _, _) { last io.is_same_file(path, old @file.path) returned false }

  // A missing file is the same as no other, so the plan must have one before they're compared.
  claim before io.is_same_file(_, path) {
    io.stat(path) returned some(_) or PlanFile.save returned _
  }

  if io.stat(@file.path) is none { @file.save(@app.plan.value) }
  if io.is_same_file(@guide_path, @file.path) {
    @app.warning = "The guide can't be written over the plan. Choose another file with --guide."
    return
  }

  text = @app.guide.to_text()
  match request {
    :replacing => io.save(@guide_path, text)
    :if_new => io.save_new(@guide_path, text) catch io.Error { reason: :exists, .. } {
      @app.dialog = :replace_guide(@guide_path.display())
      return
    }
  }

  @app.notice = "The guide is in {@guide_path.display()}."
}
