// benchtree FILE
//
// An editor for nesting bench checks into a diagnosis guide.
import cli
import io
import screen_io { ScreenIo }
import system
import terminal
import extra/term_ui as ui
import ./plan { Plan }
import ./plan_file
import ./plan_json
import ./workspace { Workspace }

// Nests bench checks into a diagnosis guide. Every change is saved in FILE.
data Options { file: cli.File }

Options is cli.Cli { file as "FILE" }

// How long the program has to finish after a signal such as SIGTERM.
const time_to_stop = 5s

const screen_options = ui.Options { uses_alt: false }

// Takes over the terminal, runs the editor until it ends, and then puts the terminal back.
fn run_on_screen(edit work: Workspace) -> ui.Ending {
  (ending, received) = terminal.full_screen(time_to_stop, screen => with ScreenIo = screen.io() {
    ui.run(edit work, screen_options, (edit draft, edit provider) => with ui.View = edit provider {
      draft.show()
    })
  })

  // If a signal stopped the program, it exits by that signal once main has returned.
  if received is some(signal) { Signals.exit_with_signal(signal) }
  ending
}

fn run_editor(take work: Workspace) -> u8 {
  exit_code: u8 = (if run_on_screen(edit work) is :quit { 0 } else { 130 }) catch e {
    io.report(1, "benchtree: can't use the terminal: {e}")
  }

  // The last changes are saved however the editor ended.
  work.save_changes() catch e {
    Console.print(plan_json.encode(work.app.plan.value))
    return io.report(1, "benchtree: can't save the plan, so it's printed above: {e}")
  }

  exit_code
}

fn main() -> u8 {
  options = cli.read<Options>("benchtree") catch e { return cli.report(e) }
  (file, saved) = plan_file.open(options.file.path()) catch e {
    return match e {
      io.Error(error) => io.report(1, "benchtree: {error}")
      plan_json.Damaged(damaged) => io.report(
        1,
        "benchtree: {options.file} isn't a valid plan: {system.unquoted_line(damaged.reason)}",
      )
    }
  }

  run_editor(Workspace.new(file, saved else Plan.new()))
}
