// benchtree FILE [--guide OUT | --print]
//
// An editor for nesting bench checks into a diagnosis guide.
import cli
import io
import screen_io { ScreenIo }
import sockets
import system
import terminal
import extra/term_ui as ui
import ./guide { Guide }
import ./plan { Plan }
import ./plan_file
import ./plan_json
import ./rescue
import ./workspace { Workspace }

// Only these write to a file, and each looks at what's there first.
claim never uses files except [
  files.read,
  plan_file.PlanFile.save,
  rescue.write,
  Workspace.write_guide,
]

// Nests bench checks into a diagnosis guide. Every change is saved in FILE.
data Options {
  file: cli.File,
  guide: cli.File?,  // where p writes the guide, if not guide.txt
  print: Bool,       // print the guide to standard output, and don't open the editor
} where guide is none or not print, "--guide and --print can't be used together"

Options is cli.Cli { file as "FILE", guide as "--guide OUT" }

// How long the program has to finish after a signal such as SIGTERM.
const time_to_stop = 5s

// Takes over the terminal, runs the editor until it ends, and then puts the terminal back.
fn run_on_screen(edit work: Workspace) -> ui.Ending {
  (ending, received) = terminal.full_screen(time_to_stop, screen => with ScreenIo = screen.io() {
    ui.run(edit work, (edit draft, edit provider) => with ui.View = edit provider { draft.show() })
  })

  // If a signal stopped the program, it exits by that signal once main has returned.
  if received is some(signal) { Signals.exit_with_signal(signal) }
  ending
}

spec fn is_work_kept() -> Bool {
  Workspace.finish returned _ or rescue.write returned some(_) or Console.print called
}

fn run_editor(take work: Workspace) -> u8 {
  // **However the editor ends, the plan is in its file, in a rescue file or printed.**
  claim after run_on_screen returned _ { is_work_kept() }
  claim after run_on_screen failed _ { is_work_kept() }

  exit_code: u8 = (if run_on_screen(edit work) is :quit { 0 } else { 130 }) catch e {
    io.report(1, "benchtree: can't use the terminal: {e}")
  }

  // The last changes are saved however the editor ended.
  work.finish() catch e {
    contents = plan_json.encode(work.app.plan.value)
    if rescue.write(work.file.path, contents) is some(path) {
      return io.report(1, "benchtree: can't save the plan, so it's in {path}: {e}")
    }

    Console.print(contents)
    return io.report(1, "benchtree: can't save the plan, so it's printed above: {e}")
  }

  exit_code
}

fn print_guide(plan: Plan) -> u8 {
  io.write_stdout(Guide.new(Frozen.of(plan)).to_text()) catch e {
    return io.report(1, "benchtree: can't print the guide: {e}")
  }

  0
}

fn main() -> u8 {
  options = cli.read<Options>("benchtree") catch e { return cli.report(e) }
  (file, saved) = plan_file.open(options.file.path()) catch e {
    return match e {
      io.Error(error) => io.report(1, "benchtree: {error}")
      plan_json.Damaged(damaged) => io.report(
        1,
        "benchtree: {options.file} isn't a valid plan: {system.unquoted_line(damaged.reason)}",
      )
    }
  }

  if options.print {
    found = saved else return io.report(1, "benchtree: {options.file}: no such file")
    return print_guide(found)
  }

  guide_path: Path = if options.guide is some(chosen) { chosen.path() } else { "guide.txt" }
  work = Workspace.new(file, saved else Plan.new(), guide_path)

  // The screen catches these while it's open. After that, they mustn't cut the last save short.
  sockets.ignore_signals([:int, :term, :hup, :quit], () => run_editor(work))
}
