// These tests run the real main on a fake terminal. Time is simulated, so waiting takes no time.
import file_details
import sockets { FakeSignals }
import system { FakeDisk, FakeEnv, FakeLog, FakeStdin, FakeStdout }
import tasks
import unix { FakeTerminal }
import ./driver { Driver }
import ./keystrokes {
  add_board, add_check, add_fault, add_recommended, alt, backspace, bare_escape,
  choose_the_first_check, confirm_the_likeliest, ctrl_c, down, enter, open_board, quit, tab,
  to_boards, to_checks, to_faults, to_guide, to_results, to_tree, undo, write_guide,
}
import ./samples

with Env = FakeEnv { vars: Map(), arguments: ["plan.json"] },
  Fs, Disk, FileInfo, FileControl = FakeDisk.new(),
  Log = FakeLog.new(),
  Signals = FakeSignals.new(),
  Stdin = FakeStdin { input: [], stays_open: true },
  Stdout, Console = FakeStdout.new(),
  Terminal = FakeTerminal.new()

// Puts the plan in its file, if there is one, and gives main that file and these options.
fn start(plan: Plan? = none, file: Str = "plan.json", options: List<Text> = []) {
  run_as_written()  // If a q were lost, the program would rightly keep running.
  Env.arguments = ["{file}"]
  Env.arguments += options
  if plan is some(saved) { Fs.files[file] = plan_json.encode(saved).into_bytes() }
}

// Sends each burst of keys a second after the one before.
fn send(bursts: [Text]) {
  for index, keys in bursts { Stdin.after(1s * (index + 1), keys) }
}

fn saved_plan() -> Plan { plan_json.decode(Fs.files["plan.json"]) }

fn saved_faults() -> List<Text> { saved_plan().faults.map(fault => "{fault.name}") }

fn logged(text: Str) -> Bool { Log.lines.any(line => line.contains(text)) }

// Starting

test "a file that isn't a plan is left alone" {
  start()
  Fs.files["plan.json"] = copy "shopping list".bytes
  expect main() == 1 and Fs.files["plan.json"] == "shopping list" and logged("isn't a valid plan")
}

test "the editor says so if there's no terminal" {
  // Without `start`, this is also run with faults and damaged input.
  Terminal.attached = false
  expect main() == 1 and logged("can't use the terminal")
}

// Saving while the editor is open

test "a save that fails is reported, and tried again while the editor is open" {
  start()
  Fs.free_bytes = 0
  Stdin.after(1s, add_fault("Short", "3"))
  Stdin.after(5s, quit)
  _ = tasks.all(
    () => main(),
    () => {
      _ = tasks.sleep(2s)
      expect Stdout.out.contains("NOT SAVED")
      Fs.free_bytes = 1_000_000
      _ = tasks.sleep(1s)
      expect saved_faults() == ["Short"]
    },
  )
}

test "an undo is saved like any other change" {
  start()
  Stdin.after(1s, add_fault("Short", "3") + add_fault("Crystal", "1"))
  Stdin.after(3s, undo + quit)
  expect main() == 0 and saved_faults() == ["Short"]
}

test "a file that another program changes is kept, and the work is rescued" {
  start()
  Stdin.after(1s, add_fault("Short", "3"))
  Stdin.after(3s, add_fault("Crystal", "1"))
  Stdin.after(5s, quit)
  (exit_code, _) = tasks.all(
    () => main(),
    () => {
      _ = tasks.sleep(2s)
      Fs.files["plan.json"] = copy "theirs".bytes
    },
  )

  expect exit_code == 1 and Fs.files["plan.json"] == "theirs"
  expect Stdout.out.contains("NOT SAVED") and Stdout.out.contains("Quitting writes a rescue file.")
  expect plan_json.decode(Fs.files["plan.json.rescue-1"]).faults.size == 2
  expect logged("another program has changed the file")
}

// Printing the guide

fn sample_guide() -> Text { Guide.new(Frozen.of(samples.nested())).to_text() }

const readme: [u8] = embed "../README.md"

test "README.md's example prints the guide that it shows" {
  start(file: "boards.json")
  send([
    add_fault("Solder bridge", "3", fix: "Reflow U1"),
    add_fault("Dead regulator", "2", fix: "Replace U2"),
    add_fault("Blank flash", "5", fix: "Load the firmware"),
    to_checks + add_check("Rail ohms", "1", :required, passes_if: "Over 1k"),
    add_check("Rail voltage", "2", :powered, passes_if: "About 3.3 V"),
    to_results + "fpp?fp",
    to_tree + add_recommended.repeat(2),
    write_guide,
    quit,
  ])

  expect main() == 0 and readme.contains(concat(["```\n", Fs.files["guide.txt"], "```"]))
}

test "--print needs no terminal" {
  start(samples.nested(), options: ["--print"])
  Terminal.attached = false
  expect main() == 0 and Stdout.out == sample_guide()
}

test "--print doesn't make up a guide for a missing plan" {
  start(samples.nested())
  Env.arguments = ["typo.json", "--print"]
  expect main() == 1 and Stdout.out.is_empty() and logged("no such file")
}

test "a board that's confirmed in the editor counts in --print" {
  start(samples.example())
  send([to_boards + add_board("SN-1", "pp") + quit])
  expect main() == 0
  send([open_board + "fp" + confirm_the_likeliest + quit])
  expect main() == 0
  Env.arguments = ["plan.json", "--print"]
  expect main() == 0 and Stdout.out.contains("An average diagnosis takes 8.43 min.")
}

test "--print can't be used with --guide" {
  start(samples.example(), options: ["--print", "--guide", "out.txt"])
  before = copy Fs.files
  expect main() == 2 and Stdout.out.is_empty() and Fs.files == before
  expect logged("--guide and --print can't be used together")
}

test "p writes the guide" {
  start(samples.nested())
  send([write_guide, quit])
  expect main() == 0 and Fs.files["guide.txt"] == sample_guide()
  expect Stdout.out.contains("The guide is in guide.txt.")
}

test "p says so if the guide can't be written" {
  start(samples.nested())
  Fs.free_bytes = 0
  send([write_guide, quit])
  expect main() == 0 and not Fs.files.has("guide.txt")
  expect Stdout.out.contains("wasn't written") and not Stdout.out.contains("The guide is in")
}

test "p replaces a file only after y" {
  start(samples.nested(), options: ["--guide", "notes.txt"])
  Fs.files["notes.txt"] = copy "mine".bytes
  answer = each("y", bare_escape)
  send([write_guide + answer, quit])
  expect main() == 0
  expect Fs.files["notes.txt"] == if answer == "y" { sample_guide() } else { "mine" }
}

test "the guide is never written over the plan" {
  start(samples.nested(), options: ["--guide", "./plan.json"])
  send([write_guide + "y" + quit])
  expect main() == 0 and saved_faults().size == 4
}

test "the guide doesn't take the file of a plan that's yet to be saved" {
  start(options: ["--guide", each("plan.json", "./plan.json")])
  add = add_fault("Short", "3")
  send([each(write_guide + to_faults + add, add + write_guide) + quit])
  expect main() == 0 and saved_faults() == ["Short"]
}

test "the guide doesn't take a new plan's file under another name" {
  start(options: ["--guide", "PLAN.json"])
  match each("link to the plan", "link to the guide", "case") {
    "link to the plan" => file_details.make_symlink("plan.json", "PLAN.json")
    "link to the guide" => file_details.make_symlink("PLAN.json", "plan.json")
    else => Fs.ignores_case = true
  }

  (add, replace) = (add_fault("Short", "3"), write_guide + "y")
  send([each(replace + to_faults + add, add + replace) + quit])
  expect main() == 0 and plan_json.decode(io.read("plan.json")).faults.size == 1
}

// Keys with Alt, as a terminal sends them

test "Alt-D in a board's form leaves the form open, and deletes no board" {
  start(samples.example())
  send([to_boards + add_board("SN-1", "ppfp"), bare_escape, "aSN-2", alt("d"), enter + quit])
  expect main() == 0
  plan = saved_plan()
  boards = plan.boards.map(board => "{board.serial} has {board.readings.size}")
  expect boards == ["SN-1 has 4", "SN-2 has 0"]
}

test "Alt-D in a fault's form leaves the form open, and deletes no fault" {
  start(samples.example())
  send([enter, alt("d"), "2" + enter + quit])
  expect main() == 0
  plan = saved_plan()
  expect plan.faults.size == 9 and plan.faults[0].name == "Solder bridge at U12"
}

test "Alt-Backspace keeps what's in a form's other fields" {
  start(samples.example())
  send(["aBad via{tab}2{tab}Drill it out", alt(backspace), enter, bare_escape, quit])
  expect main() == 0
  plan = saved_plan()
  expect plan.faults.size == 10 and plan.faults[9].name == "Bad via"
  expect plan.faults[9].frequency == 2
}

test "Alt keys neither answer a check out of turn nor drop it" {
  start(samples.example())
  choose = to_boards + add_board("SN-1", "pp") + choose_the_first_check
  send([choose, alt("f"), alt("p"), alt(undo), alt(quit), "f" + quit])
  expect main() == 0
  plan = saved_plan()
  readings = plan.boards[0].readings
  expect readings.size == 3 and plan.checks[readings[2].check].name == "Visual inspection"
  editor = Driver.new(plan, open_board)
  expect editor.shows("SN-1 · 4.5 min so far 4. 3V3 rail voltage")
  expect editor.shows("1 suspect ") and editor.shows("Reset button stuck")
}

// Quitting

test "a change just before quitting is saved, and is there the next time" {
  start()
  send([add_fault("Short", "3") + quit])
  expect main() == 0 and Terminal.mode is :normal
  send([add_fault("Crystal", "1") + ctrl_c])
  expect main() == 130
  expect saved_faults() == ["Short", "Crystal"]
}

test "after SIGTERM, the work is saved and the terminal is put back" {
  start()
  Stdin.after(1s, add_fault("Short", "3"))
  Signals.after(1100ms, :term)
  _ = main()
  expect Terminal.mode is :normal and Signals.exit_signal == :term
  expect saved_faults() == ["Short"]
}

test "work that can't be saved or rescued is printed at the end" {
  start()
  Fs.free_bytes = 0
  send([add_fault("Short", "3") + quit])
  expect main() == 1 and Stdout.out.contains(`"name": "Short"`) and logged("can't save")
}

test "quitting writes a missing file again, even if the only change was undone" {
  start(samples.example())
  Stdin.after(1s, add_fault("Mine", "1") + undo)
  Stdin.after(3s, quit)
  (exit_code, _) = tasks.all(
    () => main(),
    () => {
      _ = tasks.sleep(2s)
      io.remove("plan.json")
    },
  )

  expect exit_code == 0 and saved_faults().size == 9 and Fs.files.size == 1
}

type WayOut = quit | ctrl_c | sigterm | hangup
type Mishap = replaced | added_to | deleted | locked | folder_read_only | disk_full

fn end_after(time: Duration, way: WayOut) {
  match way {
    :quit => Stdin.after(time, quit)
    :ctrl_c => Stdin.after(time, ctrl_c)
    :sigterm => Signals.after(time, :term)
    :hangup => Signals.after(time, :hup)
  }
}

fn cause(mishap: Mishap) {
  match mishap {
    :replaced => Fs.files["bench/plan.json"] = plan_json.encode(samples.listed()).into_bytes()
    :added_to => Fs.files["bench/plan.json"].push('\n')
    :deleted => io.remove("bench/plan.json")
    :locked => Fs.denied = ["bench/plan.json"]
    :folder_read_only => Fs.denied = ["bench"]
    :disk_full => Fs.free_bytes = 0
  }
}

// The mishap comes after 2 s. Returns the exit code, and the files as the mishap left them.
fn run_with(mishap: Mishap) -> (u8, Map<Text, List<u8>>) {
  tasks.all(
    () => main(),
    () => {
      _ = tasks.sleep(2s)
      cause(mishap)
      copy Fs.files
    },
  )
}

test "however the editor ends, the work is kept where it should be, and no other file changes" {
  start(samples.nested(), file: "bench/plan.json")
  Env.vars["HOME"] = "/home/me"
  (taken, lowest_free) = each(([2, 3], 1), ([1, 3], 2), ([1, 2], 3))
  for folder in ["bench", "/home/me"] {
    for number in taken {
      Fs.files["{folder}/plan.json.rescue-{number}"] = copy "theirs".bytes
    }
  }

  // The change is saved before the mishap, or is tried after it, or is made at the last moment.
  (way, mishap, changed_at) = (each(WayOut.all), each(Mishap.all), each(1s, 3s, 4990ms))
  Stdin.after(changed_at, add_fault("Mine", "1"))
  end_after(5s, way)
  (exit_code, before) = run_with(mishap)

  var mine = samples.nested(), expected = before
  mine.add_fault(samples.fault("Mine", 1, ""))
  work = plan_json.encode(mine)
  is_saved = mishap is :deleted or changed_at == 1s and mishap is :disk_full | :folder_read_only
  is_printed = mishap is :disk_full and not is_saved
  if is_saved {
    expected["bench/plan.json"] = copy work.bytes
  } else if not is_printed {
    folder = if mishap is :folder_read_only { "/home/me" } else { "bench" }
    rescue = "{folder}/plan.json.rescue-{lowest_free}"
    expected[rescue] = copy work.bytes
    expect logged(rescue)
  }

  expect Fs.files == expected and Stdout.out.contains(work) == is_printed
  expect exit_code == if is_saved { usual_exit_code(way) } else { 1 }
  expect logged("can't save the plan") != is_saved
}

fn usual_exit_code(way: WayOut) -> u8 {
  if way is :quit { 0 } else { 130 }
}

test "an editor that changed nothing writes nothing, whatever has become of the file" {
  start(samples.nested(), file: "bench/plan.json")
  Env.vars["HOME"] = "/home/me"
  (way, mishap) = (each(WayOut.all), each(Mishap.all))
  Stdin.after(1s, enter + enter + to_results + down + to_tree + to_guide)
  end_after(5s, way)
  (exit_code, before) = run_with(mishap)
  expect exit_code == usual_exit_code(way) and Fs.files == before and Log.lines.is_empty()
}
