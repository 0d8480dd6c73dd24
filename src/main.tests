// These tests run the real main on a fake terminal. Time is simulated, so waiting takes no time.
import file_details
import sockets { FakeSignals }
import system { FakeDisk, FakeEnv, FakeLog, FakeStdin, FakeStdout }
import tasks
import unix { FakeTerminal }
import ./driver { Driver }
import ./keystrokes { alt, backspace, ctrl_c, down }
import ./samples

with Env = FakeEnv { vars: Map(), arguments: ["plan.json"] },
  Fs, Disk, FileInfo, FileControl = FakeDisk.new(),
  Log = FakeLog.new(),
  Signals = FakeSignals.new(),
  Stdin = FakeStdin { input: [], stays_open: true },
  Stdout, Console = FakeStdout.new(),
  Terminal = FakeTerminal.new()

fn saved_faults() -> List<Text> {
  plan_json.decode(Fs.files["plan.json"]).faults.map(fault => "{fault.name}")
}

fn logged(text: Str) -> Bool { Log.lines.any(line => line.contains(text)) }

test "a change just before quitting is saved, and is there the next time" {
  run_as_written()  // If the q were lost, the program would rightly keep running.
  Stdin.after(1s, "aShort\t3\rq")
  expect main() == 0 and Terminal.mode is :normal
  Stdin.after(1s, "aCrystal\t1\r\x03")
  expect main() == 130
  expect saved_faults() == ["Short", "Crystal"]
}

test "after SIGTERM, the work is saved and the terminal is put back" {
  run_as_written()
  Stdin.after(1s, "aShort\t3\r")
  Signals.after(1100ms, :term)
  _ = main()
  expect Terminal.mode is :normal and Signals.exit_signal == :term
  expect saved_faults() == ["Short"]
}

test "a save that fails is reported, and tried again while the editor is open" {
  run_as_written()
  Fs.free_bytes = 0
  Stdin.after(1s, "aShort\t3\r")
  Stdin.after(5s, "q")
  _ = tasks.all(
    () => main(),
    () => {
      _ = tasks.sleep(2s)
      expect Stdout.out.contains("NOT SAVED")
      Fs.free_bytes = 1_000_000
      _ = tasks.sleep(1s)
      expect saved_faults() == ["Short"]
    },
  )
}

test "work that can't be saved or rescued is printed at the end" {
  run_as_written()
  Fs.free_bytes = 0
  Stdin.after(1s, "aShort\t3\rq")
  expect main() == 1 and Stdout.out.contains(`"name": "Short"`) and logged("can't save")
}

test "an undo is saved like any other change" {
  run_as_written()
  Stdin.after(1s, "aShort\t3\raCrystal\t1\r")
  Stdin.after(3s, "uq")
  expect main() == 0 and saved_faults() == ["Short"]
}

test "a file that another program changes is kept, and the work is rescued" {
  run_as_written()
  Stdin.after(1s, "aShort\t3\r")
  Stdin.after(3s, "aCrystal\t1\r")
  Stdin.after(5s, "q")
  (exit_code, _) = tasks.all(
    () => main(),
    () => {
      _ = tasks.sleep(2s)
      Fs.files["plan.json"] = copy "theirs".bytes
    },
  )

  expect exit_code == 1 and Fs.files["plan.json"] == "theirs"
  expect Stdout.out.contains("NOT SAVED") and Stdout.out.contains("Quitting writes a rescue file.")
  expect plan_json.decode(Fs.files["plan.json.rescue-1"]).faults.size == 2
  expect logged("another program has changed the file")
}

test "a file that isn't a plan is left alone" {
  run_as_written()
  Fs.files["plan.json"] = copy "shopping list".bytes
  expect main() == 1 and Fs.files["plan.json"] == "shopping list" and logged("isn't a valid plan")
}

test "it says so if there's no terminal" {
  Terminal.attached = false
  expect main() == 1 and logged("can't use the terminal")
}

fn start_with_sample(arguments: List<Text>) {
  run_as_written()
  Env.arguments = arguments
  Fs.files["plan.json"] = plan_json.encode(samples.nested()).into_bytes()
}

fn sample_guide() -> Text { Guide.new(Frozen.of(samples.nested())).to_text() }

test "--print needs no terminal" {
  start_with_sample(["plan.json", "--print"])
  Terminal.attached = false
  expect main() == 0 and Stdout.out == sample_guide()
}

test "--print doesn't make up a guide for a missing plan" {
  start_with_sample(["typo.json", "--print"])
  expect main() == 1 and Stdout.out.is_empty() and logged("no such file")
}

test "p writes the guide" {
  start_with_sample(["plan.json"])
  Stdin.after(1s, "6p")
  Stdin.after(2s, "q")
  expect main() == 0 and Fs.files["guide.txt"] == sample_guide()
  expect Stdout.out.contains("The guide is in guide.txt.")
}

test "p says so if the guide can't be written" {
  start_with_sample(["plan.json"])
  Fs.free_bytes = 0
  Stdin.after(1s, "6p")
  Stdin.after(2s, "q")
  expect main() == 0 and not Fs.files.has("guide.txt")
  expect Stdout.out.contains("wasn't written") and not Stdout.out.contains("The guide is in")
}

test "p replaces a file only after y" {
  start_with_sample(["plan.json", "--guide", "notes.txt"])
  Fs.files["notes.txt"] = copy "mine".bytes
  answer = each("y", "\x1b")
  Stdin.after(1s, "6p{answer}")
  Stdin.after(2s, "q")
  expect main() == 0
  expect Fs.files["notes.txt"] == if answer == "y" { sample_guide() } else { "mine" }
}

test "the guide is never written over the plan" {
  start_with_sample(["plan.json", "--guide", "./plan.json"])
  Stdin.after(1s, "6pyq")
  expect main() == 0 and saved_faults().size == 4
}

test "the guide doesn't take the file of a plan that's yet to be saved" {
  run_as_written()
  Env.arguments = ["plan.json", "--guide", each("plan.json", "./plan.json")]
  Stdin.after(1s, each("6p1aShort\t3\rq", "aShort\t3\r6pq"))
  expect main() == 0 and saved_faults() == ["Short"]
}

test "the guide doesn't take a new plan's file under another name" {
  run_as_written()
  Env.arguments = ["plan.json", "--guide", "PLAN.json"]
  match each("link to the plan", "link to the guide", "case") {
    "link to the plan" => file_details.make_symlink("plan.json", "PLAN.json")
    "link to the guide" => file_details.make_symlink("PLAN.json", "plan.json")
    else => Fs.ignores_case = true
  }

  Stdin.after(1s, each("6py1aShort\t3\rq", "aShort\t3\r6pyq"))
  expect main() == 0 and plan_json.decode(io.read("plan.json")).faults.size == 1
}

test "a board that's confirmed in the editor counts in --print" {
  run_as_written()
  Fs.files["plan.json"] = plan_json.encode(samples.example()).into_bytes()
  Stdin.after(1s, "7aSN-1\rppq")
  expect main() == 0
  Stdin.after(1s, "7\rfpc\rq")
  expect main() == 0
  Env.arguments = ["plan.json", "--print"]
  expect main() == 0 and Stdout.out.contains("An average diagnosis takes 8.43 min.")
}

// Edits a copy of the example, with a pause before each burst of keys. Returns the saved plan.
fn edit_example(bursts: [Str]) -> Plan {
  run_as_written()
  Fs.files["plan.json"] = plan_json.encode(samples.example()).into_bytes()
  for index, keys in bursts { Stdin.after(1s * (index + 1), keys) }
  expect main() == 0
  plan_json.decode(Fs.files["plan.json"])
}

test "Alt-D in a board's form leaves the form open, and deletes no board" {
  plan = edit_example(["7aSN-1\rppfp", "\x1b", "aSN-2", alt("d"), "\rq"])
  boards = plan.boards.map(board => "{board.serial} has {board.readings.size}")
  expect boards == ["SN-1 has 4", "SN-2 has 0"]
}

test "Alt-D in a fault's form leaves the form open, and deletes no fault" {
  plan = edit_example(["\r", alt("d"), "2\rq"])
  expect plan.faults.size == 9 and plan.faults[0].name == "Solder bridge at U12"
}

test "Alt-Backspace keeps what's in a form's other fields" {
  plan = edit_example(["aBad via\t2\tDrill it out", alt(backspace), "\r", "\x1b", "q"])
  expect plan.faults.size == 10 and plan.faults[9].name == "Bad via"
  expect plan.faults[9].frequency == 2
}

test "Alt keys neither answer a check out of turn nor drop it" {
  plan = edit_example(["7aSN-1\rppa\r", alt("f"), alt("p"), alt("u"), alt("q"), "fq"])
  readings = plan.boards[0].readings
  expect readings.size == 3 and plan.checks[readings[2].check].name == "Visual inspection"
  editor = Driver.new(plan, "7\r")
  expect editor.shows("SN-1 · 4.5 min so far 4. 3V3 rail voltage")
  expect editor.shows("1 suspect ") and editor.shows("Reset button stuck")
}

type WayOut = quit | ctrl_c | sigterm | hangup
type Mishap = replaced | added_to | deleted | locked | folder_read_only | disk_full

fn end_after(time: Duration, way: WayOut) {
  match way {
    :quit => Stdin.after(time, "q")
    :ctrl_c => Stdin.after(time, "\x03")
    :sigterm => Signals.after(time, :term)
    :hangup => Signals.after(time, :hup)
  }
}

fn cause(mishap: Mishap) {
  match mishap {
    :replaced => Fs.files["bench/plan.json"] = plan_json.encode(samples.listed()).into_bytes()
    :added_to => Fs.files["bench/plan.json"].push('\n')
    :deleted => io.remove("bench/plan.json")
    :locked => Fs.denied = ["bench/plan.json"]
    :folder_read_only => Fs.denied = ["bench"]
    :disk_full => Fs.free_bytes = 0
  }
}

fn start_on_bench() {
  run_as_written()
  Env.arguments = ["bench/plan.json"]
  Env.vars["HOME"] = "/home/me"
  Fs.files["bench/plan.json"] = plan_json.encode(samples.nested()).into_bytes()
}

// The mishap comes after 2 s. Returns the exit code, and the files as the mishap left them.
fn run_with(mishap: Mishap) -> (u8, Map<Text, List<u8>>) {
  tasks.all(
    () => main(),
    () => {
      _ = tasks.sleep(2s)
      cause(mishap)
      copy Fs.files
    },
  )
}

test "however the editor ends, the work is kept where it should be, and no other file changes" {
  start_on_bench()
  (taken, lowest_free) = each(([2, 3], 1), ([1, 3], 2), ([1, 2], 3))
  for folder in ["bench", "/home/me"] {
    for number in taken {
      Fs.files["{folder}/plan.json.rescue-{number}"] = copy "theirs".bytes
    }
  }

  // The change is saved before the mishap, or is tried after it, or is made at the last moment.
  (way, mishap, changed_at) = (each(WayOut.all), each(Mishap.all), each(1s, 3s, 4990ms))
  Stdin.after(changed_at, "aMine\t1\r")
  end_after(5s, way)
  (exit_code, before) = run_with(mishap)

  var mine = samples.nested(), expected = before
  mine.add_fault(samples.fault("Mine", 1, ""))
  work = plan_json.encode(mine)
  is_saved = mishap is :deleted or changed_at == 1s and mishap is :disk_full | :folder_read_only
  is_printed = mishap is :disk_full and not is_saved
  if is_saved {
    expected["bench/plan.json"] = copy work.bytes
  } else if not is_printed {
    folder = if mishap is :folder_read_only { "/home/me" } else { "bench" }
    rescue = "{folder}/plan.json.rescue-{lowest_free}"
    expected[rescue] = copy work.bytes
    expect logged(rescue)
  }

  expect Fs.files == expected and Stdout.out.contains(work) == is_printed
  expect exit_code == if is_saved { usual_exit_code(way) } else { 1 }
  expect logged("can't save the plan") != is_saved
}

fn usual_exit_code(way: WayOut) -> u8 {
  if way is :quit { 0 } else { 130 }
}

test "an editor that changed nothing writes nothing, whatever has become of the file" {
  start_on_bench()
  (way, mishap) = (each(WayOut.all), each(Mishap.all))
  Stdin.after(1s, "\r\r3{down}46")
  end_after(5s, way)
  (exit_code, before) = run_with(mishap)
  expect exit_code == usual_exit_code(way) and Fs.files == before and Log.lines.is_empty()
}
