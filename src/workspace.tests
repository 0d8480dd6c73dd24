import server/scenarios
import ./plan_json
import ./samples

// Stands in for main, with no terminal. It always has edits to save, even when it's run again,
// since a session that changes nothing writes nothing.
fn clear_the_tree() -> u8 {
  (file, saved) = plan_file.open("plan.json") catch _ { return 1 }
  var work = Workspace.new(file, saved else Plan.new(), "guide.txt")
  work.app.edit_tree(:insert(samples.look))
  work.app.edit_tree(:clear)
  work.finish() catch _ { return 1 }
  0
}

test "a kill or a power cut during a save leaves the old plan or the new one" with scenarios {
  before = plan_json.encode(samples.nested())
  scenarios.run(clear_the_tree, autostart: false, files: [("plan.json", before.bytes)], () => {
    scenarios.check_all_or_nothing("")
    expect scenarios.read_file("plan.json") == plan_json.encode(samples.listed())
  })
}
