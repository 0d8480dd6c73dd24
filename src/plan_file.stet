// Keeps a plan in a file, without overwriting what anyone else has put there.
import io
import sha256
import ./plan { Plan }
import ./plan_json

pub type PlanFile {
  pub readonly path: Path,
  // Digests of the contents that we may have left in the file. There can be several, because a save
  // that reports a failure may still have replaced it.
  ours: List<[u8; 32]> = [],
}

pub data ChangedElsewhere {}

pub ChangedElsewhere is Shown {
  fn text(self) -> LogLine { "another program has changed the file" }
}

// Returns none for the plan if there's no such file yet.
pub fn open(path: Path) -> (PlanFile, Plan?) {
  contents = io.read(path) catch io.Error { reason: :missing, .. } {
    return (PlanFile { path }, none)
  }

  (PlanFile { path, ours: [sha256.sha256(contents)] }, plan_json.decode(contents))
}

// Whether the file can be read, and is just what saving this plan would make it.
pub fn PlanFile.holds(self, plan: Plan) -> Bool {
  found = io.read(@path) catch _ { return false }
  found == plan_json.encode(plan).bytes
}

pub fn PlanFile.save(edit self, plan: Plan) {
  contents = plan_json.encode(plan)
  digest = sha256.sha256(contents)
  @ours.push_unique(digest)
  io.update(@path, wait: 1s, found => {
    if found is some(bytes) and not @ours.has(sha256.sha256(bytes)) { fail ChangedElsewhere {} }
    copy contents.bytes
  })

  @ours = [digest]
}
