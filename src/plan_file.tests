import sim
import system { FakeDisk, FakeLog }
import tasks
import ./samples

with Fs, Disk, FileInfo, FileControl = FakeDisk.new(), Log = FakeLog.new()

test "a save that fails leaves a whole plan, and can be tried again" {
  var file = open("plan.json").0
  file.save(samples.listed())
  simulate(() => {
    file.save(samples.nested()) catch _ {}
  })

  left = open("plan.json").1
  expect left == samples.listed() or left == samples.nested()

  file.save(Plan.new())
  Disk.restart(Sim.below(9))
  expect open("plan.json").1 == Plan.new()
}

test "a plan that can't be read is never taken for a new one" {
  var file = open("plan.json").0
  file.save(samples.nested())
  simulate(() => {
    (_, found) = open("plan.json") catch io.Error(_) { return }
    expect found == samples.nested()
  })
}

test "of two editors that save at once, one wins and the other is told" {
  file = open("plan.json").0
  winners = tasks.map([samples.listed(), samples.nested()], plan => save_or_lose(file, plan))
  expect winners.filter(winner => winner is not none) == [open("plan.json").1]
}

fn save_or_lose(take file: PlanFile, plan: Plan) -> Plan? {
  file.save(plan) catch ChangedElsewhere(_) { return none }
  plan
}
