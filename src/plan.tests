import ./samples { failed, look, nested, ohms, passed, rail }

const rail_before_ohms = Refusal.powered_too_soon("Rail", "Ohms")

// Returns why a change to the sample is refused, which has to leave it as it was.
fn refusal(change: fn(edit Plan) fails Refusal) -> Refusal? {
  var plan = nested()
  change(edit plan) catch e {
    expect plan == nested()
    return e
  }

  none
}

test "a check that needs power can't go above a required check, or under its fail branch" {
  expect refusal((edit plan) => plan.edit_tree([], :insert(rail))) == rail_before_ohms
  expect refusal((edit plan) => plan.edit_tree([failed(ohms)], :insert(rail))) == rail_before_ohms
  expect refusal((edit plan) => plan.edit_tree([failed(ohms)], :insert(look))) is none
}

test "a required check can't be removed or turned round above one that needs power" {
  change: Edit = each(:keep_only(:passed), :swap_branches)
  expect refusal((edit plan) => plan.edit_tree([], change)) == rail_before_ohms
}

test "a new required check is refused while the tree powers a board without it" {
  fuse = Check { name: "Fuse", minutes: 1, power: :required }
  expected = Refusal.powered_too_soon("Rail", "Fuse")
  expect refusal((edit plan) => { _ = plan.add_check(fuse) }) == expected
  expect refusal((edit plan) => plan.replace_check(look, fuse)) == expected
}

test "a check at the top can be marked as required, but not as needing power" {
  var plan = nested()
  plan.edit_tree([], :insert(look))
  expect plan.replace_check(look, Check {
    name: "Look",
    minutes: 1,
    power: :powered,
  }) fails :powered_too_soon("Look", "Ohms")

  plan.replace_check(look, Check { name: "Look", minutes: 1, power: :required })
}

test "with no required checks, one that needs power can come first" {
  var plan = samples.listed()
  plan.remove_check(ohms)
  plan.edit_tree([], :insert(rail))
  expect plan.faults.all(fault => not fault.results.has(ohms))
}

test "a check isn't done twice on one board, or deleted while it's in the tree" {
  expect refusal((edit plan) => plan.edit_tree([], :insert(ohms))) == :check_repeated("Ohms")
  expect refusal((edit plan) => plan.remove_check(rail)) == :check_in_use("Rail")
}

test "a fault can't be renamed to another's name" {
  renamed = samples.fault("CRYSTAL", 4, "f???")
  expect refusal((edit plan) => plan.replace_fault(0, renamed)) == :name_taken("CRYSTAL")
}

test "a serial can't be used twice" {
  var plan = samples.with_board()
  expect plan.add_board("sn-1") fails :name_taken("sn-1")
}

test "a board has one reading for each check, and the latest is taken back first" {
  var plan = samples.with_board()
  expect plan.add_reading(0, failed(ohms)) fails :check_repeated("Ohms")
  plan.take_back_reading(0)
  expect plan.boards[0].readings == [passed(ohms)]
  plan.take_back_reading(0)
  expect plan.take_back_reading(0) fails :no_readings("SN-1")
}

test "a check with a reading can't be deleted, whether or not it's in the tree" {
  var plan = samples.with_board()
  plan.add_board("SN-2")
  plan.add_reading(1, passed(look))
  expect plan.remove_check(rail) fails :check_has_reading("Rail", "SN-1")
  expect plan.remove_check(look) fails :check_has_reading("Look", "SN-2")
  plan.remove_board(1)
  plan.remove_check(look)
}

const short = 0
const regulator = 1
const crystal = 2

fn with_confirmed_board() -> Plan {
  var plan = samples.with_board()
  plan.confirm(0, regulator)
  plan
}

test "a confirmed board's readings can't change until the confirmation is withdrawn" {
  var plan = with_confirmed_board()
  expect plan.add_reading(0, passed(look)) fails :board_confirmed("SN-1")
  expect plan.take_back_reading(0) fails :board_confirmed("SN-1")
  plan.confirm(0, none)
  expect plan == samples.with_board()
}

test "nothing can contradict a confirmed board" {
  var plan = with_confirmed_board()
  expect plan.confirm(0, crystal) fails :contradicts_board("SN-1", "Crystal", "Rail", :failed)
  expect plan.set_result(regulator, rail, :passed) fails :contradicts_board("SN-1", _, "Rail", _)
  changed = samples.fault("Regulator", 3, "f")
  expect plan.replace_fault(regulator, changed) fails :contradicts_board("SN-1", _, "Ohms", _)
  expect plan == with_confirmed_board()

  // The board says nothing against these.
  plan.set_result(regulator, rail, none)
  plan.set_result(regulator, rail, :failed)
  plan.set_result(regulator, look, :failed)
  plan.set_result(short, rail, :passed)
}

test "confirming a fault that's ruled out makes just the results that disagree unknown" {
  var plan = samples.with_board()
  plan.add_reading(0, failed(look))
  var expected = copy plan.faults
  expected[crystal] = Frozen.of(samples.fault("Crystal", 2, "p??f"))
  plan.confirm_despite_results(0, crystal)
  expect plan.faults == expected and plan.boards[0].fault == crystal
}

test "a confirmed fault can't be deleted, and stays confirmed when another is" {
  var plan = with_confirmed_board()
  expect plan.remove_fault(regulator) fails :fault_confirmed("Regulator", "SN-1")
  plan.remove_fault(each(short, crystal))
  expect plan.boards[0].fault is some(fault) and plan.faults[fault].name == "Regulator"
}
