// The document that's being edited. Every change to it goes through a method here, which either
// makes the whole change or refuses it.
import unicode
import ./bench { Check, CheckId, Fault, Name, Outcome }
import ./board { Board, could_show }
import ./order
import ./refusal { Refusal }
import ./tree { Edit, Reading, Tree }

// Faults and boards are frozen so that copies of a plan can share them.
pub type Plan {
  pub readonly faults: List<Frozen<Fault>> = [],
  pub readonly checks: Map<CheckId, Check> = Map(),
  pub readonly tree: Tree = :end,
  pub readonly boards: List<Frozen<Board>> = [],
  checks_added: Int = 0,
}
  claim order.is_in_order(@checks, [], @tree)
  // So a new check never takes the place of another.
  claim every id, _ in @checks { Int(id) < @checks_added }
  claim every board in @boards { board.has_readings_for(@checks) }
  // So a serial can stand for its board.
  claim every row, board in @boards {
    every earlier in 0..row { @boards[earlier].serial != board.serial }
  }
  // **No result ever contradicts a confirmed board.**
  claim every board in @boards { board.fits_its_fault(@faults) }
  // A change that's refused leaves no trace.
  claim every method { succeeds or identical(self, old self) }

// **Safe power.** Whatever a board has shown so far, nobody is told to power it unless every check
// that's required for powering up has passed on it.
pub proof fn never_powers_an_unsafe_board(plan: Plan, readings: [Reading]) {
  claim if plan.tree.next_check(readings) is some(next) and plan.checks[next].power is :powered {
    every id, check in plan.checks {
      if check.power is :required { readings.has(Reading { check: id, outcome: :passed }) }
    }
  }

  order.holds_on_every_route(plan.checks, [], plan.tree, readings)
}

pub fn Plan.new() -> Plan { Plan {} }

// A reader of the guide couldn't tell two names apart if they differed only by case.
fn is_same_name(a: Str, b: Str) -> Bool { unicode.name_key(a) == unicode.name_key(b) }

fn Plan.find_fault(self, name: Str) -> Size? {
  @faults.find_where(fault => is_same_name(fault.name, name))
}

// **No edit loses or alters a board's record.** Boards refer to faults by position, so an edit also
// has to leave each fault in its place, and under its name unless it's the one being replaced.
spec fn Plan.keeps_boards(self, before: Plan, replaced: Size?) -> Bool {
  identical(@boards, before.boards)
    and @faults.size >= before.faults.size
    and every index, fault in before.faults {
      index == replaced or @faults[index].name == fault.name
    }
}

pub fn Plan.add_fault(edit self, take fault: Fault) {
  claim @keeps_boards(old self, replaced: none)

  if @find_fault(fault.name) is not none { fail Refusal.name_taken(fault.name) }
  @faults.push(Frozen.of(fault))
}

pub fn Plan.replace_fault(edit self, index: Size, take fault: Fault) {
  require index < @faults.size
  claim @keeps_boards(old self, replaced: index)

  if @find_fault(fault.name) is some(other) and other != index {
    fail Refusal.name_taken(fault.name)
  }

  @put_fault(index, fault)
}

fn Plan.put_fault(edit self, index: Size, take fault: Fault) {
  for board in @boards {
    if board.fault == index { @refuse_contradiction(board.value, fault) }
  }

  @faults[index] = Frozen.of(fault)
}

fn Plan.refuse_contradiction(self, board: Board, fault: Fault) {
  [reading, ..] = board.readings_against(fault) else return
  check = @checks[reading.check]
  fail Refusal.contradicts_board(board.serial, fault.name, check.name, reading.outcome)
}

pub fn Plan.remove_fault(edit self, index: Size) {
  require index < @faults.size
  claim fails == any board in old @boards { board.fault == index }

  // Every board keeps its readings, and the fault that it was confirmed with.
  claim @boards.size == old @boards.size
  claim every row, before in old @boards {
    @boards[row].serial == before.serial
      and @boards[row].readings == before.readings
      and identical(@fault_of(@boards[row].value), (old self).fault_of(before.value))
  }

  if @boards.first_where(board => board.fault == index) is some(board) {
    fail Refusal.fault_confirmed(@faults[index].name, board.serial)
  }

  // The faults after it move up, and their boards follow them.
  @faults.remove(index)
  for edit board in @boards {
    if board.fault is some(fault) and fault > index {
      board.edit_value(moved => { moved.fault = fault - 1 })
    }
  }
}

spec fn Plan.fault_of(self, board: Board) -> Fault? { (try @faults.get(try board.fault)).value }

fn Plan.find_check(self, name: Str) -> CheckId? {
  for id, check in @checks {
    if is_same_name(check.name, name) { return id }
  }

  none
}

// `edited` is the check that would have the name, or none for a new one.
pub fn Plan.refuse_taken_check_name(self, name: Str, edited: CheckId?) {
  if @find_check(name) is some(other) and other != edited { fail Refusal.name_taken(name) }
}

// The checks are as they were, except that this id now has this check, or none.
pub spec fn Plan.has_set_check(self, before: Plan, id: CheckId, check: Check?) -> Bool {
  every other: CheckId {
    @checks.get(other) == if other == id { check } else { before.checks.get(other) }
  }
}

pub fn Plan.add_check(edit self, take check: Check) -> ignorable CheckId {
  claim @keeps_boards(old self, replaced: none)
  claim if succeeds {
    not (old @checks).has(result) and @has_set_check(old self, result, old check)
  }

  @refuse_taken_check_name(check.name, none)
  id = CheckId(@checks_added)
  var changed = Plan { ..self, checks_added: @checks_added + 1 }
  changed.put_check(id, check)
  self = changed
  id
}

pub fn Plan.replace_check(edit self, id: CheckId, take check: Check) {
  require @checks.has(id)
  claim @keeps_boards(old self, replaced: none)
  claim if succeeds { @has_set_check(old self, id, old check) }

  @refuse_taken_check_name(check.name, id)
  @put_check(id, check)
}

// Even a new check can put the tree out of order, if it's required for powering up.
fn Plan.put_check(edit self, id: CheckId, take check: Check) {
  proved require Int(id) < @checks_added

  var checks = copy @checks
  checks[id] = check
  @rearrange(checks, @tree)
}

pub fn Plan.remove_check(edit self, id: CheckId) {
  claim @keeps_boards(old self, replaced: none)
  claim if succeeds { @has_set_check(old self, id, none) }

  if @boards.first_where(board => board.outcome(id) is not none) is some(board) {
    fail Refusal.check_has_reading(@checks[id].name, board.serial)
  }

  @rearrange(@checks.filter((other, _) => other != id), @tree)
  for fault in 0..@faults.size { @forget_result(fault, id) }
}

// Records what a check shows on a board with this fault, or with none, that nobody knows.
pub fn Plan.set_result(edit self, index: Size, check: CheckId, outcome: Outcome?) {
  require index < @faults.size and (outcome is none or @checks.has(check))
  claim @keeps_boards(old self, replaced: none)

  // It's refused only if a board that's confirmed with this fault showed the opposite.
  claim fails == any board in old @boards {
    board.fault == index and any reading in board.readings {
      reading.check == check and outcome is not none and outcome != reading.outcome
    }
  }

  // Every other cell of the table is left alone.
  claim @faults.size == old @faults.size
  claim fails or every row, fault in @faults {
    every id: CheckId {
      fault.results.get(id)
        == if row == index and id == check { outcome } else { (old @faults)[row].results.get(id) }
    }
  }

  known = outcome else return @forget_result(index, check)
  var fault = copy @faults[index].value
  fault.results[check] = known
  @put_fault(index, fault)
}

// This is never refused, since an unknown result contradicts no board.
fn Plan.forget_result(edit self, index: Size, check: CheckId) {
  @faults[index].edit_value(fault => { _ = fault.results.swap_remove(check) })
}

pub fn Plan.edit_tree(edit self, trail: [Reading], change: Edit) {
  // An edit is refused only if it would put the checks out of order, and it changes only the tree.
  spec edited = (old @tree).edited(trail, change)
  claim succeeds == order.is_in_order(old @checks, [], edited)
  claim @tree == if succeeds { edited } else { old @tree }
  claim identical(@faults, old @faults),
    identical(@checks, old @checks),
    @keeps_boards(old self, replaced: none)

  @set_tree(@tree.edited(trail, change))
}

pub fn Plan.set_tree(edit self, take tree: Tree) {
  claim @keeps_boards(old self, replaced: none)

  @rearrange(@checks, tree)
}

fn Plan.rearrange(edit self, take checks: Map<CheckId, Check>, take tree: Tree) {
  proved require every id, _ in checks { Int(id) < @checks_added }
  proved require every board in @boards { board.has_readings_for(checks) }
  claim succeeds == order.is_in_order(checks, [], tree)
  claim if fails { identical(self, old self) }

  if order.first_misplaced(checks, [], tree) is some(misplaced) {
    id = misplaced.check
    fail match misplaced.obstacle {
      :unlisted => Refusal.check_in_use(@checks[id].name)
      :already_done => Refusal.check_repeated(checks[id].name)
      :awaits(required) => Refusal.powered_too_soon(checks[id].name, checks[required].name)
    }
  }

  self = Plan { ..self, checks, tree }
}

pub fn Plan.add_board(edit self, take serial: Name) {
  if @boards.any(board => is_same_name(board.serial, serial)) { fail Refusal.name_taken(serial) }
  @boards.push(Frozen.of(Board { serial }))
}

pub fn Plan.remove_board(edit self, index: Size) {
  require index < @boards.size

  @boards.remove(index)
}

// The boards are as they were, except that this one now has these readings and this fault.
pub spec fn Plan.has_set_board_record(
  self,
  before: Plan,
  index: Size,
  readings: [Reading],
  fault: Size?,
) -> Bool {
  @boards.size == before.boards.size and every row, board in @boards {
    if row == index {
      board.serial == before.boards[row].serial
        and board.readings == readings
        and board.fault == fault
    } else {
      board.value == before.boards[row].value
    }
  }
}

pub spec fn Plan.keeps_faults_checks_and_tree(self, before: Plan) -> Bool {
  identical(@faults, before.faults)
    and identical(@checks, before.checks)
    and identical(@tree, before.tree)
}

pub fn Plan.add_reading(edit self, index: Size, reading: Reading) {
  require index < @boards.size, @checks.has(reading.check)
  spec before = (old @boards)[index].value
  claim succeeds
    == (before.fault is none and every done in before.readings { done.check != reading.check })
  claim if succeeds {
    @has_set_board_record(old self, index, before.readings + [reading], none)
  }

  claim @keeps_faults_checks_and_tree(old self)

  @refuse_if_confirmed(index)
  if @boards[index].outcome(reading.check) is not none {
    fail Refusal.check_repeated(@checks[reading.check].name)
  }

  @boards[index].edit_value(board => board.readings.push(reading))
}

pub fn Plan.take_back_reading(edit self, index: Size) {
  require index < @boards.size
  spec before = (old @boards)[index].value
  claim succeeds == (before.fault is none and before.readings.size > 0)
  claim if succeeds {
    @has_set_board_record(old self, index, before.readings[..before.readings.size - 1], none)
  }

  @refuse_if_confirmed(index)
  if @boards[index].readings.is_empty() { fail Refusal.no_readings(@boards[index].serial) }
  @boards[index].edit_value(board => { _ = board.readings.pop() })
}

fn Plan.refuse_if_confirmed(self, index: Size) {
  if @boards[index].fault is not none { fail Refusal.board_confirmed(@boards[index].serial) }
}

// Records what a board really had, or with none, that nobody knows.
pub fn Plan.confirm(edit self, index: Size, fault: Size?) {
  require index < @boards.size
  spec readings = (old @boards)[index].readings
  claim fails == (fault is some(chosen) and not could_show(@faults[chosen].value, readings))
  claim if succeeds { @has_set_board_record(old self, index, readings, fault) }
  claim identical(@faults, old @faults)

  if fault is some(found) {
    @refuse_contradiction(@boards[index].value, @faults[found].value)
  }

  @boards[index].edit_value(board => { board.fault = fault })
}

// Confirms a fault, and makes each of its results that the board disagrees with unknown.
pub fn Plan.confirm_despite_results(edit self, index: Size, fault: Size) {
  require index < @boards.size, fault < @faults.size
  spec readings = (old @boards)[index].readings
  claim @has_set_board_record(old self, index, readings, fault), @faults.size == old @faults.size
  claim every row, before in old @faults {
    every id: CheckId {
      is_disproved = row == fault and any reading in readings {
        reading.check == id and before.results.get(id) != reading.outcome
      }

      @faults[row].results.get(id) == if is_disproved { none } else { before.results.get(id) }
    }
  }

  disproved = @boards[index].readings_against(@faults[fault].value).map(reading => reading.check)
  @faults[fault].edit_value(found => found.results.retain((check, _) => not disproved.has(check)))
  @boards[index].edit_value(board => { board.fault = fault })
}
