// The document that's being edited. Every change to it goes through a method here, which either
// makes the whole change or refuses it.
import unicode
import ./bench { Check, CheckId, Fault, Outcome }

// Faults are frozen so that copies of a plan can share them.
pub type Plan {
  pub readonly faults: List<Frozen<Fault>> = [],
  pub readonly checks: Map<CheckId, Check> = Map(),
  checks_added: Int = 0,
}

pub type Refusal = name_taken(Text)

pub fn Refusal.message(self) -> Text {
  match self {
    :name_taken(name) => "The name \"{name}\" is already taken."
  }
}

pub fn Plan.new() -> Plan { Plan {} }

// A reader of the guide couldn't tell two names apart if they differed only by case.
fn is_same_name(a: Str, b: Str) -> Bool { unicode.name_key(a) == unicode.name_key(b) }

fn Plan.find_fault(self, name: Str) -> Size? {
  @faults.find_where(fault => is_same_name(fault.name, name))
}

pub fn Plan.add_fault(edit self, take fault: Fault) {
  if @find_fault(fault.name) is not none { fail Refusal.name_taken(fault.name) }
  @faults.push(Frozen.of(fault))
}

pub fn Plan.replace_fault(edit self, index: Size, take fault: Fault) {
  require index < @faults.size

  if @find_fault(fault.name) is some(other) and other != index {
    fail Refusal.name_taken(fault.name)
  }

  @faults[index] = Frozen.of(fault)
}

pub fn Plan.remove_fault(edit self, index: Size) {
  require index < @faults.size

  @faults.remove(index)
}

// Returns the fraction of dead boards that have each fault.
pub fn Plan.fault_shares(self) -> List<F64> {
  total = @faults.sum(fault => bench.amount_value(fault.frequency))
  @faults.map(fault => bench.amount_value(fault.frequency) / total)
}

fn Plan.find_check(self, name: Str) -> CheckId? {
  for id, check in @checks {
    if is_same_name(check.name, name) { return id }
  }

  none
}

pub fn Plan.add_check(edit self, take check: Check) -> ignorable CheckId {
  if @find_check(check.name) is not none { fail Refusal.name_taken(check.name) }
  id = CheckId(@checks_added)
  @checks[id] = check
  @checks_added += 1
  id
}

pub fn Plan.replace_check(edit self, id: CheckId, take check: Check) {
  require @checks.has(id)

  if @find_check(check.name) is some(other) and other != id { fail Refusal.name_taken(check.name) }
  @checks[id] = check
}

pub fn Plan.remove_check(edit self, id: CheckId) {
  for fault in 0..@faults.size { @set_result(fault, id, none) }
  @checks.retain((other, _) => other != id)
}

// Records what a check shows on a board with this fault, or with none, that nobody knows.
pub fn Plan.set_result(edit self, index: Size, check: CheckId, outcome: Outcome?) {
  require index < @faults.size and @checks.has(check)

  @faults[index].edit_value(fault => {
    if outcome is some(known) {
      fault.results[check] = known
    } else {
      _ = fault.results.swap_remove(check)
    }
  })
}
