// A plan as JSON. A file may have been edited by hand or merged, so reading one enters everything
// again through the plan's own rules.
import json { Json }
import ./bench { Amount, Check, CheckId, Fault, Line, Name, Outcome }
import ./outline
import ./plan { Plan }
import ./refusal { Refusal }
import ./tree { Reading, Tree }

data SavedPlan {
  checks: List<Check>,
  faults: List<SavedFault>,
  // The rows of the tree as the editor shows them: a check's name, then its fail branch, then its
  // pass branch, with null for the end of a branch. A flat list puts no limit on the depth.
  tree: List<Name?>,
  boards: List<SavedBoard> = [],
}

SavedPlan is Json { is_saved = true }

data SavedFault {
  name: Name,
  frequency: Amount,
  fix: Line = "",
  passing: List<Name> = [],
  failing: List<Name> = [],
}

data SavedBoard { serial: Name, readings: List<SavedReading> = [], fault: Name? = none }
data SavedReading { check: Name, outcome: Outcome }

pub data Damaged { reason: Text }

pub fn encode(plan: Plan) -> Text {
  saved = SavedPlan {
    checks: plan.checks.values(),
    faults: plan.faults.map(fault => SavedFault {
      name: fault.name,
      frequency: fault.frequency,
      fix: fault.fix,
      passing: checks_showing(plan, fault.value, :passed),
      failing: checks_showing(plan, fault.value, :failed),
    }),
    tree: outline.points(plan).map(point => point.check.map(id => plan.checks[id].name)),
    boards: plan.boards.map(board => SavedBoard {
      serial: board.serial,
      fault: board.fault.map(index => plan.faults[index].name),
      readings: board.readings.map(reading => SavedReading {
        check: plan.checks[reading.check].name,
        outcome: reading.outcome,
      }),
    }),
  }

  json.pretty(json.encode(saved)) + "\n"
}

fn checks_showing(plan: Plan, fault: Fault, outcome: Outcome) -> List<Name> {
  plan.checks.filter_map((id, check) => if fault.results.get(id) == outcome {
    check.name
  } else {
    none
  })
}

pub fn decode(contents: [u8]) -> Plan {
  rebuild(json.decode_saved<SavedPlan>(contents)) catch e {
    fail match e {
      json.Error(error) => Damaged { reason: "{error}" }
      Refusal(refusal) => Damaged { reason: refusal.message() }
      Damaged(damaged) => damaged
    }
  }
}

fn rebuild(saved: SavedPlan) -> Plan {
  var plan = Plan.new(), ids = Map<Text, CheckId>()
  for check in saved.checks { ids[check.name] = plan.add_check(check) }
  for fault in saved.faults { plan.add_fault(read_fault(fault, ids)) }

  var unread = saved.tree.reversed()
  plan.set_tree(read_tree(edit unread, ids, 0))
  if not unread.is_empty() {
    fail Damaged { reason: "The tree goes on after its last branch." }
  }

  for board in saved.boards { enter_board(edit plan, board, ids) }
  plan
}

fn look_up(ids: Map<Text, CheckId>, name: Str) -> CheckId {
  ids.get(name) else fail Damaged { reason: "There's no check named \"{name}\"." }
}

fn read_fault(saved: SavedFault, ids: Map<Text, CheckId>) -> Fault {
  var fault = Fault { name: saved.name, frequency: saved.frequency, fix: saved.fix }
  for name in saved.passing { fault.results[look_up(ids, name)] = :passed }
  for name in saved.failing {
    if fault.results.put(look_up(ids, name), :failed) == :passed {
      fail Damaged { reason: "\"{saved.name}\" both passes and fails \"{name}\"." }
    }
  }

  fault
}

fn enter_board(edit plan: Plan, saved: SavedBoard, ids: Map<Text, CheckId>) {
  index = plan.boards.size
  plan.add_board(saved.serial)
  for reading in saved.readings {
    check = look_up(ids, reading.check)
    plan.add_reading(index, Reading { check, outcome: reading.outcome })
  }

  name = saved.fault else return
  fault = plan.faults.find_where(listed => listed.name == name)
    else fail Damaged { reason: "There's no fault named \"{name}\"." }
  plan.confirm(index, fault)
}

// Takes one branch from `unread`, whose next row is its last item.
fn read_tree(edit unread: List<Name?>, ids: Map<Text, CheckId>, depth: Int) -> Tree {
  row = unread.pop() else fail Damaged { reason: "The tree stops before its last branch." }
  name = row else return :end
  check = look_up(ids, name)

  // This also keeps a damaged file from overflowing the stack.
  if depth == ids.size {
    fail Damaged { reason: "A route has more steps than there are checks." }
  }

  on_fail = read_tree(edit unread, ids, depth + 1)
  on_pass = read_tree(edit unread, ids, depth + 1)
  Tree.fork(check, on_pass, on_fail)
}
