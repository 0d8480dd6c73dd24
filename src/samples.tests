// Plans for other tests to start from.
import random
import ./bench { Amount, Check, CheckId, Fault, Name, Number, Outcome, Power }
import ./outline
import ./plan { Plan }
import ./plan_json
import ./tree { Edit, Reading }

pub const ohms = CheckId(0)
pub const look = CheckId(1)
pub const rail = CheckId(2)
pub const clock = CheckId(3)

pub fn passed(check: CheckId) -> Reading { Reading { check, outcome: :passed } }
pub fn failed(check: CheckId) -> Reading { Reading { check, outcome: :failed } }

// `results` has a letter for each check: p for pass, f for fail or ? for unknown.
pub fn fault(name: Name, frequency: Amount, results: Str) -> Fault {
  var made = Fault { name, frequency }
  for id, letter in results.bytes {
    if letter != '?' {
      made.results[CheckId(id)] = if letter == 'p' { :passed } else { :failed }
    }
  }

  made
}

const example_file: [u8] = embed "../example/sensor-board.json"

pub fn example() -> Plan { plan_json.decode(example_file) }

// Four checks and four faults, with no tree yet.
pub fn listed() -> Plan {
  var plan = Plan.new()
  plan.add_check(Check { name: "Ohms", minutes: 1, power: :required, passes_if: "over 1k" })
  plan.add_check(Check { name: "Look", minutes: 3 })
  plan.add_check(Check { name: "Rail", minutes: 2, power: :powered })
  plan.add_check(Check { name: "Clock", minutes: 5, power: :powered })
  plan.add_fault(Fault { ..fault("Short", 4, "f???"), fix: "Reflow U1" })
  plan.add_fault(fault("Regulator", 3, "ppff"))
  plan.add_fault(fault("Crystal", 2, "pppf"))
  plan.add_fault(fault("Firmware", 1, "ppp?"))
  plan
}

// The same, with Ohms, Rail and Clock each under the pass branch of the one before.
pub fn nested() -> Plan {
  var plan = listed()
  plan.edit_tree([], :insert(ohms))
  plan.edit_tree([passed(ohms)], :insert(rail))
  plan.edit_tree([passed(ohms), passed(rail)], :insert(clock))
  plan
}

// The same, with a board that passed Ohms and failed Rail.
pub fn with_board() -> Plan {
  var plan = nested()
  plan.add_board("SN-1")
  for reading in [passed(ohms), failed(rail)] { plan.add_reading(0, reading) }
  plan
}

// Checks C0, C1 and so on, each given as its minutes and power, and faults F0, F1 and so on, each
// given as how common it is and its results. There's no tree.
pub fn numbered(checks: [(Amount, Power)], faults: [(Amount, Str)]) -> Plan {
  var plan = Plan.new()
  for index, (minutes, power) in checks {
    plan.add_check(Check { name: "C{padded(index, checks.size)}", minutes, power })
  }

  for index, (frequency, results) in faults {
    plan.add_fault(fault("F{padded(index, faults.size)}", frequency, results))
  }

  plan
}

// The same, where each check takes a minute without power, and the faults are equally common.
pub fn uniform(check_count: Size, results: [Str]) -> Plan {
  checks = List.filled(check_count, (Amount(1), Power.unpowered))
  numbered(checks, results.map(row => (Amount(1), row)))
}

// This keeps one name from being the start of another.
fn padded(index: Size, count: Size) -> Text { index.zero_pad("{count - 1}".size) }

// Round amounts make ties common.
fn random_amount(edit rng: random.Rng, is_round: Bool) -> Amount {
  Number.units(if is_round { 100 * (1 + rng.below(3)) } else { 1 + rng.below(9000) })
}

// Up to six checks and six faults, with a tree that's made by random edits.
pub fn random_plan(seed: u64, has_round_amounts: Bool = false) -> Plan {
  var rng = random.new(seed), plan = Plan.new()
  for number in 0..=rng.below(6) {
    minutes = random_amount(edit rng, has_round_amounts)
    plan.add_check(Check { name: "C{number}", minutes, power: Power.all[rng.below(3)] })
  }

  for number in 0..=rng.below(6) {
    var results = ""
    for _ in 0..plan.checks.size { results += ["p", "p", "f", "?"][rng.below(4)] }
    drawn = fault("F{number}", random_amount(edit rng, has_round_amounts), results)
    plan.add_fault(Fault { ..drawn, fix: if number % 3 == 0 { "" } else { "Replace U{number}" } })
  }

  for _ in 0..rng.below(80) {
    points = outline.points(plan)
    change: Edit = match rng.below(20) {
      0 => :swap_branches
      1 => :keep_only(:passed)
      2 => :keep_only(:failed)
      else => :insert(CheckId(rng.below(plan.checks.size)))
    }

    // Many of these are refused, as a user's would be.
    plan.edit_tree(points[rng.below(points.size)].readings, change) catch _ {}
  }

  plan
}

// Adds up to eight boards, whose readings have nothing to do with the tree. Half are confirmed.
pub fn with_random_boards(take plan: Plan, seed: u64) -> Plan {
  var rng = random.new(~seed)
  for index in 0..=rng.below(8) {
    plan.add_board("SN-{index}")
    var checks = plan.checks.keys()
    rng.shuffle(edit checks)
    for check in checks.first_items(rng.below(checks.size + 1)) {
      plan.add_reading(index, Reading { check, outcome: Outcome.all[rng.below(3) / 2] })
    }

    if rng.below(2) == 0 {
      plan.confirm_despite_results(index, rng.below(plan.faults.size))
    }
  }

  plan
}

// A test that calls this runs twice.
pub fn with_and_without_boards(take plan: Plan, seed: u64) -> Plan {
  if each(false, true) { with_random_boards(plan, seed) } else { plan }
}
