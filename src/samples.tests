// Plans for other tests to start from.
import ./bench { Amount, Check, CheckId, Fault, Name }
import ./plan { Plan }
import ./tree { Reading }

pub const ohms = CheckId(0)
pub const look = CheckId(1)
pub const rail = CheckId(2)
pub const clock = CheckId(3)

pub fn passed(check: CheckId) -> Reading { Reading { check, outcome: :passed } }
pub fn failed(check: CheckId) -> Reading { Reading { check, outcome: :failed } }

// `results` has a letter for each check: p for pass, f for fail or ? for unknown.
pub fn fault(name: Name, frequency: Amount, results: Str) -> Fault {
  var made = Fault { name, frequency }
  for id, letter in results.bytes {
    if letter != '?' {
      made.results[CheckId(id)] = if letter == 'p' { :passed } else { :failed }
    }
  }

  made
}

// Four checks and four faults, with no tree yet.
pub fn listed() -> Plan {
  var plan = Plan.new()
  plan.add_check(Check { name: "Ohms", minutes: 1, power: :required, passes_if: "over 1k" })
  plan.add_check(Check { name: "Look", minutes: 3 })
  plan.add_check(Check { name: "Rail", minutes: 2, power: :powered })
  plan.add_check(Check { name: "Clock", minutes: 5, power: :powered })
  plan.add_fault(Fault { ..fault("Short", 4, "f???"), fix: "Reflow U1" })
  plan.add_fault(fault("Regulator", 3, "ppff"))
  plan.add_fault(fault("Crystal", 2, "pppf"))
  plan.add_fault(fault("Firmware", 1, "ppp?"))
  plan
}

// The same, with Ohms, Rail and Clock each under the pass branch of the one before.
pub fn nested() -> Plan {
  var plan = listed()
  plan.edit_tree([], :insert(ohms))
  plan.edit_tree([passed(ohms)], :insert(rail))
  plan.edit_tree([passed(ohms), passed(rail)], :insert(clock))
  plan
}
