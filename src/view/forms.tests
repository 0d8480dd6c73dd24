// What the forms for faults and checks have in common.
import unicode
import /src/bench { Amount, Check, Fault, Line, Power }
import /src/driver { Driver }
import /src/keystrokes { add_check, add_fault, down, enter, to_checks, to_faults }
import /src/plan { Plan }
import /src/samples

test "a name can't be used twice by spacing it differently" {
  gap = each("  ", "\u{a0}", " \u{2009}")
  (first, second) = ("Main rail", "Main{gap}rail")
  keys = each(
    to_faults + add_fault(first, "1") + add_fault(second, "1"),
    to_checks + add_check(first, "1") + add_check(second, "1"),
  )

  expect Driver.new(Plan.new(), keys).shows("already taken")
}

test "saving a form without typing in it changes nothing" (
  power: Power,
  amount: Amount,
  note: Line,
) {
  trimmed = Line.of(unicode.trim(note)) else panic("trimming adds nothing")
  var plan = samples.listed()
  plan.add_check(Check { name: "Last", minutes: amount, power, passes_if: trimmed })
  plan.add_fault(Fault { ..samples.fault("Last", amount, "pf?pf"), fix: trimmed })

  // A check's row is now different from its id.
  plan.remove_check(samples.look)
  editor = Driver.new(plan, each(to_faults, to_checks) + down.repeat(4) + enter + enter)
  expect editor.app.plan.value == plan and editor.app.dialog is none
}
