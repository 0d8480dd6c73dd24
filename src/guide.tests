import ./bench { Outcome }
import ./samples
import ./tree { Tree }

fn printed(plan: Plan) -> Text { Guide.new(Frozen.of(plan)).to_text() }

test "the sample's guide" {
  expect printed(samples.nested()) == """
    TROUBLESHOOTING GUIDE

    Start at step 1. Do the check, then follow the line for PASS or FAIL.
    Keep the board unpowered, except in a step that says POWER ON.
    An average diagnosis takes 3.7 min.

    1. Ohms (1 min, power off)
       Passes if: over 1k
       PASS: Go to step 2.
       FAIL: Cause: Short
             Fix: Reflow U1

    2. Rail (2 min, POWER ON)
       PASS: Go to step 3.
       FAIL: Cause: Regulator

    3. Clock (5 min, POWER ON)
       PASS: Cause: Firmware
       FAIL: No single cause. It could be any of these:
             - Crystal (80%)
             - Firmware (20%)

    """
}

test "a guide with no steps blames nothing" {
  expect printed(Plan.new()).contains("There are no steps yet.\nNo listed fault fits.")
  expect printed(samples.listed()).contains("There are no steps yet.\nNo single cause.")
}

// Reads the guide as a technician would, and returns what it says after this outcome of a step.
fn instruction(step: Str, outcome: Outcome) -> Text {
  (_, some(rest)) = step.cut_text("PASS: ") else panic("no PASS in {step}")
  (on_pass, some(on_fail)) = rest.cut_text("FAIL: ") else panic("no FAIL in {step}")
  if outcome is :passed { on_pass.trim() } else { on_fail.trim() }
}

// Follows every route from an instruction, and holds the text to the tree and to SPEC.md's rules.
fn follow(plan: Plan, steps: [Str], said: Str, tree: Tree, seen: [(CheckId, Outcome)]) {
  :step(id, on_pass, on_fail) = tree else {
    left = plan.faults.filter(
      fault => seen.all(((check, got)) => (fault.results.get(check) else got) == got)
    )
    expect said.contains("Cause:") == (left.size == 1) and not said.contains("Go to")
    for fault in plan.faults { expect said.contains(fault.name) == left.has(fault) }
    lines = said.lines()
    for fault in left {
      named_at = lines.find_where(line => line.contains(fault.name)) else panic("it says {said}")
      below = lines.get(named_at + 1) else ""
      expect (below.trim().strip_prefix("Fix: ") else "") == fault.fix
    }

    return
  }

  number = said.trim_prefix("Go to step ").trim_suffix(".").to_int() else panic("it says {said}")
  step = steps[number]
  expect step.starts_with("{number}. {plan.checks[id].name} (")
  expect step.contains("POWER ON") == (plan.checks[id].power is :powered)
  for other_id, other in plan.checks {
    if step.contains("POWER ON") and other.power is :required {
      expect seen.has((other_id, :passed))
      expect steps[number..].all(later => not later.contains(other.name))
    }
  }

  follow(plan, steps, instruction(step, :passed), on_pass.value, seen + [(id, Outcome.passed)])
  follow(plan, steps, instruction(step, :failed), on_fail.value, seen + [(id, Outcome.failed)])
}

test "every route through the printed text is safe, and ends with the right suspects" (seed: u64) {
  plan = samples.random_plan(seed)
  text = printed(plan)

  // The first section is the title, and the second is the introduction.
  sections = text.split_text("\n\n").list()
  follow(
    plan,
    sections[1..],
    if plan.tree is :end { sections[1] } else { "Go to step 1." },
    plan.tree,
    [],
  )
}

// A row of checks, each under the pass branch of the last, and a fault for each row of results.
fn chain(length: Size, results: [Str]) -> Plan {
  var plan = samples.uniform(length, results), tree: Tree = :end
  for id, _ in plan.checks { tree = Tree.fork(id, tree) }
  plan.set_tree(tree)
  plan
}

test "two faults are still equally likely after 1,100 unknown results" {
  expect printed(chain(1100, ["", ""])).ends_with("- F1 (50%)\n")
}

test "one of several suspects isn't called certain after 41 unknown results" {
  expect printed(chain(41, ["p".repeat(41), ""])).count("(100%)") == 0
}

test "a check out of turn is worded as a step is, without a number" {
  expect page.lay_out(heading(none, samples.listed().checks[samples.ohms]))
    == "Out of turn. Ohms (1 min, power off)\n             Passes if: over 1k\n"
}
