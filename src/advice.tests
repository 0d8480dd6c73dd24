import ./bench { Check }
import ./samples { failed, fault, look, ohms, rail }

fn at_row(plan: Plan, row: Size) -> Advice { recommend(plan, outline.points(plan)[row]) }

test "an even split wins, unless it's slow, and the first listed wins a tie" {
  (minutes, winner) = each((1, 1), (2, 0))
  var plan = Plan.new()
  plan.add_check(Check { name: "Lopsided", minutes: 1 })
  plan.add_check(Check { name: "Even", minutes: bench.Number.units(1000 * minutes) })
  plan.add_check(Check { name: "Lopsided too", minutes: 1 })
  for number, results in ["fff", "pfp", "ppp", "ppp"] {
    plan.add_fault(fault("F{number}", 1, results))
  }

  expect at_row(plan, 0) is :next(choice) and choice.check == CheckId(winner)
}

test "a required check that reveals nothing is recommended for what it unlocks" {
  var plan = samples.listed()
  plan.remove_fault(0)
  expect at_row(plan, 0) is :next(choice) and choice.check == ohms and choice.unlocks == rail
}

test "it says why there's nothing to recommend" {
  var plan = samples.nested()
  expect at_row(plan, 1) == :finished and at_row(plan, 5) == :nothing_helps
  plan.add_fault(fault("Bridge", 1, "f?f?"))
  expect at_row(plan, 1) == :unsafe_to_power(rail)
}

test "following the advice separates all faults that a check could safely separate" (seed: u64) {
  var plan = samples.random_plan(seed)
  loop {
    point = outline.points(plan)
        .first_where(end => end.check is none and recommend(plan, end) is :next(_))
      else break
    if recommend(plan, point) is :next(choice) {
      plan.edit_tree(point.trail, :insert(choice.check))
    }
  }

  for point in outline.points(plan) {
    if point.check is not none { continue }
    left = point.suspects.map(suspect => plan.faults[suspect].value)
    could_power = plan.checks.all(
      (id, check) => check.power is not :required
        or not point.trail.has(failed(id)) and left.all(one => one.results.get(id) != :failed)
    )
    for id, check in plan.checks {
      if check.power is :powered and not could_power { continue }
      expect not (left.any(one => one.results.get(id) == :passed)
        and left.any(one => one.results.get(id) == :failed))
    }
  }
}

test "a recommended check, or the one that it unlocks, can rule a suspect out" (seed: u64) {
  plan = samples.random_plan(seed)
  for point in outline.points(plan) {
    :next(choice) = recommend(plan, point) else continue
    results = point.suspects.map(
      suspect => plan.faults[suspect].results.get(choice.unlocks else choice.check)
    )
    expect results.any(one => one != results[0])
  }
}
