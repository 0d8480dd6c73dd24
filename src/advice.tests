import random
import ./bench { Amount, Check, Power }
import ./samples { failed, fault, look, numbered, ohms, rail }
import ./slow_model

fn at_row(plan: Plan, row: Size) -> Advice { recommend(plan, outline.points(plan)[row]) }

test "an even split wins, unless it's slow, and the first listed wins a tie" {
  (minutes, winner) = each((1, 1), (2, 0))
  var plan = Plan.new()
  plan.add_check(Check { name: "Lopsided", minutes: 1 })
  plan.add_check(Check { name: "Even", minutes: bench.Number.units(1000 * minutes) })
  plan.add_check(Check { name: "Lopsided too", minutes: 1 })
  for number, results in ["fff", "pfp", "ppp", "ppp"] {
    plan.add_fault(fault("F{number}", 1, results))
  }

  expect at_row(plan, 0) is :next(candidate) and candidate.check == CheckId(winner)
}

fn first_check(plan: Plan) -> CheckId? {
  if at_row(plan, 0) is :next(candidate) { candidate.check } else { none }
}

test "the first listed wins a tie between opposite checks" {
  (a, b) = each(("pf", "fp"), ("fp", "pf"))
  expect first_check(numbered([(1, :unpowered), (1, :unpowered)], [(1, a), (2, b)])) == CheckId(0)
}

test "opposite checks tie, however common the faults are" (a: Amount, b: Amount, c: Amount) {
  plan = numbered([(1, :unpowered), (1, :unpowered)], [(a, "pf"), (b, "fp"), (c, "??")])
  expect first_check(plan) == CheckId(0)
}

test "a check that tells a third as much in a third of the time ties" {
  slow_first =
    numbered([(0.3, :unpowered), (0.1, :unpowered)], [(1, "pp"), (2, "p?"), (1, "ff"), (2, "f?")])
  quick_first =
    numbered([(0.1, :unpowered), (0.3, :unpowered)], [(1, "pp"), (2, "?p"), (1, "ff"), (2, "?f")])
  expect first_check(slow_first) == CheckId(0) and first_check(quick_first) == CheckId(0)
}

test "the first listed wins a tie between the required checks that unlock another" {
  (a, b) = each(("pfp", "fpp"), ("fpp", "pfp"))
  weight: Amount = bench.Number.units(each(1..40) * 100)
  plan = numbered(
    [(1, :required), (1, :required), (0.1, :powered)],
    [(0.1, a), (0.2, a), (0.3, b), (weight, "ppp"), (weight, "ppf")],
  )
  expect at_row(plan, 0) is :next(candidate)
    and candidate.check == CheckId(0)
    and candidate.unlocks == CheckId(2)
}

test "a check that's only slightly quicker still wins" {
  plan = numbered([(1000, :unpowered), (999.999, :unpowered)], [(1, "pf"), (2, "fp")])
  expect first_check(plan) == CheckId(1)
}

test "a required check that reveals nothing is recommended for what it unlocks" {
  var plan = samples.listed()
  plan.remove_fault(0)
  expect at_row(plan, 0) is :next(candidate)
    and candidate.check == ohms
    and candidate.unlocks == rail
}

test "the advice says why there's nothing to recommend" {
  var plan = samples.nested()
  expect at_row(plan, 1) == :finished and at_row(plan, 5) == :nothing_helps
  plan.add_fault(fault("Bridge", 1, "f?f?"))
  expect at_row(plan, 1) == :unsafe_to_power(rail)
}

test "following the advice separates all faults that a check could safely separate" (seed: u64) {
  var plan = samples.random_plan(seed)
  loop {
    point = outline.points(plan)
        .first_where(end => end.check is none and recommend(plan, end) is :next(_))
      else break
    if recommend(plan, point) is :next(candidate) {
      plan.edit_tree(point.readings, :insert(candidate.check))
    }
  }

  for point in outline.points(plan) {
    if point.check is not none { continue }
    left = point.suspects.map(suspect => plan.faults[suspect].value)
    could_power = plan.checks.all(
      (id, check) => check.power is not :required
        or not point.readings.has(failed(id)) and left.all(one => one.results.get(id) != :failed)
    )
    for id, check in plan.checks {
      if check.power is :powered and not could_power { continue }
      expect not (left.any(one => one.results.get(id) == :passed)
        and left.any(one => one.results.get(id) == :failed))
    }
  }
}

test "a recommended check, or the one that it unlocks, can rule a suspect out" (seed: u64) {
  plan = samples.random_plan(seed)
  for point in outline.points(plan) {
    :next(candidate) | :further_down(candidate) = recommend(plan, point) else continue
    results = point.suspects.map(
      suspect => plan.faults[suspect].results.get(candidate.unlocks else candidate.check)
    )
    expect results.any(one => one != results[0])
  }
}

test "the advice at every point is what weighing every possible board gives" (
  seed: u64,
  has_round_amounts: Bool,
) {
  plan = samples.with_and_without_boards(samples.random_plan(seed, has_round_amounts), seed)
  for point in outline.points(plan) {
    given = recommend(plan, point)
    match slow_model.expected_advice(plan, point.readings) {
      :run(checks, rate) => expect given is :next(candidate) | :further_down(candidate)
        and candidate.check == checks[0]
        and candidate.unlocks == checks[1..].last()
        and (candidate.bits_per_minute - rate).abs() < 1e-9
      :finished => expect given == :finished
      :unsafe_to_power(id) => expect given == :unsafe_to_power(id)
      :nothing_helps => expect given == :nothing_helps
    }
  }
}

test "1,100 required checks with unknown results don't beat one quick check" {
  gates = List.filled_by(1100, _ => (Amount(1), Power.required))
  plan =
    numbered([(1, :powered), (1, :unpowered)] + gates, [(1, "pp" + "p".repeat(1100)), (1, "ff")])
  expect first_check(plan) == CheckId(1)
}

test "a check tells between nothing and one bit, however rare an outcome is" (seed: u64) {
  var rng = random.new(seed)
  halvings = List.filled_by(3, _ => [2, 500, 1020][rng.below(3)] + rng.below(80))
  shares = halvings.map(count => F64(0.5).powi(count))
  bits = Split { passed: shares[0], failed: shares[1], unknown: shares[2] }.bits()
  expect 0.0 <= bits <= shares.sum()
}
