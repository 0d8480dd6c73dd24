import random
import ./bench { CheckId, Number }
import ./samples

test "the odds between two suspects hold up, however many results are unknown" (seed: u64) {
  var rng = random.new(seed), plan = Plan.new()
  (unknown_to_both, unknown_to_one) = (rng.below(2000), rng.below(each(4, 2000)))
  (first, second) = (1 + rng.below(9), 1 + rng.below(9))
  plan.add_fault(samples.fault("A", Number.units(first), "p".repeat(unknown_to_one)))
  plan.add_fault(samples.fault("B", Number.units(second), ""))
  readings = List.filled_by(unknown_to_both + unknown_to_one, id => samples.passed(CheckId(id)))
  point = Point { readings, suspects: [0, 1], check: none }

  odds = F64(second) / F64(first) * F64(0.5).powi(unknown_to_one)
  for (suspect, chance) in forecast.chances(plan, point) {
    expect (chance - [1.0, odds][suspect] / (1.0 + odds)).abs() < 1e-9
  }

  for said in paragraphs(plan, 0, "", point) {
    expect not said.text.ends_with("(0%)") and not said.text.ends_with("(100%)")
  }
}
