// Recommends the next check: the one that's expected to tell the most about the fault per minute.
import ./bench { CheckId, Outcome }
import ./forecast
import ./order
import ./outline { Point }
import ./plan { Plan }

pub type Advice =
  | next(Choice)
  // There's one suspect at most.
  | finished
  // This check would help, but it needs power, and these boards don't pass the required checks.
  | unsafe_to_power(CheckId)
  | nothing_helps

pub data Choice {
  check: CheckId,
  // The check that needs power, if this one is chosen to clear the way for it.
  unlocks: CheckId?,
  bits_per_minute: F64,
}

pub fn recommend(plan: Plan, point: Point) -> Advice {
  claim if result is :next(choice) { order.may_follow(plan.checks, point.trail, choice.check) }

  if point.suspects.size <= 1 { return :finished }
  found = choices(plan, point)
  if find_best(found.map(choice => choice.bits_per_minute)) is some(best) {
    return :next(found[best])
  }

  for id, _ in plan.checks {
    is_withheld = order.obstacle(plan.checks, point.trail, id) is some(:awaits(_))
    if is_withheld and tells_apart(plan, point.suspects, id) { return :unsafe_to_power(id) }
  }

  :nothing_helps
}

// Returns the position of the first rate that ties with the highest.
fn find_best(rates: [F64]) -> Size? {
  highest = try rates.max()
  rates.find_where(rate => not beats(highest, rate))
}

// Equal rates can be rounded differently, so those within a billionth of each other tie.
fn beats(rate: F64, other: F64) -> Bool { rate > other and rate > other * (1.0 + 1e-9) }

// Returns each way to make progress from this point. A check that can't have power yet is judged
// together with the required checks that have to come first.
pub fn choices(plan: Plan, point: Point) -> List<Choice> {
  claim every choice in result { order.may_follow(plan.checks, point.trail, choice.check) }

  start = Trial { chances: forecast.chances(plan, point) }
  to_power_up = checks_to_power_up(plan, point, start)
  var powered_up = start
  for id in to_power_up { powered_up = powered_up.then(plan, id) }

  var found = List<Choice>()
  for id, _ in plan.checks {
    match order.obstacle(plan.checks, point.trail, id) {
      none => if start.rate_ending_with(plan, id) is some(rate) {
        found.push(Choice { check: id, unlocks: none, bits_per_minute: rate })
      }
      some(:awaits(_)) => {
        first = to_power_up.first() else continue
        rate = powered_up.rate_ending_with(plan, id) else continue
        found.push(Choice { check: first, unlocks: id, bits_per_minute: rate })
      }
      some(:already_done) | some(:unlisted) => {}
    }
  }

  found
}

// Returns the required checks that are still to do, the most telling first. Once one has failed,
// there's no way to power up, so it returns none of them.
fn checks_to_power_up(plan: Plan, point: Point, start: Trial) -> List<CheckId> {
  claim every id in result { order.may_follow(plan.checks, point.trail, id) }

  if point.trail.any(
    done => done.outcome is :failed and plan.checks[done.check].power is :required
  ) {
    return []
  }

  var pending = List<CheckId>()
  for id, check in plan.checks {
    if check.power is :required and order.obstacle(plan.checks, point.trail, id) is none {
      pending.push(id)
    }
  }

  // A sort would let rounding decide the ties.
  var rates = pending.map(id => start.then(plan, id).rate()), ranked = List<CheckId>()
  while find_best(rates) is some(best) {
    rates.remove(best)
    ranked.push(pending.remove(best))
  }

  ranked
}

// Whether some outcome of the check would rule out one of these faults and keep another.
fn tells_apart(plan: Plan, suspects: [Size], check: CheckId) -> Bool {
  suspects.any(suspect => expected(plan, suspect, check) != expected(plan, suspects[0], check))
}

fn expected(plan: Plan, suspect: Size, check: CheckId) -> Outcome? {
  plan.faults[suspect].results.get(check)
}

// What's learned and spent, on average, by doing some checks in turn until one of them fails.
data Trial {
  // For each suspect, the chance that a board has it and has passed them all.
  chances: List<(Size, F64)>,
  bits: F64 = 0.0,
  minutes: F64 = 0.0,
}

fn Trial.rate(self) -> F64 { @bits / @minutes }

// Returns none if the last check would be no help by the time that it's reached.
fn Trial.rate_ending_with(self, plan: Plan, check: CheckId) -> F64? {
  if not tells_apart(plan, @chances.map(pair => pair.0), check) { return none }
  @then(plan, check).rate()
}

fn Trial.then(self, plan: Plan, check: CheckId) -> Trial {
  var passing = List<(Size, F64)>(), split = Split {}
  for (suspect, chance) in @chances {
    match expected(plan, suspect, check) {
      some(:passed) => {
        passing.push((suspect, chance))
        split.passed += chance
      }
      some(:failed) => split.failed += chance
      none => {
        passing.push((suspect, chance / 2.0))
        split.unknown += chance
      }
    }
  }

  spent = @chances.sum(pair => pair.1) * bench.amount_value(plan.checks[check].minutes)
  Trial { chances: passing, bits: @bits + split.bits(), minutes: @minutes + spent }
}

// The shares of boards whose fault is known to pass a check, known to fail it, or neither.
data Split { passed: F64 = 0.0, failed: F64 = 0.0, unknown: F64 = 0.0 }

// What the outcome says about the fault. That's its entropy, less one bit for each unknown result,
// which is a coin toss. It's written as a sum of terms that are never negative, because that
// subtraction would round a rare fault's part away.
fn Split.bits(self) -> F64 {
  passing = @passed + @unknown / 2.0
  failing = @failed + @unknown / 2.0
  if passing == 0.0 or failing == 0.0 { return 0.0 }
  lean = (@passed - @failed) / 2.0
  nats = @passed * (failing / passing).log1p()
    + @failed * (passing / failing).log1p()
    + @unknown / 2.0 * ((lean / passing) * (lean / failing)).log1p()
  nats / F64(2.0).ln()
}

pub fn Advice.sentence(self, plan: Plan) -> Text {
  match self {
    :next(choice) => "Try \"{plan.checks[choice.check].name}\" next."
    :finished => "No more checks are needed here."
    :unsafe_to_power(id) =>
      "\"{plan.checks[id].name}\" would help, but these boards can't be powered."
    :nothing_helps => "No check that's left tells these apart. Add one, or fill in unknown results."
  }
}
