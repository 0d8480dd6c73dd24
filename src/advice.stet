// Recommends the next check: the one that's expected to tell the most about the fault per minute.
import ./bench { CheckId, Outcome }
import ./forecast
import ./helping { helps, is_left, is_power_barred, known_result, would_help_with_power }
import ./order
import ./outline { Point }
import ./plan { Plan }

pub type Advice =
  | next(Candidate)
  // The best check can't be placed here, because a step under this one already has it.
  | further_down(Candidate)
  // There's one suspect at most.
  | finished
  // This check would help, but it needs power, and these boards don't pass the required checks.
  | unsafe_to_power(CheckId)
  | nothing_helps

// A check that could be recommended, with its score.
pub data Candidate {
  check: CheckId,
  // The check that needs power, if this one is chosen to clear the way for it.
  unlocks: CheckId?,
  bits_per_minute: F64,
}

// The check may be placed here, and either it helps, or it's required before one that does.
spec fn is_sound(plan: Plan, point: Point, candidate: Candidate) -> Bool {
  order.may_follow(plan.checks, point.readings, candidate.check)
    and helps(plan, point, candidate.goal())
    and (candidate.unlocks is none
      or plan.checks[candidate.check].power is :required
        and plan.checks[candidate.goal()].power is :powered)
}

spec fn Candidate.goal(self) -> CheckId { @unlocks else @check }

pub fn recommend(plan: Plan, point: Point) -> Advice {
  proved require outline.is_right(plan, point)

  // **No wasted check, and no giving up early.**
  claim (result is :next(_) | :further_down(_))
    == any id, _ in plan.checks { helps(plan, point, id) }
  claim (result is :finished) == (point.suspects.size <= 1)
  claim if result is :next(candidate) | :further_down(candidate) {
    is_sound(plan, point, candidate)
  }

  claim if result is :next(candidate) | :further_down(candidate)
      and candidates(plan, point) returns all {
    any at, one in all {
      identical(one, candidate) and is_best(all.map(other => other.bits_per_minute), at)
    }
  }

  claim if result is :next(candidate) | :further_down(candidate) {
    plan.tree.at(point.readings) is some(here)
      and (result is :further_down(_))
        == (point.check != candidate.check and here.has(candidate.check))
  }

  claim if result is :unsafe_to_power(id) { would_help_with_power(plan, point, id) }
  claim if result is :nothing_helps {
    every id, _ in plan.checks { not would_help_with_power(plan, point, id) }
  }

  if point.suspects.size <= 1 { return :finished }
  found = candidates(plan, point)
  if find_best(found.map(candidate => candidate.bits_per_minute)) is some(best) {
    candidate = found[best]
    is_further_down =
      point.check != candidate.check and plan.tree.has_from(point.readings, candidate.check)
    return if is_further_down { :further_down(candidate) } else { :next(candidate) }
  }

  // Nothing helps, so a check that would can only be held back by its need for power.
  prove every id, _ in plan.checks {
    if order.may_follow(plan.checks, point.readings, id) {
      not would_help_with_power(plan, point, id)
    }
  } by {
    helping.every_suspect_can_do(plan, point, id)
  }

  for id, _ in plan.checks {
    is_withheld = order.obstacle(plan.checks, point.readings, id) is some(:awaits(_))
    if is_withheld and tells_apart(plan, point.suspects, id) { return :unsafe_to_power(id) }
  }

  :nothing_helps
}

// **Taking the advice is never refused.** The tree stays in order, which is all that an edit needs.
pub proof fn advice_can_be_taken(plan: Plan, point: Point, id: CheckId) {
  require outline.is_right(plan, point), point.check != id
  require recommend(plan, point) returns _
  require recommend(plan, point) is :next(best) and best.check == id
  claim if plan.tree.edited(point.readings, :insert(id)) returns edited {
    order.is_in_order(plan.checks, [], edited)
  }

  if plan.tree.edited(point.readings, :insert(id)) returns edited {
    order.insertion_keeps_order(plan.checks, [], plan.tree, edited, point.readings, id)
  }
}

// No rate beats this one, and it's the first of which that's so.
spec fn is_best(rates: [F64], at: Int) -> Bool {
  0 <= at < rates.size
    and ((any rate in rates { rate.is_nan() })
      or (every rate in rates { not beats(rate, rates[at]) }) and every earlier in rates[..at] {
        any rate in rates { beats(rate, earlier) }
      })
}

fn find_best(rates: [F64]) -> Size? {
  claim if result is some(best) { is_best(rates, best) } else { rates.is_empty() }

  highest = try rates.max()
  rates.find_where(rate => not beats(highest, rate))
}

// Equal rates can be rounded differently, so those within a billionth of each other tie.
fn beats(rate: F64, other: F64) -> Bool { rate > other and rate > other * (1.0 + 1e-9) }

// Returns each way to make progress from this point. A check that can't have power yet is judged
// together with the required checks that have to come first.
pub fn candidates(plan: Plan, point: Point) -> List<Candidate> {
  proved require outline.is_right(plan, point)
  claim every candidate in result { is_sound(plan, point, candidate) }
  claim every id, _ in plan.checks {
    if helps(plan, point, id) {
      any candidate in result { candidate.goal() == id }
    }
  }

  start = Trial { chances: forecast.chances(plan, point) }
  power_up = PowerUp.new(plan, point, start)

  var found = List<Candidate>()
  for id, _ in plan.checks {
    if candidate_for(plan, point, start, power_up, id) is some(candidate) { found.push(candidate) }
  }

  found
}

fn candidate_for(
  plan: Plan,
  point: Point,
  start: Trial,
  power_up: PowerUp?,
  id: CheckId,
) -> Candidate? {
  proved require outline.is_right(plan, point), is_power_up(plan, point, power_up)
  proved require every suspect: Size { start.has(suspect) == point.suspects.has(suspect) }
  claim (result is not none) == helps(plan, point, id)
  claim if result is some(candidate) { candidate.goal() == id and is_sound(plan, point, candidate) }

  match order.obstacle(plan.checks, point.readings, id) {
    none => {
      proof helping.every_suspect_can_do(plan, point, id)
      Candidate { check: id, unlocks: none, bits_per_minute: try start.rate_ending_with(plan, id) }
    }
    some(:awaits(_)) => {
      PowerUp { first, trial } = try power_up
      Candidate { check: first, unlocks: id, bits_per_minute: try trial.rate_ending_with(plan, id) }
    }
    some(:already_done) | some(:unlisted) => none
  }
}

// The first of the required checks that are still to do, and what comes of doing them all.
data PowerUp { first: CheckId, trial: Trial }

spec fn is_power_up(plan: Plan, point: Point, power_up: PowerUp?) -> Bool {
  found = power_up
    else return is_power_barred(plan, point) or order.is_safe_to_power(plan.checks, point.readings)
  is_left(plan, point, found.first)
    and plan.checks[found.first].power is :required
    and every suspect: Size {
      found.trial.has(suspect)
        == (point.suspects.has(suspect) and helping.could_power(plan, point, suspect))
    }
}

fn PowerUp.new(plan: Plan, point: Point, start: Trial) -> PowerUp? {
  proved require outline.is_right(plan, point)
  proved require every suspect: Size { start.has(suspect) == point.suspects.has(suspect) }
  claim is_power_up(plan, point, result)

  checks = best_first(plan, start, checks_to_power_up(plan, point))
  first = try checks.first()
  var trial = copy start
  for done, id in checks {
    invariant every suspect: Size {
      trial.has(suspect)
        == (start.has(suspect)
          and every earlier in checks[..done] { known_result(plan, suspect, earlier) != :failed })
    }

    trial = trial.then(plan, id)
  }

  PowerUp { first, trial }
}

// Returns the required checks that are still to do. Once one has failed, there's no way to power
// up, so it returns none of them.
fn checks_to_power_up(plan: Plan, point: Point) -> List<CheckId> {
  claim every id: CheckId {
    result.has(id)
      == (not is_power_barred(plan, point)
        and is_left(plan, point, id)
        and plan.checks[id].power is :required)
  }

  if point.readings.any(
    done => done.outcome is :failed and plan.checks[done.check].power is :required
  ) {
    return []
  }

  plan.checks.keys().filter(
    id => plan.checks[id].power is :required
      and order.obstacle(plan.checks, point.readings, id) is none
  )
}

// A sort would let rounding decide the ties.
fn best_first(plan: Plan, start: Trial, take checks: List<CheckId>) -> List<CheckId> {
  claim every id: CheckId { result.has(id) == (old checks).has(id) }

  var rates = checks.map(id => start.then(plan, id).rate()), ranked = List<CheckId>()
  while find_best(rates) is some(best) {
    invariant every id: CheckId { (ranked.has(id) or checks.has(id)) == (old checks).has(id) }

    rates.remove(best)
    ranked.push(checks.remove(best))
  }

  ranked
}

// Whether some outcome of the check would rule out one of these faults and keep another.
fn tells_apart(plan: Plan, suspects: [Size], check: CheckId) -> Bool {
  claim result == helping.any_differ(plan, suspects, check)

  suspects.any(suspect => expected(plan, suspect, check) != expected(plan, suspects[0], check))
}

fn expected(plan: Plan, suspect: Size, check: CheckId) -> Outcome? {
  plan.faults[suspect].results.get(check)
}

// What's learned and spent, on average, by doing some checks in turn until one of them fails.
data Trial {
  // For each suspect, the chance that a board has it and has passed them all.
  chances: List<(Size, F64)>,
  bits: F64 = 0.0,
  minutes: F64 = 0.0,
}

spec fn Trial.has(self, suspect: Int) -> Bool {
  any pair in @chances { pair.0 == suspect }
}

fn Trial.rate(self) -> F64 { @bits / @minutes }

// Returns none if the last check would be no help by the time that it's reached.
fn Trial.rate_ending_with(self, plan: Plan, check: CheckId) -> F64? {
  claim (result is not none)
    == any a: Size, b: Size { @has(a) and @has(b) and helping.differ(plan, a, b, check) }

  if not tells_apart(plan, @chances.map(pair => pair.0), check) { return none }
  @then(plan, check).rate()
}

fn Trial.then(self, plan: Plan, check: CheckId) -> Trial {
  claim every suspect: Size {
    result.has(suspect) == (@has(suspect) and known_result(plan, suspect, check) != :failed)
  }

  var passing = List<(Size, F64)>(), split = Split {}
  for (suspect, chance) in @chances {
    match expected(plan, suspect, check) {
      some(:passed) => {
        passing.push((suspect, chance))
        split.passed += chance
      }
      some(:failed) => split.failed += chance
      none => {
        passing.push((suspect, chance / 2.0))
        split.unknown += chance
      }
    }
  }

  spent = @chances.sum(pair => pair.1) * bench.amount_value(plan.checks[check].minutes)
  Trial { chances: passing, bits: @bits + split.bits(), minutes: @minutes + spent }
}

// The shares of boards whose fault is known to pass a check, known to fail it, or neither.
data Split { passed: F64 = 0.0, failed: F64 = 0.0, unknown: F64 = 0.0 }

// What the outcome says about the fault. That's its entropy, less one bit for each unknown result,
// which is a coin toss. It's written as a sum of terms that are never negative, because that
// subtraction would round a rare fault's part away.
fn Split.bits(self) -> F64 {
  passing = @passed + @unknown / 2.0
  failing = @failed + @unknown / 2.0

  // An outcome this rare tells next to nothing, and dividing by it could overflow.
  if min(passing, failing) < 1e-300 { return 0.0 }
  lean = (@passed - @failed) / 2.0
  nats = @passed * (failing / passing).log1p()
    + @failed * (passing / failing).log1p()
    + @unknown / 2.0 * ((lean / passing) * (lean / failing)).log1p()
  nats / F64(2.0).ln()
}

pub fn Advice.sentence(self, plan: Plan) -> Text {
  match self {
    :next(candidate) => "Try \"{plan.checks[candidate.check].name}\" next."
    :further_down(candidate) =>
      "\"{plan.checks[candidate.check].name}\" would be best here, but it's already further down."
    :finished => "No more checks are needed here."
    :unsafe_to_power(id) =>
      "\"{plan.checks[id].name}\" would help, but these boards can't be powered."
    :nothing_helps => "No check that's left tells these apart. Add one, or fill in unknown results."
  }
}
