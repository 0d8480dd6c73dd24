// Recommends the next check: the one that's expected to tell the most about the fault per minute.
import ./bench { CheckId, Outcome }
import ./forecast
import ./order
import ./outline { Point }
import ./plan { Plan }

pub type Advice =
  | next(Choice)
  // There's one suspect at most.
  | finished
  // This check would help, but it needs power, and these boards don't pass the required checks.
  | unsafe_to_power(CheckId)
  | nothing_helps

pub data Choice {
  check: CheckId,
  // The check that needs power, if this one is chosen to clear the way for it.
  unlocks: CheckId?,
  bits_per_minute: F64,
}

pub fn recommend(plan: Plan, point: Point) -> Advice {
  claim if result is :next(choice) { order.may_follow(plan.checks, point.trail, choice.check) }

  if point.suspects.size <= 1 { return :finished }
  if choices(plan, point).min_by(choice => -choice.bits_per_minute) is some(best) {
    return :next(best)
  }

  for id, _ in plan.checks {
    is_withheld = order.obstacle(plan.checks, point.trail, id) is some(:awaits(_))
    if is_withheld and tells_apart(plan, point.suspects, id) { return :unsafe_to_power(id) }
  }

  :nothing_helps
}

// Returns each way to make progress from this point. A check that can't have power yet is judged
// together with the required checks that have to come first.
pub fn choices(plan: Plan, point: Point) -> List<Choice> {
  claim every choice in result { order.may_follow(plan.checks, point.trail, choice.check) }

  start = Trial { chances: forecast.chances(plan, point) }
  to_power_up = checks_to_power_up(plan, point, start)
  var powered_up = start
  for id in to_power_up { powered_up = powered_up.then(plan, id) }

  var found = List<Choice>()
  for id, _ in plan.checks {
    match order.obstacle(plan.checks, point.trail, id) {
      none => if start.rate_ending_with(plan, id) is some(rate) {
        found.push(Choice { check: id, unlocks: none, bits_per_minute: rate })
      }
      some(:awaits(_)) => {
        first = to_power_up.first() else continue
        rate = powered_up.rate_ending_with(plan, id) else continue
        found.push(Choice { check: first, unlocks: id, bits_per_minute: rate })
      }
      some(:already_done) | some(:unlisted) => {}
    }
  }

  found
}

// Returns the required checks that are still to do, the most telling first. Once one has failed,
// there's no way to power up, so it returns none of them.
fn checks_to_power_up(plan: Plan, point: Point, start: Trial) -> List<CheckId> {
  claim every id in result { order.may_follow(plan.checks, point.trail, id) }

  if point.trail.any(
    done => done.outcome is :failed and plan.checks[done.check].power is :required
  ) {
    return []
  }

  var pending = List<CheckId>()
  for id, check in plan.checks {
    if check.power is :required and order.obstacle(plan.checks, point.trail, id) is none {
      pending.push(id)
    }
  }

  pending.sorted_by(id => -start.then(plan, id).rate())
}

// Whether some outcome of the check would rule out one of these faults and keep another.
fn tells_apart(plan: Plan, suspects: [Size], check: CheckId) -> Bool {
  suspects.any(suspect => expected(plan, suspect, check) != expected(plan, suspects[0], check))
}

fn expected(plan: Plan, suspect: Size, check: CheckId) -> Outcome? {
  plan.faults[suspect].results.get(check)
}

// What's learned and spent, on average, by doing some checks in turn until one of them fails.
data Trial {
  // For each suspect, the chance that a board has it and has passed them all.
  chances: List<(Size, F64)>,
  bits: F64 = 0.0,
  minutes: F64 = 0.0,
}

fn Trial.rate(self) -> F64 { @bits / @minutes }

// Returns none if the last check would be no help by the time that it's reached.
fn Trial.rate_ending_with(self, plan: Plan, check: CheckId) -> F64? {
  if not tells_apart(plan, @chances.map(pair => pair.0), check) { return none }
  @then(plan, check).rate()
}

fn Trial.then(self, plan: Plan, check: CheckId) -> Trial {
  var passing = List<(Size, F64)>(), unknown = 0.0
  for (suspect, chance) in @chances {
    match expected(plan, suspect, check) {
      some(:passed) => passing.push((suspect, chance))
      some(:failed) => {}
      none => {
        passing.push((suspect, chance / 2.0))
        unknown += chance
      }
    }
  }

  reached = @chances.sum(pair => pair.1)
  if reached == 0.0 { return self }

  // An unknown result is a coin toss, whose one bit says nothing about the fault.
  learned = reached * entropy(passing.sum(pair => pair.1) / reached) - unknown
  spent = reached * bench.amount_value(plan.checks[check].minutes)
  Trial { chances: passing, bits: @bits + learned, minutes: @minutes + spent }
}

// The bits of information in an outcome that's a pass with this chance.
fn entropy(chance: F64) -> F64 {
  if chance <= 0.0 or chance >= 1.0 { return 0.0 }
  -(chance * chance.log2() + (1.0 - chance) * (1.0 - chance).log2())
}

pub fn Advice.sentence(self, plan: Plan) -> Text {
  match self {
    :next(choice) => "Try \"{plan.checks[choice.check].name}\" next."
    :finished => "No more checks are needed here."
    :unsafe_to_power(id) =>
      "\"{plan.checks[id].name}\" would help, but these boards can't be powered."
    :nothing_helps => "No check that's left tells these apart. Add one, or fill in unknown results."
  }
}
