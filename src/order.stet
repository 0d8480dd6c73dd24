// Which checks may come after which. Above all, a board isn't powered until that's safe.
//
// `readings` may be a real board's, in any order. A `trail` is a route from the top of a tree.
import ./bench { Check, CheckId }
import ./tree { Edit, Reading, Tree }

// Why a check can't go in some place.
pub type Obstacle =
  | unlisted
  | already_done
  // It needs power, and this check, which is required for powering up, hasn't passed.
  | awaits(CheckId)

pub data Misplaced { check: CheckId, obstacle: Obstacle }

pub spec fn is_safe_to_power(checks: Map<CheckId, Check>, readings: [Reading]) -> Bool {
  every id, check in checks {
    if check.power is :required { readings.has(Reading { check: id, outcome: :passed }) }
  }
}

pub spec fn may_follow(checks: Map<CheckId, Check>, readings: [Reading], id: CheckId) -> Bool {
  checks.get(id) is some(check)
    and (every reading in readings { reading.check != id })
    and (check.power is not :powered or is_safe_to_power(checks, readings))
}

// Every step of a tree that's reached by this trail may follow the readings above it.
pub spec fn is_in_order(checks: Map<CheckId, Check>, trail: [Reading], tree: Tree) -> Bool {
  :step(check, on_pass, on_fail) = tree else return true
  may_follow(checks, trail, check)
    and is_in_order(checks, trail + [Reading { check, outcome: :passed }], on_pass.value)
    and is_in_order(checks, trail + [Reading { check, outcome: :failed }], on_fail.value)
}

pub fn obstacle(checks: Map<CheckId, Check>, readings: [Reading], id: CheckId) -> Obstacle? {
  claim (result is none) == may_follow(checks, readings, id)
  claim (result == :unlisted) == not checks.has(id)
  claim (result == :already_done) == (checks.has(id) and any done in readings { done.check == id })

  check = checks.get(id) else return :unlisted
  if readings.any(reading => reading.check == id) { return :already_done }
  if check.power is not :powered { return none }
  for other_id, other in checks {
    if other.power is :required
        and not readings.has(Reading { check: other_id, outcome: :passed }) {
      return :awaits(other_id)
    }
  }

  none
}

// Returns the checks that may follow these readings, in the order that they're listed.
pub fn allowed_checks(checks: Map<CheckId, Check>, readings: [Reading]) -> List<CheckId> {
  claim every id: CheckId { result.has(id) == may_follow(checks, readings, id) }

  checks.keys().filter(id => obstacle(checks, readings, id) is none)
}

pub fn is_power_withheld(checks: Map<CheckId, Check>, readings: [Reading]) -> Bool {
  checks.any((id, _) => obstacle(checks, readings, id) is some(:awaits(_)))
}

pub fn first_misplaced(checks: Map<CheckId, Check>, trail: [Reading], tree: Tree) -> Misplaced? {
  claim (result is none) == is_in_order(checks, trail, tree)

  :step(check, on_pass, on_fail) = tree else return none
  if obstacle(checks, trail, check) is some(found) { return Misplaced { check, obstacle: found } }
  first_misplaced(checks, trail + [Reading { check, outcome: :passed }], on_pass.value)
    else first_misplaced(checks, trail + [Reading { check, outcome: :failed }], on_fail.value)
}

// Whatever readings somebody gets from a tree that's in order, its next check may follow them.
pub proof fn holds_on_every_route(
  checks: Map<CheckId, Check>,
  above: [Reading],
  tree: Tree,
  route: [Reading],
) {
  require is_in_order(checks, above, tree)
  claim if tree.next_check(route) is some(check) { may_follow(checks, above + route, check) }

  if route.first() is some(reading)
      and tree is :step(_, on_pass, on_fail)
      and tree.next_check(route) is not none {
    branch = if reading.outcome is :passed { on_pass.value } else { on_fail.value }
    holds_on_every_route(checks, above + [reading], branch, route[1..])
  }
}

// A check may be inserted wherever it may follow the readings, unless it's already further down.
pub proof fn insertion_keeps_order(
  checks: Map<CheckId, Check>,
  above: [Reading],
  before: Tree,
  after: Tree,
  route: [Reading],
  id: CheckId,
) {
  require is_in_order(checks, above, before), Edit.insert(id).turns_at(route, before, after)
  require may_follow(checks, above + route, id),
    before.at(route) is some(moved) and not moved.has(id)
  claim is_in_order(checks, above, after)

  if route.first() is some(reading) {
    if before.at([reading]) is some(branch) and after.at([reading]) is some(new_branch) {
      insertion_keeps_order(checks, above + [reading], branch, new_branch, route[1..], id)
    }
  } else {
    passed = Reading { check: id, outcome: :passed }
    allows_one_more_reading(checks, above, above + [passed], before, passed)
  }
}

proof fn allows_one_more_reading(
  checks: Map<CheckId, Check>,
  readings: [Reading],
  longer: [Reading],
  tree: Tree,
  extra: Reading,
) {
  require is_in_order(checks, readings, tree), not tree.has(extra.check)
  require every reading: Reading {
    longer.has(reading) == (readings.has(reading) or reading == extra)
  }

  claim is_in_order(checks, longer, tree)

  if tree is :step(check, on_pass, on_fail) {
    passed = Reading { check, outcome: :passed }
    failed = Reading { check, outcome: :failed }
    allows_one_more_reading(checks, readings + [passed], longer + [passed], on_pass.value, extra)
    allows_one_more_reading(checks, readings + [failed], longer + [failed], on_fail.value, extra)
  }
}
