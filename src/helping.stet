// What it means for a check to help at a point of the tree. Only claims use this, so it shares no
// helper with the code that gives the advice.
import ./bench { CheckId, Outcome }
import ./order
import ./outline { Point }
import ./plan { Plan }

// Two of the suspects differ on this check, and boards with either could get as far as doing it.
pub spec fn helps(plan: Plan, point: Point, id: CheckId) -> Bool {
  is_left(plan, point, id) and any a in point.suspects {
    any b in point.suspects {
      differ(plan, a, b, id) and could_reach(plan, point, a, id) and could_reach(plan, point, b, id)
    }
  }
}

pub spec fn would_help_with_power(plan: Plan, point: Point, id: CheckId) -> Bool {
  is_left(plan, point, id) and any_differ(plan, point.suspects, id)
}

// The check is listed, and hasn't been done on the way here.
pub spec fn is_left(plan: Plan, point: Point, id: CheckId) -> Bool {
  plan.checks.has(id) and every done in point.readings { done.check != id }
}

pub spec fn any_differ(plan: Plan, suspects: [Size], id: CheckId) -> Bool {
  any a in suspects {
    any b in suspects { differ(plan, a, b, id) }
  }
}

// An unknown result differs from a known one, since one outcome would leave only the unknown.
pub spec fn differ(plan: Plan, a: Int, b: Int, id: CheckId) -> Bool {
  known_result(plan, a, id) != known_result(plan, b, id)
}

pub spec fn known_result(plan: Plan, suspect: Int, id: CheckId) -> Outcome? {
  (try plan.faults.get(suspect)).results.get(id)
}

spec fn could_reach(plan: Plan, point: Point, suspect: Int, id: CheckId) -> Bool {
  plan.checks.get(id)?.power != :powered or could_power(plan, point, suspect)
}

pub spec fn could_power(plan: Plan, point: Point, suspect: Int) -> Bool {
  not is_power_barred(plan, point) and every id, check in plan.checks {
    if check.power is :required { known_result(plan, suspect, id) != :failed }
  }
}

pub spec fn is_power_barred(plan: Plan, point: Point) -> Bool {
  any done in point.readings {
    done.outcome is :failed and plan.checks.get(done.check)?.power == :required
  }
}

pub proof fn every_suspect_can_do(plan: Plan, point: Point, id: CheckId) {
  require outline.is_right(plan, point), order.may_follow(plan.checks, point.readings, id)
  claim every suspect in point.suspects { could_reach(plan, point, suspect, id) }

  // No check is done twice, so one that has passed hasn't also failed.
  prove every depth, done in point.readings {
    every earlier in 0..depth { point.readings[earlier].check != done.check }
  } by {
    plan.tree.asks_for_each_reading(point.readings, depth)
    order.holds_on_every_route(plan.checks, [], plan.tree, point.readings[..depth])
  }
}
