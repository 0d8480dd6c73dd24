// Numbers the steps of the guide. A Map gives the number of each step by its row in the outline.
import ./bench { CheckId, Power }
import ./order
import ./outline { Point }
import ./plan { Plan }

// Every step has a number, and nothing else does. They count up from 1, at the top of the tree.
pub spec fn covers_the_steps(points: [Point], numbers: Map<Size, Size>) -> Bool {
  (every row, _ in numbers { row < points.size })
    and (every row, point in points { numbers.has(row) == (point.check is not none) })
    and counts_up(numbers)
    and (numbers.size == 0 or numbers.get(0) == 1)
}

// **Safe power, down the page.** Even on other branches, no required check has a later number than
// a check that needs power.
pub spec fn puts_power_last(plan: Plan, points: [Point], numbers: Map<Size, Size>) -> Bool {
  every row, number in numbers {
    every other_row, other_number in numbers {
      if power_at(plan, points, row) == :required
          and power_at(plan, points, other_row) == :powered {
        number < other_number
      }
    }
  }
}

spec fn power_at(plan: Plan, points: [Point], row: Int) -> Power? {
  point = try points.get(row)
  plan.checks.get(try point.check)?.power
}

// The steps that come before any power are numbered first. So a check that needs power follows the
// required checks on the page, as well as on every route through the tree.
pub fn number_steps(plan: Plan, points: [Point]) -> Map<Size, Size> {
  proved require outline.is_outline(plan, points)
  claim covers_the_steps(points, result), puts_power_last(plan, points, result)

  stages = points.map(point => stage(plan, point))

  // Power comes after every required check, and none is done twice.
  prove every row, point in points {
    if power_at(plan, points, row) == :required { stages[row] == :before_power }
  } by {
    if point.readings.find_where(reading => plan.checks.get(reading.check)?.power == :powered)
        is some(depth) {
      plan.tree.asks_for_each_reading(point.readings, depth)
      order.holds_on_every_route(plan.checks, [], plan.tree, point.readings[..depth])
    }
  }

  // Every trail starts with the top step, so that's in the first stage that has any.
  prove every row, point in points {
    if stages[row] is not none { stages[0] == :before_power or stages[0] == stages[row] }
  } by {
    if point.readings.size > 0 { plan.tree.asks_for_each_reading(point.readings, 0) }
  }

  var numbers = Map<Size, Size>()
  number_stage(edit numbers, stages, :before_power)
  number_stage(edit numbers, stages, :after_power)
  numbers
}

type Stage = before_power | after_power

// Returns none at the end of a branch.
fn stage(plan: Plan, point: Point) -> Stage? {
  check = try point.check
  if needs_power(plan, check) or point.readings.any(reading => needs_power(plan, reading.check)) {
    :after_power
  } else {
    :before_power
  }
}

// Gives the next numbers to the rows of one stage.
fn number_stage(edit numbers: Map<Size, Size>, stages: [Stage?], wanted: Stage) {
  proved require counts_up(numbers)
  proved require every row, _ in numbers { row < stages.size and stages[row] != wanted }
  claim counts_up(numbers)
  claim every row: Size {
    if stages.get(row) is some(found) and found == wanted {
      numbers.get(row) is some(number) and number > old numbers.size
    } else {
      numbers.get(row) == (old numbers).get(row)
    }
  }

  claim if stages.size > 0 and stages[0] == wanted { numbers[0] == old numbers.size + 1 }

  for row, found in stages {
    invariant counts_up(numbers), numbers.size >= old numbers.size
    invariant every other: Size {
      if other < row and stages[other] == wanted {
        numbers.get(other) is some(number) and number > old numbers.size
      } else {
        numbers.get(other) == (old numbers).get(other)
      }
    }

    invariant if row == 0 {
      numbers.size == old numbers.size
    } else {
      stages[0] != wanted or numbers[0] == old numbers.size + 1
    }

    if found == wanted { numbers[row] = numbers.size + 1 }
  }
}

spec fn counts_up(numbers: Map<Size, Size>) -> Bool {
  every index, entry in numbers.entry_list() { entry.value == index + 1 }
}

fn needs_power(plan: Plan, check: CheckId) -> Bool { plan.checks[check].power is :powered }
