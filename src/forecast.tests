import ./samples
import ./slow_model
import ./tree { Tree }

fn forecast_for(plan: Plan) -> Forecast { Forecast.new(plan, outline.points(plan)) }

fn is_close(a: F64, b: F64) -> Bool { (a - b).abs() < 1e-9 }

test "the sample's figures are those worked out by hand" {
  // Of ten boards, four take 1 minute, three take 3 and three take 8. Both with a bad crystal are
  // left confused, and so is the one with bad firmware, half of the time.
  made = forecast_for(samples.nested())
  expect is_close(made.average_minutes, 3.7) and is_close(made.share_solved, 0.75)
  expect made.confusions == [Confusion { row: 5, share_of_boards: 0.25 }]
}

test "an unknown result makes a suspect half as likely" {
  plan = samples.nested()
  expect chances(plan, outline.points(plan)[5]) == [(2, 0.8), (3, 0.2)]
}

test "with no faults there's nothing to average, and with no tree every board is confused" {
  expect forecast_for(Plan.new()) == Forecast {}
  expect forecast_for(samples.listed())
    == Forecast { confusions: [Confusion { row: 0, share_of_boards: 1.0 }] }
}

// Times one board. Where its result is unknown, the check's bit in `coins` decides.
fn minutes_for_board(plan: Plan, tree: Tree, fault: bench.Fault, coins: Int) -> F64 {
  :step(id, on_pass, on_fail) = tree else return 0.0
  passes = if fault.results.get(id) is some(known) {
    known is :passed
  } else {
    ((coins >> Int(id)) & 1) == 1
  }

  rest = if passes { on_pass.value } else { on_fail.value }
  F64(plan.checks[id].minutes.units) / 1000.0 + minutes_for_board(plan, rest, fault, coins)
}

test "the average is that of timing every possible board" (seed: u64) {
  plan = samples.with_and_without_boards(samples.random_plan(seed), seed)
  var minutes = 0.0, boards = 0.0
  for index, fault in plan.faults {
    weight = F64(fault.frequency.units + 1000 * plan.boards.count(board => board.fault == index))
    for coins in 0..1 << plan.checks.size {
      boards += weight
      minutes += weight * minutes_for_board(plan, plan.tree, fault.value, coins)
    }
  }

  made = forecast_for(plan)
  expect is_close(made.average_minutes, minutes / boards)
  expect is_close(made.share_solved + made.confusions.sum(end => end.share_of_boards), 1.0)
}

test "the percentages are those of weighing every possible board, the largest first" (seed: u64) {
  plan = samples.with_and_without_boards(samples.random_plan(seed), seed)
  points = outline.points(plan)
  for point in points {
    left = chances(plan, point)
    expect left.map(((_, chance)) => -chance).is_sorted()
    for (suspect, chance) in left {
      expect is_close(chance, slow_model.chance(plan, point.readings, suspect))
    }
  }

  confusions = forecast_for(plan).confusions
  expect confusions.size == points.count(point => point.check is none and point.suspects.size > 1)
  expect confusions.map(end => -end.share_of_boards).is_sorted()
  for end in confusions {
    expect is_close(end.share_of_boards, slow_model.share(plan, points[end.row].readings))
  }
}

test "a confirmed board weighs exactly as much as typing 1 more" {
  thousandths = each(1..200)
  var plan = Plan.new()
  plan.add_fault(samples.fault("A", bench.Number.units(thousandths), ""))
  plan.add_fault(samples.fault("B", bench.Number.units(thousandths + 1000), ""))
  plan.add_board("SN-1")
  plan.confirm(0, 0)
  expect chances(plan, outline.points(plan)[0]) == [(0, 0.5), (1, 0.5)]
}
