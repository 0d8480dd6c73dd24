import ./bench { CheckId }
import ./plan { Plan }
import ./samples { failed, look, ohms, passed }
import ./tree { Reading, Tree }

fn of_first_board(plan: Plan) -> Progress {
  Progress.new(Guide.new(Frozen.of(plan)), plan.boards[0].value)
}

test "a board stops at a new check above it, and then goes past those that it has had" {
  var plan = samples.with_board()
  plan.edit_tree([], :insert(look))
  waiting = of_first_board(plan)
  expect waiting.step?.number == 1 and waiting.point.suspects == [1]

  // The only suspect is known to pass Look.
  (reading, left) = each((passed(look), 1), (failed(look), 0))
  plan.add_reading(0, reading)
  ended = of_first_board(plan)
  expect ended.step is none and ended.point.suspects.size == left
}

test "a check out of turn changes what a board is asked for, and not where it stands" {
  guide = Guide.new(Frozen.of(samples.nested()))
  board = Board { serial: "SN-1", readings: [each(passed(ohms), failed(ohms))] }
  asked = Progress.new(guide, board, out_of_turn: look)
  expect asked.step == Step { number: none, check: look }
  expect asked.point == Progress.new(guide, board).point
}

fn first_unread(tree: Tree, readings: [Reading]) -> CheckId? {
  :step(check, on_pass, on_fail) = tree else return none
  if readings.has(passed(check)) { return first_unread(on_pass.value, readings) }
  if readings.has(failed(check)) { return first_unread(on_fail.value, readings) }
  check
}

test "a board stands at its first unread check, with the faults that fit it" (seed: u64) {
  plan = samples.with_random_boards(samples.random_plan(seed), seed)
  guide = Guide.new(Frozen.of(plan))
  for board in plan.boards {
    Progress { point, step, .. } = Progress.new(guide, board.value)
    expect point.check == first_unread(plan.tree, board.readings)
    expect step?.check == if board.fault is none { point.check } else { none }
    if step is some(asked) {
      name = plan.checks[asked.check].name
      expect asked.number is some(number)
        and guide.section(number).starts_with("{number}. {name} (")
    }

    for index, fault in plan.faults {
      fits = fault.results.all((check, outcome) => {
        not board.readings.has(if outcome is :passed { failed(check) } else { passed(check) })
      })

      expect point.suspects.has(index) == fits
    }
  }
}
