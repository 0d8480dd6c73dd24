import ./samples { clock, look, ohms, passed }

// Two boards that have passed Ohms. SN-1 is to do Clock, which needs power, and SN-2 is to do Look.
fn two_boards() -> (Plan, OutOfTurn) {
  var plan = samples.listed(), chosen = OutOfTurn.new()
  for index, check in [clock, look] {
    plan.add_board("SN-{index + 1}")
    plan.add_reading(index, passed(ohms))
    chosen.set(plan.boards[index].value, check)
  }

  (plan, chosen)
}

fn by_board(plan: Plan, chosen: OutOfTurn) -> List<CheckId?> {
  plan.boards.map(board => chosen.get(board.value))
}

test "a choice ends quietly when it's answered, or its board is confirmed" {
  var (plan, chosen) = two_boards()
  if each(true, false) { plan.add_reading(0, passed(clock)) } else { plan.confirm(0, 1) }
  expect chosen.keep_allowed(plan) == []
  expect by_board(plan, chosen) == [none, look]
}

test "a choice that becomes unsafe or unlisted is dropped and reported" {
  var (plan, chosen) = two_boards()
  if each(true, false) { plan.take_back_reading(0) } else { plan.remove_check(clock) }
  expect chosen.keep_allowed(plan) == ["SN-1"]
  expect by_board(plan, chosen) == [none, look]
}

test "a deleted board's choice goes to no board that takes its row or its serial" {
  var (plan, chosen) = two_boards()
  plan.remove_board(0)
  expect chosen.keep_allowed(plan) == []
  plan.add_board("SN-1")
  expect by_board(plan, chosen) == [look, none]
}
