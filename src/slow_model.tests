// Works out the advice and the forecast's percentages slowly, from every possible board, by the
// rules in NOTES.md. It must share no helper with advice.stet or forecast.stet, or one slip would
// change both.
import ./bench { CheckId, Outcome }
import ./plan { Plan }
import ./tree { Reading }

// One fault, with one way for each of its unknown results to turn out.
data Board { fault: Size, weight: F64, shows: Map<CheckId, Outcome> }

fn boards_after(plan: Plan, trail: [Reading]) -> List<Board> {
  var boards = List<Board>()
  for index, fault in plan.faults {
    thousandths = fault.frequency.units + 1000 * plan.boards.count(real => real.fault == index)
    boards.push(Board { fault: index, weight: F64(thousandths), shows: fault.results })
  }

  for id, _ in plan.checks { boards = boards.flat_map(board => settled(board, id)) }
  boards.filter(board => trail.all(reading => board.shows[reading.check] == reading.outcome))
}

fn settled(board: Board, id: CheckId) -> List<Board> {
  if board.shows.has(id) { return [board] }
  Outcome.all.map(outcome => {
    var half = Board { ..board, weight: board.weight / 2.0 }
    half.shows[id] = outcome
    half
  })
}

fn weight(boards: [Board]) -> F64 { boards.sum(board => board.weight) }

// The entropy of the fault among these boards, in bits.
fn doubt(boards: [Board]) -> F64 {
  shares = boards.group_by(board => board.fault).map((_, same) => weight(same) / weight(boards))
  -shares.sum(share => share * share.log2())
}

// A run is some checks that are done in turn, until one fails.
fn first_failure(board: Board, run: [CheckId]) -> Size {
  run.find_where(id => board.shows[id] is :failed) else run.size
}

fn bits(boards: [Board], run: [CheckId]) -> F64 {
  piles = boards.group_by(board => first_failure(board, run)).values()
  doubt(boards) - piles.sum(pile => weight(pile) / weight(boards) * doubt(pile))
}

fn rate(plan: Plan, boards: [Board], run: [CheckId]) -> F64 {
  minutes = boards.sum(board => {
    done = run.first_items(first_failure(board, run) + 1)
    board.weight * done.sum(id => F64(plan.checks[id].minutes.units) / 1000.0)
  })

  bits(boards, run) / (minutes / weight(boards))
}

const rounding_error = 1e-11

fn best_run(plan: Plan, boards: [Board], runs: [List<CheckId>]) -> List<CheckId>? {
  highest = try runs.map(run => rate(plan, boards, run)).max()
  runs.first_where(run => rate(plan, boards, run) >= highest * (1.0 - 1e-9) - rounding_error)
}

// The required checks that haven't passed yet, the best first.
fn power_up(plan: Plan, boards: [Board], trail: [Reading]) -> List<CheckId> {
  var left = List<List<CheckId>>(), run = List<CheckId>()
  for id, check in plan.checks {
    if check.power is :required and not trail.has(Reading { check: id, outcome: :passed }) {
      left.push([id])
    }
  }

  while best_run(plan, boards, left) is some(best) {
    left.retain(other => other != best)
    run += best
  }

  run
}

pub type ExpectedAdvice =
  | run(checks: List<CheckId>, bits_per_minute: F64)
  | finished
  | unsafe_to_power(CheckId)
  | nothing_helps

pub fn expected_advice(plan: Plan, trail: [Reading]) -> ExpectedAdvice {
  boards = boards_after(plan, trail)
  if boards.all(board => board.fault == boards[0].fault) { return :finished }

  required = power_up(plan, boards, trail)
  var runs = List<List<CheckId>>()
  for id, check in plan.checks {
    before: List<CheckId> = if check.power is :powered { required } else { [] }
    if bits(boards, before + [id]) > bits(boards, before) + rounding_error {
      runs.push(before + [id])
    }
  }

  if best_run(plan, boards, runs) is some(best) { return :run(best, rate(plan, boards, best)) }
  telling = plan.checks.keys().first_where(id => bits(boards, [id]) > rounding_error)
  if telling is some(id) { :unsafe_to_power(id) } else { :nothing_helps }
}

// The share of the boards with these readings that have this fault.
pub fn chance(plan: Plan, trail: [Reading], fault: Size) -> F64 {
  boards = boards_after(plan, trail)
  weight(boards.filter(board => board.fault == fault)) / weight(boards)
}

// The share of all boards that have these readings.
pub fn share(plan: Plan, trail: [Reading]) -> F64 {
  weight(boards_after(plan, trail)) / weight(boards_after(plan, []))
}
