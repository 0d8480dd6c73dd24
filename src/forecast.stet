// How well the tree will do on a pile of dead boards, each of which has one of the listed faults.
import ./bench
import ./evidence
import ./outline { Point }
import ./plan { Plan }
import ./tree { Reading }

// Returns how common each fault is: the figure that was typed, and 1 for each confirmed board.
fn fault_frequencies(plan: Plan) -> List<F64> {
  counts = evidence.board_counts(plan)
  List.filled_by(
    plan.faults.size,
    index => bench.amount_plus(plan.faults[index].frequency, counts[index]),
  )
}

// Returns the fraction of dead boards that have each fault.
pub fn fault_shares(plan: Plan) -> List<F64> {
  frequencies = fault_frequencies(plan)
  total = frequencies.sum()
  frequencies.map(frequency => frequency / total)
}

pub fn minutes_for(plan: Plan, readings: [Reading]) -> F64 {
  readings.sum(reading => bench.amount_value(plan.checks[reading.check].minutes))
}

// How many boards reach a point with each of its suspects, in the units of a fault's frequency.
// That's each of `scaled` times `scale`. They're kept apart, since after enough unknown results the
// products all round to 0, and can't be compared.
data Weights { scaled: List<F64>, scale: F64 }

// A fault whose result is unknown sends half of its boards down each branch.
fn Weights.new(plan: Plan, frequencies: [F64], point: Point) -> Weights {
  unknowns = point.suspects.map(
    suspect => point.readings.count(reading => not plan.faults[suspect].results.has(reading.check))
  )
  fewest = unknowns.min() else 0
  scaled = List.filled_by(point.suspects.size, at => {
    frequencies[point.suspects[at]] * F64(0.5).powi(unknowns[at] - fewest)
  })

  Weights { scaled, scale: F64(0.5).powi(fewest) }
}

fn Weights.total(self) -> F64 { @scaled.sum() * @scale }

// Returns each suspect with the chance that a board at this point has it, the likeliest first.
pub fn chances(plan: Plan, point: Point) -> List<(Size, F64)> {
  claim result.size == point.suspects.size
  claim every pair in result { point.suspects.has(pair.0) }
  claim every suspect in point.suspects {
    any pair in result { pair.0 == suspect }
  }

  each_weight = Weights.new(plan, fault_frequencies(plan), point).scaled
  total = each_weight.sum()
  List
    .filled_by(point.suspects.size, at => (point.suspects[at], each_weight[at] / total))
    .sorted_by(((_, chance)) => -chance)
}

// An end of the tree with several suspects. `row` is its position among the tree's points.
pub data Confusion { row: Size, share_of_boards: F64 }

pub data Forecast {
  average_minutes: F64 = 0.0,
  // The fraction of boards for which the guide names a single cause.
  share_solved: F64 = 0.0,
  // How many ends of the tree name one.
  solved_ends: Int = 0,
  // Those that affect the most boards come first.
  confusions: List<Confusion> = [],
}

pub fn Forecast.new(plan: Plan, points: [Point]) -> Forecast {
  var made = Forecast {}
  frequencies = fault_frequencies(plan)
  total = frequencies.sum()
  for row, point in points {
    if point.check is not none or point.suspects.is_empty() { continue }
    share = Weights.new(plan, frequencies, point).total() / total
    made.average_minutes += share * minutes_for(plan, point.readings)
    if point.is_confused() {
      made.confusions.push(Confusion { row, share_of_boards: share })
    } else {
      made.share_solved += share
      made.solved_ends += 1
    }
  }

  made.confusions.sort_by(confusion => -confusion.share_of_boards)
  made
}
