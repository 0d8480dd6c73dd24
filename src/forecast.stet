// How well the tree will do on a pile of dead boards, each of which has one of the listed faults.
import ./bench
import ./outline { Point }
import ./plan { Plan }

// Returns how many boards reach this point with each of its suspects, in the units of a fault's
// frequency. A fault whose result is unknown sends half of its boards down each branch.
fn weights(plan: Plan, point: Point) -> List<F64> {
  point.suspects.map(suspect => {
    fault = plan.faults[suspect]
    unknowns = point.trail.count(reading => not fault.results.has(reading.check))
    bench.amount_value(fault.frequency) * F64(0.5).powi(unknowns)
  })
}

// Returns each suspect with the chance that a board at this point has it, the likeliest first.
pub fn chances(plan: Plan, point: Point) -> List<(Size, F64)> {
  claim result.size == point.suspects.size
  claim every pair in result { point.suspects.has(pair.0) }
  claim every suspect in point.suspects {
    any pair in result { pair.0 == suspect }
  }

  each_weight = weights(plan, point)
  total = each_weight.sum()
  List
    .filled_by(point.suspects.size, at => (point.suspects[at], each_weight[at] / total))
    .sorted_by(((_, chance)) => -chance)
}

// An end of the tree with several suspects. `row` is its position among the tree's points.
pub data Confusion { row: Size, share_of_boards: F64 }

pub data Forecast {
  average_minutes: F64 = 0.0,
  // The fraction of boards for which the guide names a single cause.
  share_solved: F64 = 0.0,
  // Those that affect the most boards come first.
  confusions: List<Confusion> = [],
}

pub fn Forecast.new(plan: Plan, points: [Point]) -> Forecast {
  var made = Forecast {}
  total = plan.total_frequency()
  for row, point in points {
    if point.check is not none or point.suspects.is_empty() { continue }
    share = weights(plan, point).sum() / total
    minutes = point.trail.sum(reading => bench.amount_value(plan.checks[reading.check].minutes))
    made.average_minutes += share * minutes
    if point.is_confused() {
      made.confusions.push(Confusion { row, share_of_boards: share })
    } else {
      made.share_solved += share
    }
  }

  made.confusions.sort_by(confusion => -confusion.share_of_boards)
  made
}
