// What the confirmed boards say about the faults and the table of results.
import ./bench { CheckId }
import ./plan { Plan }

// Returns how many boards are confirmed with each fault.
pub fn board_counts(plan: Plan) -> List<Int> {
  claim result.size == plan.faults.size
  claim every fault, count in result { count == plan.boards.count(board => board.fault == fault) }

  var counts = List.filled(plan.faults.size, 0)
  for board in plan.boards {
    if board.fault is some(fault) { counts[fault] += 1 }
  }

  counts
}

// How many of the boards that are confirmed with a fault passed a check, and how many failed it.
pub data Evidence { passed: Int, failed: Int }

pub fn Evidence.new(plan: Plan, fault: Size, check: CheckId) -> Evidence {
  Evidence {
    passed: plan.boards.count(board => board.fault == fault and board.outcome(check) == :passed),
    failed: plan.boards.count(board => board.fault == fault and board.outcome(check) == :failed),
  }
}

// There are readings, and they all agree.
pub fn Evidence.is_unanimous(self) -> Bool { (@passed > 0) != (@failed > 0) }
