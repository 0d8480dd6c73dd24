// What the confirmed boards say about one cell of the table of results.
import ./bench { CheckId }
import ./plan { Plan }

// How many of the boards that are confirmed with a fault passed a check, and how many failed it.
pub data Evidence { passed: Int, failed: Int }

pub fn Evidence.new(plan: Plan, fault: Size, check: CheckId) -> Evidence {
  Evidence {
    passed: plan.boards.count(board => board.fault == fault and board.outcome(check) == :passed),
    failed: plan.boards.count(board => board.fault == fault and board.outcome(check) == :failed),
  }
}

// There are readings, and they all agree.
pub fn Evidence.is_unanimous(self) -> Bool { (@passed > 0) != (@failed > 0) }
