// Which faults a board could still have. A suspect is a position in the plan's list of faults.
import ./board { could_show, is_ruled_out }
import ./plan { Plan }
import ./tree { Reading }

// The list has each fault that could give these readings, once, and no other.
pub spec fn are_exact(plan: Plan, readings: [Reading], suspects: [Size]) -> Bool {
  (every suspect in suspects { suspect < plan.faults.size })
    and (every i in 0..suspects.size {
      every j in 0..i { suspects[j] < suspects[i] }
    })
    and (every index, fault in plan.faults {
      suspects.has(index) == could_show(fault.value, readings)
    })
}

pub fn at_start(plan: Plan) -> List<Size> {
  claim are_exact(plan, [], result)

  List.filled_by(plan.faults.size, index => index)
}

// Returns the suspects that are left after one more reading.
pub fn narrow(plan: Plan, suspects: [Size], reading: Reading) -> List<Size> {
  claim every earlier: List<Reading> {
    if are_exact(plan, earlier, suspects) { are_exact(plan, earlier + [reading], result) }
  }

  suspects.filter(suspect => not is_ruled_out(plan.faults[suspect].value, reading))
}

// Returns the suspects that none of these readings rules out.
pub fn narrow_by_all(plan: Plan, suspects: [Size], readings: [Reading]) -> List<Size> {
  claim every earlier: List<Reading> {
    if are_exact(plan, earlier, suspects) and (every reading in earlier { readings.has(reading) }) {
      are_exact(plan, readings, result)
    }
  }

  suspects.filter(
    suspect => not readings.any(reading => is_ruled_out(plan.faults[suspect].value, reading))
  )
}

// What can be said of a board at the end of a branch.
pub type Verdict = unexplained | cause(Size) | confused

pub fn verdict(suspects: [Size]) -> Verdict {
  match suspects {
    [] => :unexplained
    [only] => :cause(only)
    else => :confused
  }
}

// **No wrong blame.** A cause is named exactly when it's the only fault that fits the readings.
pub proof fn names_only_the_last_suspect(
  plan: Plan,
  readings: [Reading],
  suspects: [Size],
  blamed: Size,
) {
  require are_exact(plan, readings, suspects), blamed < plan.faults.size
  claim (verdict(suspects) == :cause(blamed))
    == every index, fault in plan.faults { could_show(fault.value, readings) == (index == blamed) }

  if suspects.size > 0 { prove could_show(plan.faults[suspects[0]].value, readings) }
  if suspects.size > 1 { prove could_show(plan.faults[suspects[1]].value, readings) }
}

pub fn names(plan: Plan, suspects: [Size]) -> Text {
  suspects.map(suspect => "{plan.faults[suspect].name}").join(", ")
}
