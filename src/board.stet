// The record of one real board.
import ./bench { Check, CheckId, Fault, Name, Outcome }
import ./order
import ./tree { Reading }

pub data Board {
  serial: Name,
  // In the order that they were made, which needn't be a route through today's tree.
  readings: List<Reading> = [],
  // What it really had, once that's confirmed, as a position in the plan's list of faults.
  fault: Size? = none,
}

// Returns what the check showed on this board, if it has been done.
pub fn Board.outcome(self, check: CheckId) -> Outcome? {
  @readings.first_where(reading => reading.check == check)?.outcome
}

// Whether the board may be asked for this check next, in turn or out of it.
pub fn Board.may_do(self, checks: Map<CheckId, Check>, check: CheckId) -> Bool {
  @fault is none and order.obstacle(checks, @readings, check) is none
}

// A board with this fault could give these readings: each is as expected, or its result is unknown.
pub spec fn could_show(fault: Fault, readings: [Reading]) -> Bool {
  every reading in readings {
    not fault.results.has(reading.check) or fault.results[reading.check] == reading.outcome
  }
}

pub fn is_ruled_out(fault: Fault, reading: Reading) -> Bool {
  fault.results.get(reading.check) is some(expected) and expected != reading.outcome
}

// The board has one reading at most for each listed check, and none for any other.
pub spec fn Board.has_readings_for(self, checks: Map<CheckId, Check>) -> Bool {
  every index, reading in @readings {
    checks.has(reading.check)
      and every earlier in 0..index { @readings[earlier].check != reading.check }
  }
}

// If the board is confirmed, that's with a listed fault that none of its readings rules out.
pub spec fn Board.fits_its_fault(self, faults: [Frozen<Fault>]) -> Bool {
  fault = @fault else return true
  fault < faults.size and could_show(faults[fault].value, @readings)
}

// Returns the readings that rule the fault out.
pub fn Board.readings_against(self, fault: Fault) -> List<Reading> {
  @readings.filter(reading => is_ruled_out(fault, reading))
}
