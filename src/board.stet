// The record of one real board.
import ./bench { CheckId, Name, Outcome }
import ./tree { Reading }

pub data Board {
  serial: Name,
  // In the order that they were made, which needn't be a route through today's tree.
  readings: List<Reading> = [],
}

// Returns what the check showed on this board, if it has been done.
pub fn Board.outcome(self, check: CheckId) -> Outcome? {
  @readings.first_where(reading => reading.check == check)?.outcome
}
