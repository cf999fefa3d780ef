// How a log's budget is divided, and how fast a snapshot has to go to keep the log within it.
//
// The log is kept in files of equal size, called segments, and the budget holds nine. A new
// snapshot is due every four segments, which is a lap, and is spread over the next lap. So at worst
// the log has two laps: the one that this snapshot will replace, and the one written meanwhile. The
// ninth segment is for the copy that recovery makes of the last one.

pub const record_bytes = 40
const segments_per_lap = 4
const segments_per_budget = 2 * segments_per_lap + 1

pub type BudgetBytes = Int where it >= segments_per_budget * record_bytes

pub data Budget { bytes: BudgetBytes }

pub fn Budget.segment_records(self) -> Size {
  claim result >= 1

  @bytes / (segments_per_budget * record_bytes)
}

pub fn Budget.lap_records(self) -> Int {
  // It's one record for every 90 bytes, rounded down to whole segments.
  claim result * 90 <= @bytes < (result + 4) * 90

  segments_per_lap * @segment_records()
}

// The most records that the log may hold.
pub fn Budget.max_records(self) -> Int {
  claim (result + @segment_records()) * 40 <= @bytes

  2 * @lap_records()
}

// How many of a snapshot's sections have to be copied once `records` of its lap have been logged.
pub fn Budget.sections_due(self, sections: Size, records: Size) -> Size {
  require records <= @lap_records()

  // It's that share of the sections, rounded up. So all are due by the end of the lap.
  claim (result - 1) * @lap_records() < sections * records <= result * @lap_records()
  claim result <= sections
  claim if records == @lap_records() { result == sections }

  lap = i128(@lap_records())
  Int((i128(sections) * i128(records) + lap - 1) / lap)
}

// No update has to wait for more than its even share of a snapshot.
pub proof fn is_spread_evenly(budget: Budget, sections: Size, records: Size, next: Size) {
  require next == records + 1, next <= budget.lap_records()
  claim 0
    <= budget.sections_due(sections, next) - budget.sections_due(sections, records)
    <= sections.ceil_div(budget.lap_records())
}
