// The rules on what's read back from a gauge's points. Nothing here runs.
//
// A gauge's trend has the points that it returned and, after a flush, all the readings that it
// took.

part proofs/round_trip

import /history { History }
import /reading { Reading, passes_within }
import /redrawn { drawn_at, is_sound, last_at }
import /trend { Trend }

// Whether a time from reading `j` up to the next is in an outage.
spec fn is_outage(trend: Trend, j: Int, time: Int) -> Bool {
  before = trend.readings.get(j) else return false
  if time == before.time { return before.is_missing }
  after = trend.readings.get(j + 1) else return false
  before.time < time < after.time
    and (before.is_missing or after.is_missing or after.time - before.time > trend.settings.max_gap)
}

// A gauge's points are never refused.
pub proof fn kept_points_are_sound(trend: Trend) { claim is_sound(trend.points) }

// Each reading that has a level is read back within its tolerance, which for a bad one is no limit.
pub proof fn readings_come_back(trend: Trend, history: History, reading: Reading) {
  require history.points == trend.points and trend.readings.has(reading) and not reading.is_missing
  claim history.level_at(reading.time) is some(level)
    and (level.thousandths - reading.level * 1000).abs()
      <= trend.settings.tolerance_for(reading) * 1000

  reading_is_drawn(trend, reading)
}

// There's no level at a missing reading, or between it and a neighbor, or in a long silence.
pub proof fn outages_have_no_level(trend: Trend, history: History, j: Int, time: Int) {
  require history.points == trend.points and 0 <= j < trend.readings.size
  require Int.min_value() <= time <= Int.max_value() and is_outage(trend, j, time)
  claim history.level_at(time) is none

  outage_is_not_drawn(trend, j, time)
}
