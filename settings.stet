// A gauge's settings, and what they ask of its readings.

import ./reading { Reading, dropped, passes_within }

// A level that matters, for high water or for low.
pub data Warning {
  level: i32,
  // A reading is near this warning if it's at most this far above or below its level.
  margin: u32,
  // The tolerance for a reading that's near it.
  tolerance: u32,
}

// How one gauge is thinned. Any values are valid, and smaller numbers tend to keep more.
pub data Settings {
  // How far above or below a reading the redrawn line may pass.
  tolerance: u32,
  // In any order. Where several tolerances apply, the smallest counts.
  warnings: List<Warning> = [],
  // A longer time than this between two readings is an outage.
  max_gap: u64,
  // A point is kept as soon as this many readings are pending. That bounds the gauge's memory, and
  // what's lost if the daemon dies.
  max_pending: u32,
  // A reading is bad if its quality has any of these flags. No tolerance applies to it.
  bad_flags: u32 = 0,
}

pub fn Settings.is_bad(self, reading: Reading) -> Bool { (reading.quality & @bad_flags) != 0 }

fn Warning.is_near(self, level: i32) -> Bool { (Int(level) - @level).abs() <= @margin }

// Below, on and above the level are three sides, so that reaching it counts from either direction.
fn Warning.is_crossed(self, before: i32, after: i32) -> Bool {
  (Int(before) - @level).sign() != (Int(after) - @level).sign()
}

// No two levels are further apart than this, so any line meets it.
const unlimited_tolerance = u32.max_value()

pub fn Settings.tolerance_for(self, reading: Reading) -> u32 {
  // It's the smallest of the tolerances that apply.
  claim if not reading.is_missing and not @is_bad(reading) {
    result <= @tolerance and every warning in @warnings {
      if -warning.margin <= reading.level - warning.level <= warning.margin {
        result <= warning.tolerance
      }
    }
  }

  claim result >= @tolerance or any warning in @warnings {
    -warning.margin <= reading.level - warning.level <= warning.margin
      and result == warning.tolerance
  }

  // A missing reading has no level to stay near, and a bad one's isn't believed.
  claim if reading.is_missing or @is_bad(reading) { result == u32.max_value() }

  if not reading.has_level() or @is_bad(reading) { return unlimited_tolerance }

  var tightest = @tolerance
  for warning in @warnings {
    if warning.is_near(reading.level) { tightest = min(tightest, warning.tolerance) }
  }

  tightest
}

// Whether an outage begins or ends between two consecutive readings, or the quality changes. No
// line may bridge that.
pub fn Settings.is_break(self, before: Reading, after: Reading) -> Bool {
  before.quality != after.quality
    or before.is_missing != after.is_missing
    or i128(after.time) - before.time > @max_gap
}

// Whether two consecutive readings both have to be kept. It makes no difference if they're bad.
pub fn Settings.is_event(self, before: Reading, after: Reading) -> Bool {
  // The water never reaches, passes or leaves a warning level unnoticed.
  claim every warning in @warnings {
    if not after.is_missing
        and before.level != after.level
        and min(before.level, after.level) <= warning.level <= max(before.level, after.level) {
      result
    }
  }

  // Nor does a pump switch, an outage or a change of quality go unnoticed.
  claim result or after == Reading { ..before, time: after.time, level: after.level }
  claim result or after.time <= before.time + @max_gap

  // Nothing else is an event.
  claim not result
    or after != Reading { ..before, time: after.time, level: after.level }
    or after.time > before.time + @max_gap
    or (not after.is_missing and before.level != after.level and any warning in @warnings {
      min(before.level, after.level) <= warning.level <= max(before.level, after.level)
    })

  @is_break(before, after)
    or before.pumps != after.pumps
    or (after.has_level()
      and @warnings.any(warning => warning.is_crossed(before.level, after.level)))
}

pub spec fn Settings.is_uneventful(self, run: [Reading]) -> Bool {
  every i in 1..run.size { not @is_event(run[i - 1], run[i]) }
}

pub proof fn Settings.uneventful_is_alike(self, run: [Reading]) {
  require @is_uneventful(run)
  claim every reading in run {
    reading.quality == run[0].quality and reading.is_missing == run[0].is_missing
  }
}

// Whether the line from `from` to `to` is within the tolerance that applies to `reading`.
pub spec fn Settings.tolerates(self, from: Reading, to: Reading, reading: Reading) -> Bool {
  passes_within(from, to, reading, @tolerance_for(reading) * 1000)
}

// Whether a line from `from` to `to` would pass too far from one of `readings`.
pub spec fn Settings.misses(self, from: Reading, to: Reading, readings: [Reading]) -> Bool {
  any reading in readings {
    from.time < reading.time < to.time
      and not reading.is_missing
      and not @is_bad(reading)
      and not @tolerates(from, to, reading)
  }
}

// Whether that line would miss one of `readings`, or drop too many of them.
pub spec fn Settings.rules_out(self, from: Reading, to: Reading, readings: [Reading]) -> Bool {
  @misses(from, to, readings) or dropped(from, to, readings) >= @max_pending
}

// If `rules_out` refused too much, keeping every reading would count as thinning. Whatever the
// tolerances are, it lets a line run along still water.
pub proof fn Settings.allows_still_water(self, from: Reading, to: Reading, readings: [Reading]) {
  require to.level == from.level and every reading in readings { reading.level == from.level }
  require readings.size < @max_pending
  claim not @rules_out(from, to, readings)
}

pub proof fn Settings.ignores_missing_or_bad(self, from: Reading, to: Reading, reading: Reading) {
  require from.time < reading.time < to.time and (reading.is_missing or @is_bad(reading))
  claim @tolerates(from, to, reading)
}
