// Thins a stream of water levels to the few readings that are needed to redraw it.
//
// The rules that the points follow are the claims on Trend. The claims here say that a gauge's
// trend has exactly the readings that were pushed, and the points that were returned, and that no
// line stops short.

// A panic would abort the daemon.
must not panic

import ./fan { Fan, has_slope }
import ./history  // This puts its exports in the library too.
import ./longest {
  are_longest, is_kept, longest_in_run_is_longest, required_end_is_longest, stay_longest,
}
import ./reading { Point, Reading, is_in_order }
import ./settings { Settings }
import ./trend { Trend }

// A reading was refused because it wasn't later than the one before, which was at `latest`.
pub data OutOfOrder { latest: Int }

// One gauge's state.
pub type Gauge {
  pub readonly trend: Trend,
  // The last reading that was kept, and then the pending ones.
  run: List<Reading> = [],
  fan: Fan,
  // The readings that have to be kept, however well a line would pass them. `push` and `flush`
  // claim just which those are.
  pub readonly required: ProofOnly<List<Reading>> = proof_only([]),
}
  claim is_in_order(@run) and @run.first() == @trend.readings.last()
  claim @trend.settings.is_uneventful(@run)
  claim if @run.is_empty() { @fan == Fan.new() } else { @fan.describes(@run, @trend.settings) }
  claim @run.is_empty() or @fan.is_thorough(@run, @trend.settings)
  claim @fan.has_room(@trend.settings) and not @fan.slopes.is_empty()
  // **Longest lines.** No line could go further than it does, whatever is pushed later.
  claim are_longest(@trend.settings, @trend.points, @pushed(), @required)
  // **Required.** Each reading that has to be kept has been.
  claim every reading in @required { is_kept(@trend.points, reading) }
  // **Settings.** This is proved of each method. The C header lists it as not proved, so `push`
  // and `flush`, the only exports that edit a gauge, each claim it again.
  claim every method { identical(@trend.settings, old @trend.settings) }

spec fn Gauge.pending(self) -> [Reading] {
  if @run.is_empty() { [] } else { @run[1..] }
}

pub spec fn Gauge.pushed(self) -> [Reading] { @trend.readings + @pending() }

spec fn Gauge.required_by(self, reading: Reading) -> [Reading] {
  latest = @pushed().last() else return [reading]
  if @trend.settings.is_event(latest, reading) { [latest, reading] } else { [] }
}

// Makes a gauge, with its own copy of the settings.
export fn Gauge.new(settings: Settings) -> Gauge {
  claim result.trend.settings == settings and result.pushed().is_empty()
  claim result.required.is_empty()

  Gauge { trend: Trend.new(settings), fan: Fan.new() }
}

// Takes the next reading, and returns the points to store, oldest first. Usually there are none.
export fn Gauge.push(edit self, reading: Reading) -> List<Point> fails OutOfOrder {
  claim fails == ((old self).pushed().last() is some(latest) and reading.time <= latest.time)
  claim if (old self).pushed().last() is some(latest) and reading.time <= latest.time {
    fails OutOfOrder { latest: latest.time }
  }

  claim if fails { identical(self, old self) }
  claim if succeeds { @pushed() == (old self).pushed() + [reading] }
  claim if succeeds { @trend.points == old @trend.points + result }
  claim if succeeds { @pending().size < max(@trend.settings.max_pending, 1) }
  claim identical(@trend.settings, old @trend.settings)
  claim terminates

  // **Events.** An event is never held back.
  claim if succeeds
      and (old self).pushed().last() is some(latest)
      and @trend.settings.is_event(latest, reading) {
    @pending().is_empty()
  }

  // **No delay.** Readings only wait while one line could still pass them all.
  claim if succeeds { has_slope(@run, @trend.settings) }

  // **Longest lines.** Only the first reading and the two sides of an event are required.
  claim if succeeds { @required == old @required + (old self).required_by(reading) }

  previous = @run.last() else return @keep(reading)
  if reading.time <= previous.time { fail OutOfOrder { latest: previous.time } }
  if @trend.settings.is_event(previous, reading) { return @keep(reading) }

  proof stay_longest(@trend.settings, @trend.points, @pushed(), @required, [reading], [])
  spec before = @pushed()
  @run.push(reading)
  prove @pushed() == before + [reading]
  @settle(is_final: false)
}

// Returns the points that cover all the pending readings. Call it before dropping the gauge, or
// whenever storage has to be up to date. Later readings carry on from the last point.
export fn Gauge.flush(edit self) -> List<Point> {
  claim @trend.readings == (old self).pushed() and @pending().is_empty()
  claim @trend.points == old @trend.points + result
  claim identical(@trend.settings, old @trend.settings)
  claim terminates

  // **Longest lines.** A flush only requires the latest reading.
  claim @required == old @required + @pushed().last_items(1)

  @settle(is_final: true)
}

// The furthest that any line so far passes above or below a reading, in thousandths of a level's
// unit, rounded up. Bad readings don't count, and nor do pending ones until a line covers them.
export fn Gauge.largest_error_thousandths(self) -> Int {
  claim result == @trend.largest_error

  @trend.largest_error
}

// Keeps a new reading and the one before it, and starts a new run.
fn Gauge.keep(edit self, reading: Reading) -> List<Point> {
  proved require if @pushed().last() is some(latest) { latest.time < reading.time }
  claim @trend.readings == (old self).pushed() + [reading] and @pending().is_empty()
  claim @trend.points == old @trend.points + result
  claim @required == old @required + (old self).pushed().last_items(1) + [reading]

  var points = @flush()
  spec before = @pushed()
  proof stay_longest(@trend.settings, @trend.points, before, @required, [reading], [reading])
  @required = proof_only(@required + [reading])

  // The new reading is required, so the line to it can't go further.
  proof if @run.last() is some(previous) {
    required_end_is_longest(@trend.settings, previous, reading, before + [reading], @required)
  }

  points.push(@trend.step(@run.last(), reading))
  @run = [reading]
  points
}

// Keeps the end of each line that can't get longer. If `is_final`, none can.
fn Gauge.settle(edit self, is_final: Bool) -> List<Point> {
  claim @pushed() == (old self).pushed()
  claim @required == if is_final { old @required + @pushed().last_items(1) } else { old @required }
  claim @trend.points == old @trend.points + result
  claim if is_final { @pending().is_empty() }
  claim @pending().size < max(@trend.settings.max_pending, 1)
  claim has_slope(@run, @trend.settings)

  if @run.is_empty() { return [] }

  if is_final {
    proof stay_longest(@trend.settings, @trend.points, @pushed(), @required, [], @run.last_items(1))
    @required = proof_only(@required + @run.last_items(1))
  }

  spec pushed = @trend.readings + @run[1..]
  prove is_in_order(pushed)
  var points = List<Point>(), start = 0
  while start < @run.size - 1 {
    decreases @run.size - start
    invariant @fan.has_room(@trend.settings) and not @fan.slopes.is_empty()
    invariant 0 <= start < @run.size and @trend.readings.last() == @run[start]
    invariant @fan.describes(@run[start..], @trend.settings)
    invariant @fan.is_thorough(@run[start..], @trend.settings)
    invariant pushed == @trend.readings + @run[start + 1..]
    invariant are_longest(@trend.settings, @trend.points, pushed, @required)
    invariant every reading in @required {
      is_kept(@trend.points, reading) or (is_final and reading == @run[@run.size - 1])
    }

    rest = @run[start..]
    is_over = @fan.advance(rest, @trend.settings)
    if not is_over and not is_final { break }

    proof longest_in_run_is_longest(@trend.settings, pushed, @required, rest, @fan.end)
    points.push(@trend.span(rest[..@fan.end + 1]))

    // The fan may have seen readings past its end. The next one looks at those again.
    start += @fan.end
    @fan = Fan.new()
  }

  if start > 0 { @run.remove_range(0, start) }
  prove @pushed() == pushed
  points
}
