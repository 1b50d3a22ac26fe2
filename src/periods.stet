// Sorts one part's samples and gaps into periods, and holds each period until it's complete.
import ./actions { SensorId, max_turns }
import ./channels { Gap, Output, Schedule, Span }
import ./clock { Counter, SlotCount, Tick, Timing }
import ./slot_map { SlotMap, count_of }
import ./tally { Point, Tally }

pub type Seconds = Int where 1 <= it <= 86_400, "has to be from 1 to 86400"

// The frames `from..to`. Consecutive periods with no confirmed frame count as one.
pub data Period {
  from: Int,
  to: Int,
  unknown_frames: Int = 0,
  // These have only the sensors with readings, since hundreds of short periods can be open at once.
  tallies: Map<SensorId, Tally> = Map(),
  missing: Map<SensorId, Int> = Map(),
}

pub type Periods {
  length: Int,  // In frames.
  slots: SlotCount,
  open: List<Period> = [],  // In order. The last ends with the latest confirmed frame.
} where length > 0
  // No time is in two periods, or falls between them.
  claim are_consecutive(@open)

pub fn Periods.new(seconds: Seconds, timing: Timing) -> Periods {
  Periods { length: seconds * timing.rate, slots: timing.slots }
}

// Counts the part's next output.
pub fn Periods.add(edit self, output: Output, slot_map: SlotMap) {
  // Every reading is counted once, for its own sensor.
  claim every id: SensorId {
    samples_in(@open, id)
      == samples_in(old @open, id) + output.samples.count(one => one.sensor == id)
  }

  claim every id: SensorId {
    missing_in(@open, id) == missing_in(old @open, id) + listed_in(output.gaps, id)
  }

  for span in output.spans {
    if span.is_confirmed { @add_frame(span.from) }
  }

  for span in output.spans {
    if span.map is none { @add_unknown(span) }
  }

  for sample in output.samples {
    count = count_of(sample.bits, slot_map.sensors[sample.sensor].encoding)
    @add_sample(sample.sensor, Point { count, tick: sample.tick })
  }

  for gap in output.gaps {
    count = gap.count else continue
    if count == 1 {
      @add_missing(gap.sensor, gap.first, 1)
    } else {
      @add_run(gap, count, schedule_of(gap, output.spans, slot_map))
    }
  }
}

// Extends the periods to the end of this confirmed frame.
fn Periods.add_frame(edit self, counter: Counter) {
  require counter >= (@open.last()?.to else 0)

  claim has_same_counts(@open, old @open)

  edit last = @open.last() else {
    @open.push(Period { from: counter, to: counter + 1 })
    return
  }

  start = counter - counter % @length
  if start < last.to {
    last.to = counter + 1
    return
  }

  end = last.to.round_up(@length)
  last.to = end
  if end < start { @open.push(Period { from: end, to: start }) }
  @open.push(Period { from: start, to: counter + 1 })
}

fn Periods.add_unknown(edit self, span: Span) {
  claim has_same_counts(@open, old @open)

  for edit period in @open[@index_of(span.from * @slots)..] {
    if period.from >= span.to { break }
    period.unknown_frames += min(span.to, period.to) - max(span.from, period.from)
  }
}

fn Periods.add_sample(edit self, sensor: SensorId, point: Point) {
  claim every id: SensorId {
    samples_in(@open, id) == samples_in(old @open, id) + if id == sensor { 1 } else { 0 }
  }

  claim every id: SensorId { missing_in(@open, id) == missing_in(old @open, id) }

  @open[@index_of(point.tick)].tallies.get_or_insert(sensor, Tally.new()).add(point)
}

fn Periods.add_missing(edit self, sensor: SensorId, tick: Tick, count: Int) {
  claim has_only_lost(@open, old @open, sensor, count)

  @open[@index_of(tick)].missing.get_or_insert(sensor, 0) += count
}

// Divides a gap's `count` readings among the periods in which they began, without visiting each.
fn Periods.add_run(edit self, gap: Gap, count: Int, schedule: Schedule) {
  proved require schedule.is_valid()
  require count >= 0

  claim has_only_lost(@open, old @open, gap.sensor, count)

  var next = schedule.count_ended_before(gap.first)
  end = next + count
  while next < end {
    tick = schedule.tick_of(next)
    period_end = @open[@index_of(tick)].to * @slots
    inside = min(schedule.count_begun_before(period_end), end) - next
    @add_missing(gap.sensor, tick, inside)
    next += inside
  }
}

// Only the first of a gap's readings can begin before its outage, so the last one gives the map.
fn schedule_of(gap: Gap, spans: [Span], slot_map: SlotMap) -> Schedule {
  counter = gap.last / slot_map.timing.slots
  span = spans.first_where(one => counter < one.to) else panic("a gap comes with its outage")
  map = span.map else panic("a gap with a count has a known map")
  table = slot_map.tables[map]
  Schedule { placements: table.placements[gap.sensor], cycle: table.actions.size }
}

// A tick from before the part's first frame is in its first period.
fn Periods.index_of(self, tick: Tick) -> Int {
  claim if result < @open.size {
    (result == 0 or @open[result].from * @slots <= tick) and tick < @open[result].to * @slots
  }

  @open.partition_point(period => period.to * @slots <= tick)
}

// Removes the periods that can gain no more readings. A reading's words are all in one cycle, so
// it's a sample or a gap within `max_turns` frames, counting the one in which it began.
pub fn Periods.take_complete(edit self) -> List<Period> {
  claim identical(result + @open, old @open)

  // No period waits for 256 frames, so the number that are held is limited too.
  claim every period in @open { @open[@open.size - 1].to - period.to < 256 }
  claim @open.size <= 256

  now = @open.last()?.to else return []
  var complete = List<Period>()
  while @open[0].to - 1 + max_turns <= now { complete.push(@open.remove(0)) }
  proof each_takes_a_frame(@open, @open.size - 1)
  complete
}

// Ends the part.
pub fn Periods.take_all(edit self) -> List<Period> { replace(edit @open, []) }

spec fn are_consecutive(periods: [Period]) -> Bool {
  every i, period in periods {
    0 <= period.from < period.to and (i == 0 or periods[i - 1].to == period.from)
  }
}

spec fn samples_in(periods: [Period], sensor: SensorId) -> Int {
  periods.sum(period => period.tallies.get(sensor)?.samples else 0)
}

spec fn missing_in(periods: [Period], sensor: SensorId) -> Int {
  periods.sum(period => period.missing.get(sensor) else 0)
}

spec fn listed_in(gaps: [Gap], sensor: SensorId) -> Int {
  gaps.sum(gap => if gap.sensor == sensor { gap.count else 0 } else { 0 })
}

spec fn has_same_counts(after: [Period], before: [Period]) -> Bool {
  every id: SensorId {
    samples_in(after, id) == samples_in(before, id)
      and missing_in(after, id) == missing_in(before, id)
  }
}

// `sensor` has `count` more missing readings, and that has moved no mean, deviation or peak.
spec fn has_only_lost(after: [Period], before: [Period], sensor: SensorId, count: Int) -> Bool {
  after.size == before.size
    and (every i, period in after { identical(period.tallies, before[i].tallies) })
    and every id: SensorId {
      samples_in(after, id) == samples_in(before, id)
        and missing_in(after, id) == missing_in(before, id) + if id == sensor { count } else { 0 }
    }
}

proof fn each_takes_a_frame(periods: [Period], index: Int) {
  require are_consecutive(periods), 0 <= index < periods.size
  claim periods[index].to >= periods[0].to + index

  if index > 0 { each_takes_a_frame(periods, index - 1) }
}
