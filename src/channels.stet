// Runs an action table over a mapping, which is the consecutive frames under one map, and gives
// each sensor its samples and its gaps.
import ./actions { Action, Placement, SensorId, Table }
import ./clock { Tick }
import ./frame { MapId }
import ./slot_map { Sensor, exact_count }

// A reading's time is that of its first word.
pub data Sample { sensor: SensorId, tick: Tick, bits: u32 }

pub type Reason = missing_half | lost_frames | uncertain_counter | unknown_map | invalid_count

// `first` and `last` are the times of the first and last readings that are missing. If the map is
// unknown, they're the first and last ticks of the mapping instead, and there's no count.
pub data Gap { sensor: SensorId, first: Tick, last: Tick, count: Int?, reason: Reason }

// The frames `from..to`, which are either one confirmed frame or a piece of an outage. Their map is
// none if it's unknown.
pub data Span { from: Int, to: Int, is_confirmed: Bool, map: MapId? }

// `spans` has the frames that were passed while the samples and the gaps were made, in order.
pub data Output { samples: List<Sample> = [], gaps: List<Gap> = [], spans: List<Span> = [] }

pub fn Output.clear(edit self) {
  @samples.clear()
  @gaps.clear()
  @spans.clear()
}

// Adds a reading whose words have all arrived. A failed gauge measured nothing, so that's a gap.
fn Output.add_reading(edit self, reading: Sample, sensors: [Sensor]) {
  Sample { sensor, tick, bits } = reading
  if sensors[sensor].is_invalid(bits) {
    @gaps.push(Gap { sensor, first: tick, last: tick, count: 1, reason: :invalid_count })
  } else {
    @samples.push(reading)
  }
}

// A high half that's waiting for its low half.
pub data Half { tick: Tick, word: u16 }

pub type Channels {
  pub readonly halves: List<Half?>,  // By sensor.
  start: Tick = 0,                   // Where the mapping begins.
  // When its map took effect. It has no reading that began before then.
  pub readonly map_start: Tick = 0,
}

pub fn Channels.new(sensor_count: Size) -> Channels {
  Channels { halves: List.filled_by(sensor_count, _ => none) }
}

// Begins a mapping, once any earlier one is finished.
pub fn Channels.begin(edit self, start: Tick) { (@start, @map_start) = (start, start) }

// Says that the map is older than the recording, so that a low half whose high half was sent before
// the recording began is a gap.
pub fn Channels.backdate(edit self, map_start: Tick) { @map_start = map_start }

// Hands out the words of the frame that begins at `start`. It's inline for speed.
pub inline fn Channels.split(
  edit self,
  sensors: [Sensor],
  table: Table,
  start: Tick,
  words: [u16],
  edit output: Output,
) {
  spec heard = words_from(table, start, words)
  spec earlier = old output.samples

  // A half that waits is one that was waiting, or else is one of these words.
  claim are_halves_from(@halves, old @halves, heard)

  // Each new sample ends in one of these words, and none has its sensor's invalid count.
  claim earlier.is_prefix_of(output.samples)
  claim every sample in output.samples[earlier.size..] { is_made_of(sample, old @halves, heard) }
  claim every sample in output.samples[earlier.size..] {
    not is_invalid_count(sample.sensor, sample.bits, sensors)
  }

  // Each whole word gives a sample, or a gap if it's an invalid count.
  claim every one in heard {
    is_settled_if_whole(one, sensors, output.samples[earlier.size..], output.gaps)
  }

  // Each low half ends a sample, or else its reading is a gap.
  claim every one in heard { is_settled_if_low(one, sensors, old @map_start, output) }

  // No measurement is thrown away as invalid.
  claim every gap in output.gaps[(old output.gaps).size..] {
    if gap.reason == :invalid_count { is_invalid_reading(gap, sensors, old @halves, heard) }
  }

  row = table.actions[start % table.actions.size..][..words.size]
  for slot, word in words {
    invariant are_halves_from(@halves, old @halves, heard)
    invariant every sample in output.samples[earlier.size..] {
      is_made_of(sample, old @halves, heard)
    }

    invariant every gap in output.gaps[(old output.gaps).size..] {
      if gap.reason == :invalid_count { is_invalid_reading(gap, sensors, old @halves, heard) }
    }

    prove heard[slot] == Word { tick: start + slot, action: row[slot], bits: word }
    @apply(sensors, row[slot], start + slot, word, edit output)
  }
}

fn Channels.apply(
  edit self,
  sensors: [Sensor],
  action: Action,
  tick: Tick,
  word: u16,
  edit output: Output,
) {
  // A whole word is one reading, at its own tick.
  claim if action is :whole(sensor) {
    output.has_gained(old output, Sample { sensor, tick, bits: word }, sensors)
  }

  // A skipped word gives nothing, and nor does a high half by itself.
  claim if action is :skip | :high(_) { output == old output }

  // A low half is joined to its own high half and no other. Without that, it's a gap, unless the
  // map is too new for the high half to have been sent.
  claim if action is :low(sensor, distance) {
    if (old @halves)[sensor] is some(high) and high.tick + distance == tick {
      joined = Sample { sensor, tick: high.tick, bits: u32(high.word) * 65_536 + word }
      output.has_gained(old output, joined, sensors)
    } else if tick - distance >= @map_start {
      output.samples == old output.samples
        and output.gaps == old output.gaps + [missing_half(sensor, tick - distance)]
    } else {
      output == old output
    }
  }

  // A high half waits, a low half ends the wait, and no word touches another sensor's half.
  claim @halves == match action {
    :high(sensor) => (old @halves).with_item_at(sensor, Half { tick, word })
    :low(sensor, _) => (old @halves).with_item_at(sensor, none)
    :skip | :whole(_) => old @halves
  }

  claim @start == old @start and @map_start == old @map_start

  match action {
    :skip => {}
    :whole(sensor) => output.add_reading(Sample { sensor, tick, bits: word }, sensors)
    :high(sensor) => @halves[sensor] = Half { tick, word }
    :low(sensor, distance) => {
      began = tick - distance
      if @halves[sensor].take() is some(high) and high.tick == began {
        bits = (u32(high.word) << 16) + word
        output.add_reading(Sample { sensor, tick: began, bits }, sensors)
      } else if began >= @map_start {
        output.gaps.push(missing_half(sensor, began))
      }
    }
  }
}

// A reading is one gap if it has its sensor's invalid count, and otherwise one sample, unchanged.
spec fn Output.has_gained(self, before: Output, reading: Sample, sensors: [Sensor]) -> Bool {
  Sample { sensor, tick, bits } = reading
  if is_invalid_count(sensor, bits, sensors) {
    gap = Gap { sensor, first: tick, last: tick, count: 1, reason: :invalid_count }
    @samples == before.samples and @gaps == before.gaps + [gap]
  } else {
    @samples == before.samples + [reading] and @gaps == before.gaps
  }
}

pub spec fn is_invalid_count(id: SensorId, bits: Int, sensors: [Sensor]) -> Bool {
  sensor = sensors.get(id) else return false
  sensor.invalid is some(count) and count == exact_count(bits, sensor.encoding)
}

// Lists the readings that would have ended in the ticks `from..to`, whose frames can't be used. It
// takes the same time however many frames that is.
pub fn Channels.skip(
  edit self,
  table: Table,
  from: Tick,
  to: Tick,
  reason: Reason,
  edit output: Output,
) {
  // Frames that can't be used give no sample, and no half.
  claim output.samples == old output.samples
  claim are_halves_from(@halves, old @halves, [])

  // A half that stops waiting becomes a gap.
  claim are_dropped_halves_listed(old @halves, @halves, output.gaps)

  // Every other gap is a run of its sensor's readings that would have ended in these ticks.
  spec earlier = old output.gaps
  claim earlier.is_prefix_of(output.gaps)
  claim every gap in output.gaps[earlier.size..] {
    is_dropped_half(gap, old @halves, @halves)
      or (gap.reason == reason and is_run_within(gap, table, from, to))
  }

  for sensor, placements in table.placements {
    invariant earlier.is_prefix_of(output.gaps)

    schedule = Schedule { placements, cycle: table.actions.size }
    var first = schedule.count_ended_before(from)
    end = schedule.count_ended_before(to)
    if first == end { continue }

    if @halves[sensor].take() is some(high) {
      output.gaps.push(missing_half(sensor, high.tick))
      first += 1
    } else if schedule.tick_of(first) < @start {
      first += 1
    }

    if first < end {
      output.gaps.push(Gap {
        sensor,
        first: schedule.tick_of(first),
        last: schedule.tick_of(end - 1),
        count: end - first,
        reason,
      })
    }
  }
}

spec fn are_dropped_halves_listed(before: [Half?], after: [Half?], gaps: [Gap]) -> Bool {
  every sensor: SensorId {
    if before.get(sensor) is some(some(high)) and after.get(sensor) != before.get(sensor) {
      gaps.has(missing_half(sensor, high.tick))
    }
  }
}

spec fn is_dropped_half(gap: Gap, before: [Half?], after: [Half?]) -> Bool {
  before.get(gap.sensor) is some(some(high))
    and after.get(gap.sensor) is some(none)
    and gap == missing_half(gap.sensor, high.tick)
}

spec fn is_run_within(gap: Gap, table: Table, from: Tick, to: Tick) -> Bool {
  placements = table.placements.get(gap.sensor) else return false
  schedule = Schedule { placements, cycle: table.actions.size }
  any first: Tick {
    any last: Tick {
      first <= last
        and gap.count == last + 1 - first
        and gap.first == schedule.start_of(first)
        and gap.last == schedule.start_of(last)
        and from <= schedule.end_of(first)
        and schedule.end_of(last) < to
    }
  }
}

// Ends the mapping just before the tick `end`. A reading that has begun and not ended becomes a
// gap, whether or not its high half arrived.
pub fn Channels.finish(edit self, table: Table, end: Tick, edit output: Output) {
  claim output.samples == old output.samples
  claim are_halves_from(@halves, old @halves, [])
  claim every sensor, _ in table.placements { @halves.get(sensor) is some(none) }

  for sensor, placements in table.placements {
    schedule = Schedule { placements, cycle: table.actions.size }
    began = schedule.tick_of(schedule.count_ended_before(end))
    if @start <= began < end { output.gaps.push(missing_half(sensor, began)) }
    @halves[sensor] = none
  }
}

fn missing_half(sensor: SensorId, tick: Tick) -> Gap {
  claim result.sensor == sensor and result.first == tick and result.last == tick
  claim result.count == 1 and result.reason == :missing_half

  Gap { sensor, first: tick, last: tick, count: 1, reason: :missing_half }
}

// One sensor's readings, repeated in every cycle since tick 0, and numbered from 0.
pub data Schedule { placements: [Placement], cycle: Int }

pub fn Schedule.count_ended_before(self, tick: Tick) -> Int {
  proved require @is_valid()

  claim 0 <= result <= tick
  claim every number: Tick { (number < result) == (@end_of(number) < tick) }

  in_last_cycle = @placements.partition_point(placement => placement.last < tick % @cycle)
  proof positions_keep_up(@placements, @placements.size - 1)
  tick / @cycle * @placements.size + in_last_cycle
}

// Readings don't overlap, so at most one has begun and not ended.
pub fn Schedule.count_begun_before(self, tick: Tick) -> Int {
  proved require @is_valid()

  ended = @count_ended_before(tick)
  if @tick_of(ended) < tick { ended + 1 } else { ended }
}

pub fn Schedule.tick_of(self, number: Int) -> Int {
  number / @placements.size * @cycle + @placements[number % @placements.size].first
}

spec fn Schedule.start_of(self, number: Tick) -> Int {
  if @placements.size == 0 { return 0 }
  number / @placements.size * @cycle + @placements[number % @placements.size].first
}

spec fn Schedule.end_of(self, number: Tick) -> Int {
  if @placements.size == 0 { return 0 }
  number / @placements.size * @cycle + @placements[number % @placements.size].last
}

pub spec fn Schedule.is_valid(self) -> Bool {
  @placements.size > 0
    and actions.is_in_order(@placements)
    and every placement in @placements { placement.last < @cycle }
}

// Each reading takes a word at least.
proof fn positions_keep_up(placements: [Placement], index: Int) {
  require actions.is_in_order(placements), 0 <= index < placements.size
  claim placements[index].last >= index

  if index > 0 { positions_keep_up(placements, index - 1) }
}

// A word of the stream, with its time and what its map says to do with it.
pub spec data Word { tick: Int, action: Action, bits: Int }

pub spec fn words_from(table: Table, start: Int, words: [u16]) -> [Word] {
  range_list(0, words.size).map(slot => Word {
    tick: start + slot,
    action: table.actions.get(start % table.actions.size + slot) else :skip,
    bits: words.get(slot) else 0,
  })
}

// Whether this high half of a sensor's was already `waiting`, or is among the words `heard`.
pub spec fn is_high_half(
  sensor: Int,
  tick: Int,
  bits: Int,
  waiting: [Half?],
  heard: [Word],
) -> Bool {
  (waiting.get(sensor) is some(some(half)) and half.tick == tick and half.word == bits)
    or any word in heard {
      word.action is :high(owner) and owner == sensor and word.tick == tick and word.bits == bits
    }
}

pub spec fn are_halves_from(halves: [Half?], waiting: [Half?], heard: [Word]) -> Bool {
  every sensor, half in halves {
    if half is some(high) { is_high_half(sensor, high.tick, high.word, waiting, heard) }
  }
}

// A sample is one whole word of its sensor's, or else a low half and the high half that it names.
pub spec fn is_made_of(sample: Sample, waiting: [Half?], heard: [Word]) -> Bool {
  any word in heard {
    match word.action {
      :whole(sensor) =>
        sample.sensor == sensor and sample.tick == word.tick and sample.bits == word.bits
      :low(sensor, distance) => sample.sensor == sensor
        and sample.tick + distance == word.tick
        and sample.bits % 65_536 == word.bits
        and is_high_half(sensor, sample.tick, sample.bits / 65_536, waiting, heard)
      :skip | :high(_) => false
    }
  }
}

// Whether the words at a gap's time really make its sensor's invalid count.
spec fn is_invalid_reading(gap: Gap, sensors: [Sensor], waiting: [Half?], heard: [Word]) -> Bool {
  any reading: Sample {
    reading.sensor == gap.sensor
      and reading.tick == gap.first
      and is_made_of(reading, waiting, heard)
      and is_invalid_count(reading.sensor, reading.bits, sensors)
  }
}

pub spec fn is_settled_if_whole(
  word: Word,
  sensors: [Sensor],
  samples: [Sample],
  gaps: [Gap],
) -> Bool {
  :whole(sensor) = word.action else return true
  if is_invalid_count(sensor, word.bits, sensors) {
    return has_gap(gaps, sensor, word.tick, :invalid_count)
  }

  any sample in samples {
    sample.sensor == sensor and sample.tick == word.tick and sample.bits == word.bits
  }
}

pub spec fn is_settled_if_low(
  word: Word,
  sensors: [Sensor],
  map_start: Int,
  output: Output,
) -> Bool {
  :low(sensor, distance) = word.action else return true
  began = word.tick - distance
  can_be_invalid = sensors.get(sensor)?.invalid is not none
  began < map_start
    or output.samples.any(sample => sample.sensor == sensor and sample.tick == began)
    or has_gap(output.gaps, sensor, began, :missing_half)
    or (can_be_invalid and has_gap(output.gaps, sensor, began, :invalid_count))
}

spec fn has_gap(gaps: [Gap], sensor: SensorId, tick: Int, reason: Reason) -> Bool {
  gaps.any(gap => gap.sensor == sensor and gap.first == tick and gap.reason == reason)
}
