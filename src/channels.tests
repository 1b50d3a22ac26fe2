const sway: SensorId = 0
const strain: SensorId = 1
const heat: SensorId = 2

// A cycle is nine ticks.
const map_text = """
  rate 1
  slots 3
  sensor sway i16 invalid -32768
  sensor strain u32 invalid 65537
  sensor heat u16
  map 1 turns 3
    sway 0 2
    strain 1@0+1@2
    heat 1@1
  """

fn sensors() -> List<Sensor> { slot_map.compile(map_text).sensors }

fn three_turns() -> Table { slot_map.compile(map_text).tables.values()[0] }

fn samples_of(output: Output, sensor: SensorId) -> List<(Int, u32)> {
  output.samples.filter(one => one.sensor == sensor).map(one => (Int(one.tick), one.bits))
}

test "fast, shared and split readings go to their sensors" {
  var channels = Channels.new(3), output = Output {}
  channels.split(sensors(), three_turns(), 9, [1, 0x1234, 2], edit output)
  channels.split(sensors(), three_turns(), 12, [3, 77, 4], edit output)
  channels.split(sensors(), three_turns(), 15, [5, 0x5678, 6], edit output)
  channels.finish(three_turns(), 18, edit output)

  expect samples_of(output, sway) == [(9, 1), (11, 2), (12, 3), (14, 4), (15, 5), (17, 6)]
  expect samples_of(output, strain) == [(10, 0x1234_5678)]
  expect samples_of(output, heat) == [(13, 77)]
  expect output.gaps.is_empty()
}

test "a half at either end of the stream is a gap" {
  var channels = Channels.new(3), output = Output {}
  channels.split(sensors(), three_turns(), 6, [0, 0, 0], edit output)
  channels.split(sensors(), three_turns(), 9, [0, 0, 0], edit output)
  channels.finish(three_turns(), 12, edit output)

  expect samples_of(output, strain).is_empty()
  expect output.gaps == [missing_half(strain, 1), missing_half(strain, 10)]
}

test "halves from different cycles aren't joined" {
  var channels = Channels.new(3), output = Output {}
  channels.split(sensors(), three_turns(), 0, [0, 0x1234, 0], edit output)
  channels.split(sensors(), three_turns(), 15, [0, 0x5678, 0], edit output)
  expect samples_of(output, strain).is_empty()
}

fn lost(sensor: SensorId, first: Tick, last: Tick, count: Int) -> Gap {
  Gap { sensor, first, last, count, reason: :lost_frames }
}

test "a lost frame between two halves doesn't spoil their reading" {
  var channels = Channels.new(3), output = Output {}
  channels.split(sensors(), three_turns(), 0, [0, 0x1234, 0], edit output)
  channels.skip(three_turns(), 3, 6, :lost_frames, edit output)
  channels.split(sensors(), three_turns(), 6, [0, 0x5678, 0], edit output)

  expect samples_of(output, strain) == [(1, 0x1234_5678)]
  expect output.gaps == [lost(sway, 3, 5, 2), lost(heat, 4, 4, 1)]
}

test "an outage of a trillion cycles is counted exactly" {
  cycles = 1_000_000_000_000
  end = 9 * cycles
  var channels = Channels.new(3), output = Output {}
  channels.split(sensors(), three_turns(), 0, [0, 0, 0], edit output)
  channels.skip(three_turns(), 3, end, :lost_frames, edit output)

  expect output.gaps == [
    lost(sway, 3, end - 1, 6 * cycles - 2),
    missing_half(strain, 1),
    lost(strain, 10, end - 8, cycles - 1),
    lost(heat, 4, end - 5, cycles),
  ]
}

test "a lost frame doesn't list a reading that began before the recording" {
  var channels = Channels.new(3), output = Output {}
  channels.begin(3)
  channels.backdate(0)
  channels.split(sensors(), three_turns(), 3, [0, 0, 0], edit output)
  channels.skip(three_turns(), 6, 9, :lost_frames, edit output)
  expect output.gaps == [lost(sway, 6, 8, 2)]
}

fn one_cycle(words: [u16]) -> Output {
  var channels = Channels.new(3), output = Output {}
  for start in [0, 3, 6] {
    channels.split(sensors(), three_turns(), start, words[start..][..3], edit output)
  }

  output
}

fn invalid_at(sensor: SensorId, tick: Tick) -> Gap {
  Gap { sensor, first: tick, last: tick, count: 1, reason: :invalid_count }
}

test "an invalid count is a gap, for its own sensor only" {
  output = one_cycle([0x8000, 0, 0x8001, 0x7fff, 0x8000, 0x8000, 0, 0x8000, 1])
  expect output.gaps == [invalid_at(sway, 0), invalid_at(sway, 5)]
  expect samples_of(output, sway) == [(2, 0x8001), (3, 0x7fff), (6, 0), (8, 1)]
  expect samples_of(output, strain) == [(1, 0x8000)] and samples_of(output, heat) == [(4, 0x8000)]
}

test "a split reading is invalid by its whole count, and never by one half" {
  (high, low) = (u16(each(0..3)), u16(each(0..3)))
  output = one_cycle([0, high, 0, 0, 0, 0, 0, low, 0])
  if high == 1 and low == 1 {
    expect samples_of(output, strain).is_empty() and output.gaps == [invalid_at(strain, 1)]
  } else {
    expect samples_of(output, strain) == [(1, u32(high) * 65_536 + low)] and output.gaps.is_empty()
  }
}
