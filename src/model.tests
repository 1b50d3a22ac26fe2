// Checks the splitter against what was really sent, on random maps with random changes and faults.
// It also compares it with a plain receiver, which knows the reason for each gap.
// The model keeps the whole recording in memory, and uses no action table.
import random { Rng }
import ./channels { Gap, Output, Reason, Sample, Span }
import ./frame { Announcement, Frame }
import ./link { Heard, slots }
import ./parts { outputs_of }
import ./plain_stats
import ./receiver { Layout, Place }
import ./slot_map
import ./splitter { Splitter, Totals }

const frame_count = 60
const map_count = 3
const sensor_count = 4  // Those with odd numbers have 32 bits.

// Invalid counts are made of these words, which are common enough for readings to match them.
const marker_words: List<u16> = [0x8000, 0x0001]

// `first` and `last` are ticks. A reading is cut off if the map changes before its last word.
data Sent { sensor: u16, first: Int, last: Int, bits: u32, is_cut_off: Bool }

fn random_layout(edit rng: Rng) -> Layout {
  turns = 1 + rng.below(5)
  var places = List<Place>(), highs = Map<u16, Int>()
  for position in 0..turns * slots {
    sensor = u16(rng.below(sensor_count))
    if sensor % 2 == 0 {
      places.push(Place { sensor, first: position, last: position })
    } else if highs.swap_remove(sensor) is some(first) {
      places.push(Place { sensor, first, last: position })
    } else {
      highs[sensor] = position
    }
  }

  Layout { turns, places }
}

fn word_text(position: Int) -> Text { "{position % slots}@{position / slots}" }

fn place_text(place: Place) -> Text {
  word_text(place.first) + if place.first == place.last { "" } else { "+{word_text(place.last)}" }
}

// These sensors have no sign or scale, so their counts are their bits.
fn raw_sensor_lines(invalid: [u32?]) -> Text {
  var text = ""
  for sensor in 0..sensor_count {
    setting = if invalid[sensor] is some(bits) { " invalid {bits}" } else { "" }
    text += "sensor s{sensor} u{16 + 16 * (sensor % 2)}{setting}\n"
  }

  text
}

fn map_text(rate: Int, sensor_lines: Str, layouts: [Layout]) -> Text {
  var text = "rate {rate}\nslots {slots}\n{sensor_lines}"
  for id, layout in layouts {
    text += "map {id} turns {layout.turns}\n"
    for sensor, places in layout.places.group_by(place => place.sensor) {
      text += "s{sensor} {places.map(place_text).join(" ")}\n"
    }
  }

  text
}

fn random_marker(edit rng: Rng) -> u16 { marker_words[rng.below(marker_words.size)] }

fn random_word(edit rng: Rng) -> u16 {
  if rng.chance(0.3) { random_marker(edit rng) } else { u16.wrap(rng.next()) }
}

fn random_invalid(sensor: Int, edit rng: Rng) -> u32? {
  if rng.chance(0.5) { return none }

  high: u32 = if sensor % 2 == 0 { 0 } else { random_marker(edit rng) }
  high * 65_536 + random_marker(edit rng)
}

// Returns frames of noise, and the map that each one uses.
fn random_frames(start: Int, count: Int, edit rng: Rng) -> (List<Frame>, List<u8>) {
  var announcement = Announcement { serial: 0xfffe, at: start, from: 0, to: 0 }
  var frames = List<Frame>(), maps = List<u8>(), map = u8(0)
  for counter in start..start + count {
    if counter > announcement.at and rng.chance(0.2) {
      serial = announcement.serial +% 1
      to = u8((Int(map) + 1 + rng.below(map_count - 1)) % map_count)
      announcement = Announcement { serial, at: counter + rng.below(4), from: map, to }
    }

    if counter == announcement.at { map = announcement.to }
    maps.push(map)
    frames.push(Frame {
      counter,
      announcement,
      words: List.filled_by(slots, _ => random_word(edit rng)),
    })
  }

  (frames, maps)
}

fn readings_in(frames: [Frame], maps: [u8], layouts: [Layout]) -> List<Sent> {
  words = frames.flat_map(one => one.words)
  origin = frames[0].counter * slots
  var sent = List<Sent>()
  for at, word in words {
    map = maps[at / slots]
    place = layouts[map].place_at(origin + at) else continue
    end = at + place.last - place.first
    is_cut_off = end >= words.size or maps[at / slots..end / slots + 1].any(other => other != map)
    bits = if end == at or is_cut_off { u32(word) } else { u32(word) * 65_536 + words[end] }
    sent.push(Sent {
      sensor: place.sensor,
      first: origin + at,
      last: origin + end,
      bits,
      is_cut_off,
    })
  }

  sent
}

// What a tower sent: its frames, and the map that each one used. `invalid` has the bits of each
// sensor's invalid count.
data Tower { layouts: List<Layout>, frames: List<Frame>, maps: List<u8>, invalid: List<u32?> }

fn random_tower(edit rng: Rng, count: Int = frame_count) -> Tower {
  layouts = List.filled_by(map_count, _ => random_layout(edit rng))
  (frames, maps) = random_frames(rng.below(1 << 40), count, edit rng)
  invalid = List.filled_by(sensor_count, sensor => random_invalid(sensor, edit rng))
  Tower { layouts, frames, maps, invalid }
}

data Outcome { reasons: List<Reason>, was_misled: Bool, has_gone_back: Bool }

fn check_recording(seed: Int) -> Outcome {
  var rng = random.new(seed)
  tower = random_tower(edit rng)
  (stream, heard) = link.damage(tower.frames, edit rng)
  check(tower, stream, heard, map_count - rng.below(2), 1 + rng.below(100))
}

// The slot map has only the first `defined` of the tower's maps.
fn check(tower: Tower, stream: [u8], heard: [Heard], defined: Int, chunk_size: Int) -> Outcome {
  (parts, restarts) = link.parts_of(heard)
  layouts = tower.layouts[..defined]
  text = map_text(1, raw_sensor_lines(tower.invalid), layouts)
  var splitter = Splitter.new(slot_map.compile(text))
  for chunk in stream.chunks(chunk_size) { splitter.push(chunk) }
  splitter.end_part()
  outputs = outputs_of(splitter.parts)
  expect splitter.restarts() == restarts and outputs.size == parts.size

  var totals = Totals { intact: heard.size }
  for part, used in parts {
    output = outputs[part]
    counters = used.map(one => Int(one.heard.frame.counter))
    totals.confirmed += used.size
    if counters.last() is some(last) { totals.missing += last + 1 - counters[0] - used.size }
    expect_same(output, receiver.receive(used, layouts, tower.invalid))

    believed =
      used.filter(one => one.heard.has_wrong_counter).map(one => Int(one.heard.frame.counter))
    expect_samples_as_sent(output, counters, believed, tower, defined)
    if believed.is_empty() { expect_gaps_as_sent(output, counters, tower, defined) }
  }

  expect splitter.totals == totals
  Outcome {
    reasons: outputs.flat_map(output => output.gaps.map(gap => gap.reason)),
    was_misled: parts.any(used => used.any(one => one.heard.has_wrong_counter)),
    has_gone_back: not restarts.is_empty(),
  }
}

// A row of `output` may stand for several of the plain receiver's gaps.
fn expect_same(output: Output, plain: Output) {
  // The sorts are stable, so this checks each sensor's order too.
  expect output.samples.sorted_by(one => one.sensor) == plain.samples.sorted_by(one => one.sensor)

  singles = plain.gaps.sorted_by(gap => gap.sensor)
  var matched = 0
  for gap in output.gaps.sorted_by(gap => gap.sensor) {
    count = gap.count else 1
    expect 1 <= count <= singles.size - matched
    inside = singles[matched..][..count]
    expect (gap.first, gap.last) == (inside[0].first, inside[count - 1].last)
    for one in inside { expect (gap.sensor, gap.reason) == (one.sensor, one.reason) }
    expect (gap.count is none) == (gap.reason == :unknown_map)
    matched += count
  }

  expect matched == singles.size

  var frames = List<Span>()
  for span in output.spans {
    for from in span.from..span.to { frames.push(Span { ..span, from, to: from + 1 }) }
  }

  expect frames == plain.spans
}

// Whether a reading belongs in its series. `used` has the counters of the frames that are used.
fn is_received(one: Sent, used: [Int], tower: Tower, defined: Int) -> Bool {
  began = one.first / slots
  tower.maps[began - tower.frames[0].counter] < defined
    and not one.is_cut_off
    and tower.invalid[one.sensor] != one.bits
    and used.has(began)
    and used.has(one.last / slots)
}

// A wrong counter that's `believed` spoils no sample but those that overlap the time that it names.
fn expect_samples_as_sent(
  output: Output,
  used: [Int],
  believed: [Int],
  tower: Tower,
  defined: Int,
) {
  var samples = copy output.samples, expected = List<Sample>()
  samples.retain(sample => not believed.has(sample.tick / slots))
  for one in readings_in(tower.frames, tower.maps, tower.layouts) {
    if believed.any(counter => one.first / slots <= counter <= one.last / slots) {
      samples.retain(sample => sample.tick != one.first)
    } else if is_received(one, used, tower, defined) {
      expected.push(Sample { sensor: one.sensor, tick: one.first, bits: one.bits })
    }
  }

  expect samples.sorted_by(one => one.sensor) == expected.sorted_by(one => one.sensor)
}

fn expect_gaps_as_sent(output: Output, used: [Int], tower: Tower, defined: Int) {
  Tower { layouts, frames, maps, .. } = tower
  sent = readings_in(frames, maps, layouts)
  for one in sent {
    covering =
      output.gaps.count(gap => gap.sensor == one.sensor and gap.first <= one.first <= gap.last)
    began = one.first / slots
    if is_received(one, used, tower, defined) {
      expect covering == 0
    } else if used.any(counter => counter <= began) and used.any(counter => counter >= began) {
      expect covering == 1
    }
  }

  for gap in output.gaps {
    count = gap.count else continue

    // Only a past change from another map says when the first frame's map began. Without one, a
    // low half with no high half is a gap, even if the map is too new for that to have been sent.
    opening = used[0] - frames[0].counter
    if gap.first < used[0] * slots and frames[opening].announcement.from == maps[opening] {
      expect gap.reason == :missing_half and count == 1
      expect layouts[maps[opening]].place_at(gap.first) is some(place)
        and place.sensor == gap.sensor
        and gap.first + place.last - place.first >= used[0] * slots
      continue
    }

    inside = sent.filter(one => one.sensor == gap.sensor and gap.first <= one.first <= gap.last)
    expect inside.size == count
      and inside[0].first == gap.first
      and inside[count - 1].first == gap.last
  }
}

test "every reading is in its series, exactly as it was sent, or else in one gap" (seed: u32) {
  for variation in 0..10 { _ = check_recording(10 * Int(seed) + variation) }
}

test "the recordings reach every outcome, and few of them mislead the splitter" {
  outcomes = List.filled_by(100, seed => check_recording(seed))
  for reason in Reason.all { expect outcomes.count(one => one.reasons.has(reason)) >= 30 }
  expect 5 <= outcomes.count(one => one.was_misled) <= 25
  expect outcomes.any(one => one.has_gone_back)
}

test "wherever the counter goes back, each part is a recording of its own" (seed: Int) {
  var rng = random.new(seed), frames = List<Frame>()
  tower = random_tower(edit rng)
  for _ in 0..5 {
    start = rng.below(frame_count / 2)
    frames.extend(tower.frames[start..][..rng.below(frame_count / 2)])
  }

  (stream, heard) = if each(false, true) {
    link.damage(frames, edit rng)
  } else {
    link.deliver(frames)
  }

  _ = check(tower, stream, heard, map_count - rng.below(2), 1 + rng.below(1000))
}

test "a wrong counter is never believed if it's the only fault" (seed: Int) {
  var rng = random.new(seed)
  tower = random_tower(edit rng)
  for error in [-3, -2, -1, 1, 2, 3] {
    var frames = copy tower.frames
    edit wrong = frames[rng.below(frame_count)]
    wrong.counter = max(wrong.counter + error, 0)

    // No frame is marked as wrong, so `check` makes no allowance for one.
    (stream, heard) = link.deliver(frames)
    expect not check(tower, stream, heard, map_count, 100).has_gone_back
  }
}

test "a recording that opens on a lone low half, just before a change" {
  // Map 1 begins at frame 1, so the low half in frame 2 never had a high half.
  layout = Layout { turns: 3, places: [Place { sensor: 1, first: 0, last: 2 * slots }] }
  frames = List.filled_by(4, counter => Frame {
    counter,
    announcement: if counter < 2 {
      Announcement { serial: 1, at: 1, from: 0, to: 1 }
    } else {
      Announcement { serial: 2, at: 3, from: 1, to: 0 }
    },
    words: [1, 2, 3],
  })

  (stream, heard) = link.deliver(frames[2..])
  invalid: List<u32?> = List.filled_by(sensor_count, _ => none)
  tower = Tower { layouts: [layout, layout], frames, maps: [0, 1, 1, 0], invalid }
  _ = check(tower, stream, heard, 2, 100)
}

// Returns a slot map, a damaged stream that may start again, and the rows that `stats` should give.
pub fn random_statistics(seed: Int, rate: Int, seconds: Int) -> (Text, List<u8>, Text) {
  var rng = random.new(seed)
  tower = random_tower(edit rng, 320)  // That's enough for periods to be complete before the end.
  var frames = tower.frames[rng.below(5)..] + tower.frames[rng.below(frame_count)..frame_count]
  if rng.chance(0.5) {
    // With few different words, peaks are often tied.
    for edit frame in frames { frame.words = frame.words.map(word => word & 0x8001) }
  }

  (stream, heard) = link.damage(frames, edit rng)
  layouts = tower.layouts[..map_count - rng.below(2)]
  var rows = ""
  for i, used in link.parts_of(heard).0 {
    plain = receiver.receive(used, layouts, tower.invalid)
    rows += plain_stats.rows_of(i + 1, plain, rate, seconds)
  }

  (map_text(rate, plain_stats.sensor_lines(tower.invalid), layouts), stream, rows)
}
