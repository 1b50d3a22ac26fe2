// Checks the splitter against what was really sent, on random maps with random changes and faults.
// The model keeps the whole recording in memory, and uses no action table.
import random { Rng }
import ./channels { Output, Sample }
import ./frame { Announcement, Frame }
import ./link { slots }
import ./slot_map
import ./splitter { Splitter }

const frame_count = 60
const map_count = 3
const sensor_count = 4  // Those with odd numbers have 32 bits.

// `first` and `last` are positions in a cycle.
data Place { sensor: u16, first: Int, last: Int }
data Layout { turns: Int, places: List<Place> }

// `first` and `last` are ticks. A reading is cut off if the map changes before its last word.
data Sent { sensor: u16, first: Int, last: Int, bits: u32, is_cut_off: Bool }

fn random_layout(edit rng: Rng) -> Layout {
  turns = 1 + rng.below(5)
  var places = List<Place>(), highs = Map<u16, Int>()
  for position in 0..turns * slots {
    sensor = u16(rng.below(sensor_count))
    if sensor % 2 == 0 {
      places.push(Place { sensor, first: position, last: position })
    } else if highs.swap_remove(sensor) is some(first) {
      places.push(Place { sensor, first, last: position })
    } else {
      highs[sensor] = position
    }
  }

  Layout { turns, places }
}

fn Layout.place_at(self, tick: Int) -> Place? {
  @places.first_where(place => place.first == tick % (@turns * slots))
}

fn word_text(position: Int) -> Text { "{position % slots}@{position / slots}" }

fn place_text(place: Place) -> Text {
  word_text(place.first) + if place.first == place.last { "" } else { "+{word_text(place.last)}" }
}

fn map_text(layouts: [Layout]) -> Text {
  var text = "rate 1\nslots {slots}\n"
  for sensor in 0..sensor_count { text += "sensor s{sensor} u{16 + 16 * (sensor % 2)}\n" }
  for id, layout in layouts {
    text += "map {id} turns {layout.turns}\n"
    for sensor, places in layout.places.group_by(place => place.sensor) {
      text += "s{sensor} {places.map(place_text).join(" ")}\n"
    }
  }

  text
}

// Returns frames of noise, and the map that each one uses.
fn random_frames(start: Int, edit rng: Rng) -> (List<Frame>, List<u8>) {
  var announcement = Announcement { serial: 0xfffe, at: start, from: 0, to: 0 }
  var frames = List<Frame>(), maps = List<u8>(), map = u8(0)
  for counter in start..start + frame_count {
    if counter > announcement.at and rng.chance(0.2) {
      serial = announcement.serial +% 1
      to = u8((Int(map) + 1 + rng.below(map_count - 1)) % map_count)
      announcement = Announcement { serial, at: counter + rng.below(4), from: map, to }
    }

    if counter == announcement.at { map = announcement.to }
    maps.push(map)
    frames.push(Frame {
      counter,
      announcement,
      words: List.filled_by(slots, _ => u16.wrap(rng.next())),
    })
  }

  (frames, maps)
}

fn readings_in(frames: [Frame], maps: [u8], layouts: [Layout]) -> List<Sent> {
  words = frames.flat_map(one => one.words)
  origin = frames[0].counter * slots
  var sent = List<Sent>()
  for at, word in words {
    map = maps[at / slots]
    place = layouts[map].place_at(origin + at) else continue
    end = at + place.last - place.first
    is_cut_off = end >= words.size or maps[at / slots..end / slots + 1].any(other => other != map)
    bits = if end == at or is_cut_off { u32(word) } else { u32(word) * 65_536 + words[end] }
    sent.push(Sent {
      sensor: place.sensor,
      first: origin + at,
      last: origin + end,
      bits,
      is_cut_off,
    })
  }

  sent
}

fn check_recording(seed: Int) {
  var rng = random.new(seed)
  layouts = List.filled_by(map_count, _ => random_layout(edit rng))
  (frames, maps) = random_frames(rng.below(1 << 40), edit rng)
  sent = readings_in(frames, maps, layouts)
  (stream, heard) = link.damage(frames, edit rng)
  used = link.used_frames(heard).map(one => one.frame.counter)

  var splitter = Splitter.new(slot_map.compile(map_text(layouts))), output = Output {}
  for chunk in stream.chunks(1 + rng.below(100)) { splitter.push(chunk, edit output) }
  splitter.finish(edit output)

  var expected = List<Sample>()
  for one in sent {
    covering =
      output.gaps.count(gap => gap.sensor == one.sensor and gap.first <= one.first <= gap.last)
    began = one.first / slots
    if not one.is_cut_off and used.has(began) and used.has(one.last / slots) {
      expected.push(Sample { sensor: one.sensor, tick: one.first, bits: one.bits })
      expect covering == 0
    } else if used.any(counter => counter <= began) and used.any(counter => counter >= began) {
      expect covering == 1
    }
  }

  // The sorts are stable, so this checks each sensor's order too.
  expect output.samples.sorted_by(one => one.sensor) == expected.sorted_by(one => one.sensor)

  for gap in output.gaps {
    count = gap.count else continue

    // If the first frame announces a change to come, it doesn't say when its own map began. So a
    // low half with no high half is a gap, even if the map is too new for that to have been sent.
    opening = used[0] - frames[0].counter
    if gap.first < used[0] * slots and used[0] < frames[opening].announcement.at {
      expect gap.reason == :missing_half and count == 1
      expect layouts[maps[opening]].place_at(gap.first) is some(place)
        and place.sensor == gap.sensor
        and gap.first + place.last - place.first >= used[0] * slots
      continue
    }

    inside = sent.filter(one => one.sensor == gap.sensor and gap.first <= one.first <= gap.last)
    expect inside.size == count
      and inside[0].first == gap.first
      and inside[count - 1].first == gap.last
  }
}

test "every reading is in its series, exactly as it was sent, or else in one gap" (seed: u32) {
  for variation in 0..10 { check_recording(10 * Int(seed) + variation) }
}

test "a recording that opens on a lone low half, just before a change" {
  for variation in 0..10 { check_recording(25_990_588_380 + variation) }
}
