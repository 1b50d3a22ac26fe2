import ./channels { Output }
import ./frame { Frame }

// A frame has one slot, so a tick is a frame's counter.
const maps = """
  rate 1
  slots 1
  sensor a u16
  sensor b u16
  sensor wide u32
  map 1
    a 0
  map 2
    b 0
  map 3 turns 2
    wide 0@0+0@1
  map 4 turns 2
    wide 0@0+0@1
  map 5 turns 2
    a 0@0
    b 0@1
  map 6 turns 8
    wide 0@1+0@6
  """

fn change(serial: u16, from: MapId, to: MapId, at: Int) -> Announcement {
  Announcement { serial, at, from, to }
}

fn frames(announcement: Announcement, counters: [Int]) -> List<u8> {
  counters.flat_map(counter => Frame { counter, announcement, words: [0] }.encode())
}

fn parts_of(stream: [u8]) -> List<Output> {
  var splitter = Splitter.new(slot_map.compile(maps))
  splitter.push(stream)
  splitter.end_part()
  parts.outputs_of(splitter.parts)
}

fn output_of(stream: [u8]) -> Output {
  [output] = parts_of(stream) else panic("this stream has one part")
  output
}

fn outcome(stream: [u8]) -> List<Text> { describe(output_of(stream)) }

// Returns the samples, as sensor@tick, and then each gap.
fn describe(output: Output) -> List<Text> {
  names = slot_map.compile(maps).sensors.map(sensor => sensor.name)
  var lines: List<Text> = [output.samples.map(one => "{names[one.sensor]}@{one.tick}").join(" ")]
  for gap in output.gaps {
    lines.push("{names[gap.sensor]} {gap.first}-{gap.last} {gap.reason.name}")
  }

  lines
}

test "the map changes at the announced frame" {
  expect outcome(frames(change(1, 1, 2, 2), [0, 1, 2, 3])) == ["a@0 a@1 b@2 b@3"]
}

test "a change in an outage is placed exactly, even if its warning was lost too" {
  warning = each(change(1, 1, 2, 5), change(0, 1, 1, 0))
  expect outcome(frames(warning, [0, 1]) + frames(change(1, 1, 2, 5), [8, 9]))
    == ["a@0 a@1 b@8 b@9", "a 2-4 lost_frames", "b 5-7 lost_frames"]
}

test "two changes in one outage, as the serial wraps" {
  expect outcome(frames(change(0xffff, 1, 2, 3), [0, 1]) + frames(change(0, 2, 1, 6), [8, 9]))
    == ["a@0 a@1 a@8 a@9", "a 2-2 lost_frames", "b 3-5 lost_frames", "a 6-7 lost_frames"]
}

test "an announcement that was never heard leaves a gap for every sensor" {
  expect outcome(frames(change(0, 1, 1, 0), [0, 1]) + frames(change(2, 2, 1, 6), [8, 9])) == [
    "a@0 a@1 a@8 a@9",
    "a 2-5 unknown_map",
    "b 2-5 unknown_map",
    "wide 2-5 unknown_map",
    "a 6-7 lost_frames",
  ]
}

test "the map is unknown between two announcements that disagree about it" {
  expect outcome(frames(change(0, 1, 1, 0), [0, 1]) + frames(change(1, 2, 1, 4), [4, 5]))
    == ["a@0 a@1 a@4 a@5", "a 2-3 unknown_map", "b 2-3 unknown_map", "wide 2-3 unknown_map"]
}

test "the map is unknown if a transmitter comes back from an outage with another" {
  expect outcome(frames(change(0, 1, 1, 0), [0, 1]) + frames(change(0, 2, 2, 0), [8, 9]))
    == ["a@0 a@1 b@8 b@9", "a 2-7 unknown_map", "b 2-7 unknown_map", "wide 2-7 unknown_map"]
}

test "a change isn't believed if it's dated before a frame that didn't have it" {
  expect outcome(frames(change(0, 1, 1, 0), [0, 1]) + frames(change(1, 1, 2, 1), [3, 4]))
    == ["a@0 a@1 b@3 b@4", "a 2-2 unknown_map", "b 2-2 unknown_map", "wide 2-2 unknown_map"]
}

test "a change in an outage can take the place of one that was still to come" {
  expect outcome(frames(change(1, 1, 3, 100), [0, 1]) + frames(change(2, 1, 2, 5), [8, 9]))
    == ["a@0 a@1 b@8 b@9", "a 2-4 lost_frames", "b 5-7 lost_frames"]
}

test "halves aren't joined across changes that overtook the one that was announced" {
  expect outcome(frames(change(1, 6, 1, 100), [0, 1]) + frames(change(3, 2, 6, 4), [6, 7])) == [
    "",
    "wide 1-1 missing_half",
    "a 2-3 unknown_map",
    "b 2-3 unknown_map",
    "wide 2-3 unknown_map",
  ]
}

test "an announcement of the map that's in use cuts no reading" {
  expect outcome(frames(change(1, 3, 3, 1), [0, 1])) == ["wide@0"]
}

test "a lone low half is a gap, even just after an announcement of the map that's in use" {
  expect outcome(frames(change(1, 3, 3, 1), [1, 2, 3])) == ["wide@2", "wide 0-0 missing_half"]
}

test "nothing is assigned under a map that isn't defined" {
  expect outcome(frames(change(1, 9, 1, 4), [2, 3, 4]))
    == ["a@4", "a 2-3 unknown_map", "b 2-3 unknown_map", "wide 2-3 unknown_map"]
  expect outcome(frames(change(1, 1, 9, 3), [2, 3, 4]))
    == ["a@2", "a 3-4 unknown_map", "b 3-4 unknown_map", "wide 3-4 unknown_map"]
}

test "halves aren't joined across a change of map" {
  expect outcome(frames(change(1, 3, 4, 3), [1, 2, 3, 4, 5]))
    == ["wide@4", "wide 0-0 missing_half", "wide 2-2 missing_half"]
}

test "a reading is a gap if one half is lost and a change of map cuts off the other" {
  expect outcome(frames(change(1, 3, 1, 3), [0, 1, 3, 4]))
    == ["wide@0 a@3 a@4", "wide 2-2 missing_half"]
}

test "a glitch in the counter costs one frame" {
  expect outcome(frames(change(0, 1, 1, 0), [0, 1, 77, 3]))
    == ["a@0 a@1 a@3", "a 2-2 uncertain_counter"]
}

// These pin the limit that README.md gives. The stream can't show that these counters are wrong.
test "one wrong counter is believed if a lost frame hides it" {
  // Frame 2 is lost and frame 3 says that it's 2, so b's word goes to a.
  expect outcome(frames(change(0, 5, 5, 0), [0, 1, 2, 4, 5]))
    == ["a@0 b@1 a@2 a@4 b@5", "b 3-3 lost_frames"]

  // Frame 2 says that it's 3 and frame 3 is lost, so a's word goes to b.
  expect outcome(frames(change(0, 5, 5, 0), [0, 1, 3, 4, 5]))
    == ["a@0 b@1 b@3 a@4 b@5", "a 2-2 lost_frames"]
}

test "two counters that are wrong by the same amount are believed" {
  // Frames 2 and 3 are one too high, so frame 4 looks like a repeat.
  expect outcome(frames(change(0, 5, 5, 0), [0, 1, 3, 4, 4, 5]))
    == ["a@0 b@1 b@3 a@4 b@5", "a 2-2 lost_frames"]

  // They're two too high, so the counter then seems to go back.
  expect parts_of(frames(change(0, 5, 5, 0), [0, 1, 4, 5, 4, 5])).map(describe)
    == [["a@0 b@1 a@4 b@5", "a 2-2 lost_frames", "b 3-3 lost_frames"], ["a@4 b@5"]]
}

test "halves aren't joined across two parts, even if their times fit" {
  expect parts_of(frames(change(0, 6, 6, 0), [1, 2, 3, 4, 3, 4, 5, 6])).map(describe)
    == [["", "wide 1-1 missing_half"], ["", "wide 1-1 missing_half"]]
}

test "the gap for an undefined map ends with its part" {
  expect parts_of(frames(change(0, 9, 9, 0), [5, 6, 0, 1])).map(describe) == [
    ["", "a 5-6 unknown_map", "b 5-6 unknown_map", "wide 5-6 unknown_map"],
    ["", "a 0-1 unknown_map", "b 0-1 unknown_map", "wide 0-1 unknown_map"],
  ]
}

test "the counter can jump to its very last value" {
  last = clock.counter_limit - 1
  expect outcome(frames(change(0, 1, 1, 0), [0, 1, last - 1, last]))
    == ["a@0 a@1 a@{last - 1} a@{last}", "a 2-{last - 2} lost_frames"]
}

type Small = u8 where it < 8
data Header { step: Small, serial: Small, at: u8, from: Small, to: Small }

// A broken transmitter can put anything under a good checksum.
test "whatever the headers say, no sensor's rows overlap or go back in time within a part" (
  headers: List<Header>,
) {
  var splitter = Splitter.new(slot_map.compile(maps))
  var counter = 0
  for header in headers {
    counter += header.step
    announcement = change(header.serial, header.from, header.to, header.at)
    splitter.push(frames(announcement, [counter, counter + 1])) catch _ { break }
  }

  splitter.end_part()
  for output in parts.outputs_of(splitter.parts) { expect_in_order(output) }
}

fn expect_in_order(output: Output) {
  for sensor in 0..3 {
    samples = output.samples.filter(one => one.sensor == sensor).map(one => (one.tick, one.tick))
    gaps = output.gaps.filter(gap => gap.sensor == sensor).map(gap => (gap.first, gap.last))
    expect samples.is_sorted() and gaps.is_sorted()
    spans = (samples + gaps).sorted()
    for i in 1..spans.size { expect spans[i - 1].1 < spans[i].0 }
  }
}

// A transmitter may announce a change, even in place of one that's still to come, or be reset.
type Move = announce(to: SoloMap, lead: Lead) | reset(to: SoloMap)
type SoloMap = u8 where 1 <= it <= 2  // Map 1 has only a, and map 2 has only b.
type Lead = Int where 0 <= it <= 16

fn after_move(latest: Announcement, move: Move, counter: Int) -> Announcement {
  in_use = if counter > latest.at { latest.to } else { latest.from }
  match move {
    :announce(to, lead) => change(latest.serial + 1, in_use, to, counter + lead)
    :reset(to) => change(0, to, to, 0)
  }
}

test "whatever move an outage hides, each lost reading is a gap of its own sensor" (
  heard: Move,
  hidden: Move,
) {
  moved_at = each(2..=8)  // Frames 2 to 7 are lost.
  before = after_move(change(0, 1, 1, 0), heard, 0)
  after = after_move(before, hidden, moved_at)
  output = output_of(frames(before, [0, 1]) + frames(after, [8, 9]))

  for counter in 2..8 {
    latest = if counter < moved_at { before } else { after }
    sender = (if counter < latest.at { latest.from } else { latest.to }) - 1
    gaps = output.gaps.filter(gap => gap.first <= counter <= gap.last)
    expect gaps.count(gap => gap.sensor == sender) == 1
    expect gaps.all(gap => gap.sensor == sender or gap.reason == :unknown_map)
  }
}

// The readings that each sensor lacks for each reason, however they're divided into rows.
fn gap_totals(output: Output) -> Map<(SensorId, Reason), Int> {
  var totals = Map<(SensorId, Reason), Int>()
  for gap in output.gaps {
    totals.get_or_insert((gap.sensor, gap.reason), 0) += gap.count else 0
  }

  totals
}

test "announcing the map that's in use changes nothing, wherever the recording is cut" (
  announced: Small,
  lead: Small,
  losses: List<Small>,
) {
  map = u8(each(1..=6))
  quiet = change(0, map, map, 0)
  again = change(1, map, map, announced + lead)
  var without = List<u8>(), stream = List<u8>(), start = 0
  for lost in losses {
    start += lost
    for counter in start..start + 2 {
      without += frames(quiet, [counter])
      stream += frames(if counter < announced { quiet } else { again }, [counter])
    }

    start += 2
  }

  (output, expected) = (output_of(stream), output_of(without))
  expect output.samples == expected.samples
  expect gap_totals(output) == gap_totals(expected)
}
