import ./frame { Announcement, Frame }
import ./splitter { Splitter }

// A frame has one slot and lasts a second, so a tick is a frame's counter and its time.
const maps = """
  rate 1
  slots 1
  sensor a u16
  sensor wide u32
  map 1
    a 0
  map 2 turns 4
    wide 0@1+0@3
  map 3 turns 256
    wide 0@0+0@255
  """

// Each period is described as "FROM-TO: SAMPLES MISSING UNKNOWN", over both sensors.
data Outcome { complete: List<Text>, open: List<Text> }

fn describe(period: Period) -> Text {
  samples = period.tallies.values().sum(tally => tally.samples)
  "{period.from}-{period.to}: {samples} {period.missing.values().sum()} {period.unknown_frames}"
}

fn outcome(seconds: Seconds, announcement: Announcement, counters: [Int]) -> Outcome {
  compiled = slot_map.compile(maps)
  var splitter = Splitter.new(compiled), periods = Periods.new(seconds, compiled.timing)
  var complete = List<Period>()
  for counter in counters {
    splitter.push(Frame { counter, announcement, words: [0] }.encode())
    periods.add(splitter.parts.output, compiled)
    splitter.clear_output()
    complete.append(periods.take_complete())
  }

  splitter.end_part()
  periods.add(splitter.parts.output, compiled)
  Outcome { complete: complete.map(describe), open: periods.take_all().map(describe) }
}

fn steady(map: u8) -> Announcement { Announcement { serial: 0, at: 0, from: map, to: map } }

test "periods are counted from frame 0, and cut to the first and last confirmed frames" {
  expect outcome(10, steady(1), [8, 9, 10]).open == ["8-10: 2 0 0", "10-11: 1 0 0"]
  expect outcome(10, steady(1), [8]) == Outcome { complete: [], open: [] }
}

test "periods with no confirmed frame count as one, however many there are" {
  end = clock.counter_limit
  expect outcome(4, steady(1), [0, 1, end - 2, end - 1]) == Outcome {
    complete: ["0-4: 2 2 0"],
    open: ["4-{end - 4}: 0 {end - 8} 0", "{end - 4}-{end}: 2 2 0"],
  }
}

test "a missing reading is in the period of its high half" {
  // The readings begin at 1, 5, 9 and so on.
  expect outcome(6, steady(2), [1, 2, 3, 20, 21]).open
    == ["1-6: 1 1 0", "6-18: 0 3 0", "18-22: 0 1 0"]
}

test "a missing reading from before the first frame is in the first period" {
  expect outcome(1, steady(2), [2, 3]).open == ["2-3: 0 1 0", "3-4: 0 0 0"]
}

test "an outage is divided by its maps as well as its periods" {
  expect outcome(5, Announcement { serial: 1, at: 8, from: 1, to: 2 }, [0, 1, 19, 20]).open
    == ["0-5: 2 3 0", "5-15: 0 5 0", "15-20: 0 1 0", "20-21: 0 0 0"]
  expect outcome(5, Announcement { serial: 1, at: 8, from: 9, to: 1 }, [0, 1, 16, 17]).open
    == ["0-5: 0 0 5", "5-15: 0 7 3", "15-18: 2 1 0"]
}

test "a period is complete while its map is still unknown" {
  expect outcome(5, steady(9), [0, 1, 300, 301]).complete == ["0-5: 0 0 5"]
}

test "a period waits for the latest low half that there can be, and no longer" {
  counters = List.filled_by(256, n => n)
  expect outcome(1, steady(3), counters[..255]).complete.is_empty()
  expect outcome(1, steady(3), counters).complete == ["0-1: 1 0 0"]
  expect outcome(1, steady(3), counters[..255] + [256, 257]).complete[0] == "0-1: 0 1 0"
}
