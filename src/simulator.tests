import ./channels { Output }
import ./splitter { Splitter }

const tower_text: [u8] = embed "../examples/tower.map"

fn tower() -> SlotMap { slot_map.compile(tower_text.utf8_lossy()) }

fn received(faults: Faults, seed: Int) -> Output {
  changes: List<Change> = [Change { at: 100, to: 2 }, Change { at: 104, to: 1 }]
  var splitter = Splitter.new(tower())
  transmit(tower(), Plan { frames: 200, changes, faults, seed }, bytes => splitter.push(bytes))
  splitter.end_part()
  expect splitter.parts.current == 0
  splitter.parts.output
}

test "a clean stream has no gaps" {
  output = received(Faults {}, 1)
  expect output.gaps.is_empty()

  // Map 1 has 23 readings in its four turns, and map 2 has 30.
  expect output.samples.size == 49 * 23 + 30
}

test "each kind of fault leaves gaps, and no wrong sample" (seed: Int) {
  faults =
    each(Faults { drop: 0.3 }, Faults { flip: 0.3 }, Faults { slip: 0.5 }, Faults { glitch: 0.3 })
  compiled = tower()
  output = received(faults, seed)
  expect output.gaps.size > 0 and output.samples.size > 400
  for sample in output.samples {
    sent = signal(compiled, sample.sensor, sample.tick)
    is_split = compiled.sensors[sample.sensor].encoding.is_split
    expect sample.bits == if is_split { u32.wrap(sent) } else { u32(u16.wrap(sent)) }
  }
}

fn bytes_of(plan: Plan) -> List<u8> {
  var stream = List<u8>()
  transmit(tower(), plan, bytes => stream.extend(bytes))
  stream
}

test "each run sends the same frames and changes, from frame 0" {
  runs = each(1..=3)
  changes: List<Change> = [Change { at: each(0, 55, 70), to: 2 }]
  once = Plan { frames: 60, changes, faults: Faults {}, seed: 1 }
  expect bytes_of(Plan { ..once, runs }) == List.filled(runs, once).flat_map(bytes_of)
}

test "any number of empty runs is an empty stream" {
  plan = Plan { frames: 0, changes: [], runs: Int.max_value(), faults: Faults {}, seed: 1 }
  expect bytes_of(plan).is_empty()
}

expect parse_change("500:2") == Change { at: 500, to: 2 }
expect parse_change(each("500", "500:", ":2", "-1:2", "5:256")) is none
