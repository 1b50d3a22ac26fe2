import ./channels { Output }
import ./splitter { Splitter }

const tower_text: [u8] = embed "../examples/tower.map"

fn tower() -> SlotMap { slot_map.compile(tower_text.utf8_lossy()) }

fn received(faults: Faults, seed: Int) -> Output {
  changes: List<Change> = [Change { at: 100, to: 2 }, Change { at: 104, to: 1 }]
  var splitter = Splitter.new(tower()), output = Output {}
  transmit(
    tower(),
    Plan { frames: 200, changes, faults, seed },
    bytes => splitter.push(bytes, edit output),
  )
  splitter.finish(edit output)
  output
}

test "a clean stream has no gaps" {
  output = received(Faults {}, 1)
  expect output.gaps.is_empty()

  // Map 1 has 23 readings in its four turns, and map 2 has 30.
  expect output.samples.size == 49 * 23 + 30
}

test "each kind of fault leaves gaps, and no wrong sample" (seed: Int) {
  faults =
    each(Faults { drop: 0.3 }, Faults { flip: 0.3 }, Faults { slip: 0.5 }, Faults { glitch: 0.3 })
  compiled = tower()
  output = received(faults, seed)
  expect output.gaps.size > 0 and output.samples.size > 400
  for sample in output.samples {
    sent = signal(compiled, sample.sensor, sample.tick)
    is_split = compiled.sensors[sample.sensor].encoding.is_split
    expect sample.bits == if is_split { u32.wrap(sent) } else { u32(u16.wrap(sent)) }
  }
}

expect parse_change("500:2") == Change { at: 500, to: 2 }
expect parse_change(each("500", "500:", ":2", "-1:2", "5:256")) is none
