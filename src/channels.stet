// Runs an action table over a stretch of the stream that uses one map, and gives each sensor its
// samples and its gaps.
import ./actions { Action, SensorId, Table }
import ./clock { Tick }

// A reading's time is that of its first word.
pub data Sample { sensor: SensorId, tick: Tick, bits: u32 }

pub type Reason = missing_half | lost_frames

// `first` and `last` are the times of the first and last readings that are missing.
pub data Gap { sensor: SensorId, first: Tick, last: Tick, count: Int, reason: Reason }

pub data Output { samples: List<Sample> = [], gaps: List<Gap> = [] }

// A high half that's waiting for its low half.
type Half { tick: Tick, word: u16 }

pub type Channels {
  halves: List<Half?>,  // By sensor.
}

pub fn Channels.new(sensor_count: Size) -> Channels {
  Channels { halves: List.filled_by(sensor_count, _ => none) }
}

// Hands out the words of the frame that begins at `start`.
pub fn Channels.split(edit self, table: Table, start: Tick, words: [u16], edit output: Output) {
  row = table.actions[start % table.actions.size..][..words.size]
  for slot, word in words { @apply(row[slot], start + slot, word, edit output) }
}

fn Channels.apply(edit self, action: Action, tick: Tick, word: u16, edit output: Output) {
  match action {
    :skip => {}
    :whole(sensor) => output.samples.push(Sample { sensor, tick, bits: word })
    :high(sensor) => @halves[sensor] = Half { tick, word }
    :low(sensor, distance) => {
      began = tick - distance
      if @halves[sensor].take() is some(high) and high.tick == began {
        output.samples.push(Sample { sensor, tick: began, bits: (u32(high.word) << 16) + word })
      } else {
        output.gaps.push(missing_half(sensor, began))
      }
    }
  }
}

// Ends the stretch. Any half that's still waiting becomes a gap.
pub fn Channels.finish(edit self, edit output: Output) {
  for sensor, edit half in @halves {
    if half.take() is some(high) { output.gaps.push(missing_half(SensorId(sensor), high.tick)) }
  }
}

fn missing_half(sensor: SensorId, tick: Tick) -> Gap {
  Gap { sensor, first: tick, last: tick, count: 1, reason: :missing_half }
}
