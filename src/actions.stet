// The flat action table, which says what to do with each word of a map's cycle.
//
// A cycle is a few frames, called turns, after which the map repeats. A word's position in it is
// `turn * slots + slot`, which is also its tick modulo the cycle's size. So fast, slow and split
// sensors all cost one lookup for each word.
import ./clock { SlotCount, Tick }

pub const max_turns = 256  // As in IRIG 106.

pub type TurnCount = Int where 1 <= it <= max_turns
pub type SensorId = u16

pub type Action =
  | skip
  | whole(SensorId)
  | high(SensorId)
  | low(sensor: SensorId, distance: u32)  // Its high half came `distance` ticks earlier.

// The positions of one reading's words. They're equal if the reading fits in one word.
pub data Reading { first: u32, last: u32 }

pub type Table {
  pub readonly actions: List<Action>,
  // Each sensor's readings in one cycle, in order. They say what a lost frame would have held.
  pub readonly readings: Map<SensorId, List<Reading>>,
} where actions.size > 0

// Why a sensor's readings can't go in a table. Each case has the position of the word at fault.
pub type Conflict = taken(u32) | low_first(u32) | interleaved(u32)

pub fn Table.new(turns: TurnCount, slots: SlotCount) -> Table {
  Table { actions: List.filled(turns * slots, Action.skip), readings: Map() }
}

// Gives a sensor all of its words in the cycle.
pub fn Table.assign(edit self, sensor: SensorId, take readings: List<Reading>) {
  require not @readings.has(sensor), readings.size > 0

  readings.sort_by(reading => reading.first)
  for i, reading in readings {
    if reading.last < reading.first { fail Conflict.low_first(reading.last) }

    // With this rule, a sensor never has more than one half waiting.
    if i > 0 and reading.first < readings[i - 1].last { fail Conflict.interleaved(reading.first) }

    if reading.first == reading.last {
      @occupy(reading.first, :whole(sensor))
    } else {
      @occupy(reading.first, :high(sensor))
      @occupy(reading.last, :low(sensor, reading.last - reading.first))
    }
  }

  @readings[sensor] = readings
}

fn Table.occupy(edit self, position: u32, action: Action) {
  if @actions[position] is not :skip { fail Conflict.taken(position) }
  @actions[position] = action
}
