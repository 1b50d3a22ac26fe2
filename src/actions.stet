// The flat action table, which says what to do with each word of a map's cycle.
//
// A cycle is a few frames, called turns, after which the map repeats. A word's position in it is
// `turn * slots + slot`, which is also its tick modulo the cycle's size. So fast, slow and split
// sensors all cost one lookup for each word.
import ./clock { SlotCount, Tick }

pub const max_turns = 256  // As in IRIG 106.

pub type TurnCount = Int where 1 <= it <= max_turns
pub type SensorId = u16

pub type Action =
  | skip
  | whole(SensorId)
  | high(SensorId)
  | low(sensor: SensorId, distance: u32)  // Its high half came `distance` ticks earlier.

// The positions of one reading's words. They're equal if the reading fits in one word.
pub data Reading { first: u32, last: u32 }

pub type Table {
  pub readonly actions: List<Action>,
  // Each sensor's readings in one cycle, in order. They say what a lost frame would have held.
  pub readonly readings: Map<SensorId, List<Reading>>,
} where actions.size > 0
  // Samples come from `actions` and gaps from `readings`, so the two have to tell the same story.
  claim every sensor, list in @readings {
    list.size > 0
      and is_in_order(list)
      and every reading in list { is_placed(@actions, sensor, reading) }
  }
  claim every position, action in @actions {
    if action.owner() is some(sensor) {
      @readings.get(sensor) is some(list) and has_word_at(list, position)
    }
  }

// Why a sensor's readings can't go in a table. Each case has the position of the word at fault.
pub type Conflict = taken(u32) | low_first(u32) | interleaved(u32)

pub fn Table.new(turns: TurnCount, slots: SlotCount) -> Table {
  Table { actions: List.filled(turns * slots, Action.skip), readings: Map() }
}

// Gives a sensor all of its words in the cycle.
pub fn Table.assign(edit self, sensor: SensorId, take readings: List<Reading>) {
  require not @readings.has(sensor), readings.size > 0

  // It takes the readings exactly when their words are free and none overlaps another.
  spec sorted = (old readings).sorted_by(reading => reading.first)
  claim succeeds == (is_in_order(sorted) and are_free(old @actions, sorted))
  claim if succeeds {
    @readings.get(sensor) is some(list) and is_permutation(list, old readings)
  }

  claim every other: SensorId {
    other == sensor or @readings.get(other) == (old @readings).get(other)
  }

  claim if fails { identical(self, old self) }

  readings.sort_by(reading => reading.first)
  check_room(@actions, readings)
  place(edit @actions, sensor, readings)
  @readings[sensor] = readings
}

fn check_room(actions: [Action], readings: [Reading]) {
  claim succeeds == (is_in_order(readings) and are_free(actions, readings))

  for i, reading in readings {
    if reading.last < reading.first { fail Conflict.low_first(reading.last) }

    // With this rule, a sensor never has more than one half waiting.
    if i > 0 and reading.first < readings[i - 1].last { fail Conflict.interleaved(reading.first) }
    if i > 0 and reading.first == readings[i - 1].last { fail Conflict.taken(reading.first) }
    if actions[reading.first] is not :skip { fail Conflict.taken(reading.first) }
    if actions[reading.last] is not :skip { fail Conflict.taken(reading.last) }
  }
}

fn place(edit actions: [Action], sensor: SensorId, readings: [Reading]) {
  proved require is_in_order(readings)

  claim every reading in readings { is_placed(actions, sensor, reading) }
  claim every position, action in actions {
    if has_word_at(readings, position) {
      action.owner() == sensor
    } else {
      action == (old actions)[position]
    }
  }

  for reading in readings {
    if reading.first == reading.last {
      actions[reading.first] = :whole(sensor)
    } else {
      actions[reading.first] = :high(sensor)
      actions[reading.last] = :low(sensor, reading.last - reading.first)
    }
  }
}

spec fn Action.owner(self) -> SensorId? {
  match self {
    :skip => none
    :whole(sensor) | :high(sensor) | :low(sensor, _) => sensor
  }
}

// Each reading ends before any later one begins.
pub spec fn is_in_order(readings: [Reading]) -> Bool {
  every i, reading in readings {
    reading.first <= reading.last and every j in 0..i { readings[j].last < reading.first }
  }
}

spec fn has_word_at(readings: [Reading], position: Int) -> Bool {
  any reading in readings { reading.first == position or reading.last == position }
}

spec fn are_free(actions: [Action], readings: [Reading]) -> Bool {
  every reading in readings {
    actions.get(reading.first) is some(:skip) and actions.get(reading.last) is some(:skip)
  }
}

spec fn is_placed(actions: [Action], sensor: SensorId, reading: Reading) -> Bool {
  if reading.first == reading.last { return actions.get(reading.first) == Action.whole(sensor) }
  actions.get(reading.first) == Action.high(sensor)
    and actions.get(reading.last) is some(:low(owner, distance))
    and owner == sensor
    and reading.first + distance == reading.last
}
