// The flat action table, which says what to do with each word of a map's cycle.
//
// A cycle is a few frames, called turns, after which the map repeats. A word's position in it is
// `turn * slots + slot`, which is also its tick modulo the cycle's size. So fast, slow and split
// sensors all cost one lookup for each word.
import ./clock { SlotCount, Tick }

pub const max_turns = 256  // As in IRIG 106.

pub type TurnCount = Int where 1 <= it <= max_turns
pub type SensorId = u16

pub type Action =
  | skip
  | whole(SensorId)
  | high(SensorId)
  | low(sensor: SensorId, distance: u32)  // Its high half came `distance` ticks earlier.

// The positions of one reading's words in the cycle. They're equal if the reading fits in one word.
pub data Placement { first: u32, last: u32 }

pub type Table {
  pub readonly actions: List<Action>,
  // Each sensor's placements, in order. They say what a lost frame would have held.
  pub readonly placements: Map<SensorId, List<Placement>>,
} where actions.size > 0
  // Samples come from `actions` and gaps from `placements`, so the two have to tell the same story.
  claim every sensor, list in @placements {
    list.size > 0
      and is_in_order(list)
      and every placement in list { is_placed(@actions, sensor, placement) }
  }
  claim every position, action in @actions {
    if action.owner() is some(sensor) {
      @placements.get(sensor) is some(list) and has_word_at(list, position)
    }
  }

// Why a sensor's placements can't go in a table. Each case has the position of the word at fault.
pub type Conflict = taken(u32) | low_first(u32) | interleaved(u32)

pub fn Table.new(turns: TurnCount, slots: SlotCount) -> Table {
  Table { actions: List.filled(turns * slots, Action.skip), placements: Map() }
}

// Gives a sensor all of its words in the cycle.
pub fn Table.assign(edit self, sensor: SensorId, take placements: List<Placement>) {
  require not @placements.has(sensor), placements.size > 0

  // It takes the placements exactly when their words are free and none overlaps another.
  spec sorted = (old placements).sorted_by(placement => placement.first)
  claim succeeds == (is_in_order(sorted) and are_free(old @actions, sorted))
  claim if succeeds {
    @placements.get(sensor) is some(list) and is_permutation(list, old placements)
  }

  claim every other: SensorId {
    other == sensor or @placements.get(other) == (old @placements).get(other)
  }

  claim if fails { identical(self, old self) }

  placements.sort_by(placement => placement.first)
  check_room(@actions, placements)
  place(edit @actions, sensor, placements)
  @placements[sensor] = placements
}

fn check_room(actions: [Action], placements: [Placement]) {
  claim succeeds == (is_in_order(placements) and are_free(actions, placements))

  for i, placement in placements {
    if placement.last < placement.first { fail Conflict.low_first(placement.last) }

    // With this rule, a sensor never has more than one half waiting.
    if i > 0 and placement.first < placements[i - 1].last {
      fail Conflict.interleaved(placement.first)
    }

    if i > 0 and placement.first == placements[i - 1].last { fail Conflict.taken(placement.first) }
    if actions[placement.first] is not :skip { fail Conflict.taken(placement.first) }
    if actions[placement.last] is not :skip { fail Conflict.taken(placement.last) }
  }
}

fn place(edit actions: [Action], sensor: SensorId, placements: [Placement]) {
  proved require is_in_order(placements)

  claim every placement in placements { is_placed(actions, sensor, placement) }
  claim every position, action in actions {
    if has_word_at(placements, position) {
      action.owner() == sensor
    } else {
      action == (old actions)[position]
    }
  }

  for placement in placements {
    if placement.first == placement.last {
      actions[placement.first] = :whole(sensor)
    } else {
      actions[placement.first] = :high(sensor)
      actions[placement.last] = :low(sensor, placement.last - placement.first)
    }
  }
}

spec fn Action.owner(self) -> SensorId? {
  match self {
    :skip => none
    :whole(sensor) | :high(sensor) | :low(sensor, _) => sensor
  }
}

// Each placement ends before any later one begins.
pub spec fn is_in_order(placements: [Placement]) -> Bool {
  every i, placement in placements {
    placement.first <= placement.last and every j in 0..i { placements[j].last < placement.first }
  }
}

spec fn has_word_at(placements: [Placement], position: Int) -> Bool {
  any placement in placements { placement.first == position or placement.last == position }
}

spec fn are_free(actions: [Action], placements: [Placement]) -> Bool {
  every placement in placements {
    actions.get(placement.first) is some(:skip) and actions.get(placement.last) is some(:skip)
  }
}

spec fn is_placed(actions: [Action], sensor: SensorId, placement: Placement) -> Bool {
  if placement.first == placement.last {
    return actions.get(placement.first) == Action.whole(sensor)
  }

  actions.get(placement.first) == Action.high(sensor)
    and actions.get(placement.last) is some(:low(owner, distance))
    and owner == sensor
    and placement.first + distance == placement.last
}
