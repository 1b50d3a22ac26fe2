// Makes the stream that a tower would send, over a link that can be told to be faulty.
import math { tau }
import random
import ./actions { SensorId }
import ./bit_writer { BitWriter }
import ./clock { Counter, Tick, counter_limit }
import ./frame { Announcement, Frame, MapId }
import ./slot_map { SlotMap }

pub type Chance = F64 where 0.0 <= it <= 1.0, "has to be from 0 to 1"
pub type RunCount = Int where it >= 1, "has to be 1 or more"

// The chance that each of these happens to any one frame.
pub data Faults { drop: Chance = 0.0, flip: Chance = 0.0, slip: Chance = 0.0, glitch: Chance = 0.0 }

pub data Change { at: Counter, to: MapId }

// Each run begins at frame 0, with the first map in the slot map. The changes are in order, and
// name maps that exist.
pub data Plan {
  frames: Counter,
  changes: List<Change>,
  runs: RunCount = 1,
  faults: Faults,
  seed: Int,
}

pub data BadChange { text: Text, problem: Text }

// Reads a plan's changes, and checks that they're in order and name maps that exist.
pub fn read_changes(texts: [Text], slot_map: SlotMap) -> List<Change> {
  var changes = List<Change>()
  for text in texts {
    change = parse_change(text) else fail BadChange { text, problem: "expected FRAME:MAP" }
    if not slot_map.tables.has(change.to) {
      fail BadChange { text, problem: "there's no map {change.to}" }
    }

    if changes.last() is some(previous) and change.at <= previous.at {
      fail BadChange { text, problem: "it has to be later than the change before it" }
    }

    changes.push(change)
  }

  changes
}

// Reads FRAME:MAP.
fn parse_change(text: Str) -> Change? {
  (at, to) = text.cut(':')
  Change {
    at: try Counter.of(try at.parse_digits(10)),
    to: try MapId.of(try (try to).parse_digits(10)),
  }
}

pub fn transmit<E>(slot_map: SlotMap, plan: Plan, add: fn([u8]) fails E) {
  if plan.frames == 0 { return }  // Counting through empty runs could take years.

  var rng = random.new(plan.seed), link = BitWriter.new()
  for _ in 0..plan.runs {
    each_frame(slot_map, plan, frame => {
      send(frame, plan.faults, edit rng, edit link)
      add(link.take_bytes())
    })
  }

  add(link.finish())
}

// Makes the frames of one run.
fn each_frame<E>(slot_map: SlotMap, plan: Plan, handle: fn(take Frame) fails E) {
  first_map = slot_map.tables.keys()[0]
  var announcement = Announcement { serial: 0, at: 0, from: first_map, to: first_map }
  var announced = 0
  for counter in 0..plan.frames {
    // A change is announced a second ahead, or as soon as the one before it is over.
    is_free = announced == 0 or counter > announcement.at
    if is_free
        and plan.changes.get(announced) is some(next)
        and next.at - counter <= slot_map.timing.rate {
      announced += 1
      announcement = Announcement {
        serial: u16.wrap(announced),
        at: next.at,
        from: announcement.to,
        to: next.to,
      }
    }

    handle(measure(slot_map, counter, announcement))
  }
}

fn measure(slot_map: SlotMap, counter: Counter, announcement: Announcement) -> Frame {
  var frame = Frame { counter, announcement, words: [] }
  table = slot_map.tables.get(frame.map_id()) else panic("a plan only names maps that exist")
  frame.words = List.filled_by(slot_map.timing.slots, slot => {
    tick = counter * slot_map.timing.slots + slot
    match table.actions[tick % table.actions.size] {
      :skip => 0
      :whole(sensor) => u16.wrap(signal(slot_map, sensor, tick))
      :high(sensor) => u16.wrap(signal(slot_map, sensor, tick) >> 16)
      :low(sensor, distance) => u16.wrap(signal(slot_map, sensor, tick - distance))
    }
  })

  frame
}

// Each sensor reads a sine wave with a period of 5 to 11 seconds, much as a tall building sways.
fn signal(slot_map: SlotMap, sensor: SensorId, tick: Tick) -> Int {
  period = (5 + Int(sensor) % 7) * slot_map.timing.rate * slot_map.timing.slots
  wave = (tau * F64(tick % period) / F64(period) + F64(sensor)).sin()
  level = match slot_map.sensors[sensor].encoding {
    :i16 => 20_000.0 * wave
    :u16 => 30_000.0 + 20_000.0 * wave
    :i32 => 1_000_000.0 * wave
    :u32 => 10_000_000.0 + 1_000_000.0 * wave
  }

  level.round().to_int() else panic("a sine is finite")
}

fn send(take frame: Frame, faults: Faults, edit rng: random.Rng, edit link: BitWriter) {
  if rng.chance(faults.drop) { return }

  // A glitch is in the transmitter, so the checksum is right for the wrong counter.
  if rng.chance(faults.glitch) { frame.counter = rng.below(counter_limit) }

  var bytes = frame.encode()
  if rng.chance(faults.flip) {
    bit = rng.below(8 * bytes.size)
    bytes[bit / 8] ^= u8(1) << (bit % 8)
  }

  // A slip cuts the frame short, or adds noise after it, by up to 7 bits.
  var bits = 8 * bytes.size
  if rng.chance(faults.slip) {
    bytes.push(u8(rng.below(256)))
    bits += (1 + rng.below(7)) * if rng.chance(0.5) { 1 } else { -1 }
  }

  link.put_bits(bytes, bits)
}
