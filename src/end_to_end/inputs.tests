// The slot maps and the streams that the end-to-end tests give to the commands.
import ../frame { Announcement, Frame }

// `sway` and `strain` are the settings at the end of those sensors' lines.
pub fn small_map(sway: Str = "", strain: Str = "") -> Text {
  """
    rate 10
    slots 4
    sensor sway i16 {sway}
    sensor strain u32 {strain}
    map 1 turns 2
      sway 0 2
      strain 1@0+1@1
    """
}

// Map 1 has sway and strain, and map 2 has sway and heat. `sensors` has their declarations.
pub fn two_slot_map(sensors: [Str], has_map_2: Bool = true, rate: Int = 3) -> Text {
  declared = sensors.map(sensor => "sensor {sensor}\n").join("")
  text = "rate {rate}\nslots 2\n{declared}map 1 turns 2\n  sway 0\n  strain 1@0+1@1\n"
  if has_map_2 { text + "map 2\n  sway 0\n  heat 1\n" } else { text }
}

// Its two maps have a fast sensor, a slow one, and halves in one frame and in two.
pub const three_slot_map = """
  rate 4
  slots 3
  sensor sway i16 scale 0.05 unit mm
  sensor strain u32
  sensor heat i16
  map 1 turns 2
    sway 0 2
    strain 1@0+1@1
  map 2 turns 2
    strain 0+1
    heat 2@1
  """

// Each slot of each turn has a sensor of its own. Only the first 200 series are kept open.
pub fn wide_map(slots: Size, turns: Size = 1) -> Text {
  sensors = slots * turns
  declared = List.filled_by(sensors, id => "sensor s{id} u16\n").join("")
  placed = List.filled_by(sensors, id => "s{id} {id % slots}@{id / slots}\n").join("")
  "rate 1\nslots {slots}\n{declared}map 1 turns {turns}\n{placed}"
}

// Frame n has -n in slot 2, and n in every other. So under `small_map` it holds the sways n and -n,
// and the half n.
pub fn stream(counters: [Int], map: u8 = 1, slots: Size = 4) -> List<u8> {
  announcement = Announcement { serial: 0, at: 0, from: map, to: map }
  counters.flat_map(counter => {
    var words = List.filled(slots, u16.wrap(counter))
    if slots > 2 { words[2] = u16.wrap(-counter) }
    Frame { counter, announcement, words }.encode()
  })
}

// The size of a frame of `small_map`.
pub const frame_bits = 256

pub fn noise(frames: Int) -> List<u8> { List.filled(frames * frame_bits / 8, u8(0x55)) }
