// Compiles the text of a slot map into an action table for each of its maps.
//
//   rate 50              # frames in a second
//   slots 4              # 16-bit words in a frame
//   sensor sway i16 scale 0.05 offset -1.5 unit mm invalid -32768
//   sensor strain u32
//   map 1 turns 2
//     sway 0 2           # slots 0 and 2 of every frame
//     strain 1@0+1@1     # slot 1: the high half in turn 0, and the low half in turn 1
import ./actions { Placement, SensorId, Table, TurnCount, max_turns }
import ./clock { Rate, SlotCount, Timing, max_rate, max_slots }
import ./frame { MapId }
import ./units { Calibration, Written }

// `least` and `most` are the limits of its counts.
pub table Encoding | is_split: Bool | least: Int     | most: Int {
  u16              | false          | 0              | 65_535
  i16              | false          | -32_768        | 32_767
  u32              | true           | 0              | 4_294_967_295
  i32              | true           | -2_147_483_648 | 2_147_483_647
}

pub fn count_of(bits: u32, encoding: Encoding) -> Int {
  claim result == exact_count(bits, encoding)

  match encoding {
    :u16 | :u32 => bits
    :i16 => i16.wrap(bits)
    :i32 => i32.wrap(bits)
  }
}

// Signed readings are in two's complement.
pub spec fn exact_count(bits: Int, encoding: Encoding) -> Int {
  match encoding {
    :u16 | :u32 => bits
    :i16 => (bits + (1 << 15)) % (1 << 16) - (1 << 15)
    :i32 => (bits + (1 << 31)) % (1 << 32) - (1 << 31)
  }
}

expect count_of(0xffff, :u16) == 65_535 and count_of(0xffff_ffff, :u32) == 4_294_967_295
expect count_of(0x7fff, :i16) == 32_767 and count_of(0x8000, :i16) == -32_768
expect count_of(0xffff, :i32) == 65_535 and count_of(0x8000_0000, :i32) == -2_147_483_648

pub data Sensor {
  name: Text,
  encoding: Encoding,
  calibration: Calibration = Calibration {},
  unit: Text = "",
  invalid: Int? = none,  // The raw count that it sends when it has failed.
}

pub fn Sensor.is_invalid(self, bits: u32) -> Bool {
  @invalid is some(count) and count == count_of(bits, @encoding)
}

// A SensorId is an index into `sensors`.
pub data SlotMap { timing: Timing, sensors: List<Sensor>, tables: Map<MapId, Table> }
  where every _, table in tables { table.actions.size % timing.slots == 0 }

// Makes every sensor's value its raw count.
pub fn SlotMap.drop_calibrations(edit self) {
  for edit sensor in @sensors { sensor.calibration = Calibration {} }
}

// `compile` fills in `line`, unless the mistake is something that the whole file lacks.
pub data Mistake { line: Int? = none, problem: Text }

// What the lines so far have said.
type Compiler {
  rate: Rate? = none,
  slots: SlotCount? = none,
  sensors: List<Sensor> = [],
  ids: Map<Text, SensorId> = Map(),
  tables: Map<MapId, Table> = Map(),
  open_map: Shape? = none,
}

// The map that lines are being added to.
type Shape { id: MapId, turns: TurnCount, slots: SlotCount }

pub fn compile(text: Str) -> SlotMap {
  var compiler = Compiler {}
  for index, line in text.trim_prefix("\u{feff}").lines() {
    (code, _) = line.cut('#')
    compiler.add_line(code.words().list()) catch e { fail Mistake { ..e, line: index + 1 } }
  }

  rate = compiler.rate else fail mistake("there's no rate line")
  shape = compiler.open_map else fail mistake("there's no map line")
  SlotMap {
    timing: Timing { rate, slots: shape.slots },
    sensors: compiler.sensors,
    tables: compiler.tables,
  }
}

fn Compiler.add_line(edit self, words: [Str]) {
  match words {
    [] => {}
    ["rate", rate] => {
      if @rate is not none { fail mistake("the rate is already set") }
      @rate = number(rate, "the rate", 1, max_rate)
    }
    ["slots", slots] => {
      if @slots is not none { fail mistake("the number of slots is already set") }
      @slots = number(slots, "the number of slots", 1, max_slots)
    }
    ["sensor", name, encoding, ..] => @declare_sensor(name, encoding, words[3..])
    ["map", id] => @begin_map(id, 1)
    ["map", id, "turns", turns] =>
      @begin_map(id, number(turns, "the number of turns", 1, max_turns))
    ["rate", ..] => fail mistake("expected: rate FRAMES_PER_SECOND")
    ["slots", ..] => fail mistake("expected: slots WORDS_PER_FRAME")
    ["sensor", ..] => fail mistake(sensor_usage)
    ["map", ..] => fail mistake("expected: map NUMBER [turns COUNT]")
    else => @place_sensor(words[0], words[1..])
  }
}

const sensor_usage = "expected: sensor NAME TYPE [scale S] [offset O] [unit U] [invalid N]"

fn Compiler.declare_sensor(edit self, name: Str, encoding_name: Str, settings: [Str]) {
  if not is_name(name) {
    fail mistake("a sensor's name is up to {max_name_size} of a-z, 0-9 and _")
  }

  if name is "rate" | "slots" | "sensor" | "map" { fail mistake("a sensor can't be called {name}") }
  if @ids.has(name) { fail mistake("{name} is already declared") }
  encoding = Encoding.from_name(encoding_name) else fail mistake("a type is u16, i16, u32 or i32")
  sensor = read_sensor(name, encoding, settings)

  @ids[name] = SensorId.of(@sensors.size) else fail mistake("there are over 65536 sensors")
  @sensors.push(sensor)
}

// Reads the settings at the end of a sensor's line.
fn read_sensor(name: Str, encoding: Encoding, settings: [Str]) -> Sensor {
  var scale = Written { digits: 1 }, offset = Written { digits: 0 }, unit = ""
  var invalid: Int? = none, seen = Set<Text>()
  for pair in settings.chunks(2) {
    setting = pair[0]
    what = if setting == "invalid" { "the invalid count" } else { "the {setting}" }
    if seen.has(setting) { fail mistake("{what} is already set") }
    seen.add(setting)

    match pair {
      ["scale", word] => scale = decimal_number(word, what)
      ["offset", word] => offset = decimal_number(word, what)
      ["unit", word] => unit = unit_name(word)
      ["invalid", word] => invalid = raw_count(word, what, encoding)
      ["scale" | "offset" | "unit" | "invalid"] => fail mistake("{what} needs a value")
      else => fail mistake("{setting} isn't a setting; {sensor_usage}")
    }
  }

  if scale.digits == 0 { fail mistake("the scale can't be zero") }
  Sensor { name, encoding, calibration: Calibration.new(scale, offset), unit, invalid }
}

const max_count_digits = 10

fn raw_count(word: Str, what: Str, encoding: Encoding) -> Int {
  digits = word.trim_prefix("-")
  if digits.size <= max_count_digits and digits.parse_digits(10) is some(size) {
    count = if word.starts_with("-") { -size } else { size }
    if encoding.least <= count <= encoding.most { return count }
  }

  range = "from {encoding.least} to {encoding.most}"
  fail mistake("{what} has to be a whole number {range}, with up to {max_count_digits} digits")
}

fn decimal_number(word: Str, what: Str) -> Written {
  if units.parse_number(word) is some(number) { return number }
  fail mistake("{what} has to be a number such as 2 or -0.05, with up to 9 digits on each side")
}

const max_unit_size = 16

// A unit has to be safe as a CSV field.
fn unit_name(word: Str) -> Text {
  if word.size > max_unit_size { fail mistake("the unit is over {max_unit_size} bytes long") }
  if word.has(',') or word.has('"') or word.has_controls() {
    fail mistake("the unit can't have a comma, a double quote or a control character")
  }

  word
}

const max_name_size = 200

// A name has to be safe as a CSV field and as a file's name, even on a disk that ignores case.
fn is_name(word: Str) -> Bool {
  word.size <= max_name_size and word.bytes.all(byte => byte is 'a'..='z' | '0'..='9' | '_')
}

fn Compiler.begin_map(edit self, id_word: Str, turns: TurnCount) {
  slots = @slots else fail mistake("a slots line has to come before the first map")
  id = MapId(number(id_word, "a map's number", 0, 255))
  if @tables.has(id) { fail mistake("map {id} is already defined") }

  @tables[id] = Table.new(turns, slots)
  @open_map = Shape { id, turns, slots }
}

fn Compiler.place_sensor(edit self, name: Str, places: [Str]) {
  sensor = @ids.get(name) else fail mistake("{name} isn't a declared sensor")
  shape = @open_map else fail mistake("a map line has to come before a sensor's slots")
  edit table = @tables.get(shape.id) else panic("the open map has a table")
  if table.placements.has(sensor) { fail mistake("{name} is already in map {shape.id}") }
  if places.is_empty() { fail mistake("{name} needs at least one slot") }

  placements = shape.placements_of(places, @sensors[sensor])
  table.assign(sensor, placements) catch conflict {
    fail mistake(match conflict {
      :taken(at) => "{shape.describe(at)} is used twice"
      :low_first(at) => "the low half in {shape.describe(at)} comes before its high half"
      :interleaved(at) => "{shape.describe(at)} is between the halves of another reading of {name}"
    })
  }
}

// Reads all of a line's places. If their placements can't fit, it may return just the earliest.
fn Shape.placements_of(self, places: [Str], sensor: Sensor) -> List<Placement> {
  // However long the line is, the list is limited by the size of the map's cycle.
  claim if succeeds { result.size <= 2 * @turns * @slots }

  cycle = @turns * @slots
  var placements = List<Placement>()
  for place in places {
    placements.append(@placements_at(place, sensor))

    // A table reports the earliest conflict, and any `cycle + 1` placements are sure to have one.
    if placements.size > 2 * cycle {
      placements.sort_by(placement => placement.first)
      placements.truncate(cycle + 1)
    }
  }

  placements
}

// Reads a place such as "3", "3@1", "3+4" or "3@0+3@1".
fn Shape.placements_at(self, place: Str, sensor: Sensor) -> List<Placement> {
  (high, rest) = place.cut('+')
  if not sensor.encoding.is_split {
    if rest is not none {
      fail mistake("{sensor.name} has 16 bits, so it takes one word")
    }

    return @positions_of(place).map(at => Placement { first: at, last: at })
  }

  low = rest else fail mistake("{sensor.name} has 32 bits, so it takes two words, as in 3+4")
  highs = @positions_of(high)
  lows = @positions_of(low)
  if highs.size != lows.size {
    fail mistake("either both halves name a turn, or neither does")
  }

  if highs == lows { fail mistake("both halves are in the same word") }
  List.filled_by(highs.size, i => Placement { first: highs[i], last: lows[i] })
}

// Reads SLOT@TURN, or a slot by itself, which means that slot in every turn.
fn Shape.positions_of(self, word: Str) -> List<u32> {
  (slot_word, turn_word) = word.cut('@')
  slot = number(slot_word, "a slot", 0, @slots - 1)
  if turn_word is some(turn) {
    return [u32(number(turn, "a turn", 0, @turns - 1) * @slots + slot)]
  }

  List.filled_by(@turns, turn => u32(turn * @slots + slot))
}

fn Shape.describe(self, position: Int) -> Text {
  "slot {position % @slots} of turn {position / @slots}"
}

fn number(word: Str, what: Str, least: Int, most: Int) -> Int {
  claim if succeeds { least <= result <= most }

  if word.parse_digits(10) is some(value) and least <= value <= most { return value }
  fail mistake("{what} has to be a whole number from {least} to {most}")
}

fn mistake(problem: Str) -> Mistake { Mistake { problem } }
