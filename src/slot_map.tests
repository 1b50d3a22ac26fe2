import ./actions

// It has five lines.
const preamble = "rate 50\nslots 4\nsensor sway i16\nsensor strain u32\nsensor heat u16\n"

test "fast, shared and split sensors compile into one table for each map" {
  compiled = compile(
    preamble + """
      map 1 turns 2  # a comment
        sway 0 2
        strain 1@0+1@1
        heat 3@1

      map 7
        strain 2+3 0+1
      """
  )

  expect compiled.timing == Timing { rate: 50, slots: 4 }
  expect compiled.sensors[1] == Sensor { name: "strain", encoding: :u32 }
  expect compiled.tables.keys() == [1, 7]
  tables = compiled.tables.values()
  expect tables[0].actions[..4] == [:whole(0), :high(1), :whole(0), :skip]
  expect tables[0].actions[4..] == [:whole(0), :low(1, 4), :whole(0), :whole(2)]
  expect tables[1].actions == [:high(1), :low(1, 1), :high(1), :low(1, 1)]
}

test "a file from Windows compiles" {
  expect compile("\u{feff}rate 1\r\nslots 2\r\nmap 0\r\n").timing == Timing { rate: 1, slots: 2 }
}

fn complaint(text: Str) -> Text {
  _ = compile(text) catch e {
    return if e.line is some(n) { "{n}: {e.problem}" } else { e.problem }
  }

  "no complaint"
}

test "mistakes in declarations" {
  expect complaint("") == "there's no rate line"
  expect complaint(preamble) == "there's no map line"
  expect complaint("rate 0") == "1: the rate has to be a whole number from 1 to 500000"
  expect complaint("slots 1025") == "1: the number of slots has to be a whole number from 1 to 1024"
  expect complaint("rate 5 Hz") == "1: expected: rate FRAMES_PER_SECOND"
  expect complaint("map 1") == "1: a slots line has to come before the first map"
  expect complaint("sensor ../x u16") == "1: a sensor's name is up to 200 of a-z, 0-9 and _"
  expect complaint("sensor map u16") == "1: a sensor can't be called map"
  expect complaint("sensor x f32") == "1: a type is u16, i16, u32 or i32"
  expect complaint(preamble + "rate 9") == "6: the rate is already set"
  expect complaint(preamble + "slots 9") == "6: the number of slots is already set"
  expect complaint(preamble + "sensor heat u16") == "6: heat is already declared"
  expect complaint(preamble + "heat 0") == "6: a map line has to come before a sensor's slots"
}

fn sensor_with(settings: Str) -> Sensor {
  compile("sensor x i16 {settings}\nrate 1\nslots 1\nmap 1").sensors[0]
}

test "a sensor's settings come in any order" {
  var settings: List<Text> = ["scale 0.05", "offset -1.5", "unit mm", "invalid -32768"]
  for i in 1..settings.size { settings.swap(i, each(0..i + 1)) }
  sensor = sensor_with(settings.join(" "))
  expect sensor.calibration == Calibration { scale: 5, offset: -150, decimals: 2 }
  expect sensor.unit == "mm" and sensor.invalid == -32_768
}

fn calibration_of(settings: Str) -> (Int, Int, Int) {
  Calibration { scale, offset, decimals } = sensor_with(settings).calibration
  (scale, offset, decimals)
}

test calibration_of {
  "unit scale"                         => (1, 0, 0)
  "scale -007"                         => (-7, 0, 0)
  "scale 2.50 # offset 1"              => (250, 0, 2)
  "offset -0.000"                      => (1000, 0, 3)
  "offset -0.5"                        => (10, -5, 1)
  "scale -999999999.999999999"         => (-999_999_999_999_999_999, 0, 9)
  "scale 0.000000001 offset 999999999" => (1, 999_999_999_000_000_000, 9)
}

test "a scale or an offset in any other form is refused by name" {
  setting = each("scale", "offset")
  words = "- +1 --1 1. .5 -.5 1.-5 1.+5 1.2.3 1e3 1,5 1_0 0x1 ٣ 0000000001 1.0000000000 unit"
  for word in words.words() {
    expect complaint("sensor x i16 {setting} {word}")
      == "1: the {setting} has to be a number such as 2 or -0.05, with up to 9 digits on each side"
  }
}

test "a unit is up to 16 bytes that are safe in CSV" {
  expect sensor_with("unit {"µ".repeat(8)}").unit == "µµµµµµµµ"
  expect complaint("sensor x i16 unit {"µ".repeat(8)}m") == "1: the unit is over 16 bytes long"
  expect complaint("sensor x i16 unit a{each(",", "\"", "\u{0}", "\u{1b}", "\u{7f}", "\u{85}")}b")
    == "1: the unit can't have a comma, a double quote or a control character"
}

fn invalid_of(declaration: Str) -> Int? {
  compile("sensor x {declaration}\nrate 1\nslots 1\nmap 1").sensors[0].invalid
}

test invalid_of {
  "i16"                        => none
  "i16 unit invalid"           => none
  "i16 unit invalid invalid 7" => 7
  "u16 invalid -0"             => 0
  "i16 invalid -0000000012"    => -12
}

test "an invalid count is anything in its type's range, and nothing outside it" {
  (encoding, least, most) = each(
    ("u16", 0, (1 << 16) - 1),
    ("i16", -(1 << 15), (1 << 15) - 1),
    ("u32", 0, (1 << 32) - 1),
    ("i32", -(1 << 31), (1 << 31) - 1),
  )

  for count in [least, most] { expect invalid_of("{encoding} invalid {count}") == count }

  malformed = "- +1 --1 -+1 1- 1.0 1. 1e3 1,5 1_0 0x1 ٣ 00000000001 99999999999999999999 unit"
  for word in "{least - 1} {most + 1} {malformed}".words() {
    expect complaint("sensor x {encoding} invalid {word}")
      == "1: the invalid count has to be a whole number from {least} to {most}, with up to 10 digits"
  }
}

test "an invalid count is given once, with a value" {
  expect complaint("sensor x i16 invalid") == "1: the invalid count needs a value"
  expect complaint("sensor x i16 invalid 0 unit mm invalid {each(0, 1)}")
    == "1: the invalid count is already set"
}

test "other mistakes in a sensor's settings" {
  name = each("scale", "offset", "unit")
  expect complaint("sensor x i16 {name}") == "1: the {name} needs a value"
  expect complaint("sensor x i16 {name} 1 {name} 1") == "1: the {name} is already set"
  expect complaint("sensor x i16 scale {each("0", "-0.00")}") == "1: the scale can't be zero"
  expect complaint("sensor x i16 gain 2")
    == "1: gain isn't a setting; expected: sensor NAME TYPE [scale S] [offset O] [unit U] [invalid N]"
}

fn complaint_in_map(lines: Str) -> Text { complaint("{preamble}map 1 turns 2\n{lines}") }

test "mistakes in a map" {
  expect complaint_in_map("map 1") == "7: map 1 is already defined"
  expect complaint_in_map("wind 0") == "7: wind isn't a declared sensor"
  expect complaint_in_map("sway") == "7: sway needs at least one slot"
  expect complaint_in_map("sway 4") == "7: a slot has to be a whole number from 0 to 3"
  expect complaint_in_map("sway 0@2") == "7: a turn has to be a whole number from 0 to 1"
  expect complaint_in_map("sway 0\nsway 1") == "8: sway is already in map 1"
  expect complaint_in_map("sway 2\nheat 2@1") == "8: slot 2 of turn 1 is used twice"
  expect complaint_in_map("sway 0+1") == "7: sway has 16 bits, so it takes one word"
  expect complaint_in_map("strain 0") == "7: strain has 32 bits, so it takes two words, as in 3+4"
  expect complaint_in_map("strain 0+0") == "7: both halves are in the same word"
  expect complaint_in_map("strain 0+1@1") == "7: either both halves name a turn, or neither does"
  expect complaint_in_map("strain 0@1+3@0")
    == "7: the low half in slot 3 of turn 0 comes before its high half"
  expect complaint_in_map("strain 0+2 1+3")
    == "7: slot 1 of turn 0 is between the halves of another reading of strain"
}

test "a line that repeats a slot is refused, without a list of every turn of every repeat" {
  places = " 0".repeat(1000)
  expect complaint("{preamble}map 1 turns 256\nsway{places}") == "7: slot 0 of turn 0 is used twice"

  shape = Shape { id: 1, turns: 256, slots: 4 }
  sway = Sensor { name: "sway", encoding: :i16 }
  expect shape.placements_of(places.words().list(), sway).size <= 2 * 256 * 4
}

type WordChoice = u8 where it < 9

// Three slots, each in every turn, in turn 0 or in turn 1.
fn word_text(choice: WordChoice) -> Text { "{choice % 3}{["", "@0", "@1"][choice / 3]}" }

// What becomes of these placements, in a table where another sensor has one word.
fn assigned(placements: List<Placement>) -> (Table, actions.Conflict?) {
  var table = Table.new(2, 3)
  table.assign(0, [Placement { first: 4, last: 4 }])
  table.assign(1, placements) catch conflict { return (table, conflict) }
  (table, none)
}

test "any line gives the table or the conflict that all of its readings would" (
  choices: List<(WordChoice, WordChoice)>,
) {
  shape = Shape { id: 1, turns: 2, slots: 3 }
  sensor = Sensor { name: "any", encoding: each(:u16, :u32) }
  var line = "", all = List<Placement>()
  for _ in 0..each(1, 10) {
    for (high, low) in choices {
      place = word_text(high) + if sensor.encoding.is_split { "+{word_text(low)}" } else { "" }
      placements = shape.placements_at(place, sensor) catch _ { continue }
      all.append(placements)
      line += " {place}"
    }
  }

  if all.is_empty() { return }
  expect assigned(shape.placements_of(line.words().list(), sensor)) == assigned(all)

  // A place that can't be read is reported ahead of any conflict.
  expect shape.placements_of("{line} x".words().list(), sensor) fails Mistake { .. }
}

const vocabulary: List<Text> = [
  "\nsway", "\nstrain", "\nheat", "\nmap", "turns", "0", "1", "3", "0@1", "0+1", "1+0", "0@0+0@1",
  "+", "@", "-1", "256", "99999999999999999999", "#",
]

test "no jumble of words makes the compiler panic" (choices: List<u8>) {
  _ = complaint_in_map(choices.map(choice => vocabulary[choice % vocabulary.size]).join(" "))
}
