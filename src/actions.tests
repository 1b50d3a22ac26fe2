fn word(position: u32) -> Placement { Placement { first: position, last: position } }
fn pair(first: u32, last: u32) -> Placement { Placement { first, last } }

test "each word of the cycle gets one action" {
  var table = Table.new(2, 3)
  table.assign(0, [word(3), word(0)])
  table.assign(1, [pair(1, 5)])
  expect table.actions == [:whole(0), :high(1), :skip, :whole(0), :skip, :low(1, 4)]
}

test "a word can't be used twice" {
  var table = Table.new(1, 4)
  table.assign(0, [word(2)])
  expect table.assign(1, [pair(0, 2)]) fails :taken(2)
  expect table.assign(2, [word(3), word(3)]) fails :taken(3)
  expect table.actions == [:skip, :skip, :whole(0), :skip]
}

test "a high half comes before its low half, and after the sensor's previous reading" {
  var table = Table.new(1, 8)
  expect table.assign(0, [pair(1, 0)]) fails :low_first(0)
  expect table.assign(1, [pair(2, 4), pair(3, 5)]) fails :interleaved(3)
}
