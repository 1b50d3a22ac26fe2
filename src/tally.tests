import ./units { calibration }

// Each count's tick is its position.
fn tally_of(counts: [Int]) -> Tally {
  var tally = Tally {}
  for tick, count in counts { tally.add(Point { count, tick }) }
  tally
}

fn figures_of(counts: [Int], scale: Str = "1", offset: Str = "0") -> Figures {
  tally_of(counts).figures(calibration(scale, offset)) else panic("there are samples")
}

expect tally_of([]).figures(Calibration {}) is none

test "the deviation divides by the number of samples, and ignores the offset and the sign" {
  figures = figures_of([2, 4, 4, 4, 5, 5, 7, 9], "-3", "100")
  expect (figures.mean, figures.deviation) == (85_000, 6000)
}

test "a steady 4,000,000,000 has no deviation" {
  figures = figures_of(List.filled(1000, 4_000_000_000))
  expect (figures.mean, figures.deviation) == (4_000_000_000_000, 0)
}

test "a mean's half goes away from zero, after the offset is added" {
  counts = List.filled(15, 0) + [1]  // Their mean is 0.0625.
  expect figures_of(counts).mean == 63 and figures_of(counts, "-1").mean == -63
  expect figures_of(counts, "1", "-1").mean == -938 and figures_of(counts, "-1", "1").mean == 938
}

test "a deviation's half goes up" {
  counts = List.filled(510, 0) + [1, -1]  // Their deviation is 0.0625.
  expect figures_of(counts, each("1", "-1")).deviation == 63
  expect figures_of(counts + [0]).deviation == 62
}

test "each peak has its earliest time, and a negative scale swaps them" {
  counts = [5, 9, 1, 9, 1, 5]
  (low, high) = (Point { count: 1, tick: 2 }, Point { count: 9, tick: 1 })
  (plain, flipped) = (figures_of(counts), figures_of(counts, "-0.5"))
  expect (plain.least, plain.greatest) == (low, high)
  expect (flipped.least, flipped.greatest) == (high, low)
}

test "the figures are exact for the most samples, the widest counts and the largest scale" {
  var tally = tally_of([0, 4_294_967_295])
  copies = 86_400 * clock.max_rate * clock.max_slots / 2
  tally.samples *= copies
  tally.sum *= copies
  tally.sum_of_squares *= copies

  figures = tally.figures(calibration("-999999999.999999999", "0"))
  half = i128(4_294_967_295) * 999_999_999_999_999_999 * 500
  expect figures?.mean == -half and figures?.deviation == half
}
