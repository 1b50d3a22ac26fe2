// Reduces any number of one sensor's samples to a few exact sums, and works out their figures.
import big { Integer }
import ./clock { Tick }
import ./units { Calibration }

// The mean and the deviation have three more decimals than the values.
pub const extra_decimals = 3
const fineness = 1000

// A sensor's raw count, and when it was read.
pub data Point { count: Int, tick: Tick }

// A part has at most 2^58 ticks, and a count's square is under 2^64, so the sums always fit.
pub type Tally {
  pub readonly samples: Int = 0,
  sum: i128 = 0,
  sum_of_squares: i128 = 0,
  lowest: Point? = none,
  highest: Point? = none,
  points: ProofOnly<List<Point>> = proof_only([]),  // Only the proofs keep them.
}
  claim @samples == @points.size and @sum == @points.sum(one => one.count)
  claim @sum_of_squares == @points.sum(one => one.count * one.count)
  claim if @lowest is some(peak) { is_first_least(peak, @points, 1) } else { @samples == 0 }
  claim if @highest is some(peak) { is_first_least(peak, @points, -1) } else { @samples == 0 }

pub fn Tally.new() -> Tally { Tally {} }

// Points have to come in time order, so that each peak keeps its earliest time.
pub fn Tally.add(edit self, point: Point) {
  claim @points == old @points + [point]

  @points = proof_only(@points + [point])
  @samples += 1
  @sum += point.count
  @sum_of_squares += i128(point.count) * point.count
  if not (@lowest is some(peak) and peak.count <= point.count) { @lowest = point }
  if not (@highest is some(peak) and peak.count >= point.count) { @highest = point }
}

// `mean` and `deviation` are in steps of their own last decimal.
pub data Figures { mean: i128, deviation: i128, least: Point, greatest: Point }

// Returns none if there are no samples.
pub fn Tally.figures(self, calibration: Calibration) -> Figures? {
  claim (result is none) == (@points.size == 0)
  claim if result is some(figures) {
    is_first_least(figures.least, @points, if calibration.scale < 0 { -1 } else { 1 })
      and is_first_least(figures.greatest, @points, if calibration.scale < 0 { 1 } else { -1 })
  }

  // No value is outside the peaks, whatever the scale.
  claim if result is some(figures) {
    every one in @points {
      figures.least.count * calibration.scale
        <= one.count * calibration.scale
        <= figures.greatest.count * calibration.scale
    }
  }

  spec total = @points.sum(one => one.count * calibration.scale + calibration.offset)
  claim if result is some(figures) {
    big.is_rounded_quotient(figures.mean, 1000 * total, @points.size, :half_up)
  }

  (lowest, highest) = (try @lowest, try @highest)
  (least, greatest) = if calibration.scale < 0 { (highest, lowest) } else { (lowest, highest) }
  Figures { mean: @mean(calibration), deviation: @deviation(calibration), least, greatest }
}

fn Tally.mean(self, calibration: Calibration) -> i128 {
  samples = Integer.from_int(@samples)
  offsets = samples.mul_int(calibration.offset)
  total = Integer.from_i128(@sum).mul_int(calibration.scale).add(offsets)
  rounded_quotient(total.mul_int(fineness), samples)
}

// The counts' deviation is sqrt(spread) / samples. The root is doubled so that every halfway point
// of the rounding is a whole number, and then dropping the root's fraction can't change the result.
fn Tally.deviation(self, calibration: Calibration) -> i128 {
  sum = Integer.from_i128(@sum)
  spread = Integer.from_i128(@sum_of_squares).mul_int(@samples).sub(sum.mul(sum))
  factor = Integer.from_int(calibration.scale).mul_int(2 * fineness)
  doubled_root = spread.mul(factor.mul(factor)).magnitude.sqrt()
  rounded_quotient(doubled_root.to_integer(), Integer.from_int(2 * @samples))
}

// Halves go away from zero.
fn rounded_quotient(dividend: Integer, divisor: Integer) -> i128 {
  quotient = dividend.div_rounded(divisor, :half_up) else panic("a tally with peaks has samples")
  quotient.to_i128() else panic("a figure is no larger than the largest value")
}

// With a `sign` of -1, it's the first of the greatest.
spec fn is_first_least(peak: Point, points: [Point], sign: Int) -> Bool {
  any at, point in points {
    point == peak
      and every i, other in points { (sign * peak.count, at) <= (sign * other.count, i) }
  }
}
