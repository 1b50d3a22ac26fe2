// A plain version of `stats`, for the model test. It starts from the plain receiver's output, which
// has a gap for each missing reading and a span for each frame, and it keeps every value.
import ./channels { Output }
import ./link { slots }
import ./units { with_point }

// `scale` and `offset` are in steps of the last decimal.
data Gauge { line: Text, wrap: Int, scale: Int, offset: Int, decimals: Int, unit: Text = "" }

// A count of `wrap` or more is negative.
const gauges: List<Gauge> = [
  Gauge { line: "u16 unit K", wrap: 1 << 16, scale: 1, offset: 0, decimals: 0, unit: "K" },
  Gauge { line: "u32 scale -0.007", wrap: 1 << 32, scale: -7, offset: 0, decimals: 3 },
  Gauge { line: "i16 scale 0.05 offset -1.5", wrap: 1 << 15, scale: 5, offset: -150, decimals: 2 },
  Gauge { line: "i32 offset 0.3 scale -2", wrap: 1 << 31, scale: -20, offset: 3, decimals: 1 },
]

// The slot map's lines for the sensors above, with these invalid bits.
pub fn sensor_lines(invalid: [u32?]) -> Text {
  var text = ""
  for id, gauge in gauges {
    setting = if invalid[id] is some(bits) { " invalid {gauge.count_of(bits)}" } else { "" }
    text += "sensor s{id} {gauge.line}{setting}\n"
  }

  text
}

pub fn rows_of(part: Int, plain: Output, rate: Int, seconds: Int) -> Text {
  var text = ""
  for i, (from, to) in limits_of(plain, rate * seconds) {
    unknown = plain.spans.count(span => from <= span.from < to and span.map is none)
    (start, end) = (from * slots, to * slots)
    for id, gauge in gauges {
      samples = plain.samples.filter(one => one.sensor == id and start <= one.tick < end)
      gaps = plain.gaps.filter(gap => gap.sensor == id and gap.reason != :unknown_map)
      missing = gaps.count(gap => (i == 0 or start <= gap.first) and gap.first < end)
      values = samples.map(one => (gauge.value_of(one.bits), Int(one.tick)))
      text += "{part},{time_text(start, rate)},{time_text(end, rate)},s{id},{gauge.unit},"
      text += "{samples.size},{missing},{unknown},{figures_text(values, gauge.decimals, rate)}\n"
    }
  }

  text
}

// Each row's first frame, and the one after its last.
fn limits_of(plain: Output, length: Int) -> List<(Int, Int)> {
  heard = plain.spans.filter(span => span.is_confirmed).map(span => span.from / length)
  var limits = List<(Int, Int)>()
  for span in plain.spans {
    period = span.from / length
    is_new_row = span.from % length == 0 and (heard.has(period) or heard.has(period - 1))
    if limits.is_empty() or is_new_row { limits.push((span.from, span.to)) }
    limits[limits.size - 1].1 = span.to
  }

  limits
}

fn Gauge.count_of(self, bits: Int) -> Int {
  if bits >= @wrap { bits - 2 * @wrap } else { bits }
}

fn Gauge.value_of(self, bits: Int) -> Int { @count_of(bits) * @scale + @offset }

fn time_text(tick: Int, rate: Int) -> Text {
  with_point("{i128(tick) * 1_000_000_000 / (rate * slots)}", 9)
}

// Each value comes with its tick.
fn figures_text(values: [(Int, Int)], decimals: Int, rate: Int) -> Text {
  if values.is_empty() { return ",,,,," }

  n = i128(values.size)
  total = 1000 * values.sum(one => i128(one.0))
  mean = total.sign() * ((2 * total.abs() + n) / (2 * n))

  // The variance is `squares / n^3`. This finds the largest deviation whose lower half step,
  // squared, isn't more than that.
  squares = values.map(one => 1000 * n * one.0 - total).sum(error => error * error)
  var deviation: i128 = 0
  for bit in reverse 0..48 {
    tried = deviation + (1 << bit)
    if (2 * tried - 1) * (2 * tried - 1) * n * n * n <= 4 * squares { deviation = tried }
  }

  var text = with_point("{mean}", decimals + 3) + "," + with_point("{deviation}", decimals + 3)
  for sign in [1, -1] {
    (value, tick) = values.sorted_by(one => (sign * one.0, one.1))[0]
    text += ",{with_point("{value}", decimals)},{time_text(tick, rate)}"
  }

  text
}
