// Formats samples and gaps as rows of CSV.
import ./channels { Gap, Sample }
import ./clock { Time, Timing }
import ./slot_map { Sensor, count_of, exact_count }
import ./units

pub const series_header = "time,value\n"
pub const gaps_header = "sensor,first,last,readings,reason\n"

pub fn put_sample(edit out: List<u8>, sample: Sample, sensor: Sensor, timing: Timing) {
  claim out == old out + sample_row(sample, sensor, timing)

  put_time(edit out, timing.time_of(sample.tick))
  out.push(',')
  sensor.calibration.put_value(edit out, count_of(sample.bits, sensor.encoding))
  out.push('\n')
}

pub fn put_gap(edit out: List<u8>, gap: Gap, sensor_name: Str, timing: Timing) {
  out.extend("{sensor_name},")
  put_time(edit out, timing.time_of(gap.first))
  out.push(',')
  put_time(edit out, timing.time_of(gap.last))
  out.push(',')
  if gap.count is some(count) { out.extend_number(count, 10) }
  out.extend(",{gap.reason.name}\n")
}

// Writes seconds, to nine places.
pub fn put_time(edit out: List<u8>, time: Time) {
  claim out == old out + seconds_text(time.seconds, time.nanos)

  out.extend_number(time.seconds, 10)

  // A leading 1 keeps the fraction's zeros, and the point then takes its place.
  point = out.size
  out.extend_number(1_000_000_000 + time.nanos, 10)
  out[point] = '.'
}

pub spec fn sample_row(sample: Sample, sensor: Sensor, timing: Timing) -> [u8] {
  nanos = sample.tick * 1_000_000_000 / (timing.rate * timing.slots)
  time = seconds_text(nanos / 1_000_000_000, nanos % 1_000_000_000)
  calibration = sensor.calibration
  value = exact_count(sample.bits, sensor.encoding) * calibration.scale + calibration.offset
  time + [','] + units.decimal_text(value, calibration.decimals) + ['\n']
}

spec fn seconds_text(seconds: Int, nanos: Int) -> [u8] {
  signed_decimal(seconds) + ['.'] + signed_decimal(1_000_000_000 + nanos)[1..]
}

test "a time is written as the plain way would write it" (seconds: Size, nanos: clock.Nanos) {
  var out = List<u8>()
  put_time(edit out, Time { seconds, nanos })
  expect out.utf8() == "{seconds}.{nanos.zero_pad(9)}"
}
