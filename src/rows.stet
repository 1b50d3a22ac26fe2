// Formats samples, gaps and statistics as rows of CSV.
import ./actions { SensorId }
import ./channels { Gap, Sample }
import ./clock { Time, Timing }
import ./periods { Period }
import ./slot_map { Sensor, SlotMap, count_of, exact_count }
import ./tally { Tally, extra_decimals }
import ./units

pub const series_header = "time,value\n"
pub const gaps_header = "sensor,first,last,readings,reason\n"

pub const statistics_header =
  "part,start,end,sensor,unit,samples,missing,unknown_frames,mean,std,min,min_time,max,max_time\n"

pub fn put_sample(edit out: List<u8>, sample: Sample, sensor: Sensor, timing: Timing) {
  claim out == old out + sample_row(sample, sensor, timing)

  put_time(edit out, timing.time_of(sample.tick))
  out.push(',')
  sensor.calibration.put_value(edit out, count_of(sample.bits, sensor.encoding))
  out.push('\n')
}

pub fn put_gap(edit out: List<u8>, gap: Gap, sensor_name: Str, timing: Timing) {
  out.extend("{sensor_name},")
  put_time(edit out, timing.time_of(gap.first))
  out.push(',')
  put_time(edit out, timing.time_of(gap.last))
  out.push(',')
  if gap.count is some(count) { out.extend_number(count, 10) }
  out.extend(",{gap.reason.name}\n")
}

// Writes one sensor's row of `stats`.
pub fn put_statistics(
  edit out: List<u8>,
  part: Size,
  period: Period,
  id: SensorId,
  slot_map: SlotMap,
) {
  timing = slot_map.timing
  out.extend_number(part + 1, 10)
  for counter in [period.from, period.to] {
    out.push(',')
    put_time(edit out, timing.time_of(counter * timing.slots))
  }

  sensor = slot_map.sensors[id]
  tally = period.tallies.get(id) else Tally.new()
  missing = period.missing.get(id) else 0
  out.extend(",{sensor.name},{sensor.unit},{tally.samples},{missing},{period.unknown_frames}")
  figures = tally.figures(sensor.calibration) else {
    out.extend(",,,,,,\n")
    return
  }

  for digits in [figures.mean, figures.deviation] {
    out.push(',')
    units.put_decimal(edit out, digits, sensor.calibration.decimals + extra_decimals)
  }

  for peak in [figures.least, figures.greatest] {
    out.push(',')
    sensor.calibration.put_value(edit out, peak.count)
    out.push(',')
    put_time(edit out, timing.time_of(peak.tick))
  }

  out.push('\n')
}

// Writes seconds, to nine places.
fn put_time(edit out: List<u8>, time: Time) {
  claim out == old out + seconds_text(time.seconds, time.nanos)

  out.extend_number(time.seconds, 10)
  units.put_fraction(edit out, time.nanos, 1_000_000_000)
}

pub spec fn sample_row(sample: Sample, sensor: Sensor, timing: Timing) -> [u8] {
  nanos = sample.tick * 1_000_000_000 / (timing.rate * timing.slots)
  time = seconds_text(nanos / 1_000_000_000, nanos % 1_000_000_000)
  calibration = sensor.calibration
  value = exact_count(sample.bits, sensor.encoding) * calibration.scale + calibration.offset
  time + [','] + units.decimal_text(value, calibration.decimals) + ['\n']
}

spec fn seconds_text(seconds: Int, nanos: Int) -> [u8] {
  signed_decimal(seconds) + ['.'] + signed_decimal(1_000_000_000 + nanos)[1..]
}

test "a time is written as the plain way would write it" (seconds: Size, nanos: clock.Nanos) {
  var out = List<u8>()
  put_time(edit out, Time { seconds, nanos })
  expect out.utf8() == "{seconds}.{nanos.zero_pad(9)}"
}
