// Prints each period's statistics as CSV, once the period is complete.
import io
import ./actions { SensorId }
import ./channels { Output }
import ./periods { Period, Periods, Seconds }
import ./rows
import ./slot_map { SlotMap }
import ./tally { Tally, extra_decimals }
import ./units

const header =
  "part,start,end,sensor,unit,samples,missing,unknown_frames,mean,std,min,min_time,max,max_time\n"

// One frame can complete hundreds of periods, so rows don't always wait for a flush.
const max_unwritten_bytes = 1 << 16

pub type Reporter {
  slot_map: SlotMap,
  periods: Periods,
  part: Size = 0,  // The part that its rows name, from 0.
  unwritten: List<u8>,
}

pub fn Reporter.new(take slot_map: SlotMap, seconds: Seconds) -> Reporter {
  Reporter { periods: Periods.new(seconds, slot_map.timing), slot_map, unwritten: header.bytes }
}

// Counts the current part's next output.
pub fn Reporter.add(edit self, output: Output) {
  @periods.add(output, @slot_map)
  @report(@periods.take_complete())
}

// Prints the rest of the part before it.
pub fn Reporter.begin_part(edit self, part: Size) {
  @report_rest()
  @part = part
}

pub fn Reporter.finish(edit self) { @report_rest() }

fn Reporter.report_rest(edit self) {
  @report(@periods.take_all())
  @flush()
}

fn Reporter.report(edit self, complete: [Period]) {
  for period in complete {
    for id in 0..@slot_map.sensors.size {
      put_row(edit @unwritten, @part, period, SensorId(id), @slot_map)
      if @unwritten.size > max_unwritten_bytes { @flush() }
    }
  }
}

pub fn Reporter.flush(edit self) {
  if @unwritten.is_empty() { return }

  io.write_stdout(@unwritten)
  @unwritten.clear()
}

fn put_row(edit out: List<u8>, part: Size, period: Period, id: SensorId, slot_map: SlotMap) {
  timing = slot_map.timing
  out.extend_number(part + 1, 10)
  for counter in [period.from, period.to] {
    out.push(',')
    rows.put_time(edit out, timing.time_of(counter * timing.slots))
  }

  sensor = slot_map.sensors[id]
  tally = period.tallies.get(id) else Tally.new()
  missing = period.missing.get(id) else 0
  out.extend(",{sensor.name},{sensor.unit},{tally.samples},{missing},{period.unknown_frames}")
  figures = tally.figures(sensor.calibration) else {
    out.extend(",,,,,,\n")
    return
  }

  for digits in [figures.mean, figures.deviation] {
    out.push(',')
    units.put_decimal(edit out, digits, sensor.calibration.decimals + extra_decimals)
  }

  for peak in [figures.least, figures.greatest] {
    out.push(',')
    sensor.calibration.put_value(edit out, peak.count)
    out.push(',')
    rows.put_time(edit out, timing.time_of(peak.tick))
  }

  out.push('\n')
}
