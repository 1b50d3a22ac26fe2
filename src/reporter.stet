// Prints each period's statistics as CSV, once the period is complete.
import io
import ./actions { SensorId }
import ./channels { Output }
import ./periods { Period, Periods, Seconds }
import ./rows
import ./slot_map { SlotMap }

// One frame can complete hundreds of periods, so rows don't always wait for a flush.
const max_unwritten_bytes = 1 << 16

pub type Reporter {
  slot_map: SlotMap,
  periods: Periods,
  part: Size = 0,  // The part that its rows name, from 0.
  unwritten: List<u8>,
}

pub fn Reporter.new(take slot_map: SlotMap, seconds: Seconds) -> Reporter {
  Reporter {
    periods: Periods.new(seconds, slot_map.timing),
    slot_map,
    unwritten: rows.statistics_header.bytes,
  }
}

// Counts the current part's next output.
pub fn Reporter.add(edit self, output: Output) {
  @periods.add(output, @slot_map)
  @report(@periods.take_complete())
}

// Prints the rest of the part before it.
pub fn Reporter.begin_part(edit self, part: Size) {
  @report_rest()
  @part = part
}

pub fn Reporter.finish(edit self) { @report_rest() }

fn Reporter.report_rest(edit self) {
  @report(@periods.take_all())
  @flush()
}

fn Reporter.report(edit self, complete: [Period]) {
  for period in complete {
    for id in 0..@slot_map.sensors.size {
      rows.put_statistics(edit @unwritten, @part, period, SensorId(id), @slot_map)
      if @unwritten.size > max_unwritten_bytes { @flush() }
    }
  }
}

pub fn Reporter.flush(edit self) {
  if @unwritten.is_empty() { return }

  io.write_stdout(@unwritten)
  @unwritten.clear()
}
