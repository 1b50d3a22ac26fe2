// Decides when the rows that `split` has saved up are due to be written. A write costs as much as
// making a hundred rows, so they're saved up while there's input to hand.

const rows_per_sensor = 64
const min_rows = 1 << 17
const usual_row_bytes = 32

// Noise that goes on for a long time doesn't keep back the rows from before it.
const max_age = 1s

// One lost frame can add a gap for every sensor, so gaps don't always wait for their batch.
pub const max_gap_bytes = 1 << 16

// The rows of the series since the last flush.
pub type Batch { sensors: Size, rows: Size = 0, began: MonotonicTime }

pub fn Batch.new(sensors: Size, now: MonotonicTime) -> Batch { Batch { sensors, began: now } }

pub fn Batch.add(edit self, rows: Size) { @rows += rows }

pub fn Batch.is_due(self, now: MonotonicTime) -> Bool {
  @rows >= @full_rows() or now - @began >= max_age
}

// One series' share of a full batch. If each kept a larger buffer than that, then as the maps
// changed, each could end up with room for all of a batch.
pub fn Batch.bytes_per_series(self) -> Int { @full_rows() * usual_row_bytes / max(@sensors, 1) }

fn Batch.full_rows(self) -> Int { max(rows_per_sensor * @sensors, min_rows) }
