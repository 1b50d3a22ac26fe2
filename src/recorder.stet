// Writes the output folder: series/NAME.csv for each sensor, and gaps.csv. Each part after the
// first has the same files in a folder of its own.
import io
import ./channels { Output, Sample }
import ./clock { Timing }
import ./rows
import ./slot_map { Sensor, SlotMap }

// Some systems allow a program only 256 open files, so any others are opened for each write.
const max_open_series = 200

// One lost frame can add a gap for every sensor, so gaps don't always wait for a flush.
const max_unwritten_gap_bytes = 1 << 16

pub type Recorder {
  pub readonly folder: Path,
  timing: Timing,
  sensors: List<Sensor>,
  part: Size = 0,         // The part that's being written, from 0.
  series: List<CsvFile>,  // By sensor.
  gaps: CsvFile,
  pub readonly sample_count: Size = 0,
  pub readonly gap_count: Size = 0,
}

// It never replaces a file.
pub fn Recorder.create(folder: Path, slot_map: SlotMap) -> Recorder {
  (gaps, series) = create_files(folder, slot_map.sensors)
  Recorder { folder, timing: slot_map.timing, sensors: slot_map.sensors, series, gaps }
}

// Returns one part's gaps and series.
fn create_files(folder: Path, sensors: [Sensor]) -> (CsvFile, List<CsvFile>) {
  io.make_folders("{folder}/series")
  gaps = CsvFile.create("{folder}/gaps.csv", rows.gaps_header, true)
  series = List.filled_by(sensors.size, id => {
    name = sensors[id].name
    CsvFile.create("{folder}/series/{name}.csv", rows.series_header, id < max_open_series)
  })

  (gaps, series)
}

// Turns each part's output into rows, and empties it.
pub fn Recorder.drain(edit self, edit outputs: [Output]) {
  // Unless a part has begun, the files that are open get just their own part's rows.
  claim if outputs.size == old @part + 1 {
    @has_added_rows(old self, (old outputs)[old @part].samples)
  }

  // No part is passed over.
  claim if succeeds {
    @part + 1 == outputs.size and every part in old @part..outputs.size {
      outputs[part].samples.is_empty() and outputs[part].gaps.is_empty()
    }
  }

  @drain_part(edit outputs[@part])
  while @part + 1 < outputs.size {
    @begin_part()
    @drain_part(edit outputs[@part])
  }
}

fn Recorder.begin_part(edit self) {
  @flush()
  @series.clear()  // This closes the files, so that two parts' series are never open at once.

  @part += 1
  (@gaps, @series) = create_files(part_folder(@folder, @part), @sensors)
}

// Where a part after the first is written.
pub fn part_folder(folder: Path, part: Size) -> Path { "{folder}/part{part + 1}" }

fn Recorder.drain_part(edit self, edit output: Output) {
  // Each series gets the rows of its own sensor's samples, in order, and no others.
  claim @has_added_rows(old self, old output.samples)
  claim if succeeds { output == Output {} }

  for i, sample in output.samples {
    invariant @has_added_rows(old self, output.samples[..i])

    sensor = @sensors[sample.sensor]
    rows.put_sample(edit @series[sample.sensor].unwritten, sample, sensor, @timing)
  }

  for gap in output.gaps {
    rows.put_gap(edit @gaps.unwritten, gap, @sensors[gap.sensor].name, @timing)
  }

  if @gaps.unwritten.size > max_unwritten_gap_bytes { @gaps.flush() }

  @sample_count += output.samples.size
  @gap_count += output.gaps.size
  output.clear()
}

spec fn Recorder.has_added_rows(self, before: Recorder, samples: [Sample]) -> Bool {
  @series.size == before.series.size and every id, file in before.series {
    if before.sensors.get(id) is some(sensor) {
      own = samples.filter(sample => sample.sensor == id)
      added = own.flat_map(sample => rows.sample_row(sample, sensor, before.timing))
      @series[id].unwritten == file.unwritten + added
    }
  }
}

pub fn Recorder.flush(edit self) {
  // The gaps go first, so that a run that's killed never leaves a series with an unlisted hole.
  @gaps.flush()
  for edit file in @series { file.flush() }
}

pub fn Recorder.finish(edit self) {
  @flush()
  io.sync_tree(@folder)
}

type CsvFile { path: Path, handle: io.File?, size: Size, unwritten: List<u8> = [] }

fn CsvFile.create(path: Path, header: Str, stays_open: Bool) -> CsvFile {
  file = io.create_new(path, replacing: none)
  write_rows(file, 0, header)
  CsvFile { path, handle: if stays_open { file } else { none }, size: header.size }
}

fn CsvFile.flush(edit self) {
  if @unwritten.is_empty() { return }

  if @handle is some(file) {
    write_rows(file, @size, @unwritten)
  } else {
    write_rows(io.open_to_write(@path, create: false), @size, @unwritten)
  }

  @size += @unwritten.size
  @unwritten.clear()
}

// A write that fails is taken back, since part of a row could pass for a row with a smaller value.
fn write_rows(file: io.File, end: Size, text: [u8]) {
  file.write_at(end, text) catch e {
    file.resize(end) catch _ {}  // The write's failure is the one to report.
    fail e
  }
}
