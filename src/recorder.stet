// Writes the output folder: series/NAME.csv for each sensor, and gaps.csv. Each part after the
// first has the same files in a folder of its own.
import ./batch { Batch, max_gap_bytes }
import ./channels { Output, Sample }
import ./clock { Timing }
import ./csv_file { CsvFile }
import ./output_folder { OutputFolder }
import ./parts
import ./rows
import ./slot_map { Sensor, SlotMap }

// Some systems allow a program only 256 open files, so any others are opened for each write.
const max_open_series = 200

pub type Recorder {
  path: Path,  // Only for messages.
  top: OutputFolder,
  timing: Timing,
  sensors: List<Sensor>,
  series: List<CsvFile>,  // By sensor.
  gaps: CsvFile,
  batch: Batch,
  pub readonly sample_count: Size = 0,
  pub readonly gap_count: Size = 0,
}

// It never replaces a file.
pub fn Recorder.create(path: Path, slot_map: SlotMap) -> Recorder {
  top = OutputFolder.open_top(path)
  (gaps, series) = create_files(top, slot_map.sensors)
  Recorder {
    path,
    top,
    timing: slot_map.timing,
    sensors: slot_map.sensors,
    series,
    gaps,
    batch: Batch.new(slot_map.sensors.size, Clock.monotonic()),
  }
}

// Returns one part's gaps and series.
fn create_files(folder: OutputFolder, sensors: [Sensor]) -> (CsvFile, List<CsvFile>) {
  // Of two runs that find the same folder empty, only one gets past this.
  gaps = CsvFile.create(folder, "gaps.csv", rows.gaps_header)

  series_folder = folder.make_subfolder("series")
  series = List.filled_by(sensors.size, id => {
    var file = CsvFile.create(series_folder, "{sensors[id].name}.csv", rows.series_header)
    if id >= max_open_series { file.close() }
    file
  })

  (gaps, series)
}

// Completes the files of the part before it, and makes its own.
pub fn Recorder.begin_part(edit self, part: Size) {
  @flush()
  @check_files()
  @series.clear()  // This closes the files, so that two parts' series are never open at once.

  (@gaps, @series) = create_files(@top.make_subfolder(parts.name_of(part)), @sensors)
}

// Where a part after the first is written, by the name that the folder had when the run began.
pub fn Recorder.part_folder(self, part: Size) -> Path { "{@path}/{parts.name_of(part)}" }

// Turns the current part's next output into rows.
pub fn Recorder.add(edit self, output: Output) {
  // Each series gets the rows of its own sensor's samples, in order, and no others.
  claim @has_added_rows(old self, output.samples)

  for i, sample in output.samples {
    invariant @has_added_rows(old self, output.samples[..i])

    @series[sample.sensor].add_sample(sample, @sensors[sample.sensor], @timing)
  }

  for gap in output.gaps { @gaps.add_gap(gap, @sensors[gap.sensor].name, @timing) }
  @gaps.flush_if_over(max_gap_bytes, @top)

  @batch.add(output.samples.size)
  @sample_count += output.samples.size
  @gap_count += output.gaps.size
}

pub spec fn Recorder.has_added_rows(self, before: Recorder, samples: [Sample]) -> Bool {
  @series.size == before.series.size and every id, file in before.series {
    if before.sensors.get(id) is some(sensor) {
      own = samples.filter(sample => sample.sensor == id)
      added = own.flat_map(sample => rows.sample_row(sample, sensor, before.timing))
      @series[id].unwritten == file.unwritten + added
    }
  }
}

pub fn Recorder.is_flush_due(self) -> Bool { @batch.is_due(Clock.monotonic()) }

pub fn Recorder.flush(edit self) {
  // The gaps go first, so that a run that's killed never leaves a series with an unlisted hole.
  @gaps.flush(@top)

  share = @batch.bytes_per_series()
  for edit file in @series { file.flush_and_trim(share, @top) }
  @batch = Batch.new(@sensors.size, Clock.monotonic())
}

pub fn Recorder.finish(edit self) {
  @flush()
  @top.handle.sync_tree()
  @check_files()
}

// A write checks its own file, so this is for those that were changed after their last rows.
fn Recorder.check_files(self) {
  @gaps.check(@top)
  for file in @series { file.check(@top) }
}
