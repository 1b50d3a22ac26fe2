// Writes the output folder: series/NAME.csv for each sensor, and gaps.csv. Each part after the
// first has the same files in a folder of its own.
//
// The folder is opened once, and everything else is reached from it. Its path may come to name
// another run's folder.
import io
import ./batch { Batch, max_gap_bytes }
import ./channels { Output, Sample }
import ./clock { Timing }
import ./csv_file { CsvFile }
import ./parts
import ./rows
import ./slot_map { Sensor, SlotMap }

// Some systems allow a program only 256 open files, so any others are opened for each write.
const max_open_series = 200

pub type Recorder {
  path: Path,  // Only for messages.
  folder: io.Folder,
  timing: Timing,
  sensors: List<Sensor>,
  series: List<CsvFile>,  // By sensor.
  gaps: CsvFile,
  batch: Batch,
  pub readonly sample_count: Size = 0,
  pub readonly gap_count: Size = 0,
}

// It never replaces a file.
pub fn Recorder.create(path: Path, slot_map: SlotMap) -> Recorder {
  folder = io.Folder.open_or_create(path)
  (gaps, series) = create_files(folder, "", slot_map.sensors)
  Recorder {
    path,
    folder,
    timing: slot_map.timing,
    sensors: slot_map.sensors,
    series,
    gaps,
    batch: Batch.new(slot_map.sensors.size, Clock.monotonic()),
  }
}

// Returns one part's gaps and series. `prefix` leads to `folder` from the top of the output.
fn create_files(folder: io.Folder, prefix: Str, sensors: [Sensor]) -> (CsvFile, List<CsvFile>) {
  // Of two runs that find the same folder empty, only one gets past this.
  gaps = CsvFile.create(folder, prefix, "gaps.csv", rows.gaps_header, true)

  series_folder = make_new_folder(folder, "series")
  series = List.filled_by(sensors.size, id => {
    (name, stays_open) = ("{sensors[id].name}.csv", id < max_open_series)
    CsvFile.create(series_folder, "{prefix}series/", name, rows.series_header, stays_open)
  })

  (gaps, series)
}

// A folder that's already there could be another run's.
fn make_new_folder(parent: io.Folder, name: Str) -> io.Folder {
  if parent.exists(name) { fail parent.error(name, :exists) }

  parent.make_folders(name, durable: false)  // It's synced with the files, when the run ends.
  parent.subfolder(name)
}

// Completes the files of the part before it, and makes its own.
pub fn Recorder.begin_part(edit self, part: Size) {
  @flush()
  @check_files()
  @series.clear()  // This closes the files, so that two parts' series are never open at once.

  name = parts.name_of(part)
  (@gaps, @series) = create_files(make_new_folder(@folder, name), "{name}/", @sensors)
}

// Where a part after the first is written, by the name that the folder had when the run began.
pub fn Recorder.part_folder(self, part: Size) -> Path { "{@path}/{parts.name_of(part)}" }

// Turns the current part's next output into rows.
pub fn Recorder.add(edit self, output: Output) {
  // Each series gets the rows of its own sensor's samples, in order, and no others.
  claim @has_added_rows(old self, output.samples)

  for i, sample in output.samples {
    invariant @has_added_rows(old self, output.samples[..i])

    @series[sample.sensor].add_sample(sample, @sensors[sample.sensor], @timing)
  }

  for gap in output.gaps { @gaps.add_gap(gap, @sensors[gap.sensor].name, @timing) }
  @gaps.flush_if_over(max_gap_bytes, @folder)

  @batch.add(output.samples.size)
  @sample_count += output.samples.size
  @gap_count += output.gaps.size
}

pub spec fn Recorder.has_added_rows(self, before: Recorder, samples: [Sample]) -> Bool {
  @series.size == before.series.size and every id, file in before.series {
    if before.sensors.get(id) is some(sensor) {
      own = samples.filter(sample => sample.sensor == id)
      added = own.flat_map(sample => rows.sample_row(sample, sensor, before.timing))
      @series[id].unwritten == file.unwritten + added
    }
  }
}

pub fn Recorder.is_flush_due(self) -> Bool { @batch.is_due(Clock.monotonic()) }

pub fn Recorder.flush(edit self) {
  // The gaps go first, so that a run that's killed never leaves a series with an unlisted hole.
  @gaps.flush(@folder)

  share = @batch.bytes_per_series()
  for edit file in @series { file.flush_and_trim(share, @folder) }
  @batch = Batch.new(@sensors.size, Clock.monotonic())
}

pub fn Recorder.finish(edit self) {
  @flush()
  @folder.sync_tree()
  @check_files()
}

// A write checks its own file, so this is for those that were changed after their last rows.
fn Recorder.check_files(self) {
  @gaps.check(@folder)
  for file in @series { file.check(@folder) }
}
