// A file that a run adds rows to. It's only written while its name still leads to the file that the
// run made, at the length that the run left it.
import io
import unix { FileInfo }
import ./channels { Gap, Sample }
import ./clock { Timing }
import ./output_folder { OutputFolder }
import ./rows
import ./slot_map { Sensor }

pub type CsvFile {
  path: Text,  // From the top of the output.
  handle: io.File?,
  first_stat: io.Stat,
  created: Int?,
  size: Size,
  pub readonly unwritten: List<u8> = [],
}

// It never replaces a file.
pub fn CsvFile.create(folder: OutputFolder, name: Str, header: Str) -> CsvFile {
  file = folder.handle.create_new(name, replacing: none)
  write_rows(file, 0, header)
  CsvFile {
    path: folder.path_from_top(name),
    first_stat: file.stat(),
    created: creation_time(file),
    handle: file,
    size: header.size,
  }
}

// From now on, it's opened again for each write.
pub fn CsvFile.close(edit self) { @handle = none }

pub inline fn CsvFile.add_sample(edit self, sample: Sample, sensor: Sensor, timing: Timing) {
  claim @unwritten == old @unwritten + rows.sample_row(sample, sensor, timing)

  rows.put_sample(edit @unwritten, sample, sensor, timing)
}

pub fn CsvFile.add_gap(edit self, gap: Gap, sensor_name: Str, timing: Timing) {
  rows.put_gap(edit @unwritten, gap, sensor_name, timing)
}

pub fn CsvFile.flush_if_over(edit self, max_bytes: Int, top: OutputFolder) {
  if @unwritten.size > max_bytes { @flush(top) }
}

// It keeps its buffer for the next rows, unless these took over `max_bytes`.
pub fn CsvFile.flush_and_trim(edit self, max_bytes: Int, top: OutputFolder) {
  is_oversized = @unwritten.size > max_bytes
  @flush(top)
  if is_oversized { @unwritten.shrink_to_fit() }
}

pub fn CsvFile.flush(edit self, top: OutputFolder) {
  if @unwritten.is_empty() { return }

  if @handle is some(file) {
    @check(top)
    write_rows(file, @size, @unwritten)
  } else {
    file = top.handle.open_to_write(@path, create: false)
    @check_reopened(file)
    write_rows(file, @size, @unwritten)
  }

  @size += @unwritten.size
  @unwritten.clear()
}

// Fails if it has been deleted, replaced or changed in length.
pub fn CsvFile.check(self, top: OutputFolder) {
  if @handle is none { return @check_reopened(top.handle.open(@path)) }

  stat = top.handle.stat(@path) else fail top.handle.error(@path, :missing)
  if not @matches(stat) { fail top.handle.error(@path, :changed) }
}

// Once a file is closed and deleted, the next new one may get its inode.
fn CsvFile.check_reopened(self, file: io.File) {
  if not @matches(file.stat()) or creation_time(file) != @created { fail file.error(:changed) }
}

fn CsvFile.matches(self, stat: io.Stat) -> Bool {
  stat.is_same_file(@first_stat) and stat.size == @size
}

// In nanoseconds, or none if the system doesn't keep it.
fn creation_time(file: io.File) -> Int? {
  match FileInfo.id_of(file.handle) {
    :ok(identity) => identity.created
    :unsupported => none
    :failed(reason) => fail file.error(reason)
  }
}

// A write that fails is taken back, since part of a row could pass for a row with a smaller value.
fn write_rows(file: io.File, end: Size, text: [u8]) {
  file.write_at(end, text) catch e {
    file.resize(end) catch _ {}  // The write's failure is the one to report.
    fail e
  }
}
