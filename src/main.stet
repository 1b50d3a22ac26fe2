// The command line: it reads the files, and turns each problem into a message and an exit code.
import cli
import io
import sockets
import tasks
import ./channels { Output }
import ./clock { Counter }
import ./frame
import ./listing
import ./periods { Seconds }
import ./problem { Problem, bad_input, bad_stream, failed_write, lost_summary, report }
import ./recorder { Recorder }
import ./reporter { Reporter }
import ./simulator { Chance, Change, Faults, Plan, RunCount }
import ./sink { Sink }
import ./slot_map { SlotMap }
import ./splitter { Splitter }
import ./tracker { WentBack }

// Unweaves a tower's fixed-cycle sensor stream into separate timed channels.
type Command =
  // write each sensor's series, and the gaps
  | split(map: cli.File, stream: cli.FileOrDash?, Split)
  // print each sensor's mean, deviation and peaks for each period
  | stats(map: cli.File, stream: cli.FileOrDash?, Stats)
  | actions(map: cli.File)             // print the action tables that a slot map compiles to
  | simulate(map: cli.File, Simulate)  // make a stream

data Split {
  out: cli.File,  // the folder to write, which has to be new or empty
  units: Bool,    // write values in real units, in place of counts
}

data Stats {
  period: Seconds = 600,  // the length of a period
}

data Simulate {
  frames: Counter,       // how many frames to send
  out: cli.File?,        // the file to write, in place of standard output
  changes: List<Text>,   // change to this map at this frame
  runs: RunCount = 1,    // how many times to send them all, each time from frame 0
  drop: Chance = 0.0,    // the chance that a frame is lost
  flip: Chance = 0.0,    // the chance that a frame has a bit flipped
  slip: Chance = 0.0,    // the chance that a frame gains or loses a few bits
  glitch: Chance = 0.0,  // the chance that a frame is sent with a wrong counter
  seed: Int = 1,         // the same seed gives the same faults
}

Command is cli.Cli
Split is cli.Cli { out as "-o --out FOLDER" }
Stats is cli.Cli { period as "--period SECONDS" }
Simulate is cli.Cli { out as "-o --out", changes as "--change FRAME:MAP" }

fn load_slot_map(file: cli.File) -> SlotMap {
  text = io.read_text(file.path()) catch e { fail bad_input("{e}") }
  slot_map.compile(text) catch e {
    place = if e.line is some(line) { "{file.text()}:{line}" } else { "{file.text()}" }
    fail bad_input("{place}: {e.problem}")
  }
}

fn split(compiled: SlotMap, stream: Path?, folder: Path) -> u8 {
  var input = io.reader_or_stdin(stream) catch e { fail bad_input("{e}") }
  require_empty(folder) catch e { fail bad_input("{e}") }
  until_signal(() => {
    // A live stream that's still quiet isn't waited for, so that a problem with the output is found
    // before it begins.
    require_readable(edit input, 50ms)
    recorder = tasks.uncanceled(forever, () => Recorder.create(folder, compiled)) catch e {
      fail failed_write(e)
    }

    record(compiled, edit input, :files(recorder))
  })
}

fn stats(compiled: SlotMap, stream: Path?, period: Seconds) -> u8 {
  var input = io.reader_or_stdin(stream) catch e { fail bad_input("{e}") }
  until_signal(() => {
    // Not even the header is printed if the first read fails, however long that takes.
    require_readable(edit input, forever)
    record(compiled, edit input, :statistics(Reporter.new(compiled, period)))
  })
}

// A live stream may never end, so a signal ends the recording just as the stream's end would. It
// doesn't end the program until the problems are reported, however long that takes.
fn until_signal(work: fn() -> List<Problem> fails Problem) -> u8 {
  (exit_code, received) = sockets.until_signal([:int, :term, :hup], forever, () => {
    report(work() catch problem { [problem] })
  })

  if received is some(signal) { Signals.exit_with_signal(signal) }
  exit_code
}

// Returns the problems that it met. Whatever stops the stream, the output is completed up to that
// point. So a signal cancels the reading, and never a write.
fn record(compiled: SlotMap, edit input: io.Reader, take sink: Sink) -> List<Problem> {
  var splitter = Splitter.new(compiled), outputs: List<Output> = [Output {}]
  var stop: WentBack? = none, failed_read: Problem? = none
  frame_size = frame.size_in_bytes(compiled.timing.slots)
  pump(edit input, frame_size, edit splitter, edit outputs, edit sink) catch e {
    match e {
      io.Error(error) => return stream_problems(splitter, none, sink) + [failed_write(error)]
      WentBack(restart) => stop = restart
      Problem(problem) => failed_read = problem
    }
  }

  splitter.finish(edit outputs)
  var problems = stream_problems(splitter, stop, sink)
  if failed_read is some(problem) {
    problems.push(problem)
  } else if splitter.totals.confirmed == 0 {
    problems.push(nothing_used(splitter))
  }

  tasks.uncanceled(forever, () => {
    sink.drain(edit outputs)
    sink.finish()
  }) catch e {
    return problems + [failed_write(e)]
  }

  if sink is :files(recorder) {
    tasks.uncanceled(forever, () => io.write_stdout("{summary(splitter, recorder)}\n")) catch e {
      return problems + [lost_summary(e)]
    }
  }

  problems
}

// A folder or a closed standard input can be opened, and fails as soon as it's read.
fn require_readable(edit input: io.Reader, patience: Duration) {
  _ = tasks.limit_waits(patience, () => input.fill(1)) catch e {
    if e.reason is not :busy | :canceled { fail bad_input("{e}") }
  }
}

// A series left by another run could be taken for one of this run's.
fn require_empty(folder: Path) {
  names = io.list_names(folder) catch io.Error { reason: :missing, .. } { return }
  if not names.is_empty() { fail io.error(folder, :not_empty) }
}

// Works a frame's worth at a time, and writes every row before it waits for more input.
fn pump(
  edit input: io.Reader,
  frame_size: Int,
  edit splitter: Splitter,
  edit outputs: List<Output>,
  edit sink: Sink,
) {
  while read_block(edit input) is some(block) {
    tasks.uncanceled(
      forever,
      () => for piece in block.chunks(frame_size) {
        splitter.push(piece, edit outputs)
        sink.drain(edit outputs)
      },
    )

    if sink.is_flush_due() or would_wait(edit input) {
      tasks.uncanceled(forever, () => sink.flush())
    }
  }
}

// A run never waits for a file, or after a signal. Otherwise it tries a read while it yields once.
fn would_wait(edit input: io.Reader) -> Bool {
  if input.size() is not none or tasks.is_canceled() { return false }

  // If the read really failed, the next one fails in the same way.
  (tasks.cancel_when(() => input.fill(1), () => { _ = tasks.sleep(0s) }) catch _ { 0 }) == 0
}

// Returns none at the end of the stream, or after a signal once all that was read is used.
fn read_block(edit input: io.Reader) -> List<u8>? {
  // Yielding lets a signal in. To yield long after one has come would print a warning.
  if input.buffered().is_empty() and (tasks.is_canceled() or not tasks.yield_now()) { return none }

  input.next() catch e {
    if e.reason is :canceled { return none }
    fail bad_input("{e}")
  }
}

fn summary(splitter: Splitter, recorder: Recorder) -> Text {
  totals = splitter.totals
  """
    frames used:      {totals.confirmed}
    frames missing:   {totals.missing}
    frames discarded: {totals.intact - totals.confirmed}
    stray bytes:      {splitter.stray_bytes()}
    samples:          {recorder.sample_count}
    gaps:             {recorder.gap_count}
    """
}

fn stream_problems(splitter: Splitter, stop: WentBack?, sink: Sink) -> List<Problem> {
  var problems = List<Problem>()
  for i, restart in splitter.restarts() {
    problems.push(bad_stream("{sink.part_name(i + 1)} begins {where_it_goes_back(restart)}"))
  }

  for stretch in splitter.long_stretches(stop) {
    (start, size) = (stretch.from / 8, (stretch.to - stretch.from) / 8)
    message = "an unconfirmed stretch begins at byte {start}, and is {size} bytes long"
    problems.push(bad_stream(message))
  }

  if not splitter.undefined_maps.is_empty() {
    maps = splitter.undefined_maps.map(id => "map {id}").join(", ")
    problems.push(bad_stream("the stream uses {maps}, which the slot map doesn't define"))
  }

  if stop is some(restart) {
    problems.push(bad_stream("stopped {where_it_goes_back(restart)}"))
  }

  problems
}

fn nothing_used(splitter: Splitter) -> Problem {
  if splitter.totals.intact > 0 { return bad_stream("the frame counter was never confirmed") }
  bad_stream("found no frame with the slot map's number of slots")
}

fn where_it_goes_back(restart: WentBack) -> Text {
  WentBack { from, to, bit } = restart
  "at byte {bit / 8}, where the frame counter goes back from {from} to {to}"
}

fn plan_for(compiled: SlotMap, options: Simulate) -> Plan {
  var changes = List<Change>()
  for text in options.changes {
    change = simulator.parse_change(text) else fail bad_change(text, "expected FRAME:MAP")
    if not compiled.tables.has(change.to) { fail bad_change(text, "there's no map {change.to}") }
    if changes.last() is some(previous) and change.at <= previous.at {
      fail bad_change(text, "it has to be later than the change before it")
    }

    changes.push(change)
  }

  faults = Faults {
    drop: options.drop,
    flip: options.flip,
    slip: options.slip,
    glitch: options.glitch,
  }

  Plan { frames: options.frames, changes, runs: options.runs, faults, seed: options.seed }
}

fn bad_change(text: Str, problem: Str) -> Problem { bad_input("--change {text}: {problem}") }

fn make_stream(map: cli.File, options: Simulate) {
  compiled = load_slot_map(map)
  plan = plan_for(compiled, options)
  if options.out is some(out) {
    is_map = io.is_same_file(out.path(), map.path()) catch e { fail bad_input("{e}") }
    if is_map { fail bad_input("--out would overwrite the slot map") }
  }

  io.save_or_print(options.out?.path(), add => simulator.transmit(compiled, plan, add)) catch e {
    fail failed_write(e)
  }
}

// Returns the exit code.
fn run(command: Command) -> u8 {
  match command {
    :simulate(map, options) => make_stream(map, options)
    :split(map, stream, options) => {
      var compiled = load_slot_map(map)
      if not options.units { compiled.drop_calibrations() }
      return split(compiled, stream?.path(), options.out.path())
    }
    :stats(map, stream, options) => return stats(load_slot_map(map), stream?.path(), options.period)
    :actions(map) => {
      compiled = load_slot_map(map)
      io.with_stdout(add => listing.write(compiled, add)) catch e { fail failed_write(e) }
    }
  }

  0
}

fn main() -> u8 {
  command = cli.read<Command>("towersplit") catch e { return cli.report(e) }
  run(command) catch problem { report([problem]) }
}
