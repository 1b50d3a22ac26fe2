// Runs `split` and `stats`: it passes a stream through the splitter to a sink, until the stream
// ends or a signal comes.
import io
import sockets
import tasks
import ./findings
import ./frame
import ./input
import ./periods { Seconds }
import ./problem { Problem, bad_input, failed_write, lost_summary, report }
import ./recorder { Recorder }
import ./reporter { Reporter }
import ./sink { Sink }
import ./slot_map { SlotMap }
import ./splitter { Splitter }
import ./tracker { WentBack }

pub fn split(compiled: SlotMap, stream: Path?, folder: Path) -> u8 {
  var reader = input.open(stream)
  require_empty(folder) catch e { fail bad_input("{e}") }
  until_signal(() => {
    // A live stream that's still quiet isn't waited for, so that a problem with the output is found
    // before it begins.
    input.require_readable(edit reader, 50ms)
    recorder = tasks.uncanceled(forever, () => Recorder.create(folder, compiled)) catch e {
      fail failed_write(e)
    }

    record(compiled, edit reader, :files(recorder))
  })
}

pub fn stats(compiled: SlotMap, stream: Path?, period: Seconds) -> u8 {
  var reader = input.open(stream)
  until_signal(() => {
    // Not even the header is printed if the first read fails, however long that takes.
    input.require_readable(edit reader, forever)
    record(compiled, edit reader, :statistics(Reporter.new(compiled, period)))
  })
}

// A series left by another run could be taken for one of this run's.
fn require_empty(folder: Path) {
  names = io.list_names(folder) catch io.Error { reason: :missing, .. } { return }
  if not names.is_empty() { fail io.error(folder, :not_empty) }
}

// A live stream may never end, so a signal ends the recording just as the stream's end would. It
// doesn't end the program until the problems are reported, however long that takes.
fn until_signal(work: fn() -> List<Problem> fails Problem) -> u8 {
  (exit_code, received) = sockets.until_signal([:int, :term, :hup], forever, () => {
    report(work() catch problem { [problem] })
  })

  if received is some(signal) { Signals.exit_with_signal(signal) }
  exit_code
}

// Returns the problems that it met. Whatever stops the stream, the output is completed up to that
// point. So a signal cancels the reading, and never a write.
fn record(compiled: SlotMap, edit reader: io.Reader, take sink: Sink) -> List<Problem> {
  var splitter = Splitter.new(compiled)
  var stop: WentBack? = none, failed_read: Problem? = none
  frame_size = frame.size_in_bytes(compiled.timing.slots)
  pump(edit reader, frame_size, edit splitter, edit sink) catch e {
    match e {
      io.Error(error) =>
        return findings.stream_problems(splitter, none, sink) + [failed_write(error)]
      WentBack(restart) => stop = restart
      Problem(problem) => failed_read = problem
    }
  }

  splitter.end_part()
  var problems = findings.stream_problems(splitter, stop, sink)
  if failed_read is some(problem) {
    problems.push(problem)
  } else if splitter.totals.confirmed == 0 {
    problems.push(findings.nothing_used(splitter))
  }

  tasks.uncanceled(forever, () => {
    sink.drain(edit splitter)
    sink.finish()
  }) catch e {
    return problems + [failed_write(e)]
  }

  tasks.uncanceled(forever, () => sink.print_summary(splitter)) catch e {
    return problems + [lost_summary(e)]
  }

  problems
}

// Works a frame's worth at a time, and writes every row before it waits for more input.
fn pump(edit reader: io.Reader, frame_size: Int, edit splitter: Splitter, edit sink: Sink) {
  while input.read_block(edit reader) is some(block) {
    tasks.uncanceled(
      forever,
      () => for piece in block.chunks(frame_size) {
        splitter.push(piece)
        sink.drain(edit splitter)
      },
    )

    if sink.is_flush_due() or input.would_wait(edit reader) {
      tasks.uncanceled(forever, () => sink.flush())
    }
  }
}
