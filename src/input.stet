// Reads a stream, which may be a file or a live one that keeps the run waiting.
import io
import tasks
import ./problem { bad_input }

// Opens standard input if there's no path.
pub fn open(stream: Path?) -> io.Reader {
  io.reader_or_stdin(stream) catch e { fail bad_input("{e}") }
}

// A folder or a closed standard input can be opened, and fails as soon as it's read.
pub fn require_readable(edit reader: io.Reader, patience: Duration) {
  _ = tasks.limit_waits(patience, () => reader.fill(1)) catch e {
    if e.reason is not :busy | :canceled { fail bad_input("{e}") }
  }
}

// Returns none at the end of the stream, or after a signal once all that was read is used.
pub fn read_block(edit reader: io.Reader) -> List<u8>? {
  // Yielding lets a signal in. To yield long after one has come would print a warning.
  if reader.buffered().is_empty() and (tasks.is_canceled() or not tasks.yield_now()) { return none }

  reader.next() catch e {
    if e.reason is :canceled { return none }
    fail bad_input("{e}")
  }
}

// A run never waits for a file, or after a signal. Otherwise it tries a read while it yields once.
pub fn would_wait(edit reader: io.Reader) -> Bool {
  if reader.size() is not none or tasks.is_canceled() { return false }

  // If the read really failed, the next one fails in the same way.
  (tasks.cancel_when(() => reader.fill(1), () => { _ = tasks.sleep(0s) }) catch _ { 0 }) == 0
}
