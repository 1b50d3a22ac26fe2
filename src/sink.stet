// Where a recording's samples and gaps go: the files of `split`, or the rows of `stats`.
import io
import ./channels { Output }
import ./recorder { Recorder }
import ./reporter { Reporter }
import ./splitter { Splitter }

pub type Sink = files(Recorder) | statistics(Reporter)

// Takes each part's output, and empties it.
pub fn Sink.drain(edit self, edit outputs: [Output]) {
  match edit self {
    :files(recorder) => recorder.drain(edit outputs)
    :statistics(reporter) => reporter.drain(edit outputs)
  }
}

// Whether to flush even though there's more input to hand.
pub fn Sink.is_flush_due(self) -> Bool {
  match self {
    :files(recorder) => recorder.is_flush_due()
    :statistics(_) => true
  }
}

// Writes all the rows that are ready.
pub fn Sink.flush(edit self) {
  match edit self {
    :files(recorder) => recorder.flush()
    :statistics(reporter) => reporter.flush()
  }
}

// Completes the output, after the last drain.
pub fn Sink.finish(edit self) {
  match edit self {
    :files(recorder) => recorder.finish()
    :statistics(reporter) => reporter.end_part()
  }
}

// Only `split` has one, since the rows of `stats` are alone on standard output.
pub fn Sink.print_summary(self, splitter: Splitter) {
  match self {
    :files(recorder) => io.write_stdout("{summary(splitter, recorder)}\n")
    :statistics(_) => {}
  }
}

fn summary(splitter: Splitter, recorder: Recorder) -> Text {
  totals = splitter.totals
  """
    frames used:      {totals.confirmed}
    frames missing:   {totals.missing}
    frames discarded: {totals.intact - totals.confirmed}
    stray bytes:      {splitter.stray_bytes()}
    samples:          {recorder.sample_count}
    gaps:             {recorder.gap_count}
    """
}

// What a message calls a part after the first.
pub fn Sink.part_name(self, part: Size) -> Text {
  match self {
    :files(recorder) => recorder.part_folder(part).text()
    :statistics(_) => "part{part + 1}"
  }
}
