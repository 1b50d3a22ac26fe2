// Where a recording's samples and gaps go: the files of `split`, or the rows of `stats`.
import ./channels { Output }
import ./recorder { Recorder }
import ./reporter { Reporter }

pub type Sink = files(Recorder) | statistics(Reporter)

// Takes each part's output, and empties it.
pub fn Sink.drain(edit self, edit outputs: [Output]) {
  match edit self {
    :files(recorder) => recorder.drain(edit outputs)
    :statistics(reporter) => reporter.drain(edit outputs)
  }
}

// Whether to flush even though there's more input to hand.
pub fn Sink.is_flush_due(self) -> Bool {
  match self {
    :files(recorder) => recorder.is_flush_due()
    :statistics(_) => true
  }
}

// Writes all the rows that are ready.
pub fn Sink.flush(edit self) {
  match edit self {
    :files(recorder) => recorder.flush()
    :statistics(reporter) => reporter.flush()
  }
}

// Completes the output, after the last drain.
pub fn Sink.finish(edit self) {
  match edit self {
    :files(recorder) => recorder.finish()
    :statistics(reporter) => reporter.end_part()
  }
}

// What a message calls a part after the first.
pub fn Sink.part_name(self, part: Size) -> Text {
  match self {
    :files(recorder) => recorder.part_folder(part).text()
    :statistics(_) => "part{part + 1}"
  }
}
