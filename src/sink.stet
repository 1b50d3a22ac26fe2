// Where a recording's samples and gaps go: the files of `split`, or the rows of `stats`.
import io
import ./channels { Output, Sample }
import ./parts
import ./recorder { Recorder }
import ./reporter { Reporter }
import ./splitter { Splitter }

pub type Sink = files(Recorder) | statistics(Reporter)

// Takes all the output that the splitter holds, part by part.
pub fn Sink.drain(edit self, edit splitter: Splitter) {
  spec held = old splitter.parts

  // Unless a part has begun, the files that are open get just their own part's rows.
  claim if held.ended.is_empty() { @has_added_rows(old self, held.output.samples) }

  // No part is passed over.
  claim if succeeds {
    Sink.add.calls.size == held.ended.size + 1 and Sink.begin_part.calls.size == held.ended.size
  }

  claim if succeeds {
    every begun in held.first() + 1..=held.current { Sink.begin_part(part: begun) called }
  }

  claim if succeeds {
    splitter.parts.ended.is_empty() and splitter.parts.output == Output {}
  }

  for i, output in splitter.parts.ended {
    invariant every begun in held.first() + 1..=held.first() + i {
      Sink.begin_part(part: begun) called
    }

    @add(output)
    @begin_part(splitter.parts.first() + i + 1)
  }

  @add(splitter.parts.output)
  splitter.clear_output()
}

fn Sink.add(edit self, output: Output) {
  claim @has_added_rows(old self, output.samples)

  match edit self {
    :files(recorder) => recorder.add(output)
    :statistics(reporter) => reporter.add(output)
  }
}

spec fn Sink.has_added_rows(self, before: Sink, samples: [Sample]) -> Bool {
  :files(earlier) = before else return true
  self is :files(recorder) and recorder.has_added_rows(earlier, samples)
}

// Completes the output of the part before it.
fn Sink.begin_part(edit self, part: Size) {
  match edit self {
    :files(recorder) => recorder.begin_part(part)
    :statistics(reporter) => reporter.begin_part(part)
  }
}

// Whether to flush even though there's more input to hand.
pub fn Sink.is_flush_due(self) -> Bool {
  match self {
    :files(recorder) => recorder.is_flush_due()
    :statistics(_) => true
  }
}

// Writes all the rows that are ready.
pub fn Sink.flush(edit self) {
  match edit self {
    :files(recorder) => recorder.flush()
    :statistics(reporter) => reporter.flush()
  }
}

// Completes the whole run's output, after the last drain.
pub fn Sink.finish(edit self) {
  match edit self {
    :files(recorder) => recorder.finish()
    :statistics(reporter) => reporter.finish()
  }
}

// Only `split` has one, since the rows of `stats` are alone on standard output.
pub fn Sink.print_summary(self, splitter: Splitter) {
  match self {
    :files(recorder) => io.write_stdout("{summary(splitter, recorder)}\n")
    :statistics(_) => {}
  }
}

fn summary(splitter: Splitter, recorder: Recorder) -> Text {
  totals = splitter.totals
  """
    frames used:      {totals.confirmed}
    frames missing:   {totals.missing}
    frames discarded: {totals.intact - totals.confirmed}
    stray bytes:      {splitter.stray_bytes()}
    samples:          {recorder.sample_count}
    gaps:             {recorder.gap_count}
    """
}

// What a message calls a part after the first.
pub fn Sink.part_name(self, part: Size) -> Text {
  match self {
    :files(recorder) => recorder.part_folder(part).text()
    :statistics(_) => parts.name_of(part)
  }
}
