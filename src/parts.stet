// Keeps count of a recording's parts, and holds their output until a sink has taken it.
import ./channels { Output, Sample }

pub type Parts {
  pub readonly current: Size = 0,  // The part that's being split, from 0.
  pub output: Output = Output {},  // What it has gained since the last `clear`.
  // The same for the parts that have ended since then, in order.
  pub readonly ended: List<Output> = [],
}

pub fn Parts.new() -> Parts { Parts {} }

// The earliest part whose output is held.
pub fn Parts.first(self) -> Int { @current - @ended.size }

pub fn Parts.begin(edit self, part: Size) {
  require part == @current + 1

  @ended.push(replace(edit @output, Output {}))
  @current = part
}

pub fn Parts.clear(edit self) {
  @ended.clear()
  @output.clear()
}

pub spec fn Parts.samples_of(self, part: Int) -> [Sample] {
  if part == @current { return @output.samples }
  if @ended.get(part - @first()) is some(output) { output.samples } else { [] }
}

pub spec fn Parts.has_same_samples(self, other: Parts) -> Bool {
  @current == other.current and @ended == other.ended and @output.samples == other.output.samples
}

// What a part is called in messages, and in the output folder.
pub fn name_of(part: Size) -> Text { "part{part + 1}" }
