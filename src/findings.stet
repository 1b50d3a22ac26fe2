// Puts into words what the splitter found wrong with a stream.
import ./problem { Problem, bad_stream }
import ./sink { Sink }
import ./splitter { Splitter }
import ./tracker { WentBack }

// `stop` is where a 101st part would have begun.
pub fn stream_problems(splitter: Splitter, stop: WentBack?, sink: Sink) -> List<Problem> {
  var problems = List<Problem>()
  for i, restart in splitter.restarts() {
    problems.push(bad_stream("{sink.part_name(i + 1)} begins {where_it_goes_back(restart)}"))
  }

  for stretch in splitter.long_stretches(stop) {
    (start, size) = (stretch.from / 8, (stretch.to - stretch.from) / 8)
    message = "an unconfirmed stretch begins at byte {start}, and is {size} bytes long"
    problems.push(bad_stream(message))
  }

  if not splitter.undefined_maps.is_empty() {
    maps = splitter.undefined_maps.map(id => "map {id}").join(", ")
    problems.push(bad_stream("the stream uses {maps}, which the slot map doesn't define"))
  }

  if stop is some(restart) {
    problems.push(bad_stream("stopped {where_it_goes_back(restart)}"))
  }

  problems
}

pub fn nothing_used(splitter: Splitter) -> Problem {
  if splitter.totals.intact > 0 { return bad_stream("the frame counter was never confirmed") }
  bad_stream("found no frame with the slot map's number of slots")
}

fn where_it_goes_back(restart: WentBack) -> Text {
  WentBack { from, to, bit } = restart
  "at byte {bit / 8}, where the frame counter goes back from {from} to {to}"
}
