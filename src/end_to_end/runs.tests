// Runs the commands for the end-to-end tests, and reads what they print and write.
import io
import unix
import server/scenarios {
  CommandResult, HostProcess, main_host, read_file, run_command, start_command, write_file,
}

// Saves the stream as the file "in", and splits it by small.map.
pub fn split_stream(bytes: [u8], out: Str = "out") -> CommandResult {
  write_file("in", bytes)
  run_command("split small.map in --out {out}")
}

// Starts a command on a stream that stays open, and lets it deal with the first bytes.
pub fn start_live(command: Str, bytes: [u8]) -> HostProcess {
  live = start_command(command)
  feed(live, bytes)
  live
}

// Lets a live run deal with more bytes.
pub fn feed(live: HostProcess, bytes: [u8]) {
  live.type_bytes(bytes)
  expect live.wait_for_exit(1s) is none
}

// What happens last to a live run. If its input is left open, it has to stop by itself.
pub type Ending = closed_after(List<u8>) | left_open_after(List<u8>) | signal(unix.SignalKind)

pub fn end_live(live: HostProcess, ending: Ending = :closed_after([])) -> CommandResult {
  match ending {
    :closed_after(bytes) => {
      live.type_bytes(bytes)
      live.close_input()
    }
    :left_open_after(bytes) => live.type_bytes(bytes)
    :signal(signal) => live.signal(signal)
  }

  exit_code = live.wait_for_exit(10s) else panic("the run didn't end")
  CommandResult { exit_code, stdout: live.stdout(), stderr: live.stderr() }
}

// The result of a run that prints one message and nothing else.
pub fn failure(exit_code: u8, message: Str) -> CommandResult {
  CommandResult { exit_code, stderr: "towersplit: {message}\n" }
}

pub fn without_stdout(result: CommandResult) -> CommandResult {
  CommandResult { ..result, stdout: "" }
}

pub data Summary {
  used: Int,
  missing: Int = 0,
  discarded: Int = 0,
  stray_bytes: Int = 0,
  samples: Int,
  gaps: Int = 0,
}

pub fn summary_of(result: CommandResult) -> Summary {
  numbers = result.stdout.words().filter_map(word => word.to_int())
  [used, missing, discarded, stray_bytes, samples, gaps] = numbers else panic("there's no summary")
  Summary { used, missing, discarded, stray_bytes, samples, gaps }
}

pub const stats_header =
  "part,start,end,sensor,unit,samples,missing,unknown_frames,mean,std,min,min_time,max,max_time\n"

pub fn path_of(name: Str) -> Path { Path.inside(".", name) else panic("it's a relative path") }

// Everything below a folder, by name, with each file's text. A folder's text is empty, and there's
// nothing below one that was never made.
pub fn files_in(folder: Str, with_later_parts: Bool = true) -> Map<Text, Text> {
  entries = main_host().run_function(() => {
    io.walk(path_of(folder), _ => true) catch io.Error { reason: :missing, .. } { [] }
  })

  wanted = entries.filter(entry => with_later_parts or not entry.name.starts_with("part"))
  Map.of(wanted, entry => (copy entry.name, read_file("{folder}/{entry.name}") else ""))
}
