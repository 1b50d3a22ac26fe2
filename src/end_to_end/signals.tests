// A signal ends a recording as the end of its stream would.
import unix
import server/scenarios { CommandResult, power_loss, read_file, run_command, write_file }
import ../main { with_tool }
import ./inputs { stream }
import ./runs { end_live, files_in, split_stream, start_live }

test "Ctrl-C doesn't lose the gap of a half that's waiting" with scenarios {
  with_tool(() => {
    live = start_live("split small.map -o out", stream([0, 1, 2]))
    expect end_live(live, :signal(:int)).exit_code == 130
    expect read_file("out/gaps.csv")
      == "sensor,first,last,readings,reason\nstrain,0.225000000,0.225000000,1,missing_half\n"
  })
}

test "a signal ends a recording just as the end of its stream would" (
  arrivals: [Bool; 6],
  is_defined: Bool,
) with scenarios {
  signal: unix.SignalKind = each(:int, :term, :hup)
  bytes = stream([0, 1, 2, 3, 4, 5].filter(n => arrivals[n]), if is_defined { 1 } else { 9 })
  with_tool(() => {
    ended = split_stream(bytes, "whole")
    whole = files_in("whole")
    expect end_live(start_live("split small.map -o out", bytes), :signal(signal))
      == CommandResult { ..ended, exit_code: signal.exit_code() }
    power_loss()
    expect files_in("out") == whole
  })
}

test "a signal ends stats just as the end of its stream would" with scenarios {
  signal: unix.SignalKind = each(:int, :term, :hup)
  bytes = stream([0, 1, 2, 27, 28][..each(0, 3, 5)])
  with_tool(() => {
    write_file("in", bytes)
    ended = run_command("stats small.map in --period 1")
    live = start_live("stats small.map - --period 1", bytes)
    expect end_live(live, :signal(signal))
      == CommandResult { ..ended, exit_code: signal.exit_code() }
  })
}
