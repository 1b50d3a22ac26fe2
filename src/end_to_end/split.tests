// What `split` reads and writes, and what it refuses to begin.
import io
import sim
import server/scenarios { CommandResult, main_host, read_file, run_command, write_file }
import ../main { with_tool }
import ./inputs { stream }
import ./runs { failure, split_stream, summary_of, without_stdout }

test "split writes each series and the gaps" with scenarios {
  with_tool(() => {
    stdout = """
      frames used:      5
      frames missing:   4
      frames discarded: 0
      stray bytes:      3
      samples:          11
      gaps:             5

      """
    expect split_stream(stream([0, 1, 2, 7, 8]) + [1, 2, 3]) == CommandResult { stdout }
    expect read_file("out/series/strain.csv") == "time,value\n0.025000000,1\n"
    expect read_file("out/series/sway.csv") == """
      time,value
      0.000000000,0
      0.050000000,0
      0.100000000,1
      0.150000000,-1
      0.200000000,2
      0.250000000,-2
      0.700000000,7
      0.750000000,-7
      0.800000000,8
      0.850000000,-8

      """
    expect read_file("out/gaps.csv") == """
      sensor,first,last,readings,reason
      sway,0.300000000,0.650000000,8,lost_frames
      strain,0.225000000,0.225000000,1,missing_half
      strain,0.425000000,0.425000000,1,lost_frames
      strain,0.625000000,0.625000000,1,missing_half
      strain,0.825000000,0.825000000,1,missing_half

      """
  })
}

test "frames that are added to a file during a run are left out" with scenarios {
  with_tool(() => {
    write_file("in", stream([0, 1, 2]))
    (result, _) = sim.pause_at_file_operation(
      20,  // It has opened the stream, and is making the output.
      1m,
      () => run_command("split small.map in -o out"),
      _ => main_host().run_function(() => {
        io.open_to_write("in").add(stream([3, 4])) catch e { panic("{e}") }
      }),
    )

    expect scenarios.read_file_bytes("in") == stream([0, 1, 2, 3, 4])
    expect without_stdout(result) == CommandResult {} and summary_of(result).used == 3
  })
}

test "an earlier run's output is left alone" with scenarios {
  with_tool(() => {
    write_file("out/gaps.csv", "precious")
    expect split_stream(stream([0, 1])) == failure(2, "\"out\": the folder isn't empty")
    expect read_file("out/gaps.csv") == "precious"
  })
}

test "a folder given as the stream is refused, and the corrected command works" with scenarios {
  with_tool(() => {
    expect run_command("split small.map . --out out") == failure(2, "\".\": it's a folder")
    expect split_stream(stream([0, 1])).exit_code == 0
  })
}
