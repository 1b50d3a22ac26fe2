// A counter that goes back begins a new part.
import server/scenarios { CommandResult, power_loss, read_file }
import ../main { with_tool }
import ./inputs { stream }
import ./runs { Summary, failure, files_in, split_stream, summary_of, without_stdout }

test "a counter that starts again begins a part, and what came before is kept" with scenarios {
  with_tool(() => {
    expect without_stdout(split_stream(stream([4, 5, 6, 0, 1, 2, 3, 4, 5, 6, 7, 8])))
      == failure(1, "out/part2 begins at byte 96, where the frame counter goes back from 6 to 0")
    expect read_file("out/series/strain.csv") == "time,value\n0.425000000,262149\n"
    expect read_file("out/gaps.csv")
      == "sensor,first,last,readings,reason\nstrain,0.625000000,0.625000000,1,missing_half\n"
  })
}

test "each part has the files that it would have alone, and the summary adds them up"
    with scenarios {
  (first, second) = match each(0..3) {
    0 => (stream([10, 11, 12]), stream(List.filled_by(1000, n => n)))
    1 => (stream([0, 1, 2, 3]), stream([2, 3, 4, 5]))
    else => (stream([0, 1, 5, 6], 9), stream([1, 2, 7, 8]))
  }

  with_tool(() => {
    (a, b) = (summary_of(split_stream(first, "a")), summary_of(split_stream(second, "b")))
    result = split_stream(first + second)
    expect result.exit_code == 1
    expect summary_of(result) == Summary {
      used: a.used + b.used,
      missing: a.missing + b.missing,
      discarded: a.discarded + b.discarded,
      stray_bytes: a.stray_bytes + b.stray_bytes,
      samples: a.samples + b.samples,
      gaps: a.gaps + b.gaps,
    }

    power_loss()
    expect files_in("out", with_later_parts: false) == files_in("a")
    expect files_in("out/part2") == files_in("b")
  })
}

test "the run stops where a 101st part would begin" with scenarios {
  runs = each(100, 101, 102)
  with_tool(() => {
    result = split_stream(stream(List.filled_by(3 * runs, n => n % 3)))
    var stderr = ""
    for part in 2..=min(runs, 101) {
      event = if part == 101 { "stopped" } else { "out/part{part} begins" }
      stderr += "towersplit: {event} at byte {96 * (part - 1)}, "
      stderr += "where the frame counter goes back from 2 to 0\n"
    }

    expect without_stdout(result) == CommandResult { exit_code: 1, stderr }
    expect summary_of(result)
      == Summary { used: 300, discarded: if runs > 100 { 2 } else { 0 }, samples: 700, gaps: 100 }
    expect files_in("out/part100") == files_in("out", with_later_parts: false)
    expect read_file("out/part101/gaps.csv") is none
  })
}
