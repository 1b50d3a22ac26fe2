// The messages and the exit codes for a stream's problems.
import server/scenarios { CommandResult, main_host, read_file }
import ../bit_writer { BitWriter }
import ../main { with_tool }
import ./inputs { frame_bits, noise, stream }
import ./runs { end_live, failure, files_in, split_stream, start_live, without_stdout }

test "a stream that doesn't fit the slot map isn't a success" with scenarios {
  with_tool(() => {
    expect without_stdout(split_stream([], "a"))
      == failure(1, "found no frame with the slot map's number of slots")
    expect without_stdout(split_stream(stream([1, 5]), "b"))
      == failure(1, "the frame counter was never confirmed")
    expect without_stdout(split_stream(stream([0, 1], 9), "c"))
      == failure(1, "the stream uses map 9, which the slot map doesn't define")
    expect read_file("c/gaps.csv") == """
      sensor,first,last,readings,reason
      sway,0.000000000,0.175000000,,unknown_map
      strain,0.000000000,0.175000000,,unknown_map

      """
  })
}

test "a counter that goes back doesn't hide an undefined map" with scenarios {
  with_tool(() => {
    result = split_stream(stream([4, 5, 0, 1], 9))
    expect result.exit_code == 1 and result.stderr.contains("goes back from 5 to 0")
    expect result.stderr.contains("the stream uses map 9")
  })
}

test "two good frames and 999 unconfirmed ones aren't a success" with scenarios {
  tail = each(stream(List.filled(999, 0)), List.filled(999 * 32, u8(0x55)))
  with_tool(() => {
    expect without_stdout(split_stream(stream([0, 1]) + tail))
      == failure(1, "an unconfirmed stretch begins at byte 64, and is 31968 bytes long")
  })
}

test "a stretch outside every part is reported just if it has 100 frames' bits" with scenarios {
  filler = each(stream(List.filled(101, 9999)), noise(101))
  var link = BitWriter.new(), bit = 0, expected = List<Text>()
  for next_part in [stream([4, 5]), stream([0, 1]), stream([])] {
    var bits = each(0, 100 * frame_bits - 8, 100 * frame_bits - 1, 100 * frame_bits)
    if next_part.is_empty() { bits = (bit + bits).round_up(8) - bit }  // A file ends with a byte.
    if bits >= 100 * frame_bits {
      place = "begins at byte {bit / 8}, and is {bits / 8} bytes long"
      expected.push("towersplit: an unconfirmed stretch {place}")
    }

    link.put_bits(filler, bits)
    link.put_bytes(next_part)
    bit += bits + 8 * next_part.size
  }

  bytes = link.finish()
  with_tool(() => {
    result = split_stream(bytes)
    expect result.stderr.lines().filter(line => line.contains("unconfirmed")).join("\n")
      == expected.join("\n")

    _ = split_stream(stream([4, 5, 0, 1]), "clean")
    expect files_in("out") == files_in("clean")
  })
}

test "a long stretch isn't reported inside a part, or if nothing is confirmed" with scenarios {
  with_tool(() => {
    expect without_stdout(split_stream(stream([0, 1]) + noise(200) + stream([7, 8]), "a"))
      == CommandResult {}
    expect without_stdout(split_stream(noise(200), "b"))
      == failure(1, "found no frame with the slot map's number of slots")
    expect without_stdout(split_stream(stream(List.filled(200, 0)), "c"))
      == failure(1, "the frame counter was never confirmed")
  })
}

test "the stretch after the 100th part ends where the run stops" with scenarios {
  frames = each(99, 100)
  with_tool(() => {
    hundred = stream(List.filled_by(200, n => n % 2))
    stderr = split_stream(hundred + noise(frames) + stream([0, 1]) + noise(200)).stderr
    expect stderr.count("unconfirmed") == frames - 99 and stderr.contains("stopped at")
    expect stderr.contains("at byte 6400, and is 3200 bytes long") == (frames == 100)
  })
}

type Mishap = no_mishap | closed_output | full_disk

test "each of a run's problems is reported once, whatever others it has" with scenarios {
  is_undefined = each(false, true)
  goes_back = each(false, true)
  is_noisy = each(false, true)
  mishap = each(Mishap.all)
  map: u8 = if is_undefined { 9 } else { 1 }
  with_tool(() => {
    var bytes = List<u8>()
    if is_noisy { bytes += noise(100) }
    if goes_back { bytes += stream([4, 5]) }
    live = start_live("split small.map -o out", bytes + stream([0, 1], map))
    match mishap {
      :no_mishap => {}
      :closed_output => live.close_output()
      :full_disk => main_host().edit_disk(disk => { disk.free_bytes = 0 })
    }

    result = end_live(live, :closed_after(stream([2], map)))
    lines = result.stderr.lines()
    problems = [
      ("map 9", is_undefined),
      ("part2", goes_back),
      ("unconfirmed", is_noisy),
      ("the output is incomplete", mishap != :no_mishap),
    ]
    expect lines.size == problems.count(problem => problem.1)
    for (words, is_present) in problems {
      expect lines.any(line => line.contains(words)) == is_present
    }

    // A lost summary is told before the stream's problems, and a failed write after them.
    match mishap {
      :no_mishap => {}
      :closed_output => expect lines[0].contains("the output is incomplete")
      :full_disk => expect lines[lines.size - 1].contains("the output is incomplete")
    }

    is_bad = is_undefined or goes_back or is_noisy
    expect result.exit_code == match mishap {
      :no_mishap => if is_bad { 1 } else { 0 }
      :closed_output => if is_bad { 1 } else { 3 }
      :full_disk => 3
    }
  })
}
