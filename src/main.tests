// These tests run the real main on a simulated machine.
import server/scenarios { CommandResult, read_file, run_command, write_file }
import ./model
import ./end_to_end/inputs { noise, small_map, stream, two_slot_map, wide_map }
import ./end_to_end/runs {
  Summary, end_live, failure, feed, files_in, split_stream, start_live, stats_header, summary_of,
  without_stdout,
}

pub fn with_tool(scene: fn()) {
  files = [("small.map", small_map()), ("bad.map", "rate 10\nslots 0\n")]
  scenarios.run(main, autostart: false, files: files.map(x => (x.0, x.1.bytes)), scene)
}

test "actions prints the compiled table" with scenarios {
  stdout = """
    map,turn,slot,action,sensor
    1,0,0,whole,sway
    1,0,1,high,strain
    1,0,2,whole,sway
    1,1,0,whole,sway
    1,1,1,low,strain
    1,1,2,whole,sway

    """
  with_tool(() => {
    expect run_command("actions small.map") == CommandResult { stdout }
  })
}

test "a slot map that's missing or wrong is refused" with scenarios {
  with_tool(() => {
    expect run_command("actions x") == failure(2, "\"x\": no such file or folder")
    expect run_command("actions bad.map")
      == failure(2, "bad.map:2: the number of slots has to be a whole number from 1 to 1024")
  })
}

test "a simulated stream can be split" with scenarios {
  with_tool(() => {
    expect run_command("simulate small.map --frames 4 -o in") == CommandResult {}
    expect run_command("split small.map in -o out").stdout.contains("samples:          10\n")
    expect read_file("out/gaps.csv") == "sensor,first,last,readings,reason\n"
  })
}

fn split_simulated(options: Str) -> CommandResult {
  write_file("two.map", two_slot_map(["sway i16", "strain u32"], has_map_2: false, rate: 10))
  expect run_command("simulate two.map {options} --out in") == CommandResult {}
  run_command("split two.map in --out out")
}

test "each simulated run is a part" with scenarios {
  with_tool(() => {
    result = split_simulated("--frames 3 --runs 2")
    expect summary_of(result) == Summary { used: 6, samples: 8, gaps: 2 }
    expect without_stdout(result)
      == failure(1, "out/part2 begins at byte 84, where the frame counter goes back from 2 to 0")
  })
}

test "a simulated stream that ends in 100 glitches fails, and one with 99 doesn't" with scenarios {
  glitches = each(99, 100)
  with_tool(() => {
    result = split_simulated("--frames {65 + glitches} --glitch 0.97 --seed 16")
    expect summary_of(result)
      == Summary { used: 4, missing: 48, discarded: 61 + glitches, samples: 4, gaps: 8 }
    expect without_stdout(result)
      == if glitches == 99 {
        CommandResult {}
      } else {
        failure(1, "an unconfirmed stretch begins at byte 1820, and is 2800 bytes long")
      }
  })
}

test "simulate refuses a plan that makes no sense" with scenarios {
  with_tool(() => {
    base = "simulate small.map --frames 4"
    expect run_command("{base} --change 3") == failure(2, "--change 3: expected FRAME:MAP")
    expect run_command("{base} --change 3:2") == failure(2, "--change 3:2: there's no map 2")
    expect run_command("{base} --change 3:1 --change 3:1")
      == failure(2, "--change 3:1: it has to be later than the change before it")
    expect run_command("{base} -o small.map") == failure(2, "--out would overwrite the slot map")
    expect run_command("{base} --drop 5").stderr.contains("has to be from 0 to 1")

    no_runs = run_command("{base} --runs 0")
    expect no_runs.exit_code == 2 and no_runs.stdout == ""
    expect no_runs.stderr.contains("--runs") and no_runs.stderr.contains("has to be 1 or more")
  })
}

fn scaled_map() -> Text { small_map("scale 0.5 offset -0.50 unit mm", "scale -0.001") }

test "split --units writes values in place of counts, and changes nothing else" with scenarios {
  with_tool(() => {
    write_file("scaled.map", scaled_map())
    in_counts = split_stream(stream([0, 1, 0, 1, 2]), "counts")
    expect run_command("split scaled.map in --units -o out").stdout == in_counts.stdout
    expect read_file("out/series/sway.csv")
      == "time,value\n0.000000000,-0.50\n0.050000000,-0.50\n0.100000000,0.00\n0.150000000,-1.00\n"
    expect read_file("out/part2/series/strain.csv") == "time,value\n0.025000000,-0.001\n"
    expect read_file("out/part2/gaps.csv") == read_file("counts/part2/gaps.csv")
  })
}

test "without --units, a sensor's settings change no output" with scenarios {
  with_tool(() => {
    write_file("scaled.map", scaled_map())
    expect run_command("actions scaled.map") == run_command("actions small.map")
    for name in ["small", "scaled"] {
      expect run_command("simulate {name}.map --frames 5 -o {name}.bin") == CommandResult {}
      expect run_command("split {name}.map {name}.bin -o {name}").exit_code == 0
    }

    expect scenarios.read_file_bytes("scaled.bin") == scenarios.read_file_bytes("small.bin")
    expect files_in("scaled") == files_in("small")
  })
}

// t.map has both maps, and one.map only the first. `plan` makes s.bin.
fn with_stream(plan: Str, scene: fn()) {
  sensors = [
    "sway i16 scale 0.05 offset -1.5 unit mm",
    "strain u32 unit kN scale -0.001",
    "heat i16",
  ]
  with_tool(() => {
    write_file("one.map", two_slot_map(sensors, has_map_2: false))
    write_file("t.map", two_slot_map(sensors))
    expect run_command("simulate t.map {plan} --out s.bin") == CommandResult {}
    scene()
  })
}

test "stats prints a row for each period and sensor, across an outage and a change" with scenarios {
  by_second = """
    1,0.333333333,1.000000000,sway,mm,2,0,0,573.45000,168.20000,405.25,0.333333333,741.65,0.666666666
    1,0.333333333,1.000000000,strain,kN,1,1,0,-10954.783000,0.000000,-10954.783,0.833333333,-10954.783,0.833333333
    1,0.333333333,1.000000000,heat,,0,0,0,,,,,,
    1,1.000000000,2.000000000,sway,mm,2,1,0,971.27500,21.72500,949.55,1.000000000,993.00,1.333333333
    1,1.000000000,2.000000000,strain,kN,0,1,0,,,,,,
    1,1.000000000,2.000000000,heat,,0,0,0,,,,,,
    1,2.000000000,5.000000000,sway,mm,0,9,0,,,,,,
    1,2.000000000,5.000000000,strain,kN,0,5,0,,,,,,
    1,2.000000000,5.000000000,heat,,0,0,0,,,,,,
    1,5.000000000,5.666666666,sway,mm,2,0,0,201.87500,203.37500,-1.50,5.000000000,405.25,5.333333333
    1,5.000000000,5.666666666,strain,kN,0,0,0,,,,,,
    1,5.000000000,5.666666666,heat,,1,0,0,12161.000,0.000,12161,5.500000000,12161,5.500000000

    """
  by_default = """
    1,0.333333333,5.666666666,sway,mm,6,10,0,582.20000,349.39358,-1.50,5.000000000,993.00,1.333333333
    1,0.333333333,5.666666666,strain,kN,1,7,0,-10954.783000,0.000000,-10954.783,0.833333333,-10954.783,0.833333333
    1,0.333333333,5.666666666,heat,,1,0,0,12161.000,0.000,12161,5.500000000,12161,5.500000000

    """
  with_stream("--frames 18 --change 16:2 --drop 0.4 --seed 101", () => {
    expect run_command("stats t.map s.bin --period 1")
      == CommandResult { stdout: stats_header + by_second }
    expect run_command("stats t.map s.bin") == CommandResult { stdout: stats_header + by_default }
  })
}

test "stats counts each part by itself, and the frames of an undefined map" with scenarios {
  rows = """
    1,0.000000000,2.000000000,sway,mm,5,0,1,617.59000,372.79530,-1.50,0.000000000,993.00,1.333333333
    1,0.000000000,2.000000000,strain,kN,2,1,1,-10938.646500,16.136500,-10954.783,0.833333333,-10922.510,0.166666666
    1,0.000000000,2.000000000,heat,,0,0,1,,,,,,
    1,2.000000000,2.333333333,sway,mm,0,0,1,,,,,,
    1,2.000000000,2.333333333,strain,kN,0,0,1,,,,,,
    1,2.000000000,2.333333333,heat,,0,0,1,,,,,,
    2,0.000000000,2.000000000,sway,mm,5,0,1,617.59000,372.79530,-1.50,0.000000000,993.00,1.333333333
    2,0.000000000,2.000000000,strain,kN,2,1,1,-10938.646500,16.136500,-10954.783,0.833333333,-10922.510,0.166666666
    2,0.000000000,2.000000000,heat,,0,0,1,,,,,,
    2,2.000000000,2.333333333,sway,mm,0,0,1,,,,,,
    2,2.000000000,2.333333333,strain,kN,0,0,1,,,,,,
    2,2.000000000,2.333333333,heat,,0,0,1,,,,,,

    """
  stderr = """
    towersplit: part2 begins at byte 196, where the frame counter goes back from 6 to 0
    towersplit: the stream uses map 2, which the slot map doesn't define

    """
  with_stream("--frames 7 --change 5:2 --runs 2", () => {
    expect run_command("stats one.map s.bin --period 2")
      == CommandResult { exit_code: 1, stdout: stats_header + rows, stderr }
  })
}

test "stats prints just the header if no frame is confirmed" with scenarios {
  with_tool(() => {
    refusal = failure(1, "found no frame with the slot map's number of slots")
    expect run_command("stats small.map") == CommandResult { ..refusal, stdout: stats_header }
  })
}

test "stats prints nothing for a bad period, slot map or stream" with scenarios {
  with_stream("--frames 2", () => {
    expect run_command("stats t.map s.bin --period 86400").exit_code == 0
    for period in ["0", "-1", "86401", "1.5", "10m"] {
      result = run_command("stats t.map s.bin --period {period}")
      expect result.exit_code == 2 and result.stdout == "" and result.stderr.contains("--period")
    }

    expect run_command("stats t.map x") == failure(2, "\"x\": no such file or folder")
    expect run_command("stats t.map .") == failure(2, "\".\": it's a folder")

    write_file("zero.map", "rate 3\nslots 1\nsensor sway i16 scale -0.00\nmap 1\n  sway 0\n")
    for command in ["stats zero.map s.bin", "split zero.map --units --out out"] {
      expect run_command(command) == failure(2, "zero.map:3: the scale can't be zero")
    }
  })
}

test "stats agrees with a plain version, whatever the maps and the damage" (seed: Int)
    with scenarios {
  (rate, seconds) = each((1, 1), (2, 1), (1, 3), (3, 2), (7, 2), (1, 600))
  (map_text, bytes, rows) = model.random_statistics(seed, rate, seconds)
  with_tool(() => {
    write_file("random.map", map_text)
    write_file("in", bytes)
    expect run_command("stats random.map in --period {seconds}").stdout == stats_header + rows
  })
}

test "stats has the messages and the exit code that split has" with scenarios {
  bytes = match each(0..4) {
    0 => stream([1, 5])
    1 => noise(100) + stream([4, 5]) + stream([0, 1], 9) + noise(100)
    2 => stream(List.filled_by(2 * 102, n => n % 2))
    else => stream([0, 1]) + noise(200) + stream([7, 8])
  }

  with_tool(() => {
    written = split_stream(bytes)
    printed = run_command("stats small.map in")
    expect printed.exit_code == written.exit_code
    expect printed.stderr == written.stderr.replace("out/part", "part")
    expect printed.stdout.lines().filter_map(row => row.split(',').list()[5].to_int()).sum()
      == summary_of(written).samples
  })
}

test "a live period is printed within 256 frames, or when the next part begins" with scenarios {
  map: u8 = each(1, 9)
  with_tool(() => {
    live = start_live("stats small.map --period 1", stream(List.filled_by(10 + 256, n => n), map))
    expect live.stdout().count("\n1,0.000000000,1.000000000,") == 2

    feed(live, stream([0, 1]))
    expect live.stdout().count("\n1,") == 2 * 27 and live.stdout().ends_with("\n")
    expect end_live(live).exit_code == 1
  })
}

test "a failed write ends stats with 3, and hides no other problem" with scenarios {
  with_tool(() => {
    live = start_live("stats small.map --period 1", stream([0, 1], 9))
    live.close_output()
    result = end_live(live, each(:closed_after([]), :left_open_after(stream([900, 901]))))
    expect result.exit_code == 3
    expect result.stderr.contains("map 9") and result.stderr.contains("the output is incomplete")
  })
}

test "every command refuses a bad invalid count by name" with scenarios {
  sensors = [
    "i16 invalid 32768",
    "u16 invalid -1",
    "i16 scale 0.5 invalid 1.0",
    "i16 invalid 0 unit mm invalid 1",
  ]
  command =
    each("stats t.map", "split t.map --out out", "actions t.map", "simulate t.map --frames 1")
  with_tool(() => {
    for sensor in sensors {
      write_file("t.map", "rate 3\nslots 1\nsensor sway {sensor}\nmap 1\n  sway 0\n")
      result = run_command(command)
      expect result.exit_code == 2 and result.stdout == ""
      expect result.stderr.starts_with("towersplit: t.map:3: the invalid count ")
    }
  })
}

test "a scaled value, a half or another sensor's count isn't taken for an invalid count"
    with scenarios {
  rows = """
    1,0.000000000,1.000000000,sway,mm,3,0,0,15332.000,12153.700,0,0.000000000,29726,0.666666666
    1,0.000000000,1.000000000,strain,,2,0,0,10938646.500,16136.500,10922510,0.166666666,10954783,0.833333333
    1,0.000000000,1.000000000,heat,,0,0,0,,,,,,
    1,1.000000000,2.000000000,sway,mm,3,0,0,37488.000,2133.846,34642,1.666666666,39780,1.333333333
    1,1.000000000,2.000000000,strain,,0,1,0,,,,,,
    1,1.000000000,2.000000000,heat,,1,0,0,-9659.000,0.000,-9659,1.833333333,-9659,1.833333333
    1,2.000000000,2.333333333,sway,mm,1,0,0,23512.000,0.000,23512,2.000000000,23512,2.000000000
    1,2.000000000,2.333333333,strain,,0,0,0,,,,,,
    1,2.000000000,2.333333333,heat,,1,0,0,-14392.000,0.000,-14392,2.166666666,-14392,2.166666666

    """
  with_tool(() => {
    // One sway has the count 8,135, and one strain has the low half 43,534.
    sensors = [
      "sway i16 scale 2 invalid 16270 unit mm",
      "strain u32 invalid 43534",
      "heat i16 invalid 8135",
    ]
    write_file("t.map", two_slot_map(sensors))
    expect run_command("simulate t.map --frames 7 --change 5:2 --out s.bin") == CommandResult {}
    expect run_command("stats t.map s.bin --period 1")
      == CommandResult { stdout: stats_header + rows }

    result = run_command("split t.map s.bin --units --out out")
    expect without_stdout(result) == CommandResult {}
    expect summary_of(result) == Summary { used: 7, samples: 11, gaps: 1 }
  })
}

test "an invalid count may be at the edge of its type's range" with scenarios {
  rows = """
    1,0.000000000,2.333333333,sway,,7,0,0,12998.000,6547.432,0,0.000000000,19890,1.333333333
    1,0.000000000,2.333333333,strain,,2,1,0,10938646.500,16136.500,10922510,0.166666666,10954783,0.833333333
    1,0.000000000,2.333333333,heat,invalid,2,0,0,-12025.500,2366.500,-14392,2.166666666,-9659,1.833333333
    1,0.000000000,2.333333333,spare,,0,0,0,,,,,,

    """
  with_tool(() => {
    sensors = [
      "sway i16 invalid -32768",
      "strain u32 invalid 4294967295",
      "heat i16 unit invalid invalid 32767",
      "spare i32 invalid -2147483648",
    ]
    write_file("edge.map", two_slot_map(sensors))
    expect run_command("simulate edge.map --frames 7 --change 5:2 --out s.bin") == CommandResult {}
    expect run_command("stats edge.map s.bin") == CommandResult { stdout: stats_header + rows }
  })
}

// In a `stream`, these are frame 1's second sway, and the strain of frames 2 and 3.
fn dead_map() -> Text {
  small_map("scale 2 invalid -1 offset 1", "invalid {2 * 65_536 + 3}")
}

test "split lists an invalid count as a gap, in every part, with or without units" with scenarios {
  units = each("", "--units")
  with_tool(() => {
    write_file("dead.map", dead_map())
    write_file("in", stream([0, 1, 2, 3, 0, 1, 2, 3]))
    expect summary_of(run_command("split dead.map in -o out {units}"))
      == Summary { used: 8, samples: 16, gaps: 4 }
    expect read_file("out/gaps.csv") == """
      sensor,first,last,readings,reason
      sway,0.150000000,0.150000000,1,invalid_count
      strain,0.225000000,0.225000000,1,invalid_count

      """

    var sways = "time,value\n"
    for (time, count) in [(0, 0), (5, 0), (10, 1), (20, 2), (25, -2), (30, 3), (35, -3)] {
      sways += "0.{time.zero_pad(2)}0000000,{if units == "" { count } else { 2 * count + 1 }}\n"
    }

    expect read_file("out/series/sway.csv") == sways
    expect read_file("out/series/strain.csv") == "time,value\n0.025000000,1\n"
    expect files_in("out/part2") == files_in("out", with_later_parts: false)
  })
}

test "stats counts an invalid count as missing, and it moves no figure" with scenarios {
  rows = """
    1,0.100000000,0.400000000,sway,,5,1,0,1.400,4.630,-5,0.350000000,7,0.300000000
    1,0.100000000,0.400000000,strain,,0,2,0,,,,,,

    """
  with_tool(() => {
    write_file("dead.map", dead_map())
    write_file("in", stream([1, 2, 3]))
    expect run_command("stats dead.map in") == CommandResult { stdout: stats_header + rows }
  })
}

test "an invalid count changes neither actions, simulate nor an exit code" with scenarios {
  with_tool(() => {
    write_file("zero.map", small_map(sway: "invalid 0"))
    expect run_command("actions zero.map") == run_command("actions small.map")
    for name in ["small", "zero"] {
      expect run_command("simulate {name}.map --frames 4 -o {name}.bin") == CommandResult {}
    }

    expect scenarios.read_file_bytes("zero.bin") == scenarios.read_file_bytes("small.bin")

    result = run_command("split zero.map zero.bin -o out")  // The first sway is 0.
    expect without_stdout(result) == CommandResult {}
    expect summary_of(result) == Summary { used: 4, samples: 9, gaps: 1 }
  })
}

test "a live run lists an invalid count without waiting for the gauge to recover" with scenarios {
  with_tool(() => {
    write_file("dead.map", dead_map())
    live = start_live("split dead.map -o out", stream([0, 1]))
    expect files_in("out")["gaps.csv"].ends_with("\nsway,0.150000000,0.150000000,1,invalid_count\n")
    expect end_live(live).exit_code == 0
  })
}

test "a simulated stream of 201 sensors is split into any new folder" with scenarios {
  with_tool(() => {
    write_file("wide.map", wide_map(201))
    expect run_command("simulate wide.map --frames 5 --runs 2 --out s.bin") == CommandResult {}
    result = run_command("split wide.map s.bin --out rec")
    expect result.exit_code == 1 and result.stderr.contains("rec/part2")
    expect summary_of(result) == Summary { used: 10, samples: 2010 }
    expect run_command("split wide.map s.bin --out rec/part2")
      == failure(2, "\"rec/part2\": the folder isn't empty")

    plan = "--frames 2000 --drop 0.01 --seed 7"
    expect run_command("simulate wide.map {plan} --out long.bin") == CommandResult {}
    for options in ["--out storms/first/", "--units --out storms/second"] {
      long = run_command("split wide.map long.bin {options}")
      expect without_stdout(long) == CommandResult {}
      expect summary_of(long)
        == Summary { used: 1985, missing: 13, discarded: 1, samples: 398_985, gaps: 2613 }
    }
  })
}
