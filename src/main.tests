// These tests run the real main on a simulated machine.
import file_details
import io
import sim
import server/scenarios { CommandResult, main_host, power_loss, read_file, run_command, write_file }
import ./model
import ./end_to_end/inputs { noise, small_map, stream, two_slot_map, wide_map }
import ./end_to_end/runs {
  Ending, Summary, end_live, failure, feed, files_in, path_of, split_stream, start_live,
  stats_header, summary_of, without_stdout,
}

pub fn with_tool(scene: fn()) {
  files = [("small.map", small_map()), ("bad.map", "rate 10\nslots 0\n")]
  scenarios.run(main, autostart: false, files: files.map(x => (x.0, x.1.bytes)), scene)
}

test "actions prints the compiled table" with scenarios {
  stdout = """
    map,turn,slot,action,sensor
    1,0,0,whole,sway
    1,0,1,high,strain
    1,0,2,whole,sway
    1,1,0,whole,sway
    1,1,1,low,strain
    1,1,2,whole,sway

    """
  with_tool(() => {
    expect run_command("actions small.map") == CommandResult { stdout }
  })
}

test "a slot map that's missing or wrong is refused" with scenarios {
  with_tool(() => {
    expect run_command("actions x") == failure(2, "\"x\": no such file or folder")
    expect run_command("actions bad.map")
      == failure(2, "bad.map:2: the number of slots has to be a whole number from 1 to 1024")
  })
}

test "output that can't be made is reported before a live stream's first byte" with scenarios {
  with_tool(() => {
    main_host().edit_disk(disk => { disk.free_bytes = 0 })
    expect scenarios.start_command("split small.map -o out").wait_for_exit(1s) == 3
  })
}

test "a missing stream and a full disk are reported" with scenarios {
  with_tool(() => {
    expect run_command("split small.map x -o out") == failure(2, "\"x\": no such file or folder")

    write_file("in", stream(List.filled_by(200, n => n)))
    main_host().edit_disk(disk => { disk.free_bytes = 1000 })
    result = run_command("split small.map in -o out")
    expect result.exit_code == 3 and result.stderr.contains("the output is incomplete")
  })
}

test "a full disk doesn't cut a value short" with scenarios {
  with_tool(() => {
    write_file("in", stream([1234, 1235]))

    // There's room for the three headers, and for the first row as far as "123.400000000,12".
    main_host().edit_disk(disk => { disk.free_bytes = 56 + 16 })
    expect run_command("split small.map in -o out").exit_code == 3
    expect read_file("out/series/sway.csv") == "time,value\n"
  })
}

test "wherever the disk fills, every file is left with whole rows" with scenarios {
  with_tool(() => {
    expect split_stream(stream([0, 1, 2, 7, 8, 9]), "whole").exit_code == 0
    whole = files_in("whole")
    for room in 0..whole.values().sum(text => text.size) {
      main_host().edit_disk(disk => { disk.free_bytes = room })
      expect run_command("split small.map in -o out{room}").exit_code == 3
      for name, text in files_in("out{room}") {
        expect whole[name].starts_with(text) and (text.is_empty() or text.ends_with("\n"))
      }
    }
  })
}

test "a disk that fills in any part is reported, and leaves whole rows" with scenarios {
  with_tool(() => {
    expect split_stream(stream([1, 2, 1, 2]), "whole").exit_code == 1
    whole = files_in("whole")
    for room in 0..whole.values().sum(text => text.size) by 7 {
      main_host().edit_disk(disk => { disk.free_bytes = room })
      expect run_command("split small.map in -o out{room}").exit_code == 3
      for name, text in files_in("out{room}") {
        expect whole[name].starts_with(text) and (text.is_empty() or text.ends_with("\n"))
      }
    }
  })
}

test "whatever fails, a run that exits with 0 has all of its output on the disk" with scenarios {
  with_tool(() => {
    expect split_stream(stream([0, 1, 2, 7, 8, 9]), "whole").exit_code == 0
    whole = files_in("whole")
    result = simulate(() => run_command("split small.map in -o out"))
    power_loss()
    expect result.exit_code is 0 | 2 | 3 | 137 | 143  // The last two are SIGKILL and SIGTERM.
    if result.exit_code == 0 { expect files_in("out") == whole }
  })
}

test "a run that's killed or can't write leaves no wrong row and no unlisted hole" with scenarios {
  with_tool(() => {
    expect split_stream(stream([0, 1, 2, 7, 8, 9]), "whole").exit_code == 0

    // The files are only synced at the end, so an earlier power cut may keep any part of them.
    _ = simulate(except: [:power_loss], () => run_command("split small.map in -o out"))
    (whole, left) = (files_in("whole"), files_in("out"))
    for name, text in left { expect whole[name].starts_with(text) }

    (sway, strain) = (left.get("series/sway.csv") else "", left.get("series/strain.csv") else "")
    if sway.contains("\n0.7") or strain.contains("\n0.8") {
      expect left.get("gaps.csv") == whole["gaps.csv"]
    }
  })
}

test "a simulated stream can be split" with scenarios {
  with_tool(() => {
    expect run_command("simulate small.map --frames 4 -o in") == CommandResult {}
    expect run_command("split small.map in -o out").stdout.contains("samples:          10\n")
    expect read_file("out/gaps.csv") == "sensor,first,last,readings,reason\n"
  })
}

fn split_simulated(options: Str) -> CommandResult {
  write_file("two.map", two_slot_map(["sway i16", "strain u32"], has_map_2: false, rate: 10))
  expect run_command("simulate two.map {options} --out in") == CommandResult {}
  run_command("split two.map in --out out")
}

test "each simulated run is a part" with scenarios {
  with_tool(() => {
    result = split_simulated("--frames 3 --runs 2")
    expect summary_of(result) == Summary { used: 6, samples: 8, gaps: 2 }
    expect without_stdout(result)
      == failure(1, "out/part2 begins at byte 84, where the frame counter goes back from 2 to 0")
  })
}

test "a simulated stream that ends in 100 glitches fails, and one with 99 doesn't" with scenarios {
  glitches = each(99, 100)
  with_tool(() => {
    result = split_simulated("--frames {65 + glitches} --glitch 0.97 --seed 16")
    expect summary_of(result)
      == Summary { used: 4, missing: 48, discarded: 61 + glitches, samples: 4, gaps: 8 }
    expect without_stdout(result)
      == if glitches == 99 {
        CommandResult {}
      } else {
        failure(1, "an unconfirmed stretch begins at byte 1820, and is 2800 bytes long")
      }
  })
}

test "simulate refuses a plan that makes no sense" with scenarios {
  with_tool(() => {
    base = "simulate small.map --frames 4"
    expect run_command("{base} --change 3") == failure(2, "--change 3: expected FRAME:MAP")
    expect run_command("{base} --change 3:2") == failure(2, "--change 3:2: there's no map 2")
    expect run_command("{base} --change 3:1 --change 3:1")
      == failure(2, "--change 3:1: it has to be later than the change before it")
    expect run_command("{base} -o small.map") == failure(2, "--out would overwrite the slot map")
    expect run_command("{base} --drop 5").stderr.contains("has to be from 0 to 1")

    no_runs = run_command("{base} --runs 0")
    expect no_runs.exit_code == 2 and no_runs.stdout == ""
    expect no_runs.stderr.contains("--runs") and no_runs.stderr.contains("has to be 1 or more")
  })
}

fn scaled_map() -> Text { small_map("scale 0.5 offset -0.50 unit mm", "scale -0.001") }

test "split --units writes values in place of counts, and changes nothing else" with scenarios {
  with_tool(() => {
    write_file("scaled.map", scaled_map())
    in_counts = split_stream(stream([0, 1, 0, 1, 2]), "counts")
    expect run_command("split scaled.map in --units -o out").stdout == in_counts.stdout
    expect read_file("out/series/sway.csv")
      == "time,value\n0.000000000,-0.50\n0.050000000,-0.50\n0.100000000,0.00\n0.150000000,-1.00\n"
    expect read_file("out/part2/series/strain.csv") == "time,value\n0.025000000,-0.001\n"
    expect read_file("out/part2/gaps.csv") == read_file("counts/part2/gaps.csv")
  })
}

test "without --units, a sensor's settings change no output" with scenarios {
  with_tool(() => {
    write_file("scaled.map", scaled_map())
    expect run_command("actions scaled.map") == run_command("actions small.map")
    for name in ["small", "scaled"] {
      expect run_command("simulate {name}.map --frames 5 -o {name}.bin") == CommandResult {}
      expect run_command("split {name}.map {name}.bin -o {name}").exit_code == 0
    }

    expect scenarios.read_file_bytes("scaled.bin") == scenarios.read_file_bytes("small.bin")
    expect files_in("scaled") == files_in("small")
  })
}

// t.map has both maps, and one.map only the first. `plan` makes s.bin.
fn with_stream(plan: Str, scene: fn()) {
  sensors = [
    "sway i16 scale 0.05 offset -1.5 unit mm",
    "strain u32 unit kN scale -0.001",
    "heat i16",
  ]
  with_tool(() => {
    write_file("one.map", two_slot_map(sensors, has_map_2: false))
    write_file("t.map", two_slot_map(sensors))
    expect run_command("simulate t.map {plan} --out s.bin") == CommandResult {}
    scene()
  })
}

test "stats prints a row for each period and sensor, across an outage and a change" with scenarios {
  by_second = """
    1,0.333333333,1.000000000,sway,mm,2,0,0,573.45000,168.20000,405.25,0.333333333,741.65,0.666666666
    1,0.333333333,1.000000000,strain,kN,1,1,0,-10954.783000,0.000000,-10954.783,0.833333333,-10954.783,0.833333333
    1,0.333333333,1.000000000,heat,,0,0,0,,,,,,
    1,1.000000000,2.000000000,sway,mm,2,1,0,971.27500,21.72500,949.55,1.000000000,993.00,1.333333333
    1,1.000000000,2.000000000,strain,kN,0,1,0,,,,,,
    1,1.000000000,2.000000000,heat,,0,0,0,,,,,,
    1,2.000000000,5.000000000,sway,mm,0,9,0,,,,,,
    1,2.000000000,5.000000000,strain,kN,0,5,0,,,,,,
    1,2.000000000,5.000000000,heat,,0,0,0,,,,,,
    1,5.000000000,5.666666666,sway,mm,2,0,0,201.87500,203.37500,-1.50,5.000000000,405.25,5.333333333
    1,5.000000000,5.666666666,strain,kN,0,0,0,,,,,,
    1,5.000000000,5.666666666,heat,,1,0,0,12161.000,0.000,12161,5.500000000,12161,5.500000000

    """
  by_default = """
    1,0.333333333,5.666666666,sway,mm,6,10,0,582.20000,349.39358,-1.50,5.000000000,993.00,1.333333333
    1,0.333333333,5.666666666,strain,kN,1,7,0,-10954.783000,0.000000,-10954.783,0.833333333,-10954.783,0.833333333
    1,0.333333333,5.666666666,heat,,1,0,0,12161.000,0.000,12161,5.500000000,12161,5.500000000

    """
  with_stream("--frames 18 --change 16:2 --drop 0.4 --seed 101", () => {
    expect run_command("stats t.map s.bin --period 1")
      == CommandResult { stdout: stats_header + by_second }
    expect run_command("stats t.map s.bin") == CommandResult { stdout: stats_header + by_default }
  })
}

test "stats counts each part by itself, and the frames of an undefined map" with scenarios {
  rows = """
    1,0.000000000,2.000000000,sway,mm,5,0,1,617.59000,372.79530,-1.50,0.000000000,993.00,1.333333333
    1,0.000000000,2.000000000,strain,kN,2,1,1,-10938.646500,16.136500,-10954.783,0.833333333,-10922.510,0.166666666
    1,0.000000000,2.000000000,heat,,0,0,1,,,,,,
    1,2.000000000,2.333333333,sway,mm,0,0,1,,,,,,
    1,2.000000000,2.333333333,strain,kN,0,0,1,,,,,,
    1,2.000000000,2.333333333,heat,,0,0,1,,,,,,
    2,0.000000000,2.000000000,sway,mm,5,0,1,617.59000,372.79530,-1.50,0.000000000,993.00,1.333333333
    2,0.000000000,2.000000000,strain,kN,2,1,1,-10938.646500,16.136500,-10954.783,0.833333333,-10922.510,0.166666666
    2,0.000000000,2.000000000,heat,,0,0,1,,,,,,
    2,2.000000000,2.333333333,sway,mm,0,0,1,,,,,,
    2,2.000000000,2.333333333,strain,kN,0,0,1,,,,,,
    2,2.000000000,2.333333333,heat,,0,0,1,,,,,,

    """
  stderr = """
    towersplit: part2 begins at byte 196, where the frame counter goes back from 6 to 0
    towersplit: the stream uses map 2, which the slot map doesn't define

    """
  with_stream("--frames 7 --change 5:2 --runs 2", () => {
    expect run_command("stats one.map s.bin --period 2")
      == CommandResult { exit_code: 1, stdout: stats_header + rows, stderr }
  })
}

test "stats prints just the header if no frame is confirmed" with scenarios {
  with_tool(() => {
    refusal = failure(1, "found no frame with the slot map's number of slots")
    expect run_command("stats small.map") == CommandResult { ..refusal, stdout: stats_header }
  })
}

test "stats prints nothing for a bad period, slot map or stream" with scenarios {
  with_stream("--frames 2", () => {
    expect run_command("stats t.map s.bin --period 86400").exit_code == 0
    for period in ["0", "-1", "86401", "1.5", "10m"] {
      result = run_command("stats t.map s.bin --period {period}")
      expect result.exit_code == 2 and result.stdout == "" and result.stderr.contains("--period")
    }

    expect run_command("stats t.map x") == failure(2, "\"x\": no such file or folder")
    expect run_command("stats t.map .") == failure(2, "\".\": it's a folder")

    write_file("zero.map", "rate 3\nslots 1\nsensor sway i16 scale -0.00\nmap 1\n  sway 0\n")
    for command in ["stats zero.map s.bin", "split zero.map --units --out out"] {
      expect run_command(command) == failure(2, "zero.map:3: the scale can't be zero")
    }
  })
}

test "stats agrees with a plain version, whatever the maps and the damage" (seed: Int)
    with scenarios {
  (rate, seconds) = each((1, 1), (2, 1), (1, 3), (3, 2), (7, 2), (1, 600))
  (map_text, bytes, rows) = model.random_statistics(seed, rate, seconds)
  with_tool(() => {
    write_file("random.map", map_text)
    write_file("in", bytes)
    expect run_command("stats random.map in --period {seconds}").stdout == stats_header + rows
  })
}

test "stats has the messages and the exit code that split has" with scenarios {
  bytes = match each(0..4) {
    0 => stream([1, 5])
    1 => noise(100) + stream([4, 5]) + stream([0, 1], 9) + noise(100)
    2 => stream(List.filled_by(2 * 102, n => n % 2))
    else => stream([0, 1]) + noise(200) + stream([7, 8])
  }

  with_tool(() => {
    written = split_stream(bytes)
    printed = run_command("stats small.map in")
    expect printed.exit_code == written.exit_code
    expect printed.stderr == written.stderr.replace("out/part", "part")
    expect printed.stdout.lines().filter_map(row => row.split(',').list()[5].to_int()).sum()
      == summary_of(written).samples
  })
}

test "a live period is printed within 256 frames, or when the next part begins" with scenarios {
  map: u8 = each(1, 9)
  with_tool(() => {
    live = start_live("stats small.map --period 1", stream(List.filled_by(10 + 256, n => n), map))
    expect live.stdout().count("\n1,0.000000000,1.000000000,") == 2

    feed(live, stream([0, 1]))
    expect live.stdout().count("\n1,") == 2 * 27 and live.stdout().ends_with("\n")
    expect end_live(live).exit_code == 1
  })
}

test "a failed write ends stats with 3, and hides no other problem" with scenarios {
  with_tool(() => {
    live = start_live("stats small.map --period 1", stream([0, 1], 9))
    live.close_output()
    result = end_live(live, each(:closed_after([]), :left_open_after(stream([900, 901]))))
    expect result.exit_code == 3
    expect result.stderr.contains("map 9") and result.stderr.contains("the output is incomplete")
  })
}

test "every command refuses a bad invalid count by name" with scenarios {
  sensors = [
    "i16 invalid 32768",
    "u16 invalid -1",
    "i16 scale 0.5 invalid 1.0",
    "i16 invalid 0 unit mm invalid 1",
  ]
  command =
    each("stats t.map", "split t.map --out out", "actions t.map", "simulate t.map --frames 1")
  with_tool(() => {
    for sensor in sensors {
      write_file("t.map", "rate 3\nslots 1\nsensor sway {sensor}\nmap 1\n  sway 0\n")
      result = run_command(command)
      expect result.exit_code == 2 and result.stdout == ""
      expect result.stderr.starts_with("towersplit: t.map:3: the invalid count ")
    }
  })
}

test "a scaled value, a half or another sensor's count isn't taken for an invalid count"
    with scenarios {
  rows = """
    1,0.000000000,1.000000000,sway,mm,3,0,0,15332.000,12153.700,0,0.000000000,29726,0.666666666
    1,0.000000000,1.000000000,strain,,2,0,0,10938646.500,16136.500,10922510,0.166666666,10954783,0.833333333
    1,0.000000000,1.000000000,heat,,0,0,0,,,,,,
    1,1.000000000,2.000000000,sway,mm,3,0,0,37488.000,2133.846,34642,1.666666666,39780,1.333333333
    1,1.000000000,2.000000000,strain,,0,1,0,,,,,,
    1,1.000000000,2.000000000,heat,,1,0,0,-9659.000,0.000,-9659,1.833333333,-9659,1.833333333
    1,2.000000000,2.333333333,sway,mm,1,0,0,23512.000,0.000,23512,2.000000000,23512,2.000000000
    1,2.000000000,2.333333333,strain,,0,0,0,,,,,,
    1,2.000000000,2.333333333,heat,,1,0,0,-14392.000,0.000,-14392,2.166666666,-14392,2.166666666

    """
  with_tool(() => {
    // One sway has the count 8,135, and one strain has the low half 43,534.
    sensors = [
      "sway i16 scale 2 invalid 16270 unit mm",
      "strain u32 invalid 43534",
      "heat i16 invalid 8135",
    ]
    write_file("t.map", two_slot_map(sensors))
    expect run_command("simulate t.map --frames 7 --change 5:2 --out s.bin") == CommandResult {}
    expect run_command("stats t.map s.bin --period 1")
      == CommandResult { stdout: stats_header + rows }

    result = run_command("split t.map s.bin --units --out out")
    expect without_stdout(result) == CommandResult {}
    expect summary_of(result) == Summary { used: 7, samples: 11, gaps: 1 }
  })
}

test "an invalid count may be at the edge of its type's range" with scenarios {
  rows = """
    1,0.000000000,2.333333333,sway,,7,0,0,12998.000,6547.432,0,0.000000000,19890,1.333333333
    1,0.000000000,2.333333333,strain,,2,1,0,10938646.500,16136.500,10922510,0.166666666,10954783,0.833333333
    1,0.000000000,2.333333333,heat,invalid,2,0,0,-12025.500,2366.500,-14392,2.166666666,-9659,1.833333333
    1,0.000000000,2.333333333,spare,,0,0,0,,,,,,

    """
  with_tool(() => {
    sensors = [
      "sway i16 invalid -32768",
      "strain u32 invalid 4294967295",
      "heat i16 unit invalid invalid 32767",
      "spare i32 invalid -2147483648",
    ]
    write_file("edge.map", two_slot_map(sensors))
    expect run_command("simulate edge.map --frames 7 --change 5:2 --out s.bin") == CommandResult {}
    expect run_command("stats edge.map s.bin") == CommandResult { stdout: stats_header + rows }
  })
}

// In a `stream`, these are frame 1's second sway, and the strain of frames 2 and 3.
fn dead_map() -> Text {
  small_map("scale 2 invalid -1 offset 1", "invalid {2 * 65_536 + 3}")
}

test "split lists an invalid count as a gap, in every part, with or without units" with scenarios {
  units = each("", "--units")
  with_tool(() => {
    write_file("dead.map", dead_map())
    write_file("in", stream([0, 1, 2, 3, 0, 1, 2, 3]))
    expect summary_of(run_command("split dead.map in -o out {units}"))
      == Summary { used: 8, samples: 16, gaps: 4 }
    expect read_file("out/gaps.csv") == """
      sensor,first,last,readings,reason
      sway,0.150000000,0.150000000,1,invalid_count
      strain,0.225000000,0.225000000,1,invalid_count

      """

    var sways = "time,value\n"
    for (time, count) in [(0, 0), (5, 0), (10, 1), (20, 2), (25, -2), (30, 3), (35, -3)] {
      sways += "0.{time.zero_pad(2)}0000000,{if units == "" { count } else { 2 * count + 1 }}\n"
    }

    expect read_file("out/series/sway.csv") == sways
    expect read_file("out/series/strain.csv") == "time,value\n0.025000000,1\n"
    expect files_in("out/part2") == files_in("out", with_later_parts: false)
  })
}

test "stats counts an invalid count as missing, and it moves no figure" with scenarios {
  rows = """
    1,0.100000000,0.400000000,sway,,5,1,0,1.400,4.630,-5,0.350000000,7,0.300000000
    1,0.100000000,0.400000000,strain,,0,2,0,,,,,,

    """
  with_tool(() => {
    write_file("dead.map", dead_map())
    write_file("in", stream([1, 2, 3]))
    expect run_command("stats dead.map in") == CommandResult { stdout: stats_header + rows }
  })
}

test "an invalid count changes neither actions, simulate nor an exit code" with scenarios {
  with_tool(() => {
    write_file("zero.map", small_map(sway: "invalid 0"))
    expect run_command("actions zero.map") == run_command("actions small.map")
    for name in ["small", "zero"] {
      expect run_command("simulate {name}.map --frames 4 -o {name}.bin") == CommandResult {}
    }

    expect scenarios.read_file_bytes("zero.bin") == scenarios.read_file_bytes("small.bin")

    result = run_command("split zero.map zero.bin -o out")  // The first sway is 0.
    expect without_stdout(result) == CommandResult {}
    expect summary_of(result) == Summary { used: 4, samples: 9, gaps: 1 }
  })
}

test "a live run lists an invalid count without waiting for the gauge to recover" with scenarios {
  with_tool(() => {
    write_file("dead.map", dead_map())
    live = start_live("split dead.map -o out", stream([0, 1]))
    expect files_in("out")["gaps.csv"].ends_with("\nsway,0.150000000,0.150000000,1,invalid_count\n")
    expect end_live(live).exit_code == 0
  })
}

fn move(from: Path, to: Path) { main_host().run_function(() => io.rename(from, to)) }

test "a live run whose folder is moved carries on there, and leaves the next run alone"
    with scenarios {
  (sensors, rest) = each((201, [3, 4]), (2, [0, 1]))
  with_tool(() => {
    write_file("wide.map", wide_map(sensors))
    whole = run_command("split wide.map -o whole", stream([0, 1, 2] + rest, slots: sensors))

    live = start_live("split wide.map -o out", stream([0, 1, 2], slots: sensors))
    move("out", "old")
    expect run_command("split wide.map -o out", stream([100, 101], slots: sensors)).exit_code == 0
    second = files_in("out")

    result = end_live(live, :closed_after(stream(rest, slots: sensors)))
    expect files_in("out") == second and files_in("old") == files_in("whole")
    expect result.exit_code == whole.exit_code and result.stdout == whole.stdout
  })
}

test "whenever its folder is moved, a run touches nothing under the old name" with scenarios {
  last_operation = 200
  operation = each(1..=last_operation)
  with_tool(() => {
    whole = split_stream(stream([0, 1, 2, 0, 1, 5, 6]), "whole")
    expect run_command("split small.map -o next", stream([8, 9])).exit_code == 0
    next = files_in("next")
    main_host().run_function(() => io.make_folders("out"))

    (result, moved) = sim.pause_at_file_operation(
      operation,
      1m,
      () => run_command("split small.map in -o out"),
      _ => {
        move("out", "old") catch e { panic("{e}") }
        move("next", "out") catch e { panic("{e}") }
      },
    )

    if operation == last_operation { expect moved is none }  // So no operation was left out.
    if moved is none { return }

    expect files_in("out") == next
    if files_in("old").is_empty() {
      expect result.exit_code is 2 | 3  // It hadn't begun, and found the next run's files.
    } else {
      expect files_in("old") == files_in("whole") and result.stdout == whole.stdout
      expect result.exit_code == whole.exit_code
    }
  })
}

test "a live run adds nothing to the folder of another that has taken one of its names"
    with scenarios {
  sensors = each(2, 201)
  rest = each([4, 5], [0, 1])
  other = each("out", "out/part2", "out/part2/series")
  with_tool(() => {
    write_file("wide.map", wide_map(sensors))
    live = start_live("split wide.map -o out", stream([1, 2, 3], slots: sensors))
    if other == "out" { main_host().run_function(() => io.remove_tree("out")) }

    // Its files have the same names and lengths as the first run's.
    second = start_live("split wide.map -o {other}", stream([5, 6, 7], slots: sensors))
    before = files_in(other)

    result = end_live(live, :closed_after(stream(rest, slots: sensors)))
    expect files_in(other) == before
    expect end_live(second).exit_code == 0
    if other != "out" {
      expect result.exit_code == if rest[0] == 0 { 3 } else { 0 }
    }
  })
}

type Tampering = deleted | copied | emptied | shortened | lengthened | renamed | linked | swapped

fn tamper(path: Path, how: Tampering) {
  main_host().run_function(() => match how {
    :deleted => io.remove(path)
    :copied => io.save(path, io.read(path))
    :emptied => io.open_to_write(path).resize(0)
    :shortened => io.open_to_write(path).resize(io.read(path).size - 1)
    :lengthened => io.open_to_write(path).add("\n")
    :renamed => io.rename(path, "aside")
    :linked => {
      io.rename(path, "aside")
      file_details.make_symlink("/here/aside", path)
    }
    :swapped => {
      io.rename(path, "aside")
      io.copy_file("aside", path)
    }
  })
}

test "a series that's deleted, replaced or emptied during a run is a failed write" with scenarios {
  how = each(Tampering.all)
  with_tool(() => {
    write_file("wide.map", wide_map(2))
    live = start_live("split wide.map -o out", stream([0, 1, 2], slots: 2))
    tamper("out/series/s0.csv", how)
    left = read_file("out/series/s0.csv")

    result = end_live(live, :closed_after(stream([3, 4], slots: 2)))
    cause = match how {
      :deleted | :renamed => "no such file or folder"
      else => "it was replaced, or its length was changed"
    }

    expect result == failure(3, "the output is incomplete: \"out/series/s0.csv\": {cause}")
    expect read_file("out/series/s0.csv") == left
  })
}

test "any change to a file's name or length is noticed by its next rows, or its part's end"
    with scenarios {
  set_time_limit(120s)
  name = each("gaps.csv", "series/s0.csv", "series/s200.csv")
  how = each(Tampering.all)
  ending: Ending = each(
    :left_open_after(stream([7, 8], slots: 201)),  // An outage gives rows to every file.
    :left_open_after(stream([0, 1], slots: 201)),  // A restart ends the part.
    :closed_after([]),
    :signal(:term),
  )

  (earlier, folder) =
    each((stream([], slots: 201), "out"), (stream([5, 6], slots: 201), "out/part2"))
  with_tool(() => {
    write_file("wide.map", wide_map(201))
    live = start_live("split wide.map -o out", earlier + stream([0, 1, 2], slots: 201))
    path = "{folder}/{name}"
    tamper(path_of(path), how)
    left = [read_file(path), read_file("aside")]

    result = end_live(live, ending)
    expect result.exit_code == if ending is :signal(_) { 143 } else { 3 }
    expect result.stdout == "" and result.stderr.contains("incomplete: \"{path}\"")
    expect [read_file(path), read_file("aside")] == left
  })
}

test "whenever a file is taken away, a run that exits with 0 had completed it" with scenarios {
  last_operation = 150
  operation = each(1..=last_operation)
  with_tool(() => {
    expect split_stream(stream([0, 1, 2, 7, 8]), "whole").exit_code == 0
    (result, taken) = sim.pause_at_file_operation(
      operation,
      1m,
      () => run_command("split small.map in -o out"),
      _ => {
        text = read_file("out/series/strain.csv") else ""
        scenarios.remove_file("out/series/strain.csv")
        text
      },
    )

    if operation == last_operation { expect taken is none }  // So no operation was left out.
    if result.exit_code == 0 {
      expect (read_file("out/series/strain.csv") else taken)
        == files_in("whole")["series/strain.csv"]
    } else {
      expect result.exit_code == 3 and result.stderr.contains("out/series/strain.csv")
    }
  })
}

test "a run leaves alone the next one's files, in a folder that was cleared for it" with scenarios {
  (earlier, contents) = each((0, ["gaps.csv", "series"]), (2, ["gaps.csv", "series", "part2"]))
  rest = each([3, 4], [0, 1])
  with_tool(() => {
    write_file("wide.map", wide_map(201))
    live = start_live("split wide.map -o out", stream([5, 6][..earlier] + [0, 1, 2], slots: 201))
    for name in contents { move("out/{name}", "./{name}") }

    // Its files have the same names and lengths as the first run's.
    bytes = stream([5, 6][..earlier] + [0, 1, 2], slots: 201)
    _ = run_command("split wide.map -o out", bytes)
    second = files_in("out")
    expect end_live(live, :closed_after(stream(rest, slots: 201))).exit_code == 3
    expect files_in("out") == second
  })
}

test "reading, copying or linking a live run's files disturbs nothing" with scenarios {
  with_tool(() => {
    write_file("wide.map", wide_map(201))
    whole = run_command("split wide.map -o whole", stream([0, 1, 2, 7, 8], slots: 201))
    live = start_live("split wide.map -o out", stream([0, 1, 2], slots: 201))
    main_host().run_function(
      () => for name in ["s0", "s200"] {
        io.copy_file("out/series/{name}.csv", "./{name}.copy")
        file_details.make_hard_link("out/series/{name}.csv", "./{name}.link")
      }
    )

    expect end_live(live, :closed_after(stream([7, 8], slots: 201))) == whole
    expect files_in("out") == files_in("whole")
  })
}

// How many writes and other changes the work makes to the disk.
fn changes_by(work: fn()) -> Int {
  before = main_host().edit_disk(disk => disk.changes_tried)
  work()
  main_host().edit_disk(disk => disk.changes_tried) - before
}

test "input that's ready is written many rows at a time, whatever the map's shape" with scenarios {
  set_time_limit(120s)
  sim.set_max_delay(0ms)  // Otherwise every read of the pipe is a wait.
  (slots, turns) = each((1024, 1), (32, 32), (4, 256))
  is_piped = each(false, true)
  with_tool(() => {
    write_file("wide.map", wide_map(slots, turns))
    changes = [2, 302].map(cycles => {
      bytes = stream(List.filled_by(cycles * turns, n => n), slots: slots)
      write_file("in", bytes)
      changes_by(() => {
        result = if is_piped {
          run_command("split wide.map -o out{cycles}", bytes)
        } else {
          run_command("split wide.map in -o out{cycles}")
        }

        expect result.exit_code == 0 and summary_of(result).samples == cycles * turns * slots
      })
    })

    // Each series has 300 more rows. They aren't all kept until the end, either.
    expect 1 <= (changes[1] - changes[0]) / (slots * turns) <= 5
  })
}

test "a live run writes what's left of a batch before it waits" with scenarios {
  sim.set_max_delay(0ms)
  bytes = stream(List.filled_by(1000, n => n).filter(n => n % 100 != 50), slots: 201)
  with_tool(() => {
    write_file("wide.map", wide_map(201))
    write_file("in", bytes)
    expect run_command("split wide.map in -o whole").exit_code == 0
    live = start_live("split wide.map -o out", bytes)
    expect files_in("out") == files_in("whole")
    expect end_live(live).exit_code == 0
  })
}

test "a run that's killed between batches or in one leaves no unlisted hole" with scenarios {
  set_time_limit(120s)
  bytes = stream(List.filled_by(1200, n => n).filter(n => n % 100 != 50), slots: 256)
  with_tool(() => {
    places = List.filled_by(128, slot => "{slot}").join(" ")
    others = List.filled_by(128, slot => "{128 + slot}").join(" ")
    sensors = "sensor a u16\nsensor b u16"
    write_file("fast.map", "rate 1\nslots 256\n{sensors}\nmap 1\na {places}\nb {others}")
    write_file("in", bytes)
    _ = simulate(except: [:power_loss], () => run_command("split fast.map in -o out"))

    gaps = read_file("out/gaps.csv") else ""
    for name in ["a", "b"] {
      series = read_file("out/series/{name}.csv") else ""
      for lost in 50..1200 by 100 {
        if series.contains("\n{lost + 1}.") { expect gaps.contains("\n{name},{lost}.") }
      }
    }
  })
}

test "a simulated stream of 201 sensors is split into any new folder" with scenarios {
  with_tool(() => {
    write_file("wide.map", wide_map(201))
    expect run_command("simulate wide.map --frames 5 --runs 2 --out s.bin") == CommandResult {}
    result = run_command("split wide.map s.bin --out rec")
    expect result.exit_code == 1 and result.stderr.contains("rec/part2")
    expect summary_of(result) == Summary { used: 10, samples: 2010 }
    expect run_command("split wide.map s.bin --out rec/part2")
      == failure(2, "\"rec/part2\": the folder isn't empty")

    plan = "--frames 2000 --drop 0.01 --seed 7"
    expect run_command("simulate wide.map {plan} --out long.bin") == CommandResult {}
    for options in ["--out storms/first/", "--units --out storms/second"] {
      long = run_command("split wide.map long.bin {options}")
      expect without_stdout(long) == CommandResult {}
      expect summary_of(long)
        == Summary { used: 1985, missing: 13, discarded: 1, samples: 398_985, gaps: 2613 }
    }
  })
}
