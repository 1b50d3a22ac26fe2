// What `stats` prints, and when.
import server/scenarios { CommandResult, run_command, write_file }
import ../main { with_tool }
import ../model
import ./inputs { noise, stream, two_slot_map }
import ./runs { end_live, failure, feed, split_stream, start_live, stats_header, summary_of }

// t.map has both maps, and one.map only the first. `plan` makes s.bin.
fn with_stream(plan: Str, scene: fn()) {
  sensors = [
    "sway i16 scale 0.05 offset -1.5 unit mm",
    "strain u32 unit kN scale -0.001",
    "heat i16",
  ]
  with_tool(() => {
    write_file("one.map", two_slot_map(sensors, has_map_2: false))
    write_file("t.map", two_slot_map(sensors))
    expect run_command("simulate t.map {plan} --out s.bin") == CommandResult {}
    scene()
  })
}

test "stats prints a row for each period and sensor, across an outage and a change" with scenarios {
  by_second = """
    1,0.333333333,1.000000000,sway,mm,2,0,0,573.45000,168.20000,405.25,0.333333333,741.65,0.666666666
    1,0.333333333,1.000000000,strain,kN,1,1,0,-10954.783000,0.000000,-10954.783,0.833333333,-10954.783,0.833333333
    1,0.333333333,1.000000000,heat,,0,0,0,,,,,,
    1,1.000000000,2.000000000,sway,mm,2,1,0,971.27500,21.72500,949.55,1.000000000,993.00,1.333333333
    1,1.000000000,2.000000000,strain,kN,0,1,0,,,,,,
    1,1.000000000,2.000000000,heat,,0,0,0,,,,,,
    1,2.000000000,5.000000000,sway,mm,0,9,0,,,,,,
    1,2.000000000,5.000000000,strain,kN,0,5,0,,,,,,
    1,2.000000000,5.000000000,heat,,0,0,0,,,,,,
    1,5.000000000,5.666666666,sway,mm,2,0,0,201.87500,203.37500,-1.50,5.000000000,405.25,5.333333333
    1,5.000000000,5.666666666,strain,kN,0,0,0,,,,,,
    1,5.000000000,5.666666666,heat,,1,0,0,12161.000,0.000,12161,5.500000000,12161,5.500000000

    """
  by_default = """
    1,0.333333333,5.666666666,sway,mm,6,10,0,582.20000,349.39358,-1.50,5.000000000,993.00,1.333333333
    1,0.333333333,5.666666666,strain,kN,1,7,0,-10954.783000,0.000000,-10954.783,0.833333333,-10954.783,0.833333333
    1,0.333333333,5.666666666,heat,,1,0,0,12161.000,0.000,12161,5.500000000,12161,5.500000000

    """
  with_stream("--frames 18 --change 16:2 --drop 0.4 --seed 101", () => {
    expect run_command("stats t.map s.bin --period 1")
      == CommandResult { stdout: stats_header + by_second }
    expect run_command("stats t.map s.bin") == CommandResult { stdout: stats_header + by_default }
  })
}

test "stats counts each part by itself, and the frames of an undefined map" with scenarios {
  rows = """
    1,0.000000000,2.000000000,sway,mm,5,0,1,617.59000,372.79530,-1.50,0.000000000,993.00,1.333333333
    1,0.000000000,2.000000000,strain,kN,2,1,1,-10938.646500,16.136500,-10954.783,0.833333333,-10922.510,0.166666666
    1,0.000000000,2.000000000,heat,,0,0,1,,,,,,
    1,2.000000000,2.333333333,sway,mm,0,0,1,,,,,,
    1,2.000000000,2.333333333,strain,kN,0,0,1,,,,,,
    1,2.000000000,2.333333333,heat,,0,0,1,,,,,,
    2,0.000000000,2.000000000,sway,mm,5,0,1,617.59000,372.79530,-1.50,0.000000000,993.00,1.333333333
    2,0.000000000,2.000000000,strain,kN,2,1,1,-10938.646500,16.136500,-10954.783,0.833333333,-10922.510,0.166666666
    2,0.000000000,2.000000000,heat,,0,0,1,,,,,,
    2,2.000000000,2.333333333,sway,mm,0,0,1,,,,,,
    2,2.000000000,2.333333333,strain,kN,0,0,1,,,,,,
    2,2.000000000,2.333333333,heat,,0,0,1,,,,,,

    """
  stderr = """
    towersplit: part2 begins at byte 196, where the frame counter goes back from 6 to 0
    towersplit: the stream uses map 2, which the slot map doesn't define

    """
  with_stream("--frames 7 --change 5:2 --runs 2", () => {
    expect run_command("stats one.map s.bin --period 2")
      == CommandResult { exit_code: 1, stdout: stats_header + rows, stderr }
  })
}

test "stats agrees with a plain version, whatever the maps and the damage" (seed: Int)
    with scenarios {
  (rate, seconds) = each((1, 1), (2, 1), (1, 3), (3, 2), (7, 2), (1, 600))
  (map_text, bytes, rows) = model.random_statistics(seed, rate, seconds)
  with_tool(() => {
    write_file("random.map", map_text)
    write_file("in", bytes)
    expect run_command("stats random.map in --period {seconds}").stdout == stats_header + rows
  })
}

test "stats prints just the header if no frame is confirmed" with scenarios {
  with_tool(() => {
    refusal = failure(1, "found no frame with the slot map's number of slots")
    expect run_command("stats small.map") == CommandResult { ..refusal, stdout: stats_header }
  })
}

test "stats prints nothing for a bad period, slot map or stream" with scenarios {
  with_stream("--frames 2", () => {
    expect run_command("stats t.map s.bin --period 86400").exit_code == 0
    for period in ["0", "-1", "86401", "1.5", "10m"] {
      result = run_command("stats t.map s.bin --period {period}")
      expect result.exit_code == 2 and result.stdout == "" and result.stderr.contains("--period")
    }

    expect run_command("stats t.map x") == failure(2, "\"x\": no such file or folder")
    expect run_command("stats t.map .") == failure(2, "\".\": it's a folder")

    write_file("zero.map", "rate 3\nslots 1\nsensor sway i16 scale -0.00\nmap 1\n  sway 0\n")
    for command in ["stats zero.map s.bin", "split zero.map --units --out out"] {
      expect run_command(command) == failure(2, "zero.map:3: the scale can't be zero")
    }
  })
}

test "stats has the messages and the exit code that split has" with scenarios {
  bytes = match each(0..4) {
    0 => stream([1, 5])
    1 => noise(100) + stream([4, 5]) + stream([0, 1], 9) + noise(100)
    2 => stream(List.filled_by(2 * 102, n => n % 2))
    else => stream([0, 1]) + noise(200) + stream([7, 8])
  }

  with_tool(() => {
    written = split_stream(bytes)
    printed = run_command("stats small.map in")
    expect printed.exit_code == written.exit_code
    expect printed.stderr == written.stderr.replace("out/part", "part")
    expect printed.stdout.lines().filter_map(row => row.split(',').list()[5].to_int()).sum()
      == summary_of(written).samples
  })
}

test "a live period is printed within 256 frames, or when the next part begins" with scenarios {
  map: u8 = each(1, 9)
  with_tool(() => {
    live = start_live("stats small.map --period 1", stream(List.filled_by(10 + 256, n => n), map))
    expect live.stdout().count("\n1,0.000000000,1.000000000,") == 2

    feed(live, stream([0, 1]))
    expect live.stdout().count("\n1,") == 2 * 27 and live.stdout().ends_with("\n")
    expect end_live(live).exit_code == 1
  })
}

test "a failed write ends stats with 3, and hides no other problem" with scenarios {
  with_tool(() => {
    live = start_live("stats small.map --period 1", stream([0, 1], 9))
    live.close_output()
    result = end_live(live, each(:closed_after([]), :left_open_after(stream([900, 901]))))
    expect result.exit_code == 3
    expect result.stderr.contains("map 9") and result.stderr.contains("the output is incomplete")
  })
}
