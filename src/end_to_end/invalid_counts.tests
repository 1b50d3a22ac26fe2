// A reading that has its sensor's invalid count is a gap.
import server/scenarios { CommandResult, read_file, run_command, write_file }
import ../main { with_tool }
import ./inputs { small_map, stream, two_slot_map }
import ./runs { Summary, end_live, files_in, start_live, stats_header, summary_of, without_stdout }

// In a `stream`, these are frame 1's second sway, and the strain of frames 2 and 3.
fn dead_map() -> Text {
  small_map("scale 2 invalid -1 offset 1", "invalid {2 * 65_536 + 3}")
}

test "split lists an invalid count as a gap, in every part, with or without units" with scenarios {
  units = each("", "--units")
  with_tool(() => {
    write_file("dead.map", dead_map())
    write_file("in", stream([0, 1, 2, 3, 0, 1, 2, 3]))
    expect summary_of(run_command("split dead.map in -o out {units}"))
      == Summary { used: 8, samples: 16, gaps: 4 }
    expect read_file("out/gaps.csv") == """
      sensor,first,last,readings,reason
      sway,0.150000000,0.150000000,1,invalid_count
      strain,0.225000000,0.225000000,1,invalid_count

      """

    var sways = "time,value\n"
    for (time, count) in [(0, 0), (5, 0), (10, 1), (20, 2), (25, -2), (30, 3), (35, -3)] {
      sways += "0.{time.zero_pad(2)}0000000,{if units == "" { count } else { 2 * count + 1 }}\n"
    }

    expect read_file("out/series/sway.csv") == sways
    expect read_file("out/series/strain.csv") == "time,value\n0.025000000,1\n"
    expect files_in("out/part2") == files_in("out", with_later_parts: false)
  })
}

test "a live run lists an invalid count without waiting for the gauge to recover" with scenarios {
  with_tool(() => {
    write_file("dead.map", dead_map())
    live = start_live("split dead.map -o out", stream([0, 1]))
    expect files_in("out")["gaps.csv"].ends_with("\nsway,0.150000000,0.150000000,1,invalid_count\n")
    expect end_live(live).exit_code == 0
  })
}

test "stats counts an invalid count as missing, and it moves no figure" with scenarios {
  rows = """
    1,0.100000000,0.400000000,sway,,5,1,0,1.400,4.630,-5,0.350000000,7,0.300000000
    1,0.100000000,0.400000000,strain,,0,2,0,,,,,,

    """
  with_tool(() => {
    write_file("dead.map", dead_map())
    write_file("in", stream([1, 2, 3]))
    expect run_command("stats dead.map in") == CommandResult { stdout: stats_header + rows }
  })
}

test "a scaled value, a half or another sensor's count isn't taken for an invalid count"
    with scenarios {
  rows = """
    1,0.000000000,1.000000000,sway,mm,3,0,0,15332.000,12153.700,0,0.000000000,29726,0.666666666
    1,0.000000000,1.000000000,strain,,2,0,0,10938646.500,16136.500,10922510,0.166666666,10954783,0.833333333
    1,0.000000000,1.000000000,heat,,0,0,0,,,,,,
    1,1.000000000,2.000000000,sway,mm,3,0,0,37488.000,2133.846,34642,1.666666666,39780,1.333333333
    1,1.000000000,2.000000000,strain,,0,1,0,,,,,,
    1,1.000000000,2.000000000,heat,,1,0,0,-9659.000,0.000,-9659,1.833333333,-9659,1.833333333
    1,2.000000000,2.333333333,sway,mm,1,0,0,23512.000,0.000,23512,2.000000000,23512,2.000000000
    1,2.000000000,2.333333333,strain,,0,0,0,,,,,,
    1,2.000000000,2.333333333,heat,,1,0,0,-14392.000,0.000,-14392,2.166666666,-14392,2.166666666

    """
  with_tool(() => {
    // One sway has the count 8,135, and one strain has the low half 43,534.
    sensors = [
      "sway i16 scale 2 invalid 16270 unit mm",
      "strain u32 invalid 43534",
      "heat i16 invalid 8135",
    ]
    write_file("t.map", two_slot_map(sensors))
    expect run_command("simulate t.map --frames 7 --change 5:2 --out s.bin") == CommandResult {}
    expect run_command("stats t.map s.bin --period 1")
      == CommandResult { stdout: stats_header + rows }

    result = run_command("split t.map s.bin --units --out out")
    expect without_stdout(result) == CommandResult {}
    expect summary_of(result) == Summary { used: 7, samples: 11, gaps: 1 }
  })
}

test "an invalid count may be at the edge of its type's range" with scenarios {
  rows = """
    1,0.000000000,2.333333333,sway,,7,0,0,12998.000,6547.432,0,0.000000000,19890,1.333333333
    1,0.000000000,2.333333333,strain,,2,1,0,10938646.500,16136.500,10922510,0.166666666,10954783,0.833333333
    1,0.000000000,2.333333333,heat,invalid,2,0,0,-12025.500,2366.500,-14392,2.166666666,-9659,1.833333333
    1,0.000000000,2.333333333,spare,,0,0,0,,,,,,

    """
  with_tool(() => {
    sensors = [
      "sway i16 invalid -32768",
      "strain u32 invalid 4294967295",
      "heat i16 unit invalid invalid 32767",
      "spare i32 invalid -2147483648",
    ]
    write_file("edge.map", two_slot_map(sensors))
    expect run_command("simulate edge.map --frames 7 --change 5:2 --out s.bin") == CommandResult {}
    expect run_command("stats edge.map s.bin") == CommandResult { stdout: stats_header + rows }
  })
}

test "an invalid count changes neither actions, simulate nor an exit code" with scenarios {
  with_tool(() => {
    write_file("zero.map", small_map(sway: "invalid 0"))
    expect run_command("actions zero.map") == run_command("actions small.map")
    for name in ["small", "zero"] {
      expect run_command("simulate {name}.map --frames 4 -o {name}.bin") == CommandResult {}
    }

    expect scenarios.read_file_bytes("zero.bin") == scenarios.read_file_bytes("small.bin")

    result = run_command("split zero.map zero.bin -o out")  // The first sway is 0.
    expect without_stdout(result) == CommandResult {}
    expect summary_of(result) == Summary { used: 4, samples: 9, gaps: 1 }
  })
}

test "every command refuses a bad invalid count by name" with scenarios {
  sensors = [
    "i16 invalid 32768",
    "u16 invalid -1",
    "i16 scale 0.5 invalid 1.0",
    "i16 invalid 0 unit mm invalid 1",
  ]
  command =
    each("stats t.map", "split t.map --out out", "actions t.map", "simulate t.map --frames 1")
  with_tool(() => {
    for sensor in sensors {
      write_file("t.map", "rate 3\nslots 1\nsensor sway {sensor}\nmap 1\n  sway 0\n")
      result = run_command(command)
      expect result.exit_code == 2 and result.stdout == ""
      expect result.stderr.starts_with("towersplit: t.map:3: the invalid count ")
    }
  })
}
