// The plans that `simulate` takes, and how its streams are split.
import server/scenarios { CommandResult, read_file, run_command, write_file }
import ../main { with_tool }
import ./inputs { three_slot_map, two_slot_map, wide_map }
import ./runs { Summary, failure, stats_header, summary_of, without_stdout }

test "simulate refuses a plan that makes no sense" with scenarios {
  with_tool(() => {
    base = "simulate small.map --frames 4"
    expect run_command("{base} --change 3") == failure(2, "--change 3: expected FRAME:MAP")
    expect run_command("{base} --change 3:2") == failure(2, "--change 3:2: there's no map 2")
    expect run_command("{base} --change 3:1 --change 3:1")
      == failure(2, "--change 3:1: it has to be later than the change before it")
    expect run_command("{base} -o small.map") == failure(2, "--out would overwrite the slot map")
    expect run_command("{base} --drop 5").stderr.contains("has to be from 0 to 1")

    no_runs = run_command("{base} --runs 0")
    expect no_runs.exit_code == 2 and no_runs.stdout == ""
    expect no_runs.stderr.contains("--runs") and no_runs.stderr.contains("has to be 1 or more")
  })
}

test "a simulated stream can be split" with scenarios {
  with_tool(() => {
    expect run_command("simulate small.map --frames 4 -o in") == CommandResult {}
    expect run_command("split small.map in -o out").stdout.contains("samples:          10\n")
    expect read_file("out/gaps.csv") == "sensor,first,last,readings,reason\n"
  })
}

test "a simulated stream of 201 sensors is split into any new folder" with scenarios {
  with_tool(() => {
    write_file("wide.map", wide_map(201))
    expect run_command("simulate wide.map --frames 5 --runs 2 --out s.bin") == CommandResult {}
    result = run_command("split wide.map s.bin --out rec")
    expect result.exit_code == 1 and result.stderr.contains("rec/part2")
    expect summary_of(result) == Summary { used: 10, samples: 2010 }
    expect run_command("split wide.map s.bin --out rec/part2")
      == failure(2, "\"rec/part2\": the folder isn't empty")

    plan = "--frames 2000 --drop 0.01 --seed 7"
    expect run_command("simulate wide.map {plan} --out long.bin") == CommandResult {}
    for options in ["--out storms/first/", "--units --out storms/second"] {
      long = run_command("split wide.map long.bin {options}")
      expect without_stdout(long) == CommandResult {}
      expect summary_of(long)
        == Summary { used: 1985, missing: 13, discarded: 1, samples: 398_985, gaps: 2613 }
    }
  })
}

fn split_simulated(options: Str) -> CommandResult {
  write_file("two.map", two_slot_map(["sway i16", "strain u32"], has_map_2: false, rate: 10))
  expect run_command("simulate two.map {options} --out in") == CommandResult {}
  run_command("split two.map in --out out")
}

test "each simulated run is a part" with scenarios {
  with_tool(() => {
    result = split_simulated("--frames 3 --runs 2")
    expect summary_of(result) == Summary { used: 6, samples: 8, gaps: 2 }
    expect without_stdout(result)
      == failure(1, "out/part2 begins at byte 84, where the frame counter goes back from 2 to 0")
  })
}

test "a simulated stream that ends in 100 glitches fails, and one with 99 doesn't" with scenarios {
  glitches = each(99, 100)
  with_tool(() => {
    result = split_simulated("--frames {65 + glitches} --glitch 0.97 --seed 16")
    expect summary_of(result)
      == Summary { used: 4, missing: 48, discarded: 61 + glitches, samples: 4, gaps: 8 }
    expect without_stdout(result)
      == if glitches == 99 {
        CommandResult {}
      } else {
        failure(1, "an unconfirmed stretch begins at byte 1820, and is 2800 bytes long")
      }
  })
}

test "a simulated stream with flips and slips is read by its own slot map, and no other"
    with scenarios {
  rows = """
    1,0.000000000,3.000000000,sway,mm,22,2,0,452.63636,446.82140,-500.00,2.916666666,1000.00,1.250000000
    1,0.000000000,3.000000000,strain,,5,1,0,10324243.800,543310.794,9465710,2.583333333,10885359,0.083333333
    1,0.000000000,3.000000000,heat,,0,0,0,,,,,,
    1,3.000000000,6.000000000,sway,mm,0,0,0,,,,,,
    1,3.000000000,6.000000000,strain,,9,3,0,9604033.222,544951.074,9022939,3.750000000,10672958,5.750000000
    1,3.000000000,6.000000000,heat,,6,0,0,-1376.500,12859.217,-18757,3.416666666,17121,5.916666666

    """
  with_tool(() => {
    write_file("t.map", three_slot_map)
    plan = "--frames 24 --change 12:2 --flip 0.15 --slip 0.2 --seed 3"
    expect run_command("simulate t.map {plan} --out s.bin") == CommandResult {}
    expect run_command("simulate t.map --frames 4 --out t.map")
      == failure(2, "--out would overwrite the slot map")
    expect run_command("stats t.map s.bin --period 3")
      == CommandResult { stdout: stats_header + rows }

    write_file("four.map", "rate 4\nslots 4\nsensor sway i16\nmap 1\n  sway 0 2\n")
    result = run_command("split four.map s.bin --out out")
    expect without_stdout(result)
      == failure(1, "found no frame with the slot map's number of slots")
    expect summary_of(result) == Summary { used: 0, stray_bytes: 721, samples: 0 }
  })
}

test "only the first 100 simulated runs are split" with scenarios {
  with_tool(() => {
    write_file("t.map", three_slot_map)
    expect run_command("simulate t.map --frames 2 --runs 101 --out s.bin") == CommandResult {}
    result = run_command("split t.map s.bin --out out")
    expect result.exit_code == 1 and result.stderr.contains("stopped")
    expect summary_of(result) == Summary { used: 200, discarded: 2, samples: 500 }
  })
}
