// A sensor's scale, offset and unit, outside `stats`.
import server/scenarios { CommandResult, read_file, run_command, write_file }
import ../main { with_tool }
import ./inputs { small_map, stream }
import ./runs { files_in, split_stream }

fn scaled_map() -> Text { small_map("scale 0.5 offset -0.50 unit mm", "scale -0.001") }

test "split --units writes values in place of counts, and changes nothing else" with scenarios {
  with_tool(() => {
    write_file("scaled.map", scaled_map())
    in_counts = split_stream(stream([0, 1, 0, 1, 2]), "counts")
    expect run_command("split scaled.map in --units -o out").stdout == in_counts.stdout
    expect read_file("out/series/sway.csv")
      == "time,value\n0.000000000,-0.50\n0.050000000,-0.50\n0.100000000,0.00\n0.150000000,-1.00\n"
    expect read_file("out/part2/series/strain.csv") == "time,value\n0.025000000,-0.001\n"
    expect read_file("out/part2/gaps.csv") == read_file("counts/part2/gaps.csv")
  })
}

test "without --units, a sensor's settings change no output" with scenarios {
  with_tool(() => {
    write_file("scaled.map", scaled_map())
    expect run_command("actions scaled.map") == run_command("actions small.map")
    for name in ["small", "scaled"] {
      expect run_command("simulate {name}.map --frames 5 -o {name}.bin") == CommandResult {}
      expect run_command("split {name}.map {name}.bin -o {name}").exit_code == 0
    }

    expect scenarios.read_file_bytes("scaled.bin") == scenarios.read_file_bytes("small.bin")
    expect files_in("scaled") == files_in("small")
  })
}
