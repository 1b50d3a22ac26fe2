// A run notices when its files are deleted, replaced or changed in length.
import file_details
import io
import sim
import server/scenarios { main_host, read_file, run_command, write_file }
import ../main { with_tool }
import ./inputs { stream, wide_map }
import ./runs { Ending, end_live, failure, files_in, path_of, split_stream, start_live }

type Tampering = deleted | copied | emptied | shortened | lengthened | renamed | linked | swapped

fn tamper(path: Path, how: Tampering) {
  main_host().run_function(() => match how {
    :deleted => io.remove(path)
    :copied => io.save(path, io.read(path))
    :emptied => io.open_to_write(path).resize(0)
    :shortened => io.open_to_write(path).resize(io.read(path).size - 1)
    :lengthened => io.open_to_write(path).add("\n")
    :renamed => io.rename(path, "aside")
    :linked => {
      io.rename(path, "aside")
      file_details.make_symlink("/here/aside", path)
    }
    :swapped => {
      io.rename(path, "aside")
      io.copy_file("aside", path)
    }
  })
}

test "a series that's deleted, replaced or emptied during a run is a failed write" with scenarios {
  how = each(Tampering.all)
  with_tool(() => {
    write_file("wide.map", wide_map(2))
    live = start_live("split wide.map -o out", stream([0, 1, 2], slots: 2))
    tamper("out/series/s0.csv", how)
    left = read_file("out/series/s0.csv")

    result = end_live(live, :closed_after(stream([3, 4], slots: 2)))
    cause = match how {
      :deleted | :renamed => "no such file or folder"
      else => "it was replaced, or its length was changed"
    }

    expect result == failure(3, "the output is incomplete: \"out/series/s0.csv\": {cause}")
    expect read_file("out/series/s0.csv") == left
  })
}

test "any change to a file's name or length is noticed by its next rows, or its part's end"
    with scenarios {
  set_time_limit(120s)
  name = each("gaps.csv", "series/s0.csv", "series/s200.csv")
  how = each(Tampering.all)
  ending: Ending = each(
    :left_open_after(stream([7, 8], slots: 201)),  // An outage gives rows to every file.
    :left_open_after(stream([0, 1], slots: 201)),  // A restart ends the part.
    :closed_after([]),
    :signal(:term),
  )

  (earlier, folder) =
    each((stream([], slots: 201), "out"), (stream([5, 6], slots: 201), "out/part2"))
  with_tool(() => {
    write_file("wide.map", wide_map(201))
    live = start_live("split wide.map -o out", earlier + stream([0, 1, 2], slots: 201))
    path = "{folder}/{name}"
    tamper(path_of(path), how)
    left = [read_file(path), read_file("aside")]

    result = end_live(live, ending)
    expect result.exit_code == if ending is :signal(_) { 143 } else { 3 }
    expect result.stdout == "" and result.stderr.contains("incomplete: \"{path}\"")
    expect [read_file(path), read_file("aside")] == left
  })
}

test "whenever a file is taken away, a run that exits with 0 had completed it" with scenarios {
  last_operation = 150
  operation = each(1..=last_operation)
  with_tool(() => {
    expect split_stream(stream([0, 1, 2, 7, 8]), "whole").exit_code == 0
    (result, taken) = sim.pause_at_file_operation(
      operation,
      1m,
      () => run_command("split small.map in -o out"),
      _ => {
        text = read_file("out/series/strain.csv") else ""
        scenarios.remove_file("out/series/strain.csv")
        text
      },
    )

    if operation == last_operation { expect taken is none }  // So no operation was left out.
    if result.exit_code == 0 {
      expect (read_file("out/series/strain.csv") else taken)
        == files_in("whole")["series/strain.csv"]
    } else {
      expect result.exit_code == 3 and result.stderr.contains("out/series/strain.csv")
    }
  })
}

test "reading, copying or linking a live run's files disturbs nothing" with scenarios {
  with_tool(() => {
    write_file("wide.map", wide_map(201))
    whole = run_command("split wide.map -o whole", stream([0, 1, 2, 7, 8], slots: 201))
    live = start_live("split wide.map -o out", stream([0, 1, 2], slots: 201))
    main_host().run_function(
      () => for name in ["s0", "s200"] {
        io.copy_file("out/series/{name}.csv", "./{name}.copy")
        file_details.make_hard_link("out/series/{name}.csv", "./{name}.link")
      }
    )

    expect end_live(live, :closed_after(stream([7, 8], slots: 201))) == whole
    expect files_in("out") == files_in("whole")
  })
}
