// A run keeps to its own folder, even if that's moved and another run takes its place.
import io
import sim
import server/scenarios { main_host, run_command, write_file }
import ../main { with_tool }
import ./inputs { stream, wide_map }
import ./runs { end_live, files_in, split_stream, start_live }

fn move(from: Path, to: Path) { main_host().run_function(() => io.rename(from, to)) }

test "a live run whose folder is moved carries on there, and leaves the next run alone"
    with scenarios {
  (sensors, rest) = each((201, [3, 4]), (2, [0, 1]))
  with_tool(() => {
    write_file("wide.map", wide_map(sensors))
    whole = run_command("split wide.map -o whole", stream([0, 1, 2] + rest, slots: sensors))

    live = start_live("split wide.map -o out", stream([0, 1, 2], slots: sensors))
    move("out", "old")
    expect run_command("split wide.map -o out", stream([100, 101], slots: sensors)).exit_code == 0
    second = files_in("out")

    result = end_live(live, :closed_after(stream(rest, slots: sensors)))
    expect files_in("out") == second and files_in("old") == files_in("whole")
    expect result.exit_code == whole.exit_code and result.stdout == whole.stdout
  })
}

test "whenever its folder is moved, a run touches nothing under the old name" with scenarios {
  last_operation = 200
  operation = each(1..=last_operation)
  with_tool(() => {
    whole = split_stream(stream([0, 1, 2, 0, 1, 5, 6]), "whole")
    expect run_command("split small.map -o next", stream([8, 9])).exit_code == 0
    next = files_in("next")
    main_host().run_function(() => io.make_folders("out"))

    (result, moved) = sim.pause_at_file_operation(
      operation,
      1m,
      () => run_command("split small.map in -o out"),
      _ => {
        move("out", "old") catch e { panic("{e}") }
        move("next", "out") catch e { panic("{e}") }
      },
    )

    if operation == last_operation { expect moved is none }  // So no operation was left out.
    if moved is none { return }

    expect files_in("out") == next
    if files_in("old").is_empty() {
      expect result.exit_code is 2 | 3  // It hadn't begun, and found the next run's files.
    } else {
      expect files_in("old") == files_in("whole") and result.stdout == whole.stdout
      expect result.exit_code == whole.exit_code
    }
  })
}

test "a live run adds nothing to the folder of another that has taken one of its names"
    with scenarios {
  sensors = each(2, 201)
  rest = each([4, 5], [0, 1])
  other = each("out", "out/part2", "out/part2/series")
  with_tool(() => {
    write_file("wide.map", wide_map(sensors))
    live = start_live("split wide.map -o out", stream([1, 2, 3], slots: sensors))
    if other == "out" { main_host().run_function(() => io.remove_tree("out")) }

    // Its files have the same names and lengths as the first run's.
    second = start_live("split wide.map -o {other}", stream([5, 6, 7], slots: sensors))
    before = files_in(other)

    result = end_live(live, :closed_after(stream(rest, slots: sensors)))
    expect files_in(other) == before
    expect end_live(second).exit_code == 0
    if other != "out" {
      expect result.exit_code == if rest[0] == 0 { 3 } else { 0 }
    }
  })
}

test "a run leaves alone the next one's files, in a folder that was cleared for it" with scenarios {
  (earlier, contents) = each((0, ["gaps.csv", "series"]), (2, ["gaps.csv", "series", "part2"]))
  rest = each([3, 4], [0, 1])
  with_tool(() => {
    write_file("wide.map", wide_map(201))
    live = start_live("split wide.map -o out", stream([5, 6][..earlier] + [0, 1, 2], slots: 201))
    for name in contents { move("out/{name}", "./{name}") }

    // Its files have the same names and lengths as the first run's.
    bytes = stream([5, 6][..earlier] + [0, 1, 2], slots: 201)
    _ = run_command("split wide.map -o out", bytes)
    second = files_in("out")
    expect end_live(live, :closed_after(stream(rest, slots: 201))).exit_code == 3
    expect files_in("out") == second
  })
}
