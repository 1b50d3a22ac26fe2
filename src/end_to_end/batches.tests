// When `split` saves up rows, and when it writes them.
import sim
import server/scenarios { main_host, run_command, write_file }
import ../main { with_tool }
import ./inputs { stream, wide_map }
import ./runs { end_live, files_in, start_live, summary_of }

// How many writes and other changes the work makes to the disk.
fn changes_by(work: fn()) -> Int {
  before = main_host().edit_disk(disk => disk.changes_tried)
  work()
  main_host().edit_disk(disk => disk.changes_tried) - before
}

test "input that's ready is written many rows at a time, whatever the map's shape" with scenarios {
  set_time_limit(120s)
  sim.set_max_delay(0ms)  // Otherwise every read of the pipe is a wait.
  (slots, turns) = each((1024, 1), (32, 32), (4, 256))
  is_piped = each(false, true)
  with_tool(() => {
    write_file("wide.map", wide_map(slots, turns))
    changes = [2, 302].map(cycles => {
      bytes = stream(List.filled_by(cycles * turns, n => n), slots: slots)
      write_file("in", bytes)
      changes_by(() => {
        result = if is_piped {
          run_command("split wide.map -o out{cycles}", bytes)
        } else {
          run_command("split wide.map in -o out{cycles}")
        }

        expect result.exit_code == 0 and summary_of(result).samples == cycles * turns * slots
      })
    })

    // Each series has 300 more rows. They aren't all kept until the end, either.
    expect 1 <= (changes[1] - changes[0]) / (slots * turns) <= 5
  })
}

test "a live run writes what's left of a batch before it waits" with scenarios {
  sim.set_max_delay(0ms)
  bytes = stream(List.filled_by(1000, n => n).filter(n => n % 100 != 50), slots: 201)
  with_tool(() => {
    write_file("wide.map", wide_map(201))
    write_file("in", bytes)
    expect run_command("split wide.map in -o whole").exit_code == 0
    live = start_live("split wide.map -o out", bytes)
    expect files_in("out") == files_in("whole")
    expect end_live(live).exit_code == 0
  })
}
