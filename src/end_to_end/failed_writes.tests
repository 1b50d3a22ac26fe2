// What `split` leaves when the disk fills or fails, or the run is killed.
import server/scenarios { main_host, power_loss, read_file, run_command, write_file }
import ../main { with_tool }
import ./inputs { stream }
import ./runs { failure, files_in, split_stream }

test "output that can't be made is reported before a live stream's first byte" with scenarios {
  with_tool(() => {
    main_host().edit_disk(disk => { disk.free_bytes = 0 })
    expect scenarios.start_command("split small.map -o out").wait_for_exit(1s) == 3
  })
}

test "a missing stream and a full disk are reported" with scenarios {
  with_tool(() => {
    expect run_command("split small.map x -o out") == failure(2, "\"x\": no such file or folder")

    write_file("in", stream(List.filled_by(200, n => n)))
    main_host().edit_disk(disk => { disk.free_bytes = 1000 })
    result = run_command("split small.map in -o out")
    expect result.exit_code == 3 and result.stderr.contains("the output is incomplete")
  })
}

test "a full disk doesn't cut a value short" with scenarios {
  with_tool(() => {
    write_file("in", stream([1234, 1235]))

    // There's room for the three headers, and for the first row as far as "123.400000000,12".
    main_host().edit_disk(disk => { disk.free_bytes = 56 + 16 })
    expect run_command("split small.map in -o out").exit_code == 3
    expect read_file("out/series/sway.csv") == "time,value\n"
  })
}

test "wherever the disk fills, every file is left with whole rows" with scenarios {
  with_tool(() => {
    expect split_stream(stream([0, 1, 2, 7, 8, 9]), "whole").exit_code == 0
    whole = files_in("whole")
    for room in 0..whole.values().sum(text => text.size) {
      main_host().edit_disk(disk => { disk.free_bytes = room })
      expect run_command("split small.map in -o out{room}").exit_code == 3
      for name, text in files_in("out{room}") {
        expect whole[name].starts_with(text) and (text.is_empty() or text.ends_with("\n"))
      }
    }
  })
}

test "a disk that fills in any part is reported, and leaves whole rows" with scenarios {
  with_tool(() => {
    expect split_stream(stream([1, 2, 1, 2]), "whole").exit_code == 1
    whole = files_in("whole")
    for room in 0..whole.values().sum(text => text.size) by 7 {
      main_host().edit_disk(disk => { disk.free_bytes = room })
      expect run_command("split small.map in -o out{room}").exit_code == 3
      for name, text in files_in("out{room}") {
        expect whole[name].starts_with(text) and (text.is_empty() or text.ends_with("\n"))
      }
    }
  })
}

test "whatever fails, a run that exits with 0 has all of its output on the disk" with scenarios {
  with_tool(() => {
    expect split_stream(stream([0, 1, 2, 7, 8, 9]), "whole").exit_code == 0
    whole = files_in("whole")
    result = simulate(() => run_command("split small.map in -o out"))
    power_loss()
    expect result.exit_code is 0 | 2 | 3 | 137 | 143  // The last two are SIGKILL and SIGTERM.
    if result.exit_code == 0 { expect files_in("out") == whole }
  })
}

test "a run that's killed or can't write leaves no wrong row and no unlisted hole" with scenarios {
  with_tool(() => {
    expect split_stream(stream([0, 1, 2, 7, 8, 9]), "whole").exit_code == 0

    // The files are only synced at the end, so an earlier power cut may keep any part of them.
    _ = simulate(except: [:power_loss], () => run_command("split small.map in -o out"))
    (whole, left) = (files_in("whole"), files_in("out"))
    for name, text in left { expect whole[name].starts_with(text) }

    (sway, strain) = (left.get("series/sway.csv") else "", left.get("series/strain.csv") else "")
    if sway.contains("\n0.7") or strain.contains("\n0.8") {
      expect left.get("gaps.csv") == whole["gaps.csv"]
    }
  })
}

test "a run that's killed between batches or in one leaves no unlisted hole" with scenarios {
  set_time_limit(120s)
  bytes = stream(List.filled_by(1200, n => n).filter(n => n % 100 != 50), slots: 256)
  with_tool(() => {
    places = List.filled_by(128, slot => "{slot}").join(" ")
    others = List.filled_by(128, slot => "{128 + slot}").join(" ")
    sensors = "sensor a u16\nsensor b u16"
    write_file("fast.map", "rate 1\nslots 256\n{sensors}\nmap 1\na {places}\nb {others}")
    write_file("in", bytes)
    _ = simulate(except: [:power_loss], () => run_command("split fast.map in -o out"))

    gaps = read_file("out/gaps.csv") else ""
    for name in ["a", "b"] {
      series = read_file("out/series/{name}.csv") else ""
      for lost in 50..1200 by 100 {
        if series.contains("\n{lost + 1}.") { expect gaps.contains("\n{name},{lost}.") }
      }
    }
  })
}
