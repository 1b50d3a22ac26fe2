// These tests run the real main on a simulated machine. So do those in end_to_end/, which has a
// file for each subject. Their helpers are in inputs.tests and runs.tests there.
import server/scenarios { CommandResult, run_command, write_file }
import ./end_to_end/inputs { small_map, three_slot_map }
import ./end_to_end/runs { failure }

pub fn with_tool(scene: fn()) {
  files = [("small.map", small_map()), ("bad.map", "rate 10\nslots 0\n")]
  scenarios.run(main, autostart: false, files: files.map(x => (x.0, x.1.bytes)), scene)
}

test "actions prints the compiled table" with scenarios {
  stdout = """
    map,turn,slot,action,sensor
    1,0,0,whole,sway
    1,0,1,high,strain
    1,0,2,whole,sway
    1,1,0,whole,sway
    1,1,1,low,strain
    1,1,2,whole,sway

    """
  with_tool(() => {
    expect run_command("actions small.map") == CommandResult { stdout }
  })
}

test "actions prints each map in turn" with scenarios {
  second_map = """
    2,0,0,high,strain
    2,0,1,low,strain
    2,1,0,high,strain
    2,1,1,low,strain
    2,1,2,whole,heat

    """
  with_tool(() => {
    write_file("t.map", three_slot_map)
    first_map = run_command("actions small.map").stdout
    expect run_command("actions t.map") == CommandResult { stdout: first_map + second_map }
  })
}

test "a slot map that's missing or wrong is refused" with scenarios {
  with_tool(() => {
    expect run_command("actions x") == failure(2, "\"x\": no such file or folder")
    expect run_command("actions bad.map")
      == failure(2, "bad.map:2: the number of slots has to be a whole number from 1 to 1024")

    sensors = "sensor sway i16\nsensor heat i16\n"
    write_file("t.map", "rate 4\nslots 3\n{sensors}map 1 turns 2\n  sway 0 2\n  heat 2@1\n")
    expect run_command("actions t.map") == failure(2, "t.map:7: slot 2 of turn 1 is used twice")
  })
}
