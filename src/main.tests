// These tests run the real main on a simulated machine. So do those in end_to_end/, which has a
// file for each subject. Their helpers are in inputs.tests and runs.tests there.
import server/scenarios { CommandResult, run_command }
import ./end_to_end/inputs { small_map }
import ./end_to_end/runs { failure }

pub fn with_tool(scene: fn()) {
  files = [("small.map", small_map()), ("bad.map", "rate 10\nslots 0\n")]
  scenarios.run(main, autostart: false, files: files.map(x => (x.0, x.1.bytes)), scene)
}

test "actions prints the compiled table" with scenarios {
  stdout = """
    map,turn,slot,action,sensor
    1,0,0,whole,sway
    1,0,1,high,strain
    1,0,2,whole,sway
    1,1,0,whole,sway
    1,1,1,low,strain
    1,1,2,whole,sway

    """
  with_tool(() => {
    expect run_command("actions small.map") == CommandResult { stdout }
  })
}

test "a slot map that's missing or wrong is refused" with scenarios {
  with_tool(() => {
    expect run_command("actions x") == failure(2, "\"x\": no such file or folder")
    expect run_command("actions bad.map")
      == failure(2, "bad.map:2: the number of slots has to be a whole number from 1 to 1024")
  })
}
