// These tests run the real main on a simulated machine.
import server/scenarios { CommandResult, run_command }

const small_map = """
  rate 10
  slots 4
  sensor sway i16
  sensor strain u32
  map 1 turns 2
    sway 0 2
    strain 1@0+1@1
  """

fn with_tool(scene: fn()) {
  files = [("small.map", small_map), ("bad.map", "rate 10\nslots 0\n")]
  scenarios.run(main, autostart: false, files: files.map(x => (x.0, x.1.bytes)), scene)
}

fn failure(exit_code: u8, message: Str) -> CommandResult {
  CommandResult { exit_code, stderr: "towersplit: {message}\n" }
}

test "actions prints the compiled table" with scenarios {
  stdout = """
    map,turn,slot,action,sensor
    1,0,0,whole,sway
    1,0,1,high,strain
    1,0,2,whole,sway
    1,1,0,whole,sway
    1,1,1,low,strain
    1,1,2,whole,sway

    """
  with_tool(() => {
    expect run_command("actions small.map") == CommandResult { stdout }
  })
}

test "a slot map that's missing or wrong is refused" with scenarios {
  with_tool(() => {
    expect run_command("actions x") == failure(2, "\"x\": no such file or folder")
    expect run_command("actions bad.map")
      == failure(2, "bad.map:2: the number of slots has to be a whole number from 1 to 1024")
  })
}
