// The command line: it reads the arguments and the slot map, and runs the command.
import cli
import io
import ./clock { Counter }
import ./listing
import ./periods { Seconds }
import ./problem { bad_input, failed_write, report }
import ./recording
import ./simulator { Chance, Faults, Plan, RunCount }
import ./slot_map { SlotMap }

// Unweaves a tower's fixed-cycle sensor stream into separate timed channels.
type Command =
  // write each sensor's series, and the gaps
  | split(map: cli.File, stream: cli.FileOrDash?, Split)
  // print each sensor's mean, deviation and peaks for each period
  | stats(map: cli.File, stream: cli.FileOrDash?, Stats)
  | actions(map: cli.File)             // print the action tables that a slot map compiles to
  | simulate(map: cli.File, Simulate)  // make a stream

data Split {
  out: cli.File,  // the folder to write, which has to be new or empty
  units: Bool,    // write values in real units, in place of counts
}

data Stats {
  period: Seconds = 600,  // the length of a period
}

data Simulate {
  frames: Counter,       // how many frames to send
  out: cli.File?,        // the file to write, in place of standard output
  changes: List<Text>,   // change to this map at this frame
  runs: RunCount = 1,    // how many times to send them all, each time from frame 0
  drop: Chance = 0.0,    // the chance that a frame is lost
  flip: Chance = 0.0,    // the chance that a frame has a bit flipped
  slip: Chance = 0.0,    // the chance that a frame gains or loses a few bits
  glitch: Chance = 0.0,  // the chance that a frame is sent with a wrong counter
  seed: Int = 1,         // the same seed gives the same faults
}

Command is cli.Cli
Split is cli.Cli { out as "-o --out FOLDER" }
Stats is cli.Cli { period as "--period SECONDS" }
Simulate is cli.Cli { out as "-o --out", changes as "--change FRAME:MAP" }

fn load_slot_map(file: cli.File) -> SlotMap {
  text = io.read_text(file.path()) catch e { fail bad_input("{e}") }
  slot_map.compile(text) catch e {
    place = if e.line is some(line) { "{file.text()}:{line}" } else { "{file.text()}" }
    fail bad_input("{place}: {e.problem}")
  }
}

fn plan_for(compiled: SlotMap, options: Simulate) -> Plan {
  changes = simulator.read_changes(options.changes, compiled) catch e {
    fail bad_input("--change {e.text}: {e.problem}")
  }

  faults = Faults {
    drop: options.drop,
    flip: options.flip,
    slip: options.slip,
    glitch: options.glitch,
  }

  Plan { frames: options.frames, changes, runs: options.runs, faults, seed: options.seed }
}

fn make_stream(map: cli.File, options: Simulate) {
  compiled = load_slot_map(map)
  plan = plan_for(compiled, options)
  if options.out is some(out) {
    is_map = io.is_same_file(out.path(), map.path()) catch e { fail bad_input("{e}") }
    if is_map { fail bad_input("--out would overwrite the slot map") }
  }

  io.save_or_print(options.out?.path(), add => simulator.transmit(compiled, plan, add)) catch e {
    fail failed_write(e)
  }
}

// Returns the exit code.
fn run(command: Command) -> u8 {
  match command {
    :simulate(map, options) => make_stream(map, options)
    :split(map, stream, options) => {
      var compiled = load_slot_map(map)
      if not options.units { compiled.drop_calibrations() }
      return recording.split(compiled, stream?.path(), options.out.path())
    }
    :stats(map, stream, options) =>
      return recording.stats(load_slot_map(map), stream?.path(), options.period)
    :actions(map) => {
      compiled = load_slot_map(map)
      io.with_stdout(add => listing.write(compiled, add)) catch e { fail failed_write(e) }
    }
  }

  0
}

fn main() -> u8 {
  command = cli.read<Command>("towersplit") catch e { return cli.report(e) }
  run(command) catch problem { report([problem]) }
}
