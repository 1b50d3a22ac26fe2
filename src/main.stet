// The command line: it reads the files, and turns each failure into a message and an exit code.
import cli
import io
import system
import ./listing
import ./slot_map { SlotMap }

// Unweaves a tower's fixed-cycle sensor stream into separate timed channels.
type Command =
  | actions(map: cli.File)  // print the action tables that a slot map compiles to

Command is cli.Cli

// The ways that a run can fail. Each holds the message for the user.
type Failure = bad_input(Text) | write_failed(Text)

fn load_slot_map(file: cli.File) -> SlotMap {
  text = io.read_text(file.path()) catch e { fail Failure.bad_input("{e}") }
  slot_map.compile(text) catch e {
    place = if e.line is some(line) { "{file.text()}:{line}" } else { "{file.text()}" }
    fail Failure.bad_input("{place}: {e.problem}")
  }
}

fn run(command: Command) {
  match command {
    :actions(map) => {
      compiled = load_slot_map(map)
      io.with_stdout(add => listing.write(compiled, add)) catch e { fail write_failed(e) }
    }
  }
}

fn write_failed(error: io.Error) -> Failure { :write_failed("the output is incomplete: {error}") }

fn report(exit_code: u8, message: Str) -> u8 {
  io.report(exit_code, "towersplit: {system.unquoted_line(message)}")
}

fn main() -> u8 {
  command = cli.read<Command>("towersplit") catch e { return cli.report(e) }
  run(command) catch failure {
    return match failure {
      :bad_input(message) => report(2, message)
      :write_failed(message) => report(3, message)
    }
  }

  0
}
