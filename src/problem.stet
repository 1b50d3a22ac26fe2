// What can go wrong in a run, and how that becomes its messages and its exit code.
import io
import system

// These go from the least grave to the gravest. A lost summary is the least, since the files are
// complete.
pub table Kind | exit_code: u8 {
  lost_summary | 3
  bad_stream   | 1
  bad_input    | 2
  failed_write | 3
}

pub data Problem { kind: Kind, message: Text }

pub fn bad_stream(message: Str) -> Problem { Problem { kind: :bad_stream, message } }

pub fn bad_input(message: Str) -> Problem { Problem { kind: :bad_input, message } }

pub fn failed_write(error: io.Error) -> Problem {
  cause = match error.reason {
    :changed => "\"{error.path}\": it was replaced, or its length was changed"
    else => "{error}"
  }

  Problem { kind: :failed_write, message: "the output is incomplete: {cause}" }
}

pub fn lost_summary(error: io.Error) -> Problem {
  Problem { ..failed_write(error), kind: :lost_summary }
}

// Prints the problems, with the gravest last, and returns the exit code.
pub fn report(problems: [Problem]) -> u8 {
  for problem in problems.sorted_by(gravity) {
    // After a signal, `io.report` would drop a line that had waited five seconds for its reader.
    io.print_error("towersplit: {system.unquoted_line(problem.message)}")
  }

  exit_code(problems)
}

// The gravest problem decides.
fn exit_code(problems: [Problem]) -> u8 { problems.max_by(gravity)?.kind.exit_code else 0 }

fn gravity(problem: Problem) -> Int { Int(problem.kind) }
