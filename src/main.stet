// The deopts command. This is the only module that reads or prints anything.
import cli
import io
import system
import ./log
import ./replay { Replay }

// Reads a runtime's compiler log, and finds the assumptions that keep getting fast code thrown
// away. Reads standard input if LOG is missing or is -.
data Options { file: cli.FileOrDash? }

Options is cli.Cli { file as "LOG" }

const bad_log: u8 = 1
const unreadable_log: u8 = 2

// Prints the message on standard error, with any control characters escaped, and returns the code.
fn report_error(exit_code: u8, message: Str) -> u8 {
  io.report(exit_code, "deopts: {system.unquoted_line(message)}")
}

fn for_each_line<E>(file: cli.FileOrDash?, handle: fn([u8]) fails E) {
  io.reader_or_stdin(file?.path()).each_line(system.no_limit, handle)
}

fn main() -> u8 {
  options = cli.read<Options>("deopts") catch e { return cli.report(e) }
  var state = Replay.new(), line_number = 0
  for_each_line(options.file, line => {
    line_number += 1
    if log.parse(line) is some(entry) { state.apply(entry, line_number) }
  }) catch e {
    return match e {
      log.SyntaxError(error) => report_error(bad_log, "line {line_number}: {error.message()}")
      replay.Contradiction(error) => report_error(bad_log, "line {line_number}: {error.message()}")
      io.Error(error) => report_error(unreadable_log, "{error}")
    }
  }

  Console.print(state.finish().compilations.size.with_noun("compilation", "compilations"))
  0
}
