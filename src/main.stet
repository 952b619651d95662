// The deopts command. This is the only module that reads or prints anything.
import cli
import io
import streams
import system
import ./analysis { Analysis }
import ./culprits_report
import ./history { History }
import ./history_report
import ./log
import ./loops { RoundCount }
import ./patterns { Pattern }
import ./replay { Replay }
import ./run { Run }
import ./shortening { Top }
import ./summary_report
import ./trigger_report { NothingDiscarded }

// Reads a runtime's compiler log, and finds the assumptions that keep getting fast code thrown
// away. Reads standard input if LOG is missing or is -.
data Options {
  file: cli.FileOrDash?,
  rounds: RoundCount = 3,  // how many rounds of compiling and discarding make a loop
  top: Top? = none,  // show only the first N entries of each table and each list of loops
  patterns: List<Pattern> = [],  // give the triggers that match one row; one * stands for any text
  culprits: Bool = false,  // rank the triggers by the slow running that they cause instead
  triggers: List<Text> = [],  // print what this trigger cost, and where, instead
  functions: List<Text>,  // print this function's full history instead
  histories: Bool,  // print every function's full history instead
}
  where patterns.is_empty() or (triggers.is_empty() and functions.is_empty() and not histories),
    "--join can't be used with --trigger, --function or --histories",
    not histories or functions.is_empty(), "use --function or --histories, but not both",
    is_at_most_one([culprits, not triggers.is_empty(), not functions.is_empty(), histories]),
    "use only one of --culprits, --trigger, --function and --histories",
    top is none or (not histories and functions.is_empty()), "--top can't shorten a history"

fn is_at_most_one(flags: [Bool]) -> Bool { flags.count(is_set => is_set) <= 1 }

Options is cli.Cli {
  file as "LOG",
  patterns as "--join PATTERN",
  triggers as "-t --trigger NAME",
  functions as "-f --function NAME"
}

// Which report the options ask for.
type Report = summary | culprits | triggers | functions | histories

fn Options.report(self) -> Report {
  if @culprits { return :culprits }
  if not @triggers.is_empty() { return :triggers }
  if not @functions.is_empty() { return :functions }
  if @histories { return :histories }
  :summary
}

type Failure = bad_line(number: Int, message: Text) | unknown_function(Text)

const byte_order_mark = "\u{feff}"

// Calls `handle` with each line and its ending, which `Reader.each_line` would drop.
fn for_each_line<E>(file: cli.FileOrDash?, handle: fn([u8]) fails E) {
  var input = io.reader_or_stdin(file?.path()), lines = streams.LineReader.new(system.no_limit)
  loop {
    has_line = lines.next(() => input.next()) catch streams.LineTooLong(_) {
      panic("lines have no limit")
    }

    if not has_line { return }

    line = lines.line_with_ending()
    handle(if lines.number == 1 { line.strip_prefix(byte_order_mark) else line } else { line })
  }
}

fn warn_of_cut_line(number: Int) {
  claim Log.line called

  Log.line("deopts: line {number} has no line ending and may be cut off, so it was left out")
}

fn read_run(file: cli.FileOrDash?) -> Run {
  // Every event is applied before the next line is read, and has its own line's number.
  claim before log.read_line(_) {
    after log.read_line(_) returned :entry(_) { Replay.apply returned _ }
  }

  claim if succeeds {
    after log.read_line(_) returned :entry(_) { Replay.apply returned _ }
  }

  claim before Replay.apply(_, entry, line) {
    line == log.read_line.calls.size
      and last log.read_line(_) returned :entry(parsed)
      and parsed == entry
  }

  // The replay is never started again, and the run is returned just as it finished.
  claim Replay.new.calls.size <= 1
  claim if succeeds { Replay.finish returned result }

  // Reading stops at the first fault and names its line. No other line is blamed.
  claim before log.read_line(_) { log.read_line never failed and Replay.apply never failed }
  claim (fails Failure(_)) == (log.read_line failed _ or Replay.apply failed _)
  claim if fails Failure(failure) {
    failure is :bad_line(number, _) and number == log.read_line.calls.size
  }

  // A line that may be cut off never changes the run.
  claim before Replay.apply(_, entry, _) {
    last log.read_line(text) returned _ and (text.ends_with("\n") or entry.event is :end)
  }

  // A line that's left out gets a warning with its own number, and no other line does.
  claim if succeeds {
    after log.read_line(_) returned :cut_off { warn_of_cut_line returned _ }
  }

  claim before warn_of_cut_line(number) {
    number == log.read_line.calls.size and last log.read_line(_) returned :cut_off
  }

  var state = Replay.new(), line_number = 0
  for_each_line(file, text => {
    line_number += 1
    line = log.read_line(text) catch e { fail Failure.bad_line(line_number, e.message()) }
    match line {
      :entry(entry) => state.apply(entry, line_number) catch e {
        fail Failure.bad_line(line_number, e.message())
      }
      :skipped => {}
      :cut_off => warn_of_cut_line(line_number)
    }
  })

  state.finish()
}

fn history_of(function: Str, histories: [History], run: Run) -> read History {
  histories.first_where(each => run.names.text(each.function) == function)
    else fail Failure.unknown_function(function)
}

fn render(run: Run, options: Options) -> Text {
  claim never fails Failure(:bad_line(_, _))

  // A report on a name has its own refusal, for any log that doesn't have that name.
  report = options.report()
  if run.compilations.is_empty() and report is :summary | :culprits | :histories {
    return "The log has no compilations.\n"
  }

  Options { rounds, top, patterns, triggers, functions, .. } = options
  match report {
    :summary => summary_report.render(Analysis.of(run, rounds), top, patterns)
    :culprits => culprits_report.render(Analysis.of(run, rounds), top, patterns)
    :triggers => trigger_report.render(Analysis.of(run, rounds), triggers, top)
    :functions => {
      histories = history.histories(run)
      functions.map(name => history_report.render(history_of(name, histories, run), run)).join("\n")
    }
    :histories => history.histories(run).map(each => history_report.render(each, run)).join("\n")
  }
}

// Prints the message on standard error, with any control characters escaped, and returns the code.
fn report_error(exit_code: u8, message: Str) -> u8 {
  io.report(exit_code, "deopts: {system.unquoted_line(message)}")
}

fn main() -> u8 {
  // A faulty log gives no report and exits with 1, and no other log does.
  claim before io.with_stdout(_) { read_run returned _ }
  claim never uses Stdout except [io.with_stdout, cli.read, cli.report]
  claim if cli.report never called { (result == 1) == (read_run failed Failure(:bad_line(_, _))) }
  claim if cli.report never called { (result == 0) == (io.with_stdout returned _) }
  claim if cli.report called { read_run never called }

  options = cli.read<Options>("deopts") catch e { return cli.report(e) }
  text = render(read_run(options.file), options) catch e {
    return match e {
      Failure(:bad_line(number, message)) => report_error(1, "line {number}: {message}")
      Failure(:unknown_function(name)) => report_error(2, "the log has no compilation of {name}")
      NothingDiscarded(error) => {
        for name in error.names { _ = report_error(2, "nothing was discarded for {name}") }
        2
      }
      io.Error(error) => report_error(2, "{error}")
    }
  }

  io.with_stdout(add => add(text)) catch e {
    return report_error(3, "the output is incomplete: {e}")
  }

  0
}
