// Compares every byte of the reports with the model's, on random logs.
//
// Every shape of log goes through every report. A report that takes `--top` or `--join` is asked
// for in every combination of with and without them. `--rounds` and the length of a tick are drawn
// once for each log.
import random
import server/scenarios { CommandResult, run_command }
import ../main { with_tool }
import ../model { Model }
import ../model_report { Report }
import ./common { alike_reasons }

type Shape =
  | plain        // It has every kind of event, and often has loops.
  | tangled      // Its compilations mostly copy each other, so that routes tie.
  | no_end_line  // It's plain, but stops at its last event.
  | alike_names  // It's plain, but has many triggers, which the patterns can join in several ways.

const some_patterns: List<Text> = ["*", "ab*ba", "ab*", "*ba", "a*a", "abba*", "*b", "ab *", "x*"]

fn random_log(shape: Shape, edit rng: random.Rng) -> Model {
  match shape {
    :plain => Model.random(edit rng)
    :tangled => Model.tangled(edit rng)
    :no_end_line => Model.random(edit rng).without_end()
    :alike_names => {
      var reasons = copy alike_reasons
      rng.shuffle(edit reasons)
      Model.random(edit rng, reasons)
    }
  }
}

// A command line, and what the model says that it gives.
data Case { options: Text, outcome: CommandResult }

fn printing(options: Str, stdout: Str) -> Case {
  Case { options, outcome: CommandResult { stdout } }
}

fn trigger_case(expected: Report, name: Str, min_rounds: Int, options: Str) -> Case {
  outcome = match expected.trigger(name, min_rounds) {
    some(stdout) => CommandResult { stdout }
    none => CommandResult { exit_code: 2, stderr: "deopts: nothing was discarded for {name}\n" }
  }

  Case { options: "-t '{name}' {options}", outcome }
}

fn cases_for(whole: Report, edit rng: random.Rng) -> List<Case> {
  (rounds_option, min_rounds) =
    [("", 3), ("--rounds 3", 3), ("--rounds 2", 2), ("--rounds 2", 2)][rng.below(4)]
  short = Report { ..whole, top: 1 + rng.below(3) }
  patterns = List.filled_by(1 + rng.below(3), _ => some_patterns[rng.below(some_patterns.size)])
  join_options = patterns.map(pattern => "--join '{pattern}'").join(" ")

  var cases: List<Case> = [printing("--histories", whole.histories())]
  for expected in [whole, short] {
    options = rounds_option + if expected.top == whole.top { "" } else { " --top {expected.top}" }
    cases.push(printing(options, expected.summary(min_rounds)))
    cases.push(printing("--culprits {options}", expected.culprits(min_rounds)))

    joined = Report { ..expected, patterns }
    cases.push(printing("{options} {join_options}", joined.summary(min_rounds)))
    cases.push(printing("--culprits {options} {join_options}", joined.culprits(min_rounds)))

    // A log's first two reasons discard the most.
    for name in whole.model.reasons[..2] {
      cases.push(trigger_case(expected, name, min_rounds, options))
    }
  }

  cases
}

// Returns the reports that the command and the model agreed on.
fn compare(seed: u64, shape: Shape) -> List<Text> {
  var rng = random.new(seed)
  model = random_log(shape, edit rng)
  tick = [1, 250, 123_456_789][rng.below(3)]
  input = model.text(tick)
  cases = cases_for(Report { model, tick }, edit rng)
  with_tool(() => {
    for case in cases {
      expect run_command(case.options, input: input) == case.outcome
    }
  })

  cases.map(case => case.outcome.stdout)
}

test "every report on a plain log is as the model has it" (seed: u64) with scenarios {
  _ = compare(seed, :plain)
}

test "every report on a tangled log is as the model has it" (seed: u64) with scenarios {
  _ = compare(seed, :tangled)
}

test "every report on a log with alike names is as the model has it" (seed: u64) with scenarios {
  _ = compare(seed, :alike_names)
}

test "every report on a log with no end line is as the model has it" (seed: u64) with scenarios {
  _ = compare(seed, :no_end_line)
}

// The tests below show that those comparisons reach the parts of the reports that they're for.
fn sample_reports(shape: Shape, logs: Int = 60) -> List<Text> {
  var reports = List<Text>()
  for seed in 0..logs { reports.append(compare(u64(seed), shape)) }
  reports
}

fn missing_from(reports: [Text], wordings: [Str]) -> List<Str> {
  wordings.filter(wording => not reports.any(report => report.contains(wording)))
}

test "the plain logs reach every part of the summary and the histories" with scenarios {
  wordings = [
    "never settle: none",
    "never settle: 2",
    "that settled: 2",
    "made in its copy of",
    "still going:",
    "stopped, but",
    "outside any loop",
    "(in its copy of",
    "still compiling",
    "| ",
  ]
  expect missing_from(sample_reports(:plain), wordings) == []
}

test "the plain and tangled logs reach every part of a trigger's report" with scenarios {
  reports = sample_reports(:plain) + sample_reports(:tangled)
  wordings = [
    "Cost of broken assumption",
    "Cost of stated reason",
    "  still going  ",
    "  stopped  ",
    "  settled  ",
    "  -  ",
    " > h > ",
    "and 2 more",
  ]
  expect missing_from(reports.filter(report => report.starts_with("Cost of")), wordings) == []
}

test "the logs with alike names reach every kind of joined row" with scenarios {
  wordings = [
    "broken assumption: ab*ba (",
    "stated reason: ab* (",
    "(1 name)",
    "(3 names)",
    "names)\n  and ",
    "  3  broken assumption: * (",  // More loops are unsettled than there are functions.
  ]

  // Only about one log in a hundred has that last row.
  expect missing_from(sample_reports(:alike_names, logs: 250), wordings) == []
}

test "the logs with no end line have loops with a warning, and without" with scenarios {
  reports = sample_reports(:no_end_line)
  warned = reports.filter(report => report.contains("no end line"))
  unwarned = reports.filter(report => not report.contains("no end line"))
  expect missing_from(warned, ["The log covers", "Functions were slow", "Cost of", "stopped"]) == []
  expect missing_from(unwarned, ["Loops that settled", "  settled  "]) == []
}
