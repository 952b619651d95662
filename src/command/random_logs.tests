// Compares every byte of the reports with the model's, on random logs.
import random
import server/scenarios { CommandResult, run_command }
import ../main { with_tool }
import ../model { Model }
import ../model_report { Report }
import ./common { alike_reasons }

// Returns the two reports that both gave.
fn compare_reports_on_random_log(seed: u64) -> Text {
  var rng = random.new(seed)
  model = Model.random(edit rng)
  expected = Report { model, tick: [1, 250, 123_456_789][rng.below(3)] }
  input = model.text(expected.tick)
  min_rounds = 2 + rng.below(2)
  summary = expected.summary(min_rounds)
  histories = expected.histories()
  short = Report { ..expected, top: 1 + rng.below(3) }
  with_tool(() => {
    options = if min_rounds == 3 { "" } else { "--rounds {min_rounds}" }
    expect run_command(options, input: input) == CommandResult { stdout: summary }
    expect run_command("--histories", input: input) == CommandResult { stdout: histories }
    expect run_command("{options} --top {short.top}", input: input)
      == CommandResult { stdout: short.summary(min_rounds) }
  })

  summary + histories
}

test "every byte of both reports is as the model has it" (seed: u64) with scenarios {
  _ = compare_reports_on_random_log(seed)
}

test "the random logs reach every part of the reports" with scenarios {
  reports = List.filled_by(60, seed => compare_reports_on_random_log(u64(seed)))
  for wording in [
    "never settle: none",
    "never settle: 2",
    "that settled: 2",
    "made in its copy of",
    "still going",
    "stopped, but",
    "outside any loop",
    "(in its copy of",
    "still compiling",
    "| ",
  ] {
    expect reports.any(report => report.contains(wording))
  }
}

// Returns the reports that both gave.
fn compare_costs_on_random_log(seed: u64) -> Text {
  var rng = random.new(seed)
  model = if rng.below(3) == 0 { Model.tangled(edit rng) } else { Model.random(edit rng) }
  top = if rng.below(2) == 0 { 1 + rng.below(3) } else { Int.max_value() }
  expected = Report { model, tick: [1, 250, 123_456_789][rng.below(3)], top }
  input = model.text(expected.tick)
  min_rounds = 2 + rng.below(2)
  options = "--rounds {min_rounds}" + if top == Int.max_value() { "" } else { " --top {top}" }
  culprits = expected.culprits(min_rounds)
  a = expected.trigger("a", min_rounds)
  b = expected.trigger("b", min_rounds)
  with_tool(() => {
    expect run_command("--culprits {options}", input: input) == CommandResult { stdout: culprits }
    for (name, report) in [("a", a), ("b", b)] {
      expect run_command("-t {name} {options}", input: input) == match report {
        some(stdout) => CommandResult { stdout }
        none => CommandResult { exit_code: 2, stderr: "deopts: nothing was discarded for {name}\n" }
      }
    }
  })

  culprits + (a else "") + (b else "")
}

test "every byte about the culprits is as the model has it" (seed: u64) with scenarios {
  _ = compare_costs_on_random_log(seed)
}

test "the random logs reach every part of the reports about culprits" with scenarios {
  reports = List.filled_by(60, seed => compare_costs_on_random_log(u64(seed)))
  for wording in [
    "Cost of broken assumption",
    "Cost of stated reason",
    "  still going  ",
    "  stopped  ",
    "  settled  ",
    "  -  ",
    " > h > ",
    "and 2 more",
  ] {
    expect reports.any(report => report.contains(wording))
  }
}

const some_patterns: List<Text> = ["*", "ab*ba", "ab*", "*ba", "a*a", "abba*", "*b", "ab *", "x*"]

// Returns the two reports that both gave.
fn compare_joins_on_random_log(seed: u64) -> Text {
  var rng = random.new(seed), reasons = copy alike_reasons
  rng.shuffle(edit reasons)
  model = Model.random(edit rng, reasons)
  patterns = List.filled_by(1 + rng.below(3), _ => some_patterns[rng.below(some_patterns.size)])
  top = if rng.below(3) == 0 { 1 + rng.below(3) } else { Int.max_value() }
  expected = Report { model, tick: 250, top, patterns }
  input = model.text(expected.tick)
  options = "--rounds 2 --top {top}" + patterns.map(pattern => " --join '{pattern}'").join("")
  summary = expected.summary(2)
  culprits = expected.culprits(2)
  with_tool(() => {
    expect run_command(options, input: input) == CommandResult { stdout: summary }
    expect run_command("--culprits {options}", input: input) == CommandResult { stdout: culprits }
  })

  summary + culprits
}

test "every byte of the joined reports is as the model has it" (seed: u64) with scenarios {
  _ = compare_joins_on_random_log(seed)
}

test "the random logs reach every kind of joined row" with scenarios {
  reports = List.filled_by(60, seed => compare_joins_on_random_log(u64(seed)))
  for wording in [
    "broken assumption: ab*ba (",
    "stated reason: ab* (",
    "(1 name)",
    "(3 names)",
    "names)\n  and ",
    "  3  broken assumption: * (",  // More loops are unsettled than there are functions.
  ] {
    expect reports.any(report => report.contains(wording))
  }
}

// Returns the reports that both gave.
fn compare_on_random_live_log(seed: u64) -> List<Text> {
  var rng = random.new(seed)
  expected = Report {
    model: Model.random(edit rng).without_end(),
    tick: 250,
    top: 1 + rng.below(3),
  }

  var reports: List<(Text, Text)> = [
    ("", expected.summary(2)),
    ("--culprits", expected.culprits(2)),
  ]
  for name in ["a", "b"] {
    if expected.trigger(name, 2) is some(report) { reports.push(("-t {name}", report)) }
  }

  input = expected.model.text(expected.tick)
  with_tool(() => {
    for (options, stdout) in reports {
      expect run_command("{options} --rounds 2 --top {expected.top}", input: input)
        == CommandResult { stdout }
    }
  })

  reports.map(((_, report)) => report)
}

test "every byte about a log with no end line is as the model has it" (seed: u64) with scenarios {
  _ = compare_on_random_live_log(seed)
}

test "the random logs with no end line have loops with a warning, and without" with scenarios {
  var reports = List<Text>()
  for seed in 0..60 { reports.append(compare_on_random_live_log(u64(seed))) }
  warned = reports.filter(report => report.contains("no end line"))
  unwarned = reports.filter(report => not report.contains("no end line"))
  for wording in ["The log covers", "Functions were slow", "Cost of", "stopped"] {
    expect warned.any(report => report.contains(wording))
  }

  expect unwarned.any(report => report.contains("Loops that settled"))
  expect unwarned.any(report => report.contains("  settled  "))
}
