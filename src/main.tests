// These tests run the real main on a simulated machine. Those here are about its input and its
// options, and command/ has a file for each report, and for each rule that spans the reports.
import random
import tasks
import server/scenarios { CommandResult, run_command }
import ./helpers { replayed }
import ./model { Model }
import ./model_report { Report }
import ./command/common { alike_reasons, discards_of_f, reason_rows }

const small_log = "# A comment\r\n0 compile 1 f\r\n\r\n1500 install 1\r\n3200 end"

pub fn with_tool(scene: fn()) {
  scenarios.run(main, autostart: false, files: [("small", small_log)], scene)
}

test "the log comes from a file or from standard input" with scenarios {
  with_tool(() => {
    expected = run_command("small")
    expect expected.exit_code == 0 and expected.stderr == ""
    expect expected.stdout.starts_with(
      "The log covers 3.200 ms, with 1 compilation of 1 function.\n"
    )
    expect run_command("", input: small_log) == expected
    expect run_command("-", input: small_log) == expected
  })
}

test "a byte-order mark is dropped at the start of the log, and nowhere else" with scenarios {
  with_tool(() => {
    expect run_command("", input: "\u{feff}{small_log}") == run_command("small")
    expect run_command("", input: "\n\u{feff}0 end\n").stderr
      .starts_with("deopts: line 2: expected a time")
  })
}

test "a log that can't be read exits with 2" with scenarios {
  with_tool(() => {
    expect run_command("x")
      == CommandResult { exit_code: 2, stderr: "deopts: \"x\": no such file or folder\n" }
  })
}

test "--top takes a whole number from 1, and no history" with scenarios {
  options = each("0", "-1", "1.5", "all", "", "1 --histories", "1 -f f")
  with_tool(() => {
    outcome = run_command("small --top {options}")
    expect outcome.exit_code == 2 and outcome.stdout == "" and outcome.stderr.contains("--top")
  })
}

test "names in the log can't control the terminal" with scenarios {
  with_tool(() => {
    var input = ""
    for round in 0..3 {
      input.add(
        "0 compile {round}@ f@\n0 inline {round}@ x{round} g@\n0 assume x{round} a@\n0 invalidate a@\n"
      )
    }

    output = run_command(each("", "--histories"), input: input.replace("@", "\u{1b}")).stdout
    expect output.contains("copy of g\u{fffd}") and not output.contains("\u{1b}")
    refusal = run_command("", input: "0 install \u{1b}\n")
    expect refusal.exit_code == 1 and not refusal.stderr.contains("\u{1b}")
  })
}

// Returns the two reports that both gave.
fn compare_reports_on_random_log(seed: u64) -> Text {
  var rng = random.new(seed)
  model = Model.random(edit rng)
  expected = Report { model, tick: [1, 250, 123_456_789][rng.below(3)] }
  input = model.text(expected.tick)
  min_rounds = 2 + rng.below(2)
  summary = expected.summary(min_rounds)
  histories = expected.histories()
  short = Report { ..expected, top: 1 + rng.below(3) }
  with_tool(() => {
    options = if min_rounds == 3 { "" } else { "--rounds {min_rounds}" }
    expect run_command(options, input: input) == CommandResult { stdout: summary }
    expect run_command("--histories", input: input) == CommandResult { stdout: histories }
    expect run_command("{options} --top {short.top}", input: input)
      == CommandResult { stdout: short.summary(min_rounds) }
  })

  summary + histories
}

test "every byte of both reports is as the model has it" (seed: u64) with scenarios {
  _ = compare_reports_on_random_log(seed)
}

test "the random logs reach every part of the reports" with scenarios {
  reports = List.filled_by(60, seed => compare_reports_on_random_log(u64(seed)))
  for wording in [
    "never settle: none",
    "never settle: 2",
    "that settled: 2",
    "made in its copy of",
    "still going",
    "stopped, but",
    "outside any loop",
    "(in its copy of",
    "still compiling",
    "| ",
  ] {
    expect reports.any(report => report.contains(wording))
  }
}

// Fails if the summary takes more than 20 MB to make.
fn summary_in_little_memory(input: Str) -> Text {
  tasks.isolated(limits: tasks.Limits { memory: 20 << 20 }, () => {
    report(replayed(input), Options { file: none, functions: [], histories: false })
  })
}

const long_name = "x".repeat(100_000)

test "a long assumption that discards many copies takes little memory" {
  var input = "0 compile 0 f; 0 assume 0 {long_name}; 0 install 0; "
  for id in 1..2000 { input.add("0 compile {id} g; 0 inline {id} 0; ") }
  expect summary_in_little_memory("{input}1 invalidate {long_name}").contains("in 2,000 discards")
}

// Each word in capitals is written once or twice, and then thousands of lines depend on it.
fn log_with_fan_out(broken: Str) -> Text {
  var input = "0 compile ID FUNCTION; 0 inline ID own FUNCTION; 0 inline ID COPY INLINED; "
  input.add("0 inline ID in INLINED; 0 compile 0 FUNCTION; 0 inline 0 part INLINED; ")
  input.add("0 assume 0 DIRECT; 0 assume part INDIRECT; ")
  for _ in 0..1000 {
    input.add("0 assume 0 a; 0 assume part a; 0 assume own a; 0 assume in a; ")
  }

  input.add("0 install 0; 0 discard ID REASON; ")
  for id in 1..=1000 {
    input.add("0 compile {id} f{id}; 0 inline {id} 0; 0 install {id}; ")
  }

  "{input}1 invalidate {broken}"
}

test "no word of a log is stored again for each line that depends on it" {
  word = each("ID", "COPY", "FUNCTION", "INLINED", "DIRECT", "INDIRECT", "REASON")
  input = log_with_fan_out(each("DIRECT", "INDIRECT")).replace(" {word}", " {long_name}")
  expect summary_in_little_memory(input).contains("in 1,002 discards")
}

test "a long word of the log lengthens only the lines that show it" (seed: u64) with scenarios {
  var rng = random.new(seed)
  lines = Model.random(edit rng).text(1).lines().map(line => line.words().map(word => copy word))
  operands = lines.filter(words => words[0] != "#").flat_map(words => copy words[2..])
  chosen = rng.choice(operands) else return
  long_word = "x".repeat(1000)
  input = lines
    .map(words => words.map(word => if word == chosen { long_word } else { word }).join(" "))
    .join("\n")
  with_tool(() => {
    outcome = run_command(each("", "--histories"), input: input)
    expect outcome.exit_code == 0
    expect outcome.stdout.lines().all(line => line.replace(long_word, "").size < 120)
  })
}

test "no two reports can be asked for together" with scenarios {
  reports: List<Text> = ["--culprits", "-t x", "-f f", "--histories"]
  with_tool(() => {
    for index, report in reports {
      for other in reports[..index] {
        outcome = run_command("{report} {other}", input: "0 compile 1 f\n1 discard 1 x\n")
        expect outcome.exit_code == 2 and outcome.stdout == ""
      }
    }
  })
}

test "a function that's discarded for many triggers can't control the terminal" with scenarios {
  input = discards_of_f("a b c").replace(" f\n", " f\u{1b}\n")
  with_tool(() => {
    expect run_command("", input: input).stdout.contains("3         3  f\u{fffd}\n")
  })
}

test "a trigger or a route can't control the terminal" with scenarios {
  input = "0 compile 1 f@\n0 inline 1 x g@\n0 assume x a@\n1 invalidate a@\n".replace("@", "\u{1b}")
  with_tool(() => {
    outcome = run_command(each("--culprits", "-t a\u{1b}"), input: input)
    expect outcome.stdout.contains("a\u{fffd}") and not outcome.stdout.contains("\u{1b}")
    refusal = run_command("-t b\u{1b}", input: input)
    expect refusal.exit_code == 2 and not refusal.stderr.contains("\u{1b}")
  })
}

// Returns the reports that both gave.
fn compare_costs_on_random_log(seed: u64) -> Text {
  var rng = random.new(seed)
  model = if rng.below(3) == 0 { Model.tangled(edit rng) } else { Model.random(edit rng) }
  top = if rng.below(2) == 0 { 1 + rng.below(3) } else { Int.max_value() }
  expected = Report { model, tick: [1, 250, 123_456_789][rng.below(3)], top }
  input = model.text(expected.tick)
  min_rounds = 2 + rng.below(2)
  options = "--rounds {min_rounds}" + if top == Int.max_value() { "" } else { " --top {top}" }
  culprits = expected.culprits(min_rounds)
  a = expected.trigger("a", min_rounds)
  b = expected.trigger("b", min_rounds)
  with_tool(() => {
    expect run_command("--culprits {options}", input: input) == CommandResult { stdout: culprits }
    for (name, report) in [("a", a), ("b", b)] {
      expect run_command("-t {name} {options}", input: input) == match report {
        some(stdout) => CommandResult { stdout }
        none => CommandResult { exit_code: 2, stderr: "deopts: nothing was discarded for {name}\n" }
      }
    }
  })

  culprits + (a else "") + (b else "")
}

test "every byte about the culprits is as the model has it" (seed: u64) with scenarios {
  _ = compare_costs_on_random_log(seed)
}

test "the random logs reach every part of the reports about culprits" with scenarios {
  reports = List.filled_by(60, seed => compare_costs_on_random_log(u64(seed)))
  for wording in [
    "Cost of broken assumption",
    "Cost of stated reason",
    "  still going  ",
    "  stopped  ",
    "  settled  ",
    "  -  ",
    " > h > ",
    "and 2 more",
  ] {
    expect reports.any(report => report.contains(wording))
  }
}

test "a pattern can't control the terminal" with scenarios {
  with_tool(() => {
    expect reason_rows("--join '\u{1b}*' {each("", "--culprits")}", discards_of_f("\u{1b}a"))
      == ["\u{fffd}* (1 name)"]
  })
}

const some_patterns: List<Text> = ["*", "ab*ba", "ab*", "*ba", "a*a", "abba*", "*b", "ab *", "x*"]

// Returns the two reports that both gave.
fn compare_joins_on_random_log(seed: u64) -> Text {
  var rng = random.new(seed), reasons = copy alike_reasons
  rng.shuffle(edit reasons)
  model = Model.random(edit rng, reasons)
  patterns = List.filled_by(1 + rng.below(3), _ => some_patterns[rng.below(some_patterns.size)])
  top = if rng.below(3) == 0 { 1 + rng.below(3) } else { Int.max_value() }
  expected = Report { model, tick: 250, top, patterns }
  input = model.text(expected.tick)
  options = "--rounds 2 --top {top}" + patterns.map(pattern => " --join '{pattern}'").join("")
  summary = expected.summary(2)
  culprits = expected.culprits(2)
  with_tool(() => {
    expect run_command(options, input: input) == CommandResult { stdout: summary }
    expect run_command("--culprits {options}", input: input) == CommandResult { stdout: culprits }
  })

  summary + culprits
}

test "every byte of the joined reports is as the model has it" (seed: u64) with scenarios {
  _ = compare_joins_on_random_log(seed)
}

test "the random logs reach every kind of joined row" with scenarios {
  reports = List.filled_by(60, seed => compare_joins_on_random_log(u64(seed)))
  for wording in [
    "broken assumption: ab*ba (",
    "stated reason: ab* (",
    "(1 name)",
    "(3 names)",
    "names)\n  and ",
    "  3  broken assumption: * (",  // More loops are unsettled than there are functions.
  ] {
    expect reports.any(report => report.contains(wording))
  }
}

// f is installed for good by the last event, and g is discarded once.
const live_log = """
  0 compile 1 f
  0 assume 1 A
  1000 install 1
  50000 invalidate A
  100000 compile 2 f
  100000 assume 2 A
  101000 install 2
  150000 invalidate A
  200000 compile 3 f
  200000 assume 3 A
  201000 install 3
  250000 invalidate A
  260000 compile 4 g
  262000 install 4
  270000 discard 4 B
  300000 compile 5 f
  301000 install 5

  """

test "the summary warns that a log with no end line may hide a recovery" with scenarios {
  stdout = """
    The log covers 301.000 ms, with 5 compilations of 2 functions.
    It has 3 invalidations, of which 0 discarded nothing.
    Compiling took 6.000 ms, of which 5.000 ms was wasted in 4 discards.
    The log has no end line, so a loop may have settled after its last event.

    Loops that never settle: 1, wasting 3.000 ms
      f
        broken assumption: A
        3.000 ms wasted in 3 rounds, with discards from 50.000 to 250.000 ms
        still going: the last discard is 51.000 ms before the log ends

    Discards by trigger, most waste first
      wasted ms  times  discards  functions  trigger
          3.000      3         3          1  broken assumption: A
          2.000      1         1          1  stated reason: B

    Functions, longest slow first (# fast, . slow, + both)
      slow ms  fast ms  compiled  timeline                            function
      154.000  147.000         4  |+####+....+####+.....+####+.....|  f
       33.000    8.000         1  |                           ++...|  g

    """
  with_tool(() => {
    expect run_command("", input: live_log) == CommandResult { stdout }
  })
}

test "--culprits warns that a log with no end line may hide a recovery" with scenarios {
  stdout = """
    Functions were slow for 187.000 ms in all.
    Of that, 3.000 ms was warm-up, 0.000 ms followed retirements and 184.000 ms followed discards.
    The log has no end line, so a loop may have settled after its last event.

    Culprits, most slow time first
      slow ms  wasted ms  times  functions  unsettled  trigger
      153.000      3.000      3          1          1  broken assumption: A
      and 1 more

    """
  with_tool(() => {
    expect run_command("--culprits --top 1", input: live_log) == CommandResult { stdout }
  })
}

test "only a trigger with an unsettled loop warns that the log has no end line" with scenarios {
  stdout = """
    Cost of broken assumption: A
    It left functions slow for 153.000 ms, and wasted 3.000 ms in 3 discards.
    The log has no end line, so a loop may have settled after its last event.

        at ms  line  discards  slow ms  wasted ms
       50.000     4         1   51.000      1.000
      150.000     8         1   51.000      1.000
      250.000    12         1   51.000      1.000

      slow ms  wasted ms  discards  loop         route
      153.000      3.000         3  still going  f

    Cost of stated reason: B
    It left functions slow for 31.000 ms, and wasted 2.000 ms in 1 discard.

        at ms  line  discards  slow ms  wasted ms
      270.000    15         1   31.000      2.000

      slow ms  wasted ms  discards  loop  route
       31.000      2.000         1  -     g

    """
  with_tool(() => {
    expect run_command("-t A -t B", input: live_log) == CommandResult { stdout }
  })
}

// Returns the reports that both gave.
fn compare_on_random_live_log(seed: u64) -> List<Text> {
  var rng = random.new(seed)
  expected = Report {
    model: Model.random(edit rng).without_end(),
    tick: 250,
    top: 1 + rng.below(3),
  }

  var reports: List<(Text, Text)> = [
    ("", expected.summary(2)),
    ("--culprits", expected.culprits(2)),
  ]
  for name in ["a", "b"] {
    if expected.trigger(name, 2) is some(report) { reports.push(("-t {name}", report)) }
  }

  input = expected.model.text(expected.tick)
  with_tool(() => {
    for (options, stdout) in reports {
      expect run_command("{options} --rounds 2 --top {expected.top}", input: input)
        == CommandResult { stdout }
    }
  })

  reports.map(((_, report)) => report)
}

test "every byte about a log with no end line is as the model has it" (seed: u64) with scenarios {
  _ = compare_on_random_live_log(seed)
}

test "the random logs with no end line have loops with a warning, and without" with scenarios {
  var reports = List<Text>()
  for seed in 0..60 { reports.append(compare_on_random_live_log(u64(seed))) }
  warned = reports.filter(report => report.contains("no end line"))
  unwarned = reports.filter(report => not report.contains("no end line"))
  for wording in ["The log covers", "Functions were slow", "Cost of", "stopped"] {
    expect warned.any(report => report.contains(wording))
  }

  expect unwarned.any(report => report.contains("Loops that settled"))
  expect unwarned.any(report => report.contains("  settled  "))
}

fn unsettled_heading(input: Str) -> Text? {
  copy run_command("--rounds 2", input: input).stdout
    .lines()
    .first_where(line => line.starts_with("Loops that never settle"))
}

test "if a later end line would settle a loop, the reports warn of it" (seed: u64) with scenarios {
  var rng = random.new(seed)
  lines = Model.random(edit rng).without_end().text(1).lines().map(line => "{line}\n")
  input = lines[..rng.below(lines.size + 1)].join("")
  with_tool(() => {
    if unsettled_heading(input) == unsettled_heading("{input}1000000 end\n") { return }

    for options in ["", "--culprits"] {
      expect run_command("{options} --rounds 2", input: input).stdout.contains("no end line")
    }
  })
}
