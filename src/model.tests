// Compares the program with a slow, plain model on random logs. The model shares no code with the
// program: it gives each copy its own list of assumptions, and looks at time a microsecond at a
// time.
import random
import ./analysis { Analysis }
import ./charges
import ./log
import ./loops
import ./names { Names }
import ./replay { Replay }
import ./routes { Routes }
import ./run { Run }
import ./waste

const functions: List<Text> = ["f", "g"]
const inlined_functions: List<Text> = ["f", "g", "h", "i"]
const plain_reasons: List<Text> = ["a", "b", "c"]

pub type Trigger = broken(Text) | stated(Text)

// One `inline` line, and the function that it copied.
pub data Step { line: Int, function: Text }

pub data Code { id: Text, function: Text, steps: List<Step> = [] }

// `distance` counts the compiled copies that it came through, and `line` is that of its `assume`.
pub data Assumption { name: Text, made_in: Text, distance: Int, line: Int, steps: List<Step> }

pub data Version {
  id: Text,
  function: Text,
  started: Int,
  start_line: Int,
  codes: List<Code>,  // its own, and then those of the functions that it inlined
  assumptions: List<Assumption> = [],
  is_broken: Bool = false,
  installed: Int? = none,
  ended: Int? = none,
  end_line: Int = 0,
  is_canceled: Bool = false,  // retired while it wasn't yet installed
  trigger: Trigger? = none,
  through: Text? = none,
  steps: List<Step> = [],  // the copies on the route of its discard
}

pub fn Version.route(self) -> Text {
  ([@function] + @steps.map(step => step.function)).join(" > ")
}

// A line of the log, and any fault that it has there. The model passes over a faulty line.
pub data Line { at: Int, event: Text, fault: Text? = none }

pub data Model {
  reasons: List<Text> = plain_reasons,  // for assumptions and discards alike, but "c" retires
  lines: List<Line> = [],
  versions: List<Version> = [],
  now: Int = 0,
  discards_by_break: List<Int> = [],  // how many versions each `invalidate` discarded
}

fn Version.end(edit self, at: Int, line: Int, take trigger: Trigger?) {
  if @ended is not none { return }
  @ended = at
  @end_line = line
  @is_canceled = trigger is none and @installed is none
  @trigger = trigger
}

fn Version.fault_in_copying(self) -> Text? {
  refusal = "compilation {@id} can't be copied"
  if @installed is none { return "{refusal} before it's installed" }
  if @is_broken { return "{refusal}, since it relied on a broken assumption" }
  none
}

fn Model.invalidate(edit self, name: Str, line: Int) {
  var discards = 0
  for edit version in @versions {
    nearest = copy version.assumptions
        .filter(each => each.name == name)
        .min_by(each => (each.distance, each.line, each.steps.map(step => step.line)))
      else continue
    version.is_broken = true
    if version.ended is not none { continue }

    version.end(@now, line, :broken(name))
    if nearest.made_in != version.function { version.through = nearest.made_in }
    version.steps = nearest.steps
    discards += 1
  }

  @discards_by_break.push(discards)
}

// Makes up the next line and applies it. Also returns its fault, if it has one.
fn Model.step(edit self, edit rng: random.Rng, planned_kind: Int?) -> (Text, Text?) {
  line = @lines.size + 1
  @now += rng.below(2)
  new_id = "c{line}"
  reason = @reasons[rng.below(if planned_kind is none { @reasons.size } else { 2 })]
  kind = if @versions.is_empty() { rng.below(5) } else { planned_kind else rng.below(16) }
  if kind < 3 {
    function = functions[rng.below(2)]
    codes: List<Code> = [Code { id: new_id, function }]
    @versions.push(Version { id: new_id, function, started: @now, start_line: line, codes })
    return ("compile {new_id} {function}", none)
  }

  if kind < 5 {
    @invalidate(reason, line)
    return ("invalidate {reason}", none)
  }

  original = copy @versions[@versions.size - 1 - rng.below(min(@versions.size, 5))]
  edit version = @versions[@versions.size - 1 - rng.below(min(@versions.size, 2))]
  code = copy version.codes[rng.below(version.codes.size)]
  is_open = version.installed is none
  fault: Text? = if is_open { none } else { "compilation {version.id} is already installed" }
  match kind {
    5..=7 => {
      made = Assumption {
        name: reason,
        made_in: code.function,
        distance: 0,
        line,
        steps: code.steps,
      }

      if is_open { version.assumptions.push(made) }
      ("assume {code.id} {reason}", fault)
    }
    8 => {
      function = inlined_functions[rng.below(4)]
      steps = code.steps + [Step { line, function }]
      if is_open { version.codes.push(Code { id: new_id, function, steps }) }
      ("inline {code.id} {new_id} {function}", fault)
    }
    9..=11 => {
      copy_fault = fault else original.fault_in_copying()
      steps = code.steps + [Step { line, function: original.function }]
      copied = original.assumptions.map(each => Assumption {
        ..each,
        distance: each.distance + 1,
        steps: steps + each.steps,
      })

      if copy_fault is none { version.assumptions.append(copied) }
      ("inline {code.id} {original.id}", copy_fault)
    }
    12..=14 => {
      if is_open { version.installed = @now }
      ("install {version.id}", fault)
    }
    else => {
      version.end(@now, line, if reason == "c" { none } else { :stated(reason) })
      (if reason == "c" { "retire {version.id}" } else { "discard {version.id} {reason}" }, none)
    }
  }
}

// Makes up a line whose time or id is wrong, or returns none if the log has nothing to get wrong.
fn Model.slip(self, edit rng: random.Rng) -> Line? {
  version = try rng.choice(@versions)
  code = try rng.choice(version.codes)
  host = try @versions.last_where(each => each.installed is none)
  uses: List<Text> = ["install @", "discard @ a", "retire @", "inline {host.id} @"]
  (event, fault): (Text, Text) = match rng.below(4) {
    0 => {
      previous = try @lines.last_where(line => line.fault is none)
      if previous.at == 0 { return none }
      fault = "the time is before the previous event's, {previous.at}"
      return Line { at: previous.at - 1, event: "invalidate a", fault }
    }
    1 => {
      all_uses = uses + ["assume @ a", "inline @ new f", "inline @ {version.id}"]
      use = try rng.choice(all_uses)
      (use.replace("@", "nobody"), "no earlier line has introduced the id nobody")
    }
    2 => {
      start = if rng.below(2) == 0 { "compile" } else { "inline {host.id}" }
      ("{start} {code.id} f", "the id {code.id} is already in use")
    }
    else => {
      copies = @versions.flat_map(each => copy each.codes[1..])
      inlined = try rng.choice(copies)
      use = try rng.choice(uses)
      (use.replace("@", inlined.id), "{inlined.id} is an inlined copy, and not a compilation")
    }
  }

  Line { at: @now, event, fault }
}

// The kinds of line in one round of a loop: compile, inline, assume twice, copy, install and break.
const round_kinds = [0, 8, 5, 5, 9, 12, 3]

// Makes up a whole log. Loops are rare by chance, so half the logs mostly go round and round.
pub fn Model.random(edit rng: random.Rng, reasons: [Text] = plain_reasons) -> Model {
  var model = Model { reasons, now: rng.below(10) }
  goes_round = rng.below(2) == 0
  length = rng.below(150) + if goes_round { 70 } else { 0 }
  for index in 0..length {
    is_planned = goes_round and rng.below(6) > 0
    planned_kind = if is_planned { some(round_kinds[index % round_kinds.size]) } else { none }
    (event, fault) = model.step(edit rng, planned_kind)
    model.lines.push(Line { at: model.now, event, fault })
    if rng.below(8) == 0 and model.slip(edit rng) is some(line) { model.lines.push(line) }
  }

  // Some version nearly always survives, so half the logs retire them all.
  if rng.below(2) == 0 {
    for edit version in model.versions {
      model.lines.push(Line { at: model.now, event: "retire {version.id}" })
      version.end(model.now, model.lines.size, none)
    }
  }

  model.now += rng.below(100)
  model.lines.push(Line { at: model.now, event: "end" })
  model.lines.push(Line {
    at: model.now,
    event: "invalidate a",
    fault: "the log has already ended",
  })

  model
}

// Makes up a log whose compilations mostly copy each other, so that routes often tie.
pub fn Model.tangled(edit rng: random.Rng) -> Model {
  var model = Model {}, kinds: List<Int> = []
  for index in 0..2 + rng.below(8) {
    kinds.push(0)
    for _ in 0..rng.below(16) { kinds.push(8 + rng.below(2)) }
    if index == 0 or rng.below(5) == 0 { kinds.extend([5, 5, 5]) }
    kinds.extend([12, 12, 12])  // Some of these go to the version before, and are faulty.
    if rng.below(4) == 0 { kinds.push([3, 15][rng.below(2)]) }
  }

  for kind in kinds + [3, 3, 3] {
    (event, fault) = model.step(edit rng, kind)
    model.lines.push(Line { at: model.now, event, fault })
  }

  model
}

// The same log as a run that's still going would have it, so that it stops at its last event.
pub fn Model.without_end(self) -> Model {
  lines = @lines.filter(line => line.event != "end")
  Model { ..self, lines, now: lines.last_where(line => line.fault is none)?.at else 0 }
}

// Faulty lines before `faults_from` become comments, so that the others keep their numbers.
pub fn Model.text(self, tick: Int, faults_from: Int = Int.max_value()) -> Text {
  var text = ""
  for index, line in @lines {
    if line.fault is not none and index < faults_from { text.add("# ") }
    text.add("{line.at * tick} {line.event}\n")
  }

  text
}

// The number of the log's last line, if that has no LF and isn't one of the kinds that need none.
pub fn left_out_line(input: [u8]) -> Int? {
  lines = (input.strip_prefix("\u{feff}") else input).split('\n').list()
  last = lines[lines.size - 1]
  words = last.words().list()
  if words.is_empty() or words[0].starts_with("#") { return none }
  if words.size == 2 and words[0].parse_digits(10) is not none and words[1] == "end" { return none }
  if last.split('\r').filter(part => part.words().count() > 0).size > 1 { return none }
  lines.size
}

pub fn Model.is_fast(self, function: Str, at: Int) -> Bool {
  @versions.any(
    each => each.function == function and (each.installed else @now) <= at < (each.ended else @now)
  )
}

// A version that was ended by the function's latest such line, up to that time. Canceled versions
// don't count.
pub fn Model.last_ended(self, function: Str, at: Int) -> Version? {
  copy @versions
    .filter(each => each.function == function and each.ended is some(ended) and ended <= at)
    .filter(each => not each.is_canceled)
    .max_by(each => each.end_line)
}

fn Model.cause(self, function: Str, at: Int) -> Text {
  version = @last_ended(function, at) else return "warm-up"
  trigger = version.trigger else return "retirement"
  "{trigger} at {version.ended else panic("it has ended")} on line {version.end_line}"
}

pub fn waste_of(versions: [Version]) -> Int {
  versions.sum(
    each => (each.installed else each.ended else panic("it was discarded")) - each.started
  )
}

// Returns the times of the longest chain of discards in which each version follows the last.
pub fn round_times(versions: [Version], after_line: Int = 0) -> List<Int> {
  first = versions.filter(each => each.start_line > after_line).min_by(each => each.end_line)
    else return []
  [first.ended else panic("it was discarded")] + round_times(versions, first.end_line)
}

pub fn Model.outcome(self, function: Str, rounds: [Int], last: Int) -> Str {
  var gap = 0, streak = 0
  for index in 1..rounds.size { gap = max(gap, rounds[index] - rounds[index - 1]) }
  for at in last..@now {
    streak = if @is_fast(function, at) { streak + 1 } else { 0 }
    if streak > 2 * gap { return "settled" }
  }

  if @now - last > 2 * gap { "stopped" } else { "still_going" }
}

fn Model.findings(self, min_rounds: Int) -> List<Text> {
  var found = @versions.map(each => "{each.id} ended {each.ended else -1} {each.through else ""}")
  for function in functions {
    first = @versions.first_where(each => each.function == function) else continue
    for at in first.started..@now {
      found.push("{function} at {at} fast {@is_fast(function, at)}")
      if not @is_fast(function, at) { found.push("{function} at {at} for {@cause(function, at)}") }
    }
  }

  for trigger in @reasons.flat_map(name => [Trigger.broken(name), Trigger.stated(name)]) {
    group = @versions.filter(each => each.trigger == trigger)
    found.append(group.map(each => "route of {each.start_line} {each.route()}"))
    if not group.is_empty() {
      found.push("{trigger} {group.map(each => each.start_line)} {waste_of(group)}")
    }

    for function in functions {
      own = group.filter(each => each.function == function)
      rounds = round_times(own)
      if rounds.size < min_rounds { continue }
      last = own.filter_map(each => each.ended).max() else panic("it has rounds")
      found.push(
        "loop {function} {trigger} {rounds} {waste_of(own)} {@outcome(function, rounds, last)}"
      )
    }
  }

  found.sorted()
}

// One of the program's triggers, as the model has it.
fn spelled(trigger: run.Trigger, names: Names) -> Trigger {
  match trigger {
    :broken(name) => :broken(names.text(name))
    :stated(name) => :stated(names.text(name))
  }
}

fn findings_of(run: Run, min_rounds: loops.RoundCount) -> List<Text> {
  names = run.names
  var found = run.compilations.map(each => {
    through = if each.fate is :discarded(_, _, some(function)) { names.text(function) } else { "" }
    "{each.id} ended {each.ended()?.at else -1} {through}"
  })

  Analysis { histories, groups, loops: found_loops, .. } = Analysis.of(run, min_rounds)
  for each in histories {
    for stretch in each.stretches {
      for at in stretch.from..stretch.to {
        found.push("{names.text(each.function)} at {at} fast {stretch.speed == :fast}")
      }
    }
  }

  for charge in charges.find(histories) {
    cause = match charge.cause {
      :warm_up => "warm-up"
      :retirement => "retirement"
      :discard(trigger, mark) => "{spelled(trigger, names)} at {mark.at} on line {mark.line}"
    }

    for at in charge.from..charge.to {
      found.push("{names.text(charge.function)} at {at} for {cause}")
    }
  }

  routes = Routes.of(run)
  for group in groups {
    for each in group.discards {
      found.push(
        "route of {each.started.line} {routes.names(each).map(name => names.text(name)).join(" > ")}"
      )
    }

    lines = group.discards.map(each => each.started.line)
    found.push("{spelled(group.key, names)} {lines} {waste.total_waste(group.discards)}")
  }

  for each in found_loops {
    rounds = each.rounds.map(mark => mark.at)
    found.push(
      "loop {names.text(each.function)} {spelled(each.trigger, names)} {rounds} {waste.total_waste(each.discards)} {each.outcome.name}"
    )
  }

  found.sorted()
}

fn refusal_of(edit state: Replay, line: Str, number: Int) -> Text? {
  entry = log.parse(line) else panic("the line has an event")
  state.apply(entry, number) catch e { return e.message() }
  none
}

// Returns what both found.
fn compare_on_random_log(seed: u64) -> List<Text> {
  var rng = random.new(seed)
  model = Model.random(edit rng)
  compare(model, 2 + rng.below(2))
}

fn compare(model: Model, min_rounds: loops.RoundCount) -> List<Text> {
  var state = Replay.new()
  for index, line in model.lines {
    expect refusal_of(edit state, "{line.at} {line.event}", index + 1) == line.fault
  }

  expected = model.findings(min_rounds)
  expect findings_of(state.finish(), min_rounds) == expected
  expected
}

test "the program agrees with the model" (seed: u64) { _ = compare_on_random_log(seed) }

test "the program agrees with the model on tangled logs" (seed: u64) {
  var rng = random.new(seed)
  _ = compare(Model.tangled(edit rng), 2)
}

// Whether the version's route was chosen over another by its `inline` lines alone.
fn has_tied_routes(version: Version) -> Bool {
  chosen = version.assumptions.first_where(each => each.steps == version.steps) else return false
  version.assumptions.any(
    each => (each.distance, each.line) == (chosen.distance, chosen.line)
      and each.steps != chosen.steps
  )
}

test "the tangled logs have long routes, and routes that tie" {
  var rng = random.new(0), versions = List<Version>()
  for _ in 0..200 {
    model = Model.tangled(edit rng)
    _ = compare(model, 2)
    versions.append(model.versions)
  }

  expect versions.count(each => each.steps.size >= 4) >= 20
  expect versions.count(has_tied_routes) >= 20
}

test "the random logs reach every outcome of a loop" {
  var found = List<Text>()
  for seed in 0..100 { found.append(compare_on_random_log(u64(seed))) }
  for outcome in loops.Outcome.all {
    expect found.count(each => each.ends_with(outcome.name)) >= 5
  }
}

test "the random logs have every kind of contradiction" {
  var rng = random.new(0), faults = List<Text>()
  for _ in 0..20 {
    faults.append(Model.random(edit rng).lines.filter_map(line => line.fault))
  }

  for wording in [
    "time is before",
    "already ended",
    "already in use",
    "no earlier line",
    "not a compilation",
    "already installed",
    "before it's installed",
    "broken assumption",
  ] {
    expect faults.count(fault => fault.contains(wording)) >= 5
  }
}
