// Compares the program with a slow, plain model on random logs. The model shares no code with the
// program: it gives each copy its own list of assumptions, and looks at time a microsecond at a
// time.
import random
import ./history
import ./log
import ./loops
import ./replay { Replay }
import ./run { Run, Trigger }
import ./waste

const functions: List<Text> = ["f", "g"]
const reasons: List<Text> = ["a", "b", "c"]  // for assumptions and stated reasons alike

data Version {
  function: Text,
  started: Int,
  start_line: Int,
  ids: List<Text>,  // its own, and then those of the functions that it inlined
  assumptions: List<Text> = [],
  is_broken: Bool = false,
  installed: Int? = none,
  ended: Int? = none,
  end_line: Int = 0,
  trigger: Trigger? = none,
}

data Model { versions: List<Version> = [], now: Int = 0, line: Int = 0 }

fn Version.end(edit self, at: Int, line: Int, take trigger: Trigger?) {
  if @ended is not none { return }
  @ended = at
  @end_line = line
  @trigger = trigger
}

// Makes up the next line and applies it. Also returns whether it's legal.
fn Model.step(edit self, edit rng: random.Rng) -> (Text, Bool) {
  @line += 1
  @now += rng.below(2)
  new_id = "c{@line}"
  function = functions[rng.below(2)]
  reason = reasons[rng.below(3)]
  kind = if @versions.is_empty() { 0 } else { rng.below(16) }
  if kind < 3 {
    @versions.push(Version { function, started: @now, start_line: @line, ids: [new_id] })
    return ("compile {new_id} {function}", true)
  }

  if kind < 5 {
    for edit version in @versions {
      if not version.assumptions.has(reason) { continue }
      version.is_broken = true
      version.end(@now, @line, :broken(reason))
    }

    return ("invalidate {reason}", true)
  }

  original = copy @versions[@versions.size - 1 - rng.below(min(@versions.size, 5))]
  edit version = @versions[@versions.size - 1 - rng.below(min(@versions.size, 2))]
  id = copy version.ids[0]
  inner_id = copy version.ids[rng.below(version.ids.size)]
  is_open = version.installed is none
  match kind {
    5..=7 => {
      if is_open { version.assumptions.push(reason) }
      ("assume {inner_id} {reason}", is_open)
    }
    8 => {
      if is_open { version.ids.push(new_id) }
      ("inline {inner_id} {new_id} {function}", is_open)
    }
    9..=11 => {
      is_legal = is_open and original.installed is not none and not original.is_broken
      if is_legal { version.assumptions.extend(original.assumptions) }
      ("inline {inner_id} {original.ids[0]}", is_legal)
    }
    12..=14 => {
      if is_open { version.installed = @now }
      ("install {id}", is_open)
    }
    else => {
      version.end(@now, @line, if reason == "c" { none } else { :stated(reason) })
      (if reason == "c" { "retire {id}" } else { "discard {id} {reason}" }, true)
    }
  }
}

fn Model.is_fast(self, function: Str, at: Int) -> Bool {
  @versions.any(
    each => each.function == function and (each.installed else @now) <= at < (each.ended else @now)
  )
}

fn waste_of(versions: [Version]) -> Int {
  versions.sum(
    each => (each.installed else each.ended else panic("it was discarded")) - each.started
  )
}

// Returns the times of the longest chain of discards in which each version follows the last.
fn round_times(versions: [Version], after_line: Int = 0) -> List<Int> {
  first = versions.filter(each => each.start_line > after_line).min_by(each => each.end_line)
    else return []
  [first.ended else panic("it was discarded")] + round_times(versions, first.end_line)
}

fn Model.outcome(self, function: Str, rounds: [Int], last: Int) -> Str {
  var gap = 0, streak = 0
  for index in 1..rounds.size { gap = max(gap, rounds[index] - rounds[index - 1]) }
  for at in last..@now {
    streak = if @is_fast(function, at) { streak + 1 } else { 0 }
    if streak > 2 * gap { return "settled" }
  }

  if @now - last > 2 * gap { "left_slow" } else { "ongoing" }
}

fn Model.findings(self, min_rounds: Int) -> List<Text> {
  var found = @versions.map(each => "{each.ids[0]} ended {each.ended else -1}")
  for function in functions {
    first = @versions.first_where(each => each.function == function) else continue
    for at in first.started..@now {
      found.push("{function} at {at} fast {@is_fast(function, at)}")
    }
  }

  for trigger in reasons.flat_map(name => [Trigger.broken(name), Trigger.stated(name)]) {
    group = @versions.filter(each => each.trigger == trigger)
    if not group.is_empty() {
      found.push("{trigger} {group.map(each => each.start_line)} {waste_of(group)}")
    }

    for function in functions {
      own = group.filter(each => each.function == function)
      rounds = round_times(own)
      if rounds.size < min_rounds { continue }
      last = own.filter_map(each => each.ended).max() else panic("it has rounds")
      found.push(
        "loop {function} {trigger} {rounds} {waste_of(own)} {@outcome(function, rounds, last)}"
      )
    }
  }

  found.sorted()
}

fn findings_of(run: Run, min_rounds: loops.RoundCount) -> List<Text> {
  var found = run.compilations.map(each => "{each.id} ended {each.ended()?.at else -1}")
  histories = history.histories(run)
  for each in histories {
    for stretch in each.stretches {
      for at in stretch.from..stretch.to {
        found.push("{each.function} at {at} fast {stretch.speed == :fast}")
      }
    }
  }

  groups = waste.groups_by_trigger(run)
  for group in groups {
    lines = group.discards.map(each => each.started.line)
    found.push("{group.trigger} {lines} {waste.total_waste(group.discards)}")
  }

  for each in loops.find(groups, histories, min_rounds, run.end) {
    rounds = each.rounds.map(mark => mark.at)
    found.push(
      "loop {each.function} {each.trigger} {rounds} {waste.total_waste(each.discards)} {each.outcome.name}"
    )
  }

  found.sorted()
}

fn is_accepted(edit state: Replay, line: Str, number: Int) -> Bool {
  entry = log.parse(line) else panic("the line has an event")
  state.apply(entry, number) catch _ { return false }
  true
}

// Returns what both found.
fn compare_on_random_log(seed: u64) -> List<Text> {
  var rng = random.new(seed), model = Model {}, state = Replay.new()
  for _ in 0..rng.below(150) {
    (event, is_legal) = model.step(edit rng)
    expect is_accepted(edit state, "{model.now} {event}", model.line) == is_legal
  }

  // Some version nearly always survives, so half the logs retire them all.
  if rng.below(2) == 0 {
    for edit version in model.versions {
      model.line += 1
      version.end(model.now, model.line, none)
      expect is_accepted(edit state, "{model.now} retire {version.ids[0]}", model.line)
    }
  }

  model.now += rng.below(100)
  expect is_accepted(edit state, "{model.now} end", model.line + 1)
  min_rounds = 2 + rng.below(2)
  expected = model.findings(min_rounds)
  expect findings_of(state.finish(), min_rounds) == expected
  expected
}

test "the program agrees with the model" (seed: u64) { _ = compare_on_random_log(seed) }

test "the random logs reach every outcome of a loop" {
  var found = List<Text>()
  for seed in 0..100 { found.append(compare_on_random_log(u64(seed))) }
  for outcome in loops.Outcome.all {
    expect found.count(each => each.ends_with(outcome.name)) >= 5
  }
}
