// The text that the program should print for one of the model's logs. It shares no code with the
// program's reports. The model counts time in ticks, and a tick is `tick` microseconds in the log.
import ./model { Model, Trigger, Version, round_times, waste_of }

pub data Report { model: Model, tick: Int, top: Int = Int.max_value(), patterns: List<Text> = [] }

// One entry of a list in the report, and the number that it's ranked by.
data Ranked<T> { weight: Int, item: T }

// Heaviest first. Those that tie keep their order.
fn ranked<T: Copy>(take entries: List<Ranked<T>>) -> List<T> {
  var items = List<T>()
  while entries.find_max_by(each => each.weight) is some(index) {
    items.push(entries.remove(index).item)
  }

  items
}

fn distinct<T: Equal + Copy>(items: [T]) -> List<T> {
  var seen = List<T>()
  for item in items { seen.push_unique(item) }
  seen
}

fn counted(number: Int, noun: Str) -> Text { number.with_noun(noun, "{noun}s") }

// Each letter of `sides` aligns a column to the left or the right.
fn grid(sides: Str, rows: [List<Text>]) -> Text {
  var text = ""
  for row in rows {
    var line = ""
    for column, cell in row {
      width = rows.map(each => each[column].size).max() else 0
      line.add("  {if sides[column] == 'r' { cell.pad_start(width) } else { cell.pad_end(width) }}")
    }

    text.add("{line.trim_end()}\n")
  }

  text
}

fn Report.first<T: Copy>(self, entries: [T]) -> List<T> { copy entries[..min(entries.size, @top)] }

fn Report.more(self, entries: Int) -> Text {
  if entries > @top { "  and {entries - @top} more\n" } else { "" }
}

fn Report.top_grid(self, sides: Str, headings: List<Text>, rows: [List<Text>]) -> Text {
  grid(sides, [headings] + @first(rows)) + @more(rows.size)
}

fn trigger_text(trigger: Trigger) -> Text {
  match trigger {
    :broken(name) => "broken assumption: {name}"
    :stated(name) => "stated reason: {name}"
  }
}

fn Report.ms(self, ticks: Int) -> Text {
  micros = ticks * @tick
  "{(micros / 1000).with_commas()}.{(micros % 1000).zero_pad(3)}"
}

fn Report.start(self) -> Int { @model.lines[0].at }

fn Report.functions(self) -> List<Text> { distinct(@model.versions.map(each => each.function)) }

fn Report.triggers(self) -> List<Trigger> {
  distinct(@model.versions.filter_map(each => each.trigger))
}

// Tries each part of the name in place of the `*`.
fn fits(name: Str, pattern: Str) -> Bool {
  for from in 0..=name.size {
    for to in from..=name.size {
      if pattern.replace("*", name[from..to]) == name { return true }
    }
  }

  false
}

// One row of a table of triggers, and all the versions that its triggers discarded.
data TriggerRow { title: Text, versions: List<Version> }

fn Report.title(self, trigger: Trigger) -> Text {
  :broken(name) | :stated(name) = trigger
  position = @patterns.find_where(pattern => fits(name, pattern)) else return trigger_text(trigger)
  names = @triggers().count(other => {
    :broken(other_name) | :stated(other_name) = other
    (other is :broken(_)) == (trigger is :broken(_))
      and @patterns.find_where(pattern => fits(other_name, pattern)) == position
  })

  kind = if trigger is :broken(_) { "broken assumption" } else { "stated reason" }
  "{kind}: {@patterns[position]} ({counted(names, "name")})"
}

fn Report.trigger_rows(self) -> List<TriggerRow> {
  distinct(@triggers().map(trigger => @title(trigger))).map(title => {
    triggers = @triggers().filter(trigger => @title(trigger) == title)
    versions =
      @model.versions.filter(each => each.trigger is some(trigger) and triggers.has(trigger))
    TriggerRow { title, versions }
  })
}

fn Report.compile_time(self, version: Version) -> Int {
  (version.installed else version.ended else @model.now) - version.started
}

// What the function did in each tick of the run: '#' for fast, '.' for slow, or ' ' before it
// began.
fn Report.speeds(self, function: Str) -> List<u8> {
  List.filled_by(@model.now - @start(), index => {
    at = @start() + index
    has_begun = @model.versions.any(each => each.function == function and each.started <= at)
    if @model.is_fast(function, at) { '#' } else if has_begun { '.' } else { ' ' }
  })
}

pub fn Report.summary(self, min_rounds: Int) -> Text {
  if @model.versions.is_empty() { return "The log has no compilations.\n" }

  never_settle = @loops_section(min_rounds, false) else "none\n"
  var text =
    "{@overview()}{@warning(@triggers(), min_rounds)}\nLoops that never settle: {never_settle}"
  if @loops_section(min_rounds, true) is some(settled) {
    text.add("\nLoops that settled: {settled}")
  }

  if @many_triggers_table(min_rounds) is some(listed) {
    text.add("\nDiscarded for many triggers, outside any loop\n{listed}")
  }

  if not @triggers().is_empty() {
    text.add("\nDiscards by trigger, most waste first\n{@triggers_table()}")
  }

  "{text}\nFunctions, longest slow first (# fast, . slow, + both)\n{@functions_table()}"
}

fn Report.overview(self) -> Text {
  discarded = @model.versions.filter(each => each.trigger is not none)
  compilations = counted(@model.versions.size, "compilation")
  functions = counted(@functions().size, "function")
  breaks = counted(@model.discards_by_break.size, "invalidation")
  harmless = @model.discards_by_break.count(discards => discards == 0)
  total = @ms(@model.versions.sum(each => @compile_time(each)))
  wasted = "{@ms(waste_of(discarded))} ms was wasted in {counted(discarded.size, "discard")}"
  """
    The log covers {@ms(@model.now - @start())} ms, with {compilations} of {functions}.
    It has {breaks}, of which {harmless} discarded nothing.
    Compiling took {total} ms, of which {wasted}.

    """
}

fn Report.loops_section(self, min_rounds: Int, has_settled: Bool) -> Text? {
  var entries = List<Ranked<Text>>()
  for trigger in @triggers() {
    group = @model.versions.filter(each => each.trigger == trigger)
    for function in distinct(group.map(each => each.function)) {
      own = group.filter(each => each.function == function)
      rounds = round_times(own)
      last = own.filter_map(each => each.ended).max() else panic("it was discarded")
      outcome = @model.outcome(function, rounds, last)
      if rounds.size < min_rounds or (outcome == "settled") != has_settled { continue }

      var entry = "  {function}\n    {trigger_text(trigger)}\n"
      copies = distinct(own.filter_map(each => each.through))
      if not copies.is_empty() { entry.add("    made in its copy of {copies.join(", ")}\n") }
      entry.add("    {@ms(waste_of(own))} ms wasted in {rounds.size} rounds, ")
      entry.add("with discards from {@ms(rounds[0])} to {@ms(last)} ms\n")
      quiet = @ms(@model.now - last)
      if outcome == "still_going" {
        entry.add("    still going: the last discard is {quiet} ms before the log ends\n")
      } else if outcome == "stopped" {
        needed = 2 * (List.filled_by(rounds.size - 1, i => rounds[i + 1] - rounds[i]).max() else 0)
        since = @speeds(function)[last - @start()..]
        expect not since.contains("#".repeat(needed + 1))  // What the sentence says is true.
        entry.add("    stopped, but in the {quiet} ms since, ")
        entry.add("the function never stayed fast for over {@ms(needed)} ms\n")
      }

      entries.push(Ranked { weight: waste_of(own), item: entry })
    }
  }

  if entries.is_empty() { return none }
  shown = @first(ranked(entries)).join("") + @more(entries.size)
  "{entries.size}, wasting {@ms(entries.sum(each => each.weight))} ms\n{shown}"
}

fn Report.many_triggers_table(self, min_rounds: Int) -> Text? {
  outside = @model.versions.filter(version => {
    same_cause = @model.versions.filter(
      each => each.function == version.function and each.trigger == version.trigger
    )
    version.trigger is not none and round_times(same_cause).size < min_rounds
  })

  var rows = List<Ranked<List<Text>>>()
  for function in distinct(outside.map(each => each.function)) {
    own = outside.filter(each => each.function == function)
    triggers = distinct(own.map(each => each.trigger)).size
    if triggers < min_rounds { continue }

    item: List<Text> = [@ms(waste_of(own)), "{own.size}", "{triggers}", function]
    rows.push(Ranked { weight: waste_of(own), item })
  }

  if rows.is_empty() { return none }
  @top_grid("rrrl", ["wasted ms", "discards", "triggers", "function"], ranked(rows))
}

fn Report.triggers_table(self) -> Text {
  rows = @trigger_rows().map(row => {
    group = row.versions
    times = distinct(group.map(each => each.end_line)).size
    functions = distinct(group.map(each => each.function)).size
    item: List<Text> = [@ms(waste_of(group)), "{times}", "{group.size}", "{functions}", row.title]
    Ranked { weight: waste_of(group), item }
  })

  headings: List<Text> = ["wasted ms", "times", "discards", "functions", "trigger"]
  @top_grid("rrrrl", headings, ranked(rows))
}

fn Report.functions_table(self) -> Text {
  rows = @functions().map(function => {
    speeds = @speeds(function)
    slow = speeds.count(speed => speed == '.')
    fast = speeds.count(speed => speed == '#')
    compiled = @model.versions.count(each => each.function == function)
    item: List<Text> = [@ms(slow), @ms(fast), "{compiled}", timeline(speeds), function]
    Ranked { weight: slow, item }
  })

  headings: List<Text> = ["slow ms", "fast ms", "compiled", "timeline", "function"]
  @top_grid("rrrll", headings, ranked(rows))
}

// Each tick is cut into 32 slivers, so that every cell has a whole number of them.
fn timeline(speeds: [u8]) -> Text {
  slivers = List.filled_by(speeds.size * 32, index => speeds[index / 32])
  var text = "|"
  for index in 0..32 {
    cell = slivers[index * speeds.size..(index + 1) * speeds.size]
    text.add(match (cell.has('#'), cell.has('.')) {
      (true, true) => "+"
      (true, false) => "#"
      (false, true) => "."
      (false, false) => " "
    })
  }

  "{text}|"
}

// For each slow tick of each function, the version whose ending is charged, or none in warm-up.
fn Report.slow_ticks(self) -> List<Version?> {
  var ticks = List<Version?>()
  for function in @functions() {
    for index, speed in @speeds(function) {
      if speed == '.' { ticks.push(@model.last_ended(function, @start() + index)) }
    }
  }

  ticks
}

// The cells of a row about some discarded versions, and what it's ranked by.
data CostRow { slow: Int, versions: List<Version>, cells: List<Text> }

fn worst_first(rows: [CostRow]) -> List<List<Text>> {
  rows
    .sorted_by(
      row => (
        -row.slow,
        -waste_of(row.versions),
        row.versions.map(each => each.start_line).min() else 0,
      )
    )
    .map(row => row.cells)
}

// Returns none if one function's discards for one trigger aren't a loop.
fn Report.loop_outcome(self, own: [Version], min_rounds: Int) -> Str? {
  rounds = round_times(own)
  if rounds.size < min_rounds { return none }
  @model.outcome(own[0].function, rounds, try own.filter_map(each => each.ended).max())
}

// The line, if any, that ends the opening paragraph of a report on these triggers.
fn Report.warning(self, triggers: [Trigger], min_rounds: Int) -> Str {
  if @model.lines.any(line => line.event == "end") { return "" }

  for trigger in triggers {
    for function in @functions() {
      own = @model.versions.filter(each => each.function == function and each.trigger == trigger)
      if @loop_outcome(own, min_rounds) is some(outcome) and outcome != "settled" {
        return "The log has no end line, so a loop may have settled after its last event.\n"
      }
    }
  }

  ""
}

pub fn Report.culprits(self, min_rounds: Int) -> Text {
  if @model.versions.is_empty() { return "The log has no compilations.\n" }

  ticks = @slow_ticks()
  warm_up = @ms(ticks.count(tick => tick is none))
  retired = @ms(ticks.count(tick => tick is some(version) and version.trigger is none))
  discarded = @ms(ticks.count(tick => tick is some(version) and version.trigger is not none))
  var text =
    "Functions were slow for {@ms(ticks.size)} ms in all.\nOf that, {warm_up} ms was warm-up, "
  text.add("{retired} ms followed retirements and {discarded} ms followed discards.\n")
  text.add("{@warning(@triggers(), min_rounds)}\n")
  if @triggers().is_empty() { return "{text}Culprits: none\n" }

  rows = @trigger_rows().map(row => {
    versions = row.versions
    slow = ticks.count(tick => versions.any(each => tick?.id == each.id))
    times = distinct(versions.map(each => each.end_line)).size
    functions = distinct(versions.map(each => each.function))
    unsettled = distinct(versions.map(each => (each.function, each.trigger))).count(cause => {
      own = versions.filter(each => (each.function, each.trigger) == cause)
      @loop_outcome(own, min_rounds) is some(outcome) and outcome != "settled"
    })

    cells: List<Text> = [
      @ms(slow),
      @ms(waste_of(versions)),
      "{times}",
      "{functions.size}",
      "{unsettled}",
      row.title,
    ]
    CostRow { slow, versions, cells }
  })

  headings: List<Text> = ["slow ms", "wasted ms", "times", "functions", "unsettled", "trigger"]
  "{text}Culprits, most slow time first\n{@top_grid("rrrrrl", headings, worst_first(rows))}"
}

// Returns none if the name discarded nothing.
pub fn Report.trigger(self, name: Str, min_rounds: Int) -> Text? {
  reports = [Trigger.broken(name), Trigger.stated(name)]
    .filter(trigger => @triggers().has(trigger))
    .map(trigger => @cost(trigger, min_rounds))
  if reports.is_empty() { none } else { reports.join("\n") }
}

fn Report.cost(self, trigger: Trigger, min_rounds: Int) -> Text {
  versions = @model.versions.filter(each => each.trigger == trigger)
  ticks = @slow_ticks().filter_map(tick => tick).filter(each => each.trigger == trigger)
  var lines = List<List<Text>>()
  for index, line in @model.lines {
    own = versions.filter(each => each.end_line == index + 1)
    if own.is_empty() { continue }

    slow = ticks.count(each => each.end_line == index + 1)
    lines.push([@ms(line.at), "{index + 1}", "{own.size}", @ms(slow), @ms(waste_of(own))])
  }

  functions = distinct(versions.map(each => each.function)).map(function => {
    own = versions.filter(each => each.function == function)
    slow = ticks.count(each => each.function == function)
    last = own.sorted_by(each => each.end_line)[own.size - 1]
    outcome = (@loop_outcome(own, min_rounds) else "-").replace("_", " ")
    CostRow {
      slow,
      versions: own,
      cells: [@ms(slow), @ms(waste_of(own)), "{own.size}", outcome, last.route()],
    }
  })

  wasted = "wasted {@ms(waste_of(versions))} ms in {counted(versions.size, "discard")}"
  """
    Cost of {trigger_text(trigger)}
    It left functions slow for {@ms(ticks.size)} ms, and {wasted}.
    {@warning([trigger], min_rounds)}
    {@top_grid("rrrrr", ["at ms", "line", "discards", "slow ms", "wasted ms"], lines)}
    {@top_grid("rrrll", ["slow ms", "wasted ms", "discards", "loop", "route"], worst_first(functions))}
    """
}

pub fn Report.histories(self) -> Text {
  if @model.versions.is_empty() { return "The log has no compilations.\n" }

  @functions()
    .map(name => "History of {name}\n{@stretches_table(name)}\n{@compilations_table(name)}")
    .join("\n")
}

fn Report.stretches_table(self, function: Str) -> Text {
  var rows: List<List<Text>> = [["from ms", "to ms", "length ms", "speed"]], from = @start()
  for same in @speeds(function).chunks_by(speed => speed) {
    speed = if same[0] == '#' { "fast" } else { "slow" }
    if same[0] != ' ' {
      rows.push([@ms(from), @ms(from + same.size), @ms(same.size), speed])
    }

    from += same.size
  }

  grid("rrrl", rows)
}

fn Report.compilations_table(self, function: Str) -> Text {
  var rows: List<List<Text>> = [["id", "line", "started ms", "compiling ms", "ended ms", "fate"]]
  for version in @model.versions.filter(each => each.function == function) {
    rows.push([
      version.id,
      "{version.start_line}",
      @ms(version.started),
      @ms(@compile_time(version)),
      version.ended.map(at => @ms(at)) else "-",
      fate_text(version),
    ])
  }

  grid("lrrrrl", rows)
}

fn fate_text(version: Version) -> Text {
  if version.trigger is some(trigger) {
    trigger_text(trigger) + (version.through.map(name => " (in its copy of {name})") else "")
  } else if version.ended is not none {
    "retired"
  } else if version.installed is not none {
    "live"
  } else {
    "still compiling"
  }
}
