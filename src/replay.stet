// Applies a log's entries in order, to find out what became of each compilation.
part replay_rules

import ./log { Entry, Event, Micros }
import ./names { Name, Names }
import ./reliance { Assumer, Graph, Reliance }
import ./run { Compilation, Fate, Inlining, Mark, Run, Trigger }

pub type Contradiction =
  | time_goes_back(previous: Micros)
  | after_end
  | id_in_use(Text)
  | unknown_id(Text)
  | not_a_compilation(Text)
  | already_installed(Text)
  | copy_of_unfinished(Text)
  | copy_of_stale(Text)

pub fn Contradiction.message(self) -> Text {
  match self {
    :time_goes_back(previous) => "the time is before the previous event's, {previous}"
    :after_end => "the log has already ended"
    :id_in_use(id) => "the id {id} is already in use"
    :unknown_id(id) => "no earlier line has introduced the id {id}"
    :not_a_compilation(id) => "{id} is an inlined copy, and not a compilation"
    :already_installed(id) => "compilation {id} is already installed"
    :copy_of_unfinished(id) => "compilation {id} can't be copied before it's installed"
    :copy_of_stale(id) => "compilation {id} can't be copied, since it relied on a broken assumption"
  }
}

// What an id names: a compilation, or a copy of source that's in one, at any depth. `source_copy`
// is that copy's position among the inlinings.
data Code { compilation: Size, source_copy: Size? }

pub type Replay {
  names: Names = Names.new(),
  compilations: List<Compilation> = [],
  graph: Graph = Graph.new(),  // numbered like `compilations`
  inlinings: List<Inlining> = [],
  reached: List<Reliance> = [],
  codes: Map<Text, Code> = Map(),
  start: Micros? = none,
  now: Micros = 0,
  has_ended: Bool = false,
  invalidations: Int = 0,
  harmless_invalidations: Int = 0,
}
  claim @graph.size() == @compilations.size
  // A compilation's id names that compilation, and no other.
  claim every index, each in @compilations {
    @codes.get(each.id) is some(code) and code.compilation == index and code.source_copy is none
  }
  claim every id, code in @codes {
    code.compilation < @compilations.size
      and (code.source_copy is not none or @compilations[code.compilation].id == id)
  }
  // Only installed code has copies, so what unfinished code comes to rely on reaches nothing else.
  claim every index, each in @compilations {
    if each.installed is none { not @graph.is_copied(index) }
  }
  // Code that relied on a broken assumption is never live.
  claim every index in 0..@compilations.size {
    if @graph.is_stale(index) { @compilations[index].fate is not :live }
  }

pub fn Replay.new() -> Replay {
  claim result.compilations.is_empty() and result.codes.is_empty() and result.inlinings.is_empty()
  claim result.start is none and result.now == 0 and not result.has_ended
  claim result.invalidations == 0 and result.harmless_invalidations == 0
  claim every index: Int {
    every name: Text { not result.graph.relies(index, name) }
  }

  Replay {}
}

pub fn Replay.apply(edit self, entry: Entry, line: Int) {
  // A line is refused if it contradicts the earlier ones, and for no other reason.
  claim succeeds == (old self).allows(entry)
  claim if fails { identical(self, old self) }
  claim if succeeds { has_right_ids(old self, self, entry.event) }
  claim @names.extends(old @names)
  claim if succeeds { has_right_inlinings(old self, self, entry.event) }
  claim if succeeds { has_right_clock(old self, self, entry) }
  claim if succeeds { has_right_counts(old self, self, entry.event) }
  claim if succeeds {
    has_right_compilations(old self, self, entry.event, Mark { at: entry.at, line })
  }

  // Taking the events one at a time keeps this proof quick.
  claim if succeeds { has_right_reliance(old self, @graph, entry.event) } by { cases entry.event }
  claim if succeeds { has_right_staleness(old @graph, @graph, entry.event) }

  // No line changes the fate of code that has ended, so nothing is discarded twice.
  claim @compilations.size >= old @compilations.size
  claim every index, earlier in old @compilations {
    if earlier.fate is not :live { @compilations[index].fate == earlier.fate }
  }

  if @has_ended { fail Contradiction.after_end }
  if entry.at < @now { fail Contradiction.time_goes_back(@now) }

  mark = Mark { at: entry.at, line }
  match entry.event {
    :compile(id, function) => @compile(id, function, mark)
    :assume(id, assumption) => @assume(id, assumption)
    :inline_source(host, id, function) => @inline_source(host, id, function)
    :inline_compiled(host, original) => @inline_compiled(host, original)
    :install(id) => @install(id, mark)
    :invalidate(assumption) => @invalidate(assumption, mark)
    :discard(id, reason) => @discard(id, reason, mark)
    :retire(id) => @retire(id, mark)
    :end => @has_ended = true
  }

  @start = @start else entry.at
  @now = entry.at
}

pub fn Replay.finish(take self) -> Run {
  claim identical(result.names, (old self).names)
  claim result.compilations == (old self).compilations
  claim result.inlinings == (old self).inlinings
  claim result.start == ((old self).start else result.end) and result.end == (old self).now
  claim result.has_end_line == (old self).has_ended
  claim result.invalidations == (old self).invalidations
  claim result.harmless_invalidations == (old self).harmless_invalidations

  Run {
    names: take @names,
    start: @start else @now,
    end: @now,
    has_end_line: @has_ended,
    compilations: take @compilations,
    inlinings: take @inlinings,
    reached: take @reached,
    invalidations: @invalidations,
    harmless_invalidations: @harmless_invalidations,
  }
}

fn Replay.compile(edit self, id: Str, function: Str, started: Mark) {
  introduce(edit @codes, id, Code { compilation: @compilations.size, source_copy: none })
  @compilations.push(Compilation { id, function: @names.add(function), started })
  @graph.add_compilation()
}

fn Replay.assume(edit self, id: Str, assumption: Str) {
  Code { compilation, source_copy } = @unfinished_code(id)
  @graph.add_assumption(assumption, Assumer { compilation, source_copy })
}

fn Replay.inline_source(edit self, host: Str, id: Str, function: Str) {
  Code { compilation, source_copy } = @unfinished_code(host)
  introduce(edit @codes, id, Code { compilation, source_copy: @inlinings.size })
  @inlinings.push(Inlining {
    function: @names.add(function),
    compilation,
    host: source_copy,
    original: none,
  })
}

fn Replay.inline_compiled(edit self, host: Str, original_id: Str) {
  Code { compilation, source_copy } = @unfinished_code(host)
  original = @compilation_named(original_id)
  if @compilations[original].installed is none {
    fail Contradiction.copy_of_unfinished(original_id)
  }

  if @graph.is_stale(original) { fail Contradiction.copy_of_stale(original_id) }

  @graph.add_copy(original, compilation)
  function = @compilations[original].function
  @inlinings.push(Inlining { function, compilation, host: source_copy, original })
}

fn Replay.install(edit self, id: Str, mark: Mark) {
  edit compilation = @compilations[@compilation_named(id)]
  if compilation.installed is not none { fail Contradiction.already_installed(id) }

  compilation.installed = mark
}

fn Replay.invalidate(edit self, assumption: Str, mark: Mark) {
  claim is_exact_break(old self, self, assumption, mark) and @names.extends(old @names)
  claim has_right_counts(old self, self, :invalidate(assumption))

  spec before = @compilations
  reached = @graph.invalidate(assumption)
  @invalidations += 1

  // A log may break any number of assumptions that nothing relies on, so those get no name.
  if reached.is_empty() {
    @harmless_invalidations += 1
    return
  }

  trigger = Trigger.broken(@names.add(assumption))
  var is_harmless = true
  for done, reliance in reached {
    invariant every index in 0..before.size {
      if before[index].fate is :live and any each in reached[..done] { each.compilation == index } {
        is_discarded_by(before[index], @compilations[index], trigger, mark)
      } else {
        @compilations[index] == before[index]
      }
    }

    invariant is_harmless == every index, each in before { @compilations[index] == each }

    maker = reliance.source_copy.map(index => @inlinings[index].function)
      else @compilations[reliance.origin].function
    edit compilation = @compilations[reliance.compilation]
    if compilation.fate is not :live { continue }

    through = if maker == compilation.function { none } else { some(maker) }
    compilation.fate = :discarded(mark, trigger, through)
    is_harmless = false
  }

  @reached.append(reached)
  if is_harmless { @harmless_invalidations += 1 }
}

// Runtimes often log a discard again after the break that caused it, so the first fate stands.
fn Replay.discard(edit self, id: Str, reason: Str, mark: Mark) {
  edit compilation = @compilations[@compilation_named(id)]
  if compilation.fate is :live {
    compilation.fate = :discarded(mark, :stated(@names.add(reason)), none)
  }
}

fn Replay.retire(edit self, id: Str, mark: Mark) {
  edit compilation = @compilations[@compilation_named(id)]
  if compilation.fate is :live { compilation.fate = :retired(mark) }
}

fn introduce(edit codes: Map<Text, Code>, id: Str, take code: Code) {
  if codes.has(id) { fail Contradiction.id_in_use(id) }

  codes[id] = code
}

fn Replay.code_named(self, id: Str) -> Code {
  @codes.get(id) else fail Contradiction.unknown_id(id)
}

fn Replay.compilation_named(self, id: Str) -> Size {
  code = @code_named(id)
  if code.source_copy is not none { fail Contradiction.not_a_compilation(id) }

  code.compilation
}

// Installed code can't gain assumptions or copies, or they'd reach the earlier copies of it too.
fn Replay.unfinished_code(self, id: Str) -> Code {
  code = @code_named(id)
  compilation = @compilations[code.compilation]
  if compilation.installed is not none { fail Contradiction.already_installed(compilation.id) }

  code
}
