// What each line of a log has to do, as README.md and NOTES.md describe it.
// `Replay.apply` claims all of it.
part of replay

// Whether the id names this compilation, or a function that was inlined into it.
spec fn Replay.is_part_of(self, id: Str, index: Int) -> Bool {
  @codes.get(id) is some(code) and code.compilation == index
}

spec fn Replay.is_unfinished(self, id: Str) -> Bool {
  any index, each in @compilations { @is_part_of(id, index) and each.installed is none }
}

// Whether the line agrees with those before it.
spec fn Replay.allows(self, entry: Entry) -> Bool {
  not @has_ended and entry.at >= @now and match entry.event {
    :compile(id, _) => not @codes.has(id)
    :assume(id, _) => @is_unfinished(id)
    :inline_source(host, id, _) => @is_unfinished(host) and not @codes.has(id)
    :inline_compiled(host, original) => @is_unfinished(host) and any index, each in @compilations {
      each.id == original and each.installed is not none and not @graph.is_stale(index)
    }
    :install(id) => any each in @compilations { each.id == id and each.installed is none }
    :discard(id, _) | :retire(id) => any each in @compilations { each.id == id }
    :invalidate(_) | :end => true
  }
}

// Whether the line introduced its new id, if it has one, and left the other ids as they were.
spec fn has_right_ids(before: Replay, after: Replay, event: Event) -> Bool {
  every id: Text {
    match event {
      :compile(new_id, _) if id == new_id =>
        after.is_part_of(id, before.compilations.size) and after.codes[id].source_copy is none
      :inline_source(host, new_id, _) if id == new_id => after.codes.get(id) is some(code)
        and before.is_part_of(host, code.compilation)
        and code.source_copy == before.inlinings.size
      else => after.codes.get(id) == before.codes.get(id)
    }
  }
}

// Whether an `inline` line added its one copy, and any other line added none.
spec fn has_right_inlinings(before: Replay, after: Replay, event: Event) -> Bool {
  match event {
    :inline_source(host, _, function) => after.names.find(function) is some(name)
      and adds_copy(before, after.inlinings, host, name, none)
    :inline_compiled(host, id) => before.codes.get(id) is some(code)
      and before.compilations.get(code.compilation) is some(original)
      and original.id == id
      and adds_copy(before, after.inlinings, host, original.function, code.compilation)
    else => after.inlinings == before.inlinings
  }
}

spec fn adds_copy(
  before: Replay,
  after: [Inlining],
  host: Str,
  function: Name,
  original: Size?,
) -> Bool {
  before.codes.get(host) is some(code)
    and after
      == before.inlinings
        + [Inlining { function, compilation: code.compilation, host: code.source_copy, original }]
}

spec fn has_right_clock(before: Replay, after: Replay, entry: Entry) -> Bool {
  after.start == (before.start else entry.at)
    and after.now == entry.at
    and after.has_ended == (entry.event is :end)
}

// Whether the line started, installed or ended the compilations that it should, and no others.
spec fn has_right_compilations(before: Replay, after: Replay, event: Event, mark: Mark) -> Bool {
  match event {
    :compile(id, function) => after.names.find(function) is some(name)
      and after.compilations
        == before.compilations + [Compilation { id, function: name, started: mark }]
    :invalidate(assumption) => is_exact_break(before, after, assumption, mark)
    else => after.compilations.size == before.compilations.size
      and every index, each in before.compilations {
        is_after_event(each, after.compilations[index], after.names, event, mark)
      }
  }
}

spec fn is_after_event(
  before: Compilation,
  after: Compilation,
  names: Names,
  event: Event,
  mark: Mark,
) -> Bool {
  match event {
    :install(id) if id == before.id => after == Compilation { ..before, installed: mark }
    :discard(id, reason) if id == before.id and before.fate is :live => names.find(reason)
        is some(name)
      and after == Compilation { ..before, fate: :discarded(mark, :stated(name), none) }
    :retire(id) if id == before.id and before.fate is :live => after
      == Compilation { ..before, fate: :retired(mark) }
    else => after == before
  }
}

// Whether the break discarded the live compilations that relied on it, and left the rest alone.
spec fn is_exact_break(before: Replay, after: Replay, assumption: Str, mark: Mark) -> Bool {
  after.compilations.size == before.compilations.size and every index, each in before.compilations {
    if each.fate is :live and before.graph.relies(index, assumption) {
      after.names.find(assumption) is some(name)
        and is_discarded_by(each, after.compilations[index], :broken(name), mark)
    } else {
      after.compilations[index] == each
    }
  }
}

spec fn is_discarded_by(
  before: Compilation,
  after: Compilation,
  trigger: Trigger,
  mark: Mark,
) -> Bool {
  after.fate is :discarded(_, _, through)
    and after == Compilation { ..before, fate: :discarded(mark, trigger, through) }
}

// Whether the line counted a break, and counted it as harmless just if it discarded nothing.
spec fn has_right_counts(before: Replay, after: Replay, event: Event) -> Bool {
  is_break = event is :invalidate(_)
  is_harmless = is_break
    and every index, each in before.compilations { after.compilations.get(index) == each }
  after.invalidations - before.invalidations == (if is_break { 1 } else { 0 })
    and after.harmless_invalidations - before.harmless_invalidations
      == (if is_harmless { 1 } else { 0 })
}

// Whether each compilation now relies on just what the log says. This doesn't mention the graph's
// links: a copy simply takes over all that its original relies on.
spec fn has_right_reliance(before: Replay, after: Graph, event: Event) -> Bool {
  every index: Int {
    every name: Text {
      relied = before.graph.relies(index, name)
      after.relies(index, name) == match event {
        :assume(id, assumption) => relied or (before.is_part_of(id, index) and name == assumption)
        :inline_compiled(host, original) =>
          relied or (before.is_part_of(host, index) and before.id_relies(original, name))
        :invalidate(assumption) => relied and name != assumption
        else => relied
      }
    }
  }
}

spec fn Replay.id_relies(self, id: Str, assumption: Str) -> Bool {
  any index, each in @compilations { each.id == id and @graph.relies(index, assumption) }
}

// Whether code went stale just if the line broke an assumption that it relied on.
spec fn has_right_staleness(before: Graph, after: Graph, event: Event) -> Bool {
  every index in 0..after.size() {
    after.is_stale(index)
      == ((index < before.size() and before.is_stale(index))
        or (event is :invalidate(assumption) and before.relies(index, assumption)))
  }
}
