// What each line of a log has to do, written from README.md and NOTES.md and not from the code.
// `Replay.apply` claims all of it.
part of replay

// Whether the id names this compilation, or a function that was inlined into it.
spec fn Replay.is_part_of(self, id: Str, index: Int) -> Bool {
  @codes.get(id) is some(code) and code.compilation == index
}

spec fn Replay.is_unfinished(self, id: Str) -> Bool {
  any index, each in @compilations { @is_part_of(id, index) and each.installed is none }
}

// Whether the line agrees with those before it.
spec fn Replay.allows(self, entry: Entry) -> Bool {
  not @has_ended and entry.at >= @now and match entry.event {
    :compile(id, _) => not @codes.has(id)
    :assume(id, _) => @is_unfinished(id)
    :inline_source(host, id, _) => @is_unfinished(host) and not @codes.has(id)
    :inline_compiled(host, original) => @is_unfinished(host) and any index, each in @compilations {
      each.id == original and each.installed is not none and not @graph.is_stale(index)
    }
    :install(id) => any each in @compilations { each.id == id and each.installed is none }
    :discard(id, _) | :retire(id) => any each in @compilations { each.id == id }
    :invalidate(_) | :end => true
  }
}

// Whether the line introduced its new id, if it has one, and left the other ids as they were.
spec fn has_right_ids(before: Replay, after: Replay, event: Event) -> Bool {
  every id: Text {
    match event {
      :compile(new_id, _) if id == new_id =>
        after.is_part_of(id, before.compilations.size) and after.codes[id].inlined is none
      :inline_source(host, new_id, function) if id == new_id => after.codes.get(id) is some(code)
        and before.is_part_of(host, code.compilation)
        and code.inlined == function
      else => after.codes.get(id) == before.codes.get(id)
    }
  }
}

spec fn has_right_clock(before: Replay, after: Replay, entry: Entry) -> Bool {
  after.start == (before.start else entry.at)
    and after.now == entry.at
    and after.has_ended == (entry.event is :end)
}
