// Lemmas that show that a break reaches exactly the compilations that rely on it, and how each
// change to the graph changes who relies on what.
part of reliance

proof fn relies_at(graph: Graph, compilation: Int, assumption: Str, depth: Depth) {
  require graph.relies_within(compilation, assumption, depth.copies)
  claim graph.relies(compilation, assumption)
}

proof fn reliance_is_copied(graph: Graph, original: Int, assumption: Str) {
  require 0 <= original < graph.nodes.size, graph.relies(original, assumption)
  claim every copier in graph.nodes[original].copiers { graph.relies(copier, assumption) } by {
    prove every depth: Depth {
      if graph.relies_within(original, assumption, depth.copies) {
        graph.relies(copier, assumption)
      }
    } by {
      prove graph.relies_within(original, assumption, max(depth.copies, 0))
      prove graph.copies(copier, original)
      relies_at(graph, copier, assumption, Depth { copies: max(depth.copies, 0) + 1 })
    }
  }
}

// Whether these nodes mark all who made the assumption as stale, and every copy of a stale one.
spec fn is_closed(graph: Graph, assumption: Str, nodes: [Node]) -> Bool {
  nodes.size == graph.nodes.size
    and (every index in 0..nodes.size {
      if graph.assumes(index, assumption) { nodes[index].is_stale }
    })
    and every original in 0..nodes.size {
      every copier in 0..nodes.size {
        if graph.copies(copier, original) and nodes[original].is_stale { nodes[copier].is_stale }
      }
    }
}

proof fn reached_within(graph: Graph, assumption: Str, nodes: [Node], depth: Int) {
  require is_closed(graph, assumption, nodes)
  decreases depth
  claim every index in 0..nodes.size {
    if graph.relies_within(index, assumption, depth) { nodes[index].is_stale }
  }

  if depth > 0 { reached_within(graph, assumption, nodes, depth - 1) }
}

proof fn all_are_reached(graph: Graph, assumption: Str, nodes: [Node]) {
  require is_closed(graph, assumption, nodes)
  claim every index in 0..nodes.size {
    if graph.relies(index, assumption) { nodes[index].is_stale }
  }

  prove every depth: Depth {
    every index in 0..nodes.size {
      if graph.relies_within(index, assumption, depth.copies) { nodes[index].is_stale }
    }
  } by {
    reached_within(graph, assumption, nodes, depth.copies)
  }
}

// Whether `holds` is true of all who made the assumption, and of every copy of one that it's true
// of.
spec fn spreads(graph: Graph, assumption: Str, holds: fn(Int) -> Bool) -> Bool {
  (every index: Int {
    if graph.assumes(index, assumption) { holds(index) }
  })
    and every to: Int {
      every from: Int {
        if graph.copies(to, from) and holds(from) { holds(to) }
      }
    }
}

proof fn reliance_spreads(graph: Graph, assumption: Str) {
  claim every index: Int {
    if graph.assumes(index, assumption) { graph.relies(index, assumption) }
  }

  claim every to: Int {
    every from: Int {
      if graph.copies(to, from) and graph.relies(from, assumption) { graph.relies(to, assumption) }
    }
  } by {
    reliance_is_copied(graph, from, assumption)
  }
}

proof fn holds_within(graph: Graph, assumption: Str, holds: fn(Int) -> Bool, depth: Int) {
  require spreads(graph, assumption, holds)
  decreases depth
  claim every index: Int {
    if graph.relies_within(index, assumption, depth) { holds(index) }
  }

  if depth > 0 { holds_within(graph, assumption, holds, depth - 1) }
}

proof fn holds_of_all_who_rely(graph: Graph, assumption: Str, holds: fn(Int) -> Bool) {
  require spreads(graph, assumption, holds)
  claim every index: Int {
    if graph.relies(index, assumption) { holds(index) }
  }

  prove every depth: Depth {
    every index: Int {
      if graph.relies_within(index, assumption, depth.copies) { holds(index) }
    }
  } by {
    holds_within(graph, assumption, holds, depth.copies)
  }
}

proof fn nobody_relies(graph: Graph, assumption: Str) {
  require every index: Int { not graph.assumes(index, assumption) }
  claim every index: Int { not graph.relies(index, assumption) }

  holds_of_all_who_rely(graph, assumption, _ => false)
}

proof fn relies_alike(before: Graph, after: Graph, assumption: Str) {
  require after.has_same_copies(before)
  require every index: Int {
    after.assumes(index, assumption) == before.assumes(index, assumption)
  }

  claim every index: Int {
    after.relies(index, assumption) == before.relies(index, assumption)
  }

  reliance_spreads(before, assumption)
  reliance_spreads(after, assumption)
  holds_of_all_who_rely(before, assumption, index => after.relies(index, assumption))
  holds_of_all_who_rely(after, assumption, index => before.relies(index, assumption))
}

proof fn host_assumes(before: Graph, after: Graph, assumption: Str, host: Int, is_made: Bool) {
  require after.has_same_copies(before), not before.is_copied(host)
  require every index: Int {
    after.assumes(index, assumption)
      == (before.assumes(index, assumption) or (index == host and is_made))
  }

  claim gains(before, after, assumption, host, is_made)

  reliance_spreads(before, assumption)
  reliance_spreads(after, assumption)
  holds_of_all_who_rely(before, assumption, index => after.relies(index, assumption))
  holds_of_all_who_rely(
    after,
    assumption,
    index => before.relies(index, assumption) or (index == host and is_made),
  )
}

proof fn host_copies(before: Graph, after: Graph, assumption: Str, host: Int, original: Int) {
  require 0 <= original < before.nodes.size, host != original, not before.is_copied(host)
  require every index: Int {
    after.assumes(index, assumption) == before.assumes(index, assumption)
  }

  require every to: Int {
    every from: Int {
      after.copies(to, from) == (before.copies(to, from) or (to == host and from == original))
    }
  }

  claim gains(before, after, assumption, host, before.relies(original, assumption))

  reliance_spreads(before, assumption)
  reliance_spreads(after, assumption)
  holds_of_all_who_rely(before, assumption, index => after.relies(index, assumption))
  holds_of_all_who_rely(
    after,
    assumption,
    index => before.relies(index, assumption)
      or (index == host and before.relies(original, assumption)),
  )
}
