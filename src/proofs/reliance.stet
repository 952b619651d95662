// Lemmas that show that a break reaches exactly the compilations that rely on it.
part of reliance

proof fn relies_at(graph: Graph, compilation: Int, assumption: Str, depth: Depth) {
  require graph.relies_within(compilation, assumption, depth.copies)
  claim graph.relies(compilation, assumption)
}

proof fn reliance_is_copied(graph: Graph, original: Int, assumption: Str) {
  require 0 <= original < graph.nodes.size, graph.relies(original, assumption)
  claim every copier in graph.nodes[original].copiers { graph.relies(copier, assumption) } by {
    prove every depth: Depth {
      if graph.relies_within(original, assumption, depth.copies) {
        graph.relies(copier, assumption)
      }
    } by {
      prove graph.relies_within(original, assumption, max(depth.copies, 0))
      prove graph.copies(copier, original)
      relies_at(graph, copier, assumption, Depth { copies: max(depth.copies, 0) + 1 })
    }
  }
}

// Whether these nodes mark all who made the assumption as stale, and every copy of a stale one.
spec fn is_closed(graph: Graph, assumption: Str, nodes: [Node]) -> Bool {
  nodes.size == graph.nodes.size
    and (every index in 0..nodes.size {
      if graph.assumes(index, assumption) { nodes[index].is_stale }
    })
    and every original in 0..nodes.size {
      every copier in 0..nodes.size {
        if graph.copies(copier, original) and nodes[original].is_stale { nodes[copier].is_stale }
      }
    }
}

proof fn reached_within(graph: Graph, assumption: Str, nodes: [Node], depth: Int) {
  require is_closed(graph, assumption, nodes)
  decreases depth
  claim every index in 0..nodes.size {
    if graph.relies_within(index, assumption, depth) { nodes[index].is_stale }
  }

  if depth > 0 { reached_within(graph, assumption, nodes, depth - 1) }
}

proof fn all_are_reached(graph: Graph, assumption: Str, nodes: [Node]) {
  require is_closed(graph, assumption, nodes)
  claim every index in 0..nodes.size {
    if graph.relies(index, assumption) { nodes[index].is_stale }
  }

  prove every depth: Depth {
    every index in 0..nodes.size {
      if graph.relies_within(index, assumption, depth.copies) { nodes[index].is_stale }
    }
  } by {
    reached_within(graph, assumption, nodes, depth.copies)
  }
}
