// Each pair in `copies` is an original and its copier.
fn graph_of(size: Int, assumptions: [(Size, Str)], copies: [(Size, Size)] = []) -> Graph {
  var graph = Graph.new()
  for _ in 0..size { graph.add_compilation() }
  for (compilation, assumption) in assumptions {
    graph.add_assumption(assumption, Assumer { compilation })
  }

  for (original, copier) in copies { graph.add_copy(original, copier) }
  graph
}

fn Graph.reached_by(edit self, assumption: Str) -> Text {
  @invalidate(assumption).map(each => "{each.compilation} by f{each.origin}").join(", ")
}

test "a break affects those that made the assumption, and no others" {
  var graph = graph_of(4, [(0, "a"), (1, "b"), (2, "a")])
  expect graph.reached_by("unknown") == ""
  expect graph.reached_by("a") == "0 by f0, 2 by f2"
  expect not graph.is_stale(1) and not graph.is_stale(3)
}

test "a break goes up through copies of copies, and never down" {
  var graph = graph_of(4, [(1, "a")], copies: [(0, 1), (1, 2), (2, 3)])
  expect graph.reached_by("a") == "1 by f1, 2 by f1, 3 by f1"
}

test "a compilation that relies on it in several ways is affected once, by the nearest" {
  var graph = graph_of(4, [(0, "a"), (0, "a"), (2, "a")], copies: [(0, 1), (0, 2), (1, 3), (2, 3)])
  expect graph.reached_by("a") == "0 by f0, 2 by f2, 1 by f0, 3 by f2"
}

test "a compilation goes stale only once" {
  var graph = graph_of(2, [(0, "a"), (0, "b")], copies: [(0, 1)])
  expect graph.reached_by("a") == "0 by f0, 1 by f0"
  expect graph.reached_by(each("a", "b")) == ""
}

test "an assumption can be made again after it breaks" {
  var graph = graph_of(2, [(0, "a")])
  expect graph.reached_by("a") == "0 by f0"
  graph.add_assumption("a", Assumer { compilation: 1 })
  expect graph.reached_by("a") == "1 by f1"
}

test "a compilation's distance counts the fewest copies" {
  var graph = graph_of(4, [(0, "a")], copies: [(0, 1), (1, 2), (2, 3), (0, 3)])
  expect graph.invalidate("a").map(each => (each.compilation, each.distance))
    == [(0, 0), (1, 1), (3, 1), (2, 2)]
}
