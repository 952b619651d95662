// Which compilations rely on which assumptions, directly or through copies.
//
// A copy is kept as a link, and doesn't repeat the original's assumptions. A compilation goes stale
// only once, so all the breaks in a log together follow each link at most once.
part proofs/reliance

// A compilation that made an assumption, and its copy of source that did so, if any.
pub data Assumer { compilation: Size, source_copy: Size? = none }

// A compilation that relies on an assumption, and where that was made.
pub data Reliance {
  compilation: Size,
  origin: Size,        // the compilation that made it
  source_copy: Size?,  // the origin's copy of source that made it, if any
  distance: Size,      // how many compiled copies away the origin is
}

// A compilation is stale once an assumption that it relied on has broken.
data Node { copiers: List<Size> = [], is_stale: Bool = false }

pub type Graph {
  nodes: List<Node> = [],
  // For each assumption, the compilations that have made it since it last broke. The key is text,
  // since an assumption gets a `Name` only when its break reaches some code.
  assumers: Map<Text, List<Assumer>> = Map(),
}
  claim every _, made in @assumers {
    every each in made { each.compilation < @nodes.size }
  }
  claim every node in @nodes {
    every copier in node.copiers { copier < @nodes.size }
  }
  // Every copy of stale code is stale, which is why a break can stop there.
  claim every node in @nodes {
    every copier in node.copiers {
      if node.is_stale { @nodes[copier].is_stale }
    }
  }

// Whether the compilation has itself made the assumption, since that last broke.
pub spec fn Graph.assumes(self, compilation: Int, assumption: Str) -> Bool {
  @assumers.get(assumption) is some(made) and any each in made { each.compilation == compilation }
}

pub spec fn Graph.copies(self, copier: Int, original: Int) -> Bool {
  0 <= original < @nodes.size and any each in @nodes[original].copiers { each == copier }
}

pub spec fn Graph.is_copied(self, original: Int) -> Bool {
  any copier: Int { @copies(copier, original) }
}

pub spec data Depth { copies: Int }

// Whether the compilation made the assumption, or copied one that relies on it.
pub spec fn Graph.relies(self, compilation: Int, assumption: Str) -> Bool {
  any depth: Depth { @relies_within(compilation, assumption, depth.copies) }
}

pub spec fn Graph.relies_within(self, compilation: Int, assumption: Str, depth: Int) -> Bool {
  decreases depth

  if depth <= 0 { return @assumes(compilation, assumption) }
  @assumes(compilation, assumption) or any original in 0..@nodes.size {
    @copies(compilation, original) and @relies_within(original, assumption, depth - 1)
  }
}

pub spec fn Graph.has_same_assumptions(self, other: Graph) -> Bool {
  every index: Int {
    every name: Text { @assumes(index, name) == other.assumes(index, name) }
  }
}

pub spec fn Graph.has_same_copies(self, other: Graph) -> Bool {
  every to: Int {
    every from: Int { @copies(to, from) == other.copies(to, from) }
  }
}

// Whether the same compilations rely on the assumption as before, and `host` too if `is_gained`.
pub spec fn gains(
  before: Graph,
  after: Graph,
  assumption: Str,
  host: Int,
  is_gained: Bool,
) -> Bool {
  every index: Int {
    after.relies(index, assumption)
      == (before.relies(index, assumption) or (index == host and is_gained))
  }
}

pub fn Graph.new() -> Graph {
  claim every name: Text {
    every index: Int { not result.relies(index, name) }
  }

  Graph {}
}

pub fn Graph.size(self) -> Size { @nodes.size }

pub fn Graph.is_stale(self, compilation: Size) -> Bool {
  require compilation < @size()

  @nodes[compilation].is_stale
}

// Compilations are numbered from 0, in the order that they're added.
pub fn Graph.add_compilation(edit self) {
  claim @size() == old @size() + 1 and not @is_stale(old @size())
  claim @has_same_assumptions(old self) and @has_same_copies(old self)
  claim every name: Text {
    every index: Int { @relies(index, name) == (old self).relies(index, name) }
  }

  @nodes.push(Node {})
}

pub fn Graph.add_assumption(edit self, assumption: Str, assumer: Assumer) {
  require assumer.compilation < @size()
  claim @has_same_copies(old self)
  claim every index: Int {
    every name: Text {
      @assumes(index, name)
        == ((old self).assumes(index, name)
          or (index == assumer.compilation and name == assumption))
    }
  }

  claim every name: Text {
    if not (old self).is_copied(assumer.compilation) {
      gains(old self, self, name, assumer.compilation, name == assumption)
    }
  } by {
    host_assumes(old self, self, name, assumer.compilation, name == assumption)
  }

  @assumers.get_or_insert(assumption, []).push(assumer)
}

pub fn Graph.add_copy(edit self, original: Size, copier: Size) {
  require original < @size(), copier < @size(), not @is_stale(original)
  claim @has_same_assumptions(old self)
  claim every to: Int {
    every from: Int {
      @copies(to, from) == ((old self).copies(to, from) or (to == copier and from == original))
    }
  }

  claim every name: Text {
    if not (old self).is_copied(copier) and copier != original {
      gains(old self, self, name, copier, (old self).relies(original, name))
    }
  } by {
    host_copies(old self, self, name, copier, original)
  }

  @nodes[original].copiers.push(copier)
}

// Returns the compilations that the break reaches, which are now stale. The assumption may then be
// made again.
//
// The search goes breadth first, so each is reached through the fewest copies, and of those from
// the earliest `assume` line.
pub fn Graph.invalidate(edit self, assumption: Str) -> List<Reliance> {
  claim @size() == old @size() and @has_same_copies(old self)
  claim every index: Int {
    every name: Text {
      @assumes(index, name) == ((old self).assumes(index, name) and name != assumption)
    }
  }

  claim every name: Text {
    every index: Int {
      @relies(index, name) == ((old self).relies(index, name) and name != assumption)
    }
  } by {
    if name == assumption { nobody_relies(self, name) } else { relies_alike(old self, self, name) }
  }

  claim every each in result { each.compilation < @size() }
  claim every index in 0..@size() {
    @is_stale(index) == ((old self).is_stale(index) or (old self).relies(index, assumption))
  }

  claim every index in 0..@size() {
    (any each in result { each.compilation == index })
      == (@is_stale(index) and not (old self).is_stale(index))
  }

  spec before = self
  assumers = @assumers.swap_remove(assumption) else []
  var queue = assumers.map(each => Reliance {
    compilation: each.compilation,
    origin: each.compilation,
    source_copy: each.source_copy,
    distance: 0,
  })

  var reached = List<Reliance>(), next = 0
  while next < queue.size {
    invariant every index in 0..@nodes.size { @nodes[index].copiers == before.nodes[index].copiers }
    invariant every each in queue { each.compilation < @nodes.size }
    invariant every each in queue { before.relies(each.compilation, assumption) }
    invariant every index in 0..@nodes.size {
      if before.nodes[index].is_stale { @nodes[index].is_stale }
    }

    invariant every index in 0..@nodes.size {
      (any each in reached { each.compilation == index })
        == (@nodes[index].is_stale and not before.nodes[index].is_stale)
    }

    invariant every at in 0..next { @nodes[queue[at].compilation].is_stale }
    invariant every index in 0..@nodes.size {
      if before.assumes(index, assumption) {
        any each in queue { each.compilation == index }
      }
    }

    invariant every node in @nodes {
      every copier in node.copiers {
        if node.is_stale {
          @nodes[copier].is_stale or any each in queue { each.compilation == copier }
        }
      }
    }

    reliance = queue[next]
    next += 1
    if @nodes[reliance.compilation].is_stale { continue }

    proof reliance_is_copied(before, reliance.compilation, assumption)
    @nodes[reliance.compilation].is_stale = true
    queue.append(@nodes[reliance.compilation].copiers.map(copier => Reliance {
      ..reliance,
      compilation: copier,
      distance: reliance.distance + 1,
    }))

    reached.push(reliance)
  }

  proof all_are_reached(before, assumption, @nodes)
  reached
}
