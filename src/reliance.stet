// Which compilations rely on which assumptions, directly or through copies.
//
// A copy is kept as a link, and doesn't repeat the original's assumptions. A compilation goes stale
// only once, so all the breaks in a log together follow each link at most once.

// A compilation that relies on an assumption, and the function whose code made that assumption.
pub data Reliance { compilation: Size, made_in: Text }

// A compilation is stale once an assumption that it relied on has broken.
data Node { copiers: List<Size> = [], is_stale: Bool = false }

pub type Graph {
  nodes: List<Node> = [],
  // For each assumption, the compilations that have made it since it last broke.
  assumers: Map<Text, List<Reliance>> = Map(),
}

pub fn Graph.new() -> Graph { Graph {} }

pub fn Graph.size(self) -> Size { @nodes.size }

pub fn Graph.is_stale(self, compilation: Size) -> Bool { @nodes[compilation].is_stale }

// Compilations are numbered from 0, in the order that they're added.
pub fn Graph.add_compilation(edit self) { @nodes.push(Node {}) }

pub fn Graph.add_assumption(edit self, assumption: Str, take reliance: Reliance) {
  require reliance.compilation < @size()

  @assumers.get_or_insert(assumption, []).push(reliance)
}

pub fn Graph.add_copy(edit self, original: Size, copier: Size) {
  require original < @size(), copier < @size(), not @is_stale(original)

  @nodes[original].copiers.push(copier)
}

// Returns the compilations that this makes stale. The assumption may then be made again.
pub fn Graph.invalidate(edit self, assumption: Str) -> List<Reliance> {
  var reached = @assumers.swap_remove(assumption) else [], affected = List<Reliance>(), next = 0
  while next < reached.size {
    reliance = reached[next]
    next += 1
    if @nodes[reliance.compilation].is_stale { continue }

    @nodes[reliance.compilation].is_stale = true
    for copier in @nodes[reliance.compilation].copiers {
      reached.push(Reliance { compilation: copier, made_in: reliance.made_in })
    }

    affected.push(reliance)
  }

  affected
}
