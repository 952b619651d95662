// How discarded code came to rely on the assumption that broke.
//
// A route can be as long as the log, so only the next step from each piece of code is kept, and
// routes are put together when they're asked for.
import ./names { Name }
import ./reliance { Reliance }
import ./run { Inlining, Run }
import ./waste { Discard }

pub type Routes {
  run: read Run,
  by_line: Map<Int, Size>,        // the compilation that each `compile` line started
  from_compilation: List<Size?>,  // the first copy on each compilation's route
  from_source: List<Size?>,       // the next copy after each copy of source
}
  claim every line, index in @by_line {
    index < @run.compilations.size and @run.compilations[index].started.line == line
  }
  claim leads_inward(@run.inlinings, @from_compilation, @from_source)

spec fn leads_inward(
  inlinings: [Inlining],
  from_compilation: [Size?],
  from_source: [Size?],
) -> Bool {
  (every compilation, next in from_compilation {
    if next is some(index) { is_in_compilation(inlinings, index, compilation) }
  })
    and every host, next in from_source {
      if next is some(index) { index < inlinings.size and inlinings[index].host == host }
    }
}

// Whether the copy was made straight into the compilation, and not into one of its copies.
pub spec fn is_in_compilation(inlinings: [Inlining], index: Int, compilation: Int) -> Bool {
  0 <= index < inlinings.size
    and inlinings[index].host is none
    and inlinings[index].compilation == compilation
}

// Whether the copy was made straight into the outer copy, or into the compilation that that's of.
pub spec fn is_in_copy(inlinings: [Inlining], index: Int, outer: Int) -> Bool {
  0 <= index < inlinings.size and 0 <= outer < inlinings.size and match inlinings[outer].original {
    some(original) => is_in_compilation(inlinings, index, original)
    none => inlinings[index].host is some(host) and host == outer
  }
}

// Whether the log made each of these copies inside the one before, and the first in the
// compilation.
pub spec fn is_nested(inlinings: [Inlining], compilation: Int, copies: [Size]) -> Bool {
  (copies.size == 0 or is_in_compilation(inlinings, copies[0], compilation))
    and every i in 1..copies.size { is_in_copy(inlinings, copies[i], copies[i - 1]) }
}

// Whether the names are those of the compilation's function, and then of copies that are nested in
// it.
pub spec fn is_route(names: [Name], run: Run, compilation: Int, copies: [Size]) -> Bool {
  0 <= compilation < run.compilations.size
    and is_nested(run.inlinings, compilation, copies)
    and names.size == copies.size + 1
    and names[0] == run.compilations[compilation].function
    and every i, index in copies { run.inlinings.get(index)?.function == names[i + 1] }
}

pub fn Routes.of(run: Run) -> Routes {
  claim identical(result.run, run)

  var by_line = Map<Int, Size>()
  for index, each in run.compilations { by_line[each.started.line] = index }

  var reliances: List<Reliance?> = List.filled(run.compilations.size, none)
  for reliance in run.reached { reliances[reliance.compilation] = reliance }

  var from_compilation: List<Size?> = List.filled(run.compilations.size, none)
  var from_source: List<Size?> = List.filled(run.inlinings.size, none)

  // Going backward settles a copy before its host, and leaves each host with its earliest way on.
  for index, inlining in reverse run.inlinings {
    if from_source[index] is none and not is_way_out(index, inlining, reliances) { continue }

    if inlining.host is some(host) {
      from_source[host] = index
    } else {
      from_compilation[inlining.compilation] = index
    }
  }

  Routes { run, by_line, from_compilation, from_source }
}

// Whether this copy made the assumption that its compilation was reached from, or is of compiled
// code that's one step nearer to it. Neither is true of a copy that was made after the break.
fn is_way_out(index: Size, inlining: Inlining, reliances: [Reliance?]) -> Bool {
  own = reliances[inlining.compilation] else return false
  original = inlining.original else return own.distance == 0 and own.source_copy == index
  reliances[original] is some(next)
    and next.origin == own.origin
    and next.distance + 1 == own.distance
}

// Returns the discarded function, and then each copy down to the one that made the assumption.
pub fn Routes.names(self, discard: Discard) -> List<Name> {
  claim any index, each in @run.compilations {
    each.started.line == discard.started.line
      and any copies: List<Size> { is_route(result, @run, index, copies) }
  }

  compilation = @by_line[discard.started.line]

  // A break may reach code after a `discard` line has ended it, but that's no part of the cause.
  copies: List<Size> = if discard.trigger is :broken(_) { @copies(compilation) } else { [] }
  [@run.compilations[compilation].function] + copies.map(index => @run.inlinings[index].function)
}

fn Routes.copies(self, compilation: Size) -> List<Size> {
  claim is_nested(@run.inlinings, compilation, result)

  var copies = List<Size>(), next = @from_compilation[compilation]
  while next is some(index) {
    invariant if next is some(inner) { is_nested(@run.inlinings, compilation, copies + [inner]) }

    copies.push(index)
    next = match @run.inlinings[index].original {
      some(original) => @from_compilation[original]
      none => @from_source[index]
    }
  }

  copies
}
