// How discarded code came to rely on the assumption that broke.
//
// A route can be as long as the log, so only the next step from each piece of code is kept, and
// routes are put together when they're asked for.
import ./reliance { Reliance }
import ./run { Inlining, Name, Run }
import ./waste { Discard }

pub type Routes {
  from_compilation: List<Size?>,  // the first copy on each compilation's route
  from_source: List<Size?>,       // the next copy after each copy of source
}

pub fn Routes.of(run: Run) -> Routes {
  var reliances: List<Reliance?> = List.filled(run.compilations.size, none)
  for reliance in run.reached { reliances[reliance.compilation] = reliance }

  var from_compilation: List<Size?> = List.filled(run.compilations.size, none)
  var from_source: List<Size?> = List.filled(run.inlinings.size, none)

  // Going backward settles a copy before its host, and leaves each host with its earliest way on.
  for index, inlining in reverse run.inlinings {
    if from_source[index] is none and not is_way_out(index, inlining, reliances) { continue }

    if inlining.host is some(host) {
      from_source[host] = index
    } else {
      from_compilation[inlining.compilation] = index
    }
  }

  Routes { from_compilation, from_source }
}

// Whether this copy made the assumption that its compilation was reached from, or is of compiled
// code that's one step nearer to it. Neither is true of a copy that was made after the break.
fn is_way_out(index: Size, inlining: Inlining, reliances: [Reliance?]) -> Bool {
  own = reliances[inlining.compilation] else return false
  original = inlining.original else return own.distance == 0 and own.made_in == index
  reliances[original] is some(next)
    and next.origin == own.origin
    and next.distance + 1 == own.distance
}

// Returns the discarded function, and then each copy down to the one that made the assumption.
pub fn Routes.names(self, run: Run, discard: Discard) -> List<Name> {
  // A break may have reached this code later, but that isn't why it was discarded.
  if discard.trigger is :stated(_) { return [discard.function] }

  compilation = run.compilations.partition_point(each => each.started.line < discard.started.line)
  [discard.function] + @copies(run, compilation).map(index => run.inlinings[index].function)
}

fn Routes.copies(self, run: Run, compilation: Size) -> List<Size> {
  var route = List<Size>(), next = @from_compilation[compilation]
  while next is some(index) {
    route.push(index)
    next = match run.inlinings[index].original {
      some(original) => @from_compilation[original]
      none => @from_source[index]
    }
  }

  route
}
