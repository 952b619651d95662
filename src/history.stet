// Each function's stretches of slow and fast execution.
import ./log { Micros }
import ./names { Name }
import ./run { Compilation, Run }

pub type Speed = slow | fast

// A span or a stretch includes `from`, and stops just before `to`.
data Span { from: Micros, to: Micros }
pub data Stretch { from: Micros, to: Micros, speed: Speed }

// The stretches run from the start of the function's first compilation to the end of the log.
pub data History { function: Name, compilations: List<Compilation>, stretches: List<Stretch> }

pub fn Stretch.length(self) -> Micros { @to - @from }

pub fn History.time_spent(self, speed: Speed) -> Micros {
  @stretches.sum(stretch => if stretch.speed == speed { stretch.length() } else { 0 })
}

// Whether the compilation's code is installed at that time, and hasn't been discarded or retired.
spec fn is_running(compilation: Compilation, at: Int) -> Bool {
  compilation.installed is some(installed) and installed.at <= at and match compilation.fate {
    :live => true
    :retired(ended) | :discarded(ended, _, _) => at < ended.at
  }
}

// Whether the stretches cover the time from the first compilation to the end, and are fast exactly
// while one of the compilations is running.
spec fn is_true_to(stretches: [Stretch], compilations: [Compilation], run_end: Int) -> Bool {
  compilations.size > 0
    and are_in_order(stretches)
    and is_unbroken(stretches, compilations[0].started.at)
    and end_of(stretches, compilations[0].started.at) == run_end
    and every stretch in stretches {
      every at in stretch.from..stretch.to {
        (stretch.speed == :fast) == any each in compilations { is_running(each, at) }
      }
    }
}

// Whether each function that was compiled has one history, which is true to all its compilations.
pub spec fn are_histories_of(all: [History], run: Run) -> Bool {
  (every each in run.compilations {
    any history in all { history.function == each.function }
  })
    and (every i in 0..all.size {
      every j in 0..i { all[i].function != all[j].function }
    })
    and every history in all {
      history.compilations == run.compilations.filter(each => each.function == history.function)
        and is_true_to(history.stretches, history.compilations, run.end)
    }
}

// Returns a history for each function, in the order that they were first compiled.
pub fn histories(run: Run) -> List<History> {
  claim are_histories_of(result, run)

  run.compilations.group_by(compilation => compilation.function).map((function, compilations) => {
    History { function, compilations, stretches: stretches_for(compilations, run.end) }
  })
}

fn stretches_for(compilations: [Compilation], run_end: Micros) -> List<Stretch> {
  claim is_true_to(result, compilations, run_end) by {
    unbroken_is_in_order(result, compilations[0].started.at)
  }

  spans = compilations.filter_map(compilation => installed_span(compilation, run_end))
  prove every at in 0..run_end {
    is_covered(spans, at) == any each in compilations { is_running(each, at) }
  }

  stretches_of(spans, compilations[0].started.at, run_end)
}

// Returns none for code that never ran.
fn installed_span(compilation: Compilation, run_end: Micros) -> Span? {
  from = (try compilation.installed).at
  to = compilation.ended()?.at else run_end
  if from < to { Span { from, to } } else { none }
}

spec fn end_of(stretches: [Stretch], start: Int) -> Int {
  if stretches.size == 0 { start } else { stretches[stretches.size - 1].to }
}

// Whether each stretch begins where the last one ended, has the other speed and isn't empty.
spec fn is_unbroken(stretches: [Stretch], start: Int) -> Bool {
  (stretches.size == 0 or stretches[0].from == start)
    and (every stretch in stretches { stretch.from < stretch.to })
    and every i in 1..stretches.size {
      stretches[i].from == stretches[i - 1].to and stretches[i].speed != stretches[i - 1].speed
    }
}

pub spec fn are_in_order(stretches: [Stretch]) -> Bool {
  every i in 0..stretches.size {
    stretches[i].from < stretches[i].to and every j in 0..i { stretches[j].to <= stretches[i].from }
  }
}

proof fn unbroken_is_in_order(stretches: [Stretch], start: Int) {
  require is_unbroken(stretches, start)
  claim are_in_order(stretches)

  if stretches.size > 0 { unbroken_is_in_order(stretches[..stretches.size - 1], start) }
}

spec fn is_covered(spans: [Span], at: Int) -> Bool {
  any span in spans { span.from <= at < span.to }
}

spec fn is_fast_where_covered(stretches: [Stretch], spans: [Span]) -> Bool {
  every stretch in stretches {
    every at in stretch.from..stretch.to { (stretch.speed == :fast) == is_covered(spans, at) }
  }
}

// Divides the time from `start` to `end` into stretches, which are fast wherever a span covers
// them.
fn stretches_of(spans: [Span], start: Micros, end: Micros) -> List<Stretch> {
  require start <= end, spans.all(span => span.from < span.to <= end)
  claim is_unbroken(result, start) and end_of(result, start) == end
  claim is_fast_where_covered(result, spans)

  ordered = spans.sorted_by(span => span.from)
  var stretches = List<Stretch>()
  for done, span in ordered {
    invariant is_unbroken(stretches, start) and start <= end_of(stretches, start) <= end
    invariant is_fast_where_covered(stretches, spans)

    // The stretches reach past every span that's done.
    invariant every i in 0..done { ordered[i].to <= end_of(stretches, start) }

    // Earlier spans have ended and later ones haven't begun, so the gap is slow.
    prove every at in end_of(stretches, start)..span.from { not is_covered(spans, at) }
    extend(edit stretches, start, span.from, :slow)
    prove is_fast_where_covered(stretches, spans)
    extend(edit stretches, start, span.to, :fast)
  }

  prove every span in spans { span.to <= end_of(stretches, start) }
  extend(edit stretches, start, end, :slow)
  stretches
}

// Gives this speed to whatever time before `to` the stretches don't cover yet.
fn extend(edit stretches: List<Stretch>, start: Micros, to: Micros, speed: Speed) {
  claim end_of(stretches, start) == max(end_of(old stretches, start), to)
  claim if is_unbroken(old stretches, start) { is_unbroken(stretches, start) }

  from = stretches.last()?.to else start
  if to <= from { return }

  if stretches.last()?.speed == speed {
    stretches[stretches.size - 1].to = to
  } else {
    stretches.push(Stretch { from, to, speed })
  }
}
