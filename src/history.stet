// Each function's stretches of slow and fast execution.
import ./log { Micros }
import ./run { Compilation, Run }

pub type Speed = slow | fast

// A span or a stretch includes `from`, and stops just before `to`.
data Span { from: Micros, to: Micros }
pub data Stretch { from: Micros, to: Micros, speed: Speed }

// The stretches run from the start of the function's first compilation to the end of the log.
pub data History { function: Text, compilations: List<Compilation>, stretches: List<Stretch> }

pub fn Stretch.length(self) -> Micros { @to - @from }

pub fn History.time_spent(self, speed: Speed) -> Micros {
  @stretches.sum(stretch => if stretch.speed == speed { stretch.length() } else { 0 })
}

// Returns a history for each function, in the order that they were first compiled.
pub fn histories(run: Run) -> List<History> {
  run.compilations.group_by(compilation => compilation.function).map((function, compilations) => {
    spans = compilations.filter_map(compilation => installed_span(compilation, run.end))
    History {
      function,
      compilations,
      stretches: stretches_of(spans, compilations[0].started.at, run.end),
    }
  })
}

// Returns none for code that never ran.
fn installed_span(compilation: Compilation, run_end: Micros) -> Span? {
  from = (try compilation.installed).at
  to = compilation.ended()?.at else run_end
  if from < to { Span { from, to } } else { none }
}

// Divides the time from `start` to `end` into stretches, which are fast wherever a span covers
// them.
fn stretches_of(spans: [Span], start: Micros, end: Micros) -> List<Stretch> {
  var stretches = List<Stretch>()
  for span in spans.sorted_by(span => span.from) {
    extend(edit stretches, start, span.from, :slow)
    extend(edit stretches, start, span.to, :fast)
  }

  extend(edit stretches, start, end, :slow)
  stretches
}

// Gives this speed to whatever time before `to` the stretches don't cover yet.
fn extend(edit stretches: List<Stretch>, start: Micros, to: Micros, speed: Speed) {
  from = stretches.last()?.to else start
  if to <= from { return }

  if stretches.last()?.speed == speed {
    stretches[stretches.size - 1].to = to
  } else {
    stretches.push(Stretch { from, to, speed })
  }
}
