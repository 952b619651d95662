// The full history of one function, as text.
import ./history { History }
import ./log { Micros }
import ./run { Compilation, Fate }
import ./wording { describe, millis, safe, table_of }

pub fn render(history: History, run_end: Micros) -> Text {
  stretches = table_of(
    [("from ms", :right), ("to ms", :right), ("length ms", :right), ("speed", :left)],
    history.stretches.map(each => [
      millis(each.from),
      millis(each.to),
      millis(each.length()),
      each.speed.name,
    ]),
  )

  compilations = table_of(
    [
      ("id", :left),
      ("line", :right),
      ("started ms", :right),
      ("compiling ms", :right),
      ("ended ms", :right),
      ("fate", :left),
    ],
    history.compilations.map(compilation => compilation_row(compilation, run_end)),
  )

  "History of {safe(history.function)}\n{stretches}\n{compilations}"
}

fn compilation_row(compilation: Compilation, run_end: Micros) -> List<Text> {
  [
    compilation.id,
    "{compilation.started.line}",
    millis(compilation.started.at),
    millis(compilation.compile_time(run_end)),
    compilation.ended().map(mark => millis(mark.at)) else "-",
    describe_fate(compilation),
  ]
}

fn describe_fate(compilation: Compilation) -> Text {
  match compilation.fate {
    :live => if compilation.installed is none { "still compiling" } else { "live" }
    :retired(_) => "retired"
    :discarded(_, trigger, none) => describe(trigger)
    :discarded(_, trigger, some(function)) => "{describe(trigger)} (in its copy of {function})"
  }
}
