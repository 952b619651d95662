// The full history of one function, as text.
import ./history { History }
import ./names { Names }
import ./run { Compilation, Fate, Run }
import ./tables { table_of }
import ./wording { describe, millis, name_in_cell, name_in_text }

pub fn render(history: History, run: Run) -> Text {
  stretches = table_of(
    [("from ms", :right), ("to ms", :right), ("length ms", :right), ("speed", :left)],
    history.stretches.map(each => [
      millis(each.from),
      millis(each.to),
      millis(each.length()),
      each.speed.name,
    ]),
  )

  compilations = table_of(
    [
      ("id", :left),
      ("line", :right),
      ("started ms", :right),
      ("compiling ms", :right),
      ("ended ms", :right),
      ("fate", :left),
    ],
    history.compilations.map(compilation => compilation_row(compilation, run)),
  )

  "History of {name_in_text(history.function, run.names)}\n{stretches}\n{compilations}"
}

fn compilation_row(compilation: Compilation, run: Run) -> List<Text> {
  [
    compilation.id,  // Like any cell, this is made safe by `table_of`.
    "{compilation.started.line}",
    millis(compilation.started.at),
    millis(compilation.compile_time(run.end)),
    compilation.ended().map(mark => millis(mark.at)) else "-",
    describe_fate(compilation, run.names),
  ]
}

fn describe_fate(compilation: Compilation, names: Names) -> Text {
  match compilation.fate {
    :live => if compilation.installed is none { "still compiling" } else { "live" }
    :retired(_) => "retired"
    :discarded(_, trigger, none) => describe(trigger, names)
    :discarded(_, trigger, some(function)) =>
      "{describe(trigger, names)} (in its copy of {name_in_cell(function, names)})"
  }
}
