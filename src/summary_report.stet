// The report on a whole run, as text.
import ./history { History, Speed }
import ./run { Run }
import ./wording { millis, table_of }

const timeline_width = 32

pub fn render(run: Run, histories: [History]) -> Text {
  if histories.is_empty() { return "The log has no compilations.\n" }

  [overview(run, histories), functions_section(run, histories)].join("\n")
}

fn overview(run: Run, histories: [History]) -> Text {
  compilations = run.compilations.size.with_noun("compilation", "compilations")
  functions = histories.size.with_noun("function", "functions")
  invalidations = run.invalidations.with_noun("invalidation", "invalidations")
  "The log covers {millis(run.end - run.start)} ms, with {compilations} of {functions}.\n"
    + "It has {invalidations}, of which {run.harmless_invalidations.with_commas()} discarded nothing.\n"
}

fn functions_section(run: Run, histories: [History]) -> Text {
  var rows = histories.map(history => (history.time_spent(:slow), function_row(run, history)))
  rows.sort_by(((slow_time, _)) => -slow_time)
  "Functions, longest slow first (# fast, . slow, + both)\n" + table_of(
    [
      ("slow ms", :right),
      ("fast ms", :right),
      ("compiled", :right),
      ("timeline", :left),
      ("function", :left),
    ],
    rows.map(((_, row)) => row),
  )
}

fn function_row(run: Run, history: History) -> List<Text> {
  [
    millis(history.time_spent(:slow)),
    millis(history.time_spent(:fast)),
    history.compilations.size.with_commas(),
    timeline(run, history),
    history.function,
  ]
}

// Draws the whole run in equal cells. Those before the function's first compilation are blank.
fn timeline(run: Run, history: History) -> Text {
  var cells: [u8; timeline_width] = [' '; timeline_width]
  for stretch in history.stretches {
    symbol = symbol_for(stretch.speed)
    for index in cell_edge(run, stretch.from, :down)..cell_edge(run, stretch.to, :up) {
      cells[index] = if cells[index] == ' ' { symbol } else { '+' }
    }
  }

  "|{cells.utf8_lossy()}|"
}

fn cell_edge(run: Run, at: Int, rounding: Round) -> Int {
  (at - run.start).mul_div(timeline_width, run.end - run.start, rounding)
    else panic("a run that has a stretch isn't empty")
}

table symbol_for(speed: Speed) -> u8 {
  :slow => '.'
  :fast => '#'
}
