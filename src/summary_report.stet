// The report on a whole run, as text.
import ./analysis { Analysis }
import ./churn { Churn }
import ./history { History, Speed }
import ./joins { Joining, Label }
import ./loops { Loop }
import ./names { Names }
import ./patterns { Pattern }
import ./run { Run, Trigger }
import ./shortening { Top, shortened, top_table }
import ./waste { Group, count_functions, count_lines, total_waste }
import ./wording { count, describe, describe_row, end_warning, millis, name_in_cell, name_in_text }

const timeline_width = 32

pub fn render(take analysis: Analysis, top: Top? = none, patterns: [Pattern] = []) -> Text {
  proved require analysis.is_sound()

  Analysis { run, min_rounds, histories, discards, groups, loops: found } = take analysis
  unsettled = found.filter(each => each.is_unsettled())
  settled = found.filter(each => not each.is_unsettled())

  var sections: List<Text> = [
    overview(run, histories, groups) + end_warning(run, not unsettled.is_empty()),
    loops_section("Loops that never settle", unsettled, run, top),
  ]
  if not settled.is_empty() {
    sections.push(loops_section("Loops that settled", settled, run, top))
  }

  churning = churn.find(discards, found, min_rounds)
  if not churning.is_empty() { sections.push(churn_section(churning, run.names, top)) }

  if not groups.is_empty() {
    joining = Joining.of(groups, patterns, run.names)
    sections.push(triggers_section(joins.rows(groups, joining), run.names, top))
  }

  sections.push(functions_section(run, histories, top))
  sections.join("\n")
}

fn overview(run: Run, histories: [History], groups: [Group<Trigger>]) -> Text {
  compilations = count(run.compilations.size, "compilation")
  invalidations = count(run.invalidations, "invalidation")
  discards = count(groups.sum(group => group.discards.size), "discard")
  compile_time = run.compilations.sum(each => i128(each.compile_time(run.end)))
  wasted = groups.sum(group => total_waste(group.discards))
  """
    The log covers {millis(run.end - run.start)} ms, with {compilations} of {count(histories.size, "function")}.
    It has {invalidations}, of which {run.harmless_invalidations.with_commas()} discarded nothing.
    Compiling took {millis(compile_time)} ms, of which {millis(wasted)} ms was wasted in {discards}.

    """
}

fn loops_section(title: Str, found: [Loop], run: Run, top: Top?) -> Text {
  if found.is_empty() { return "{title}: none\n" }

  wasted = found.sum(each => total_waste(each.discards))
  ranked = found.sorted_by(each => -total_waste(each.discards))
  entries = shortened(ranked, top, shown => shown.map(each => loop_entry(each, run)).join(""))
  "{title}: {found.size.with_commas()}, wasting {millis(wasted)} ms\n{entries}"
}

fn loop_entry(found: Loop, run: Run) -> Text {
  var lines: List<Text> = [describe(found.trigger, run.names)]
  copies = Set.of(found.discards.filter_map(discard => discard.through))
    .map(name => name_in_text(name, run.names))
  if not copies.is_empty() { lines.push("made in its copy of {copies.join(", ")}") }

  wasted = millis(total_waste(found.discards))
  period = "from {millis(found.rounds[0].at)} to {millis(found.last_discard)} ms"
  lines.push("{wasted} ms wasted in {count(found.rounds.size, "round")}, with discards {period}")
  quiet_time = millis(run.end - found.last_discard)
  match found.outcome {
    :still_going =>
      lines.push("still going: the last discard is {quiet_time} ms before the log ends")
    :stopped => {
      patience = millis(loops.patience_for(found.rounds))
      lines.push(
        "stopped, but in the {quiet_time} ms since, the function never stayed fast for over {patience} ms"
      )
    }
    :settled => {}
  }

  "  {name_in_text(found.function, run.names)}\n{lines.map(line => "    {line}\n").join("")}"
}

fn churn_section(churning: [Churn], names: Names, top: Top?) -> Text {
  "Discarded for many triggers, outside any loop\n" + top_table(
    [("wasted ms", :right), ("discards", :right), ("triggers", :right), ("function", :left)],
    churning.sorted_by(each => -total_waste(each.discards)),
    top,
    row => churn_row(row, names),
  )
}

fn churn_row(row: Churn, names: Names) -> List<Text> {
  [
    millis(total_waste(row.discards)),
    row.discards.size.with_commas(),
    row.trigger_count.with_commas(),
    name_in_cell(row.function, names),
  ]
}

fn triggers_section(rows: [Group<Label>], names: Names, top: Top?) -> Text {
  "Discards by trigger, most waste first\n" + top_table(
    [
      ("wasted ms", :right),
      ("times", :right),
      ("discards", :right),
      ("functions", :right),
      ("trigger", :left),
    ],
    rows.sorted_by(row => -total_waste(row.discards)),
    top,
    row => trigger_row(row, names),
  )
}

fn trigger_row(row: Group<Label>, names: Names) -> List<Text> {
  [
    millis(total_waste(row.discards)),
    count_lines(row.discards).with_commas(),
    row.discards.size.with_commas(),
    count_functions(row.discards).with_commas(),
    describe_row(row.key, row.discards, names),
  ]
}

fn functions_section(run: Run, histories: [History], top: Top?) -> Text {
  slow_times = histories.map(history => history.time_spent(:slow))
  "Functions, longest slow first (# fast, . slow, + both)\n" + top_table(
    [
      ("slow ms", :right),
      ("fast ms", :right),
      ("compiled", :right),
      ("timeline", :left),
      ("function", :left),
    ],
    List.filled_by(histories.size, index => index).sorted_by(index => -slow_times[index]),
    top,
    index => function_row(run, histories[index]),
  )
}

fn function_row(run: Run, history: History) -> List<Text> {
  [
    millis(history.time_spent(:slow)),
    millis(history.time_spent(:fast)),
    history.compilations.size.with_commas(),
    timeline(run, history),
    name_in_cell(history.function, run.names),
  ]
}

// Draws the whole run in equal cells. Those before the function's first compilation are blank.
fn timeline(run: Run, history: History) -> Text {
  var cells: [u8; timeline_width] = [' '; timeline_width]
  for stretch in history.stretches {
    symbol = symbol_for(stretch.speed)
    for index in cell_edge(run, stretch.from, :down)..cell_edge(run, stretch.to, :up) {
      cells[index] = if cells[index] == ' ' { symbol } else { '+' }
    }
  }

  "|{cells.utf8_lossy()}|"
}

fn cell_edge(run: Run, at: Int, rounding: Round) -> Int {
  (at - run.start).mul_div(timeline_width, run.end - run.start, rounding)
    else panic("a run that has a stretch isn't empty")
}

table symbol_for(speed: Speed) -> u8 {
  :slow => '.'
  :fast => '#'
}
