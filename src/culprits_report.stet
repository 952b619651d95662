// The triggers, ranked by the slow running that they caused, as text.
import ./analysis { Analysis }
import ./charges { Charge }
import ./costs { Cost }
import ./joins { Joining, Label }
import ./names { Names }
import ./patterns { Pattern }
import ./shortening { Top, top_table }
import ./waste { count_functions, count_lines }
import ./wording { describe_row, end_warning, millis }

pub fn render(take analysis: Analysis, top: Top?, patterns: [Pattern]) -> Text {
  proved require analysis.is_sound()

  Analysis { run, histories, groups, loops, .. } = take analysis
  charged = charges.find(histories)
  if groups.is_empty() { return "{overview(charged)}\nCulprits: none\n" }

  proof costs.all_have_groups(run, histories, groups, charged)
  joining = Joining.of(groups, patterns, run.names)
  var unsettled = Map<Label, Int>()
  for found in loops {
    if found.is_unsettled() { unsettled.increment(joining.label_of(found.trigger)) }
  }

  rows = joins.rows(groups, joining)
  culprits = costs.by_group(rows, charged, trigger => joining.label_of(trigger))
  warning = end_warning(run, not unsettled.is_empty())
  "{overview(charged)}{warning}\nCulprits, most slow time first\n" + top_table(
    [
      ("slow ms", :right),
      ("wasted ms", :right),
      ("times", :right),
      ("functions", :right),
      ("unsettled", :right),
      ("trigger", :left),
    ],
    costs.ranked(culprits),
    top,
    culprit => culprit_row(culprit, unsettled.get(culprit.key) else 0, run.names),
  )
}

fn overview(charged: [Charge]) -> Text {
  split = charges.split(charged)
  """
    Functions were slow for {millis(charges.total_time(charged))} ms in all.
    Of that, {millis(split.warm_up)} ms was warm-up, {millis(split.retirements)} ms followed retirements and {millis(split.discards)} ms followed discards.

    """
}

fn culprit_row(culprit: Cost<Label>, unsettled: Int, names: Names) -> List<Text> {
  [
    millis(culprit.slow_time),
    millis(culprit.waste),
    count_lines(culprit.discards).with_commas(),
    count_functions(culprit.discards).with_commas(),
    unsettled.with_commas(),
    describe_row(culprit.key, culprit.discards, names),
  ]
}
