// The triggers, ranked by the slow running that they caused, as text.
import ./charges { Charge }
import ./costs { Cost }
import ./history { History, are_histories_of }
import ./loops { RoundCount }
import ./run { Run, Trigger }
import ./waste { count_functions, count_lines }
import ./wording { Top, describe, millis, no_compilations, top_table }

pub fn render(run: Run, histories: [History], min_rounds: RoundCount, top: Top?) -> Text {
  proved require are_histories_of(histories, run)

  if histories.is_empty() { return no_compilations }

  charged = charges.find(histories)
  groups = waste.groups_by_trigger(run)
  if groups.is_empty() { return "{overview(charged)}\nCulprits: none\n" }

  proof costs.all_have_groups(run, histories, groups, charged)
  var unsettled = Map<Trigger, Int>()
  for found in loops.find(run, groups, histories, min_rounds) {
    if found.outcome != :settled { unsettled.increment(found.trigger) }
  }

  "{overview(charged)}\nCulprits, most slow time first\n" + top_table(
    [
      ("slow ms", :right),
      ("wasted ms", :right),
      ("times", :right),
      ("functions", :right),
      ("unsettled", :right),
      ("trigger", :left),
    ],
    costs.by_trigger(groups, charged),
    top,
    culprit => culprit_row(culprit, unsettled.get(culprit.key) else 0),
  )
}

fn overview(charged: [Charge]) -> Text {
  split = charges.split(charged)
  """
    Functions were slow for {millis(charges.total_time(charged))} ms in all.
    Of that, {millis(split.warm_up)} ms was warm-up, {millis(split.retirements)} ms followed retirements and {millis(split.discards)} ms followed discards.

    """
}

fn culprit_row(culprit: Cost<Trigger>, unsettled: Int) -> List<Text> {
  [
    millis(culprit.slow_time),
    millis(culprit.waste),
    count_lines(culprit.discards).with_commas(),
    count_functions(culprit.discards).with_commas(),
    unsettled.with_commas(),
    describe(culprit.key),
  ]
}
