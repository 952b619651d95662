// What some triggers cost, line by line and function by function, as text.
import ./analysis { Analysis }
import ./charges
import ./costs { Cost, is_whole }
import ./loops { Outcome }
import ./names { Name, Names }
import ./routes { Routes }
import ./run { Mark, Trigger }
import ./shortening { Top, top_table }
import ./waste { Group }
import ./wording { count, describe, end_warning, millis, name_in_cell }

pub data NothingDiscarded { names: List<Text> }

// How each loop came out, by its trigger and its function.
type Outcomes = Map<(Trigger, Name), Outcome>

pub fn render(take analysis: Analysis, asked: [Text], top: Top?) -> Text {
  proved require analysis.is_sound()

  Analysis { run, histories, groups, loops, .. } = take analysis
  chosen = positions_of(asked, groups, run.names)
  charged = charges.find(histories)
  proof costs.all_have_groups(run, histories, groups, charged)
  culprits = costs.by_group(groups, charged, trigger => trigger)
  outcomes = Map.of(loops, each => ((each.trigger, each.function), each.outcome))
  unsettled = Set.of(loops.filter(each => each.is_unsettled()).map(each => each.trigger))
  routes = Routes.of(run)
  chosen
    .map(index => {
      culprit = culprits[index]
      functions = functions_table(culprit, routes, outcomes, run.names, top)
      warning = end_warning(run, unsettled.has(culprit.key))
      "{overview(culprit, run.names)}{warning}\n{lines_table(culprit, top)}\n{functions}"
    })
    .join("\n")
}

// A name may be both an assumption and a stated reason.
fn positions_of(asked: [Text], groups: [Group<Trigger>], names: Names) -> List<Size> {
  var positions = Map<Trigger, Size>(), chosen = List<Size>(), unknown = Set<Text>()
  for index, group in groups { positions[group.key] = index }
  for text in asked {
    triggers: List<Trigger> = match names.find(text) {
      some(name) => [:broken(name), :stated(name)]
      none => []
    }

    named = triggers.filter_map(trigger => positions.get(trigger))
    if named.is_empty() { unknown.add(text) }
    chosen.append(named)
  }

  if not unknown.is_empty() { fail NothingDiscarded { names: unknown.keys() } }
  chosen
}

fn overview(culprit: Cost<Trigger>, names: Names) -> Text {
  discards = count(culprit.discards.size, "discard")
  """
    Cost of {describe(culprit.key, names)}
    It left functions slow for {millis(culprit.slow_time)} ms, and wasted {millis(culprit.waste)} ms in {discards}.

    """
}

fn lines_table(culprit: Cost<Trigger>, top: Top?) -> Text {
  proved require is_whole(culprit)

  top_table(
    [
      ("at ms", :right),
      ("line", :right),
      ("discards", :right),
      ("slow ms", :right),
      ("wasted ms", :right),
    ],
    costs.by_line(culprit),
    top,
    line_row,
  )
}

fn line_row(cost: Cost<Mark>) -> List<Text> {
  [
    millis(cost.key.at),
    "{cost.key.line}",
    cost.discards.size.with_commas(),
    millis(cost.slow_time),
    millis(cost.waste),
  ]
}

fn functions_table(
  culprit: Cost<Trigger>,
  routes: Routes,
  outcomes: Outcomes,
  names: Names,
  top: Top?,
) -> Text {
  proved require is_whole(culprit)

  top_table(
    [
      ("slow ms", :right),
      ("wasted ms", :right),
      ("discards", :right),
      ("loop", :left),
      ("route", :left),
    ],
    costs.by_function(culprit),
    top,
    cost => function_row(cost, routes, outcomes.get((culprit.key, cost.key)), names),
  )
}

fn function_row(cost: Cost<Name>, routes: Routes, outcome: Outcome?, names: Names) -> List<Text> {
  last = cost.discards.max_by(each => (each.discarded.line, each.started.line))
    else panic("a cost has a discard")
  [
    millis(cost.slow_time),
    millis(cost.waste),
    cost.discards.size.with_commas(),
    describe_outcome(outcome),
    routes.names(last).map(name => name_in_cell(name, names)).join(" > "),
  ]
}

table describe_outcome(outcome: Outcome?) -> Str {
  none               => "-"
  some(:still_going) => "still going"
  some(:stopped)     => "stopped"
  some(:settled)     => "settled"
}
