// What the summary, `--culprits` and `--trigger` all need to know about a run.
import ./history { History, are_histories_of }
import ./loops { Loop, RoundCount, has_one_cause }
import ./run { Run, Trigger }
import ./waste { Discard, Group, all_discards, are_groups_of, waste_for }

// The lists can be as long as the log, so a report takes those that it needs and drops the rest.
pub data Analysis {
  run: read Run,
  min_rounds: RoundCount,
  histories: List<History>,
  discards: List<Discard>,
  groups: List<Group<Trigger>>,
  loops: List<Loop>,
}

// Whether the parts agree with the run.
pub spec fn Analysis.is_sound(self) -> Bool {
  are_histories_of(@histories, @run)
    and @discards == all_discards(@run)
    and are_groups_of(@groups, all_discards(@run))
    and every found in @loops { has_one_cause(found) }
}

pub fn Analysis.of(run: Run, min_rounds: RoundCount) -> Analysis {
  claim identical(result.run, run) and result.is_sound()

  // The groups have each discarded compilation's time once, and nothing else.
  claim result.groups.sum(group => group.discards.sum(discard => discard.waste))
    == run.compilations.sum(each => waste_for(each))

  histories = history.histories(run)
  discards = waste.discards_in(run)
  groups = waste.groups_by_trigger(discards)
  found = loops.find(run, groups, histories, min_rounds)
  Analysis { run, min_rounds, histories, discards, groups, loops: found }
}
