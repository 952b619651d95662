// Counts each discarded compilation's time as waste, under the one trigger that threw it away.
import ./log { Micros }
import ./names { Name }
import ./run { Compilation, Mark, Run, Trigger }

pub data Discard {
  function: Name,
  trigger: Trigger,
  through: Name?,
  started: Mark,
  discarded: Mark,
  waste: Micros,
} where started.line < discarded.line

// All the discards that share a key, such as their trigger.
pub data Group<K> { key: K, discards: List<Discard> }

fn discard_of(compilation: Compilation, run_end: Micros) -> Discard? {
  claim result == discard_for(compilation)

  :discarded(discarded, trigger, through) = compilation.fate else return none
  Discard {
    function: compilation.function,
    trigger,
    through,
    started: compilation.started,
    discarded,
    waste: compilation.compile_time(run_end),
  }
}

// The time that one compilation wasted, written from README.md and not from `compile_time`.
pub spec fn waste_for(compilation: Compilation) -> Int {
  :discarded(discarded, _, _) = compilation.fate else return 0
  (compilation.installed else discarded).at - compilation.started.at
}

pub spec fn discard_for(compilation: Compilation) -> Discard? {
  :discarded(discarded, trigger, through) = compilation.fate else return none
  Discard {
    function: compilation.function,
    trigger,
    through,
    started: compilation.started,
    discarded,
    waste: waste_for(compilation),
  }
}

// One discard for each compilation that was discarded.
pub spec fn all_discards(run: Run) -> [Discard] {
  claim result.sum(discard => discard.waste) == run.compilations.sum(each => waste_for(each)) by {
    waste_adds_up(run.compilations)
  }

  run.compilations.filter_map(each => discard_for(each))
}

proof fn waste_adds_up(compilations: [Compilation]) {
  claim compilations.filter_map(each => discard_for(each)).sum(discard => discard.waste)
    == compilations.sum(each => waste_for(each))

  if compilations.size > 0 { waste_adds_up(compilations[..compilations.size - 1]) }
}

// Whether each trigger has one group, which has all of its discards and no others.
pub spec fn are_groups_of(groups: [Group<Trigger>], discards: [Discard]) -> Bool {
  (every discard in discards {
    any group in groups { group.key == discard.trigger }
  })
    and (every i in 0..groups.size {
      every j in 0..i { groups[i].key != groups[j].key }
    })
    and every group in groups {
      group.discards.size > 0
        and group.discards == discards.filter(each => each.trigger == group.key)
    }
}

// The groups, and the discards in each, are in the order that they were first compiled.
pub fn groups_by_trigger(discards: [Discard]) -> List<Group<Trigger>> {
  claim are_groups_of(result, discards)
  claim every group in result {
    every discard in group.discards { discard.trigger == group.key }
  }

  // The groups have each discard's waste once, and nothing else.
  claim result.sum(group => group.discards.sum(discard => discard.waste))
    == discards.sum(discard => discard.waste)

  by_trigger = discards.group_by(discard => discard.trigger)
  proof sum_by_groups(discards, discard => discard.trigger, by_trigger, discard => discard.waste)
  by_trigger.map((trigger, same) => Group { key: trigger, discards: same })
}

pub fn discards_in(run: Run) -> List<Discard> {
  claim result == all_discards(run)

  run.compilations.filter_map(compilation => discard_of(compilation, run.end))
}

// Compilations can overlap, so their total may not fit in an Int.
pub fn total_waste(discards: [Discard]) -> i128 {
  claim result == discards.sum(discard => discard.waste)

  discards.sum(discard => i128(discard.waste))
}

pub fn count_lines(discards: [Discard]) -> Size {
  Set.of(discards.map(discard => discard.discarded.line)).size
}

pub fn count_triggers(discards: [Discard]) -> Size {
  Set.of(discards.map(discard => discard.trigger)).size
}

pub fn count_functions(discards: [Discard]) -> Size {
  Set.of(discards.map(discard => discard.function)).size
}
