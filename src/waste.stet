// Charges each discarded compilation's time to the one trigger that threw it away.
import ./log { Micros }
import ./run { Compilation, Mark, Run, Trigger }

pub data Discard {
  function: Text,
  trigger: Trigger,
  through: Text?,
  started: Mark,
  discarded: Mark,
  waste: Micros,
}

// All the discards that share a trigger, in the order that they were compiled.
pub data Group { trigger: Trigger, discards: List<Discard> }

fn discard_of(compilation: Compilation, run_end: Micros) -> Discard? {
  claim (result is not none) == (compilation.fate is :discarded(_, _, _))
  claim if result is some(discard) {
    discard.function == compilation.function
      and compilation.fate is :discarded(_, cause, _)
      and discard.trigger == cause
  }

  :discarded(discarded, trigger, through) = compilation.fate else return none
  Discard {
    function: compilation.function,
    trigger,
    through,
    started: compilation.started,
    discarded,
    waste: compilation.compile_time(run_end),
  }
}

// The time to charge for one compilation, written from README.md and not from `compile_time`.
pub spec fn charge_for(compilation: Compilation) -> Int {
  :discarded(discarded, _, _) = compilation.fate else return 0
  (compilation.installed else discarded).at - compilation.started.at
}

pub fn groups_by_trigger(run: Run) -> List<Group> {
  claim every group in result {
    every discard in group.discards { discard.trigger == group.trigger }
  }

  claim every i in 0..result.size {
    every j in 0..i { result[i].trigger != result[j].trigger }
  }

  // The groups charge each discarded compilation's time once, and nothing else.
  claim result.sum(group => group.discards.sum(discard => discard.waste))
    == run.compilations.sum(each => charge_for(each))

  discards = discards_in(run)
  by_trigger = discards.group_by(discard => discard.trigger)
  proof sum_by_groups(discards, discard => discard.trigger, by_trigger, discard => discard.waste)
  by_trigger.map((trigger, same) => Group { trigger, discards: same })
}

fn discards_in(run: Run) -> List<Discard> {
  claim result.sum(discard => discard.waste) == run.compilations.sum(each => charge_for(each))

  var discards = List<Discard>()
  for index, compilation in run.compilations {
    invariant discards.sum(discard => discard.waste)
      == run.compilations[..index].sum(each => charge_for(each))

    if discard_of(compilation, run.end) is some(discard) { discards.push(discard) }
  }

  discards
}

// Compilations can overlap, so their total may not fit in an Int.
pub fn total_waste(discards: [Discard]) -> i128 {
  claim result == discards.sum(discard => discard.waste)

  discards.sum(discard => i128(discard.waste))
}
