// Charges each discarded compilation's time to the one trigger that threw it away.
import ./log { Micros }
import ./run { Compilation, Mark, Run, Trigger }

pub data Discard {
  function: Text,
  trigger: Trigger,
  through: Text?,
  started: Mark,
  discarded: Mark,
  waste: Micros,
}

// All the discards that share a trigger, in the order that they were compiled.
pub data Group { trigger: Trigger, discards: List<Discard> }

pub fn discard_of(compilation: Compilation, run_end: Micros) -> Discard? {
  :discarded(discarded, trigger, through) = compilation.fate else return none
  Discard {
    function: compilation.function,
    trigger,
    through,
    started: compilation.started,
    discarded,
    waste: compilation.compile_time(run_end),
  }
}

pub fn groups_by_trigger(run: Run) -> List<Group> {
  discards = run.compilations.filter_map(compilation => discard_of(compilation, run.end))
  discards
    .group_by(discard => discard.trigger)
    .map((trigger, same) => Group { trigger, discards: same })
}

// Compilations can overlap, so their total may not fit in an Int.
pub fn total_waste(discards: [Discard]) -> i128 { discards.sum(discard => i128(discard.waste)) }
