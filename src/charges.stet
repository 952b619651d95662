// Charges each moment in which a function is slow to the line that last ended one of its
// compilations.
import ./history { History, Stretch }
import ./log { Micros }
import ./run { Compilation, Mark, Name, Trigger }

pub type Cause = warm_up | retirement | discard(Trigger, Mark)

// A part of a slow stretch that has one cause. It includes `from`, and stops just before `to`.
pub data Charge { function: Name, from: Micros, to: Micros, cause: Cause } where from < to

pub fn Charge.trigger(self) -> Trigger? {
  if @cause is :discard(trigger, _) { trigger } else { none }
}

pub fn Charge.mark(self) -> Mark? {
  if @cause is :discard(_, mark) { mark } else { none }
}

// Slow time, by the kind of its cause.
pub data Split { warm_up: i128, retirements: i128, discards: i128 }

data Ending { mark: Mark, cause: Cause }

// Returns each function's charges in turn.
pub fn find(histories: [History]) -> List<Charge> { histories.flat_map(charges_of) }

// Functions are slow side by side, so their total may not fit in an Int.
pub fn total_time(charges: [Charge]) -> i128 {
  charges.sum(charge => i128(charge.to - charge.from))
}

pub fn split(charges: [Charge]) -> Split {
  Split {
    warm_up: total_time(charges.filter(charge => charge.cause is :warm_up)),
    retirements: total_time(charges.filter(charge => charge.cause is :retirement)),
    discards: total_time(charges.filter(charge => charge.cause is :discard(_, _))),
  }
}

fn charges_of(history: History) -> List<Charge> {
  endings =
    history.compilations.filter_map(ending_of).sorted_by(each => (each.mark.at, each.mark.line))
  var charges = List<Charge>()
  for stretch in history.stretches {
    if stretch.speed == :slow { charges.append(divide(stretch, history.function, endings)) }
  }

  charges
}

fn ending_of(compilation: Compilation) -> Ending? {
  match compilation.fate {
    :live => none
    :retired(mark) => Ending { mark, cause: :retirement }
    :discarded(mark, trigger, _) => Ending { mark, cause: :discard(trigger, mark) }
  }
}

// Cuts the stretch wherever a compilation ends in it. The endings are in the log's order.
fn divide(stretch: Stretch, function: Name, endings: [Ending]) -> List<Charge> {
  var charges = List<Charge>(), from = stretch.from
  while from < stretch.to {
    passed = endings.partition_point(ending => ending.mark.at <= from)
    cause = endings[..passed].last()?.cause else Cause.warm_up
    to = min(endings.get(passed)?.mark.at else stretch.to, stretch.to)
    charges.push(Charge { function, from, to, cause })
    from = to
  }

  charges
}
