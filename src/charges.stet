// Charges each moment in which a function is slow to the line that last ended one of its
// compilations. Retiring code that was never installed doesn't count, since it slowed nothing.
part charge_rules

import ./history { History, Stretch, are_in_order }
import ./log { Micros }
import ./names { Name }
import ./run { Compilation, Mark, Trigger }

pub type Cause = warm_up | retirement | discard(Trigger, Mark)

// A part of a slow stretch that has one cause. It includes `from`, and stops just before `to`.
pub data Charge { function: Name, from: Micros, to: Micros, cause: Cause } where from < to

pub fn Charge.trigger(self) -> Trigger? {
  if @cause is :discard(trigger, _) { trigger } else { none }
}

pub fn Charge.mark(self) -> Mark? {
  if @cause is :discard(_, mark) { mark } else { none }
}

// Slow time, by the kind of its cause.
pub data Split { warm_up: i128, retirements: i128, discards: i128 }

data Ending { mark: Mark, cause: Cause }

// Returns each function's charges in turn.
pub fn find(histories: [History]) -> List<Charge> {
  proved require every history in histories { are_in_order(history.stretches) }
  proved require every i in 0..histories.size {
    every j in 0..i { histories[i].function != histories[j].function }
  }

  claim every history in histories { charges_once(result, history) }
  claim time_of(result) == histories.sum(history => slow_time(history.stretches))
  claim every charge in result {
    any history in histories { has_right_cause(charge, history) }
  }

  var charges = List<Charge>()
  for done, history in histories {
    invariant every i in 0..done { charges_once(charges, histories[i]) }

    // So far, the charges add up to the slow time of the histories that are done.
    invariant time_of(charges) == histories[..done].sum(each => slow_time(each.stretches))
    invariant every charge in charges {
      any i in 0..done { has_right_cause(charge, histories[i]) }
    }

    charges.append(charges_of(history))
  }

  charges
}

// Functions are slow side by side, so their total may not fit in an Int.
pub fn total_time(charges: [Charge]) -> i128 {
  claim result == time_of(charges)

  charges.sum(charge => i128(charge.to - charge.from))
}

pub fn split(charges: [Charge]) -> Split {
  claim result.warm_up + result.retirements + result.discards == time_of(charges)
  claim result.warm_up == time_of(charges.filter(charge => charge.cause is :warm_up))
  claim result.discards == time_of(charges.filter(charge => charge.cause is :discard(_, _)))

  Split {
    warm_up: total_time(charges.filter(charge => charge.cause is :warm_up)),
    retirements: total_time(charges.filter(charge => charge.cause is :retirement)),
    discards: total_time(charges.filter(charge => charge.cause is :discard(_, _))),
  }
}

fn charges_of(history: History) -> List<Charge> {
  proved require are_in_order(history.stretches)
  claim charges_once(result, history) and time_of(result) == slow_time(history.stretches)
  claim every charge in result { has_right_cause(charge, history) }

  endings =
    history.compilations.filter_map(ending_of).sorted_by(each => (each.mark.at, each.mark.line))
  var charges = List<Charge>()
  for stretch in history.stretches {
    invariant every charge in charges { has_right_cause(charge, history) }

    if stretch.speed == :slow { charges.append(divide(stretch, history.function, endings)) }
  }

  charges
}

fn ending_of(compilation: Compilation) -> Ending? {
  match compilation.fate {
    :live => none
    :retired(mark) => {
      // An `install` may still follow the `retire`, even at the same time.
      installed = try compilation.installed
      if installed.line < mark.line { Ending { mark, cause: :retirement } } else { none }
    }
    :discarded(mark, trigger, _) => Ending { mark, cause: :discard(trigger, mark) }
  }
}

// Cuts the stretch wherever a compilation ends in it. The endings are in the log's order.
fn divide(stretch: Stretch, function: Name, endings: [Ending]) -> List<Charge> {
  proved require stretch.from <= stretch.to, are_sorted(endings)
  claim every at: Int {
    times_charged(result, function, at) == if stretch.from <= at < stretch.to { 1 } else { 0 }
  }

  claim time_of(result) == stretch.to - stretch.from
  claim every charge in result {
    charge.function == function and follows_last(charge, endings)
  }

  var charges = List<Charge>(), from = stretch.from
  while from < stretch.to {
    invariant stretch.from <= from <= stretch.to and time_of(charges) == from - stretch.from

    // The charges so far cover the stretch up to `from`, with no gap and no overlap.
    invariant every at: Int {
      times_charged(charges, function, at) == if stretch.from <= at < from { 1 } else { 0 }
    }

    invariant every charge in charges {
      charge.function == function and follows_last(charge, endings)
    }

    passed = endings.partition_point(ending => ending.mark.at <= from)
    cause = endings[..passed].last()?.cause else Cause.warm_up
    to = min(endings.get(passed)?.mark.at else stretch.to, stretch.to)
    charges.push(Charge { function, from, to, cause })
    from = to
  }

  charges
}

spec fn are_sorted(endings: [Ending]) -> Bool {
  every i in 0..endings.size {
    every j in 0..i {
      endings[j].mark.at < endings[i].mark.at
        or (endings[j].mark.at == endings[i].mark.at
          and endings[j].mark.line <= endings[i].mark.line)
    }
  }
}

// Whether the first `passed` endings come by the charge's start, the rest come after its end, and
// the last of those that have passed is its cause.
spec fn follows(charge: Charge, endings: [Ending], passed: Int) -> Bool {
  0 <= passed <= endings.size
    and (every i in 0..passed { endings[i].mark.at <= charge.from })
    and (every i in passed..endings.size { endings[i].mark.at >= charge.to })
    and charge.cause == if passed == 0 { Cause.warm_up } else { endings[passed - 1].cause }
}

spec fn follows_last(charge: Charge, endings: [Ending]) -> Bool {
  any passed in 0..=endings.size { follows(charge, endings, passed) }
}
