// How slow time is charged, as README.md describes it. `find` claims all of it.
part of charges

pub spec fn is_slow(stretches: [Stretch], at: Int) -> Bool {
  any stretch in stretches { stretch.speed == :slow and stretch.from <= at < stretch.to }
}

pub spec fn slow_time(stretches: [Stretch]) -> Int {
  stretches.sum(stretch => if stretch.speed == :slow { stretch.to - stretch.from } else { 0 })
}

pub spec fn time_of(charges: [Charge]) -> Int { charges.sum(charge => charge.to - charge.from) }

pub spec fn times_charged(charges: [Charge], function: Name, at: Int) -> Int {
  charges.count(charge => charge.function == function and charge.from <= at < charge.to)
}

// Whether each of the function's slow moments is charged once, and no other moment is charged.
pub spec fn charges_once(charges: [Charge], history: History) -> Bool {
  every at: Int {
    times_charged(charges, history.function, at)
      == if is_slow(history.stretches, at) { 1 } else { 0 }
  }
}

// Whether it was retired before any line installed it. That slowed nothing, so it's never a cause.
pub spec fn is_canceled(compilation: Compilation) -> Bool {
  compilation.fate is :retired(mark)
    and not (compilation.installed is some(installed) and installed.line < mark.line)
}

pub spec fn has_ended_by(compilation: Compilation, at: Int) -> Bool {
  compilation.fate is :retired(mark) | :discarded(mark, _, _) and mark.at <= at
}

// Whether only canceled compilations ended after the mark, up to that time.
pub spec fn is_latest(mark: Mark, compilations: [Compilation], at: Int) -> Bool {
  mark.at <= at and every each in compilations {
    if each.fate is :retired(other) | :discarded(other, _, _)
        and other.at <= at
        and not is_canceled(each) {
      other.at < mark.at or (other.at == mark.at and other.line <= mark.line)
    }
  }
}

// Whether the cause is the latest line, up to that time, that ended one of the compilations and
// didn't just cancel it.
pub spec fn is_cause_at(cause: Cause, compilations: [Compilation], at: Int) -> Bool {
  match cause {
    :warm_up => every each in compilations { is_canceled(each) or not has_ended_by(each, at) }
    :retirement => any each in compilations {
      each.fate is :retired(mark) and not is_canceled(each) and is_latest(mark, compilations, at)
    }
    :discard(trigger, mark) => is_latest(mark, compilations, at) and any each in compilations {
      each.fate is :discarded(ended, reason, _) and ended == mark and reason == trigger
    }
  }
}

pub spec fn has_right_cause(charge: Charge, history: History) -> Bool {
  charge.function == history.function
    and every at in charge.from..charge.to { is_cause_at(charge.cause, history.compilations, at) }
}
