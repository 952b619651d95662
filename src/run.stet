// What happened in one run of the runtime, once its log has been replayed.
import ./log { Micros }
import ./names { Name, Names }
import ./reliance { Reliance }

// Why code was thrown away. A stated reason is never the same trigger as an assumption, even if
// they're spelled alike.
pub type Trigger = broken(assumption: Name) | stated(reason: Name)

// A point in the log. Lines put events with equal times in order.
pub data Mark { at: Micros, line: Int }

pub type Fate =
  | live
  | retired(Mark)
  // `through` is the copied function that made the broken assumption, if another function did.
  | discarded(Mark, Trigger, through: Name?)

pub data Compilation {
  id: Text,
  function: Name,
  started: Mark,
  installed: Mark? = none,
  fate: Fate = :live,
} where is_in_order(started, installed, fate)

// A compilation starts before anything else happens to it.
fn is_in_order(started: Mark, installed: Mark?, fate: Fate) -> Bool {
  (installed else started).at >= started.at and match fate {
    :live => true
    :retired(ended) | :discarded(ended, _, _) =>
      ended.at >= started.at and ended.line > started.line
  }
}

// The copy that one `inline` line made. Copies and compilations are numbered from 0, in the order
// of their lines.
pub data Inlining {
  function: Name,
  compilation: Size,  // the one that it's part of
  host: Size?,        // the copy of source that it's directly in, if any
  original: Size?,    // the compilation that was copied, or none for a copy of source
}

pub data Run {
  names: Names,
  start: Micros,
  end: Micros,
  has_end_line: Bool,               // without one, `end` is only the time of the last event
  compilations: List<Compilation>,  // in the order that they started
  inlinings: List<Inlining>,
  reached: List<Reliance>,  // for each compilation that a break reached, even after it had ended
  invalidations: Int,
  harmless_invalidations: Int,  // those that discarded nothing
}

pub fn Trigger.name(self) -> Name {
  claim self == :broken(result) or self == :stated(result)

  (:broken(name) | :stated(name)) = self
  name
}

pub fn Compilation.ended(self) -> Mark? {
  match @fate {
    :live => none
    :retired(mark) | :discarded(mark, _, _) => mark
  }
}

// Code that's discarded before it's installed keeps the compiler busy until the install, if the log
// has one.
pub fn Compilation.compile_time(self, run_end: Micros) -> Micros {
  finished = @installed else @ended()
  (finished?.at else run_end) - @started.at
}
