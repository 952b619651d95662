import ./helpers { replayed }

fn fates(text: Str) -> Text {
  Run { names, compilations, .. } = replayed(text)
  compilations
    .map(compilation => match compilation.fate {
      :live => "live"
      :retired(mark) => "retired at {mark.at}"
      :discarded(mark, :stated(reason), _) => "{names.text(reason)} at {mark.at}"
      :discarded(mark, :broken(assumption), none) => "{names.text(assumption)} broke at {mark.at}"
      :discarded(mark, :broken(assumption), some(function)) =>
        "{names.text(assumption)} broke at {mark.at} in {names.text(function)}"
    })
    .join(", ")
}

const f_assumes_a = "0 compile 1 f; 0 assume 1 a; 1 install 1"

test "a break discards every live version that made the assumption" {
  others = "2 compile 2 f; 2 assume 2 b; 2 install 2; 3 compile 3 f; 3 assume 3 a; 3 install 3"
  expect fates("{f_assumes_a}; {others}; 9 invalidate a") == "a broke at 9, live, a broke at 9"
}

test "a break reaches a caller through functions that were inlined at any depth" {
  expect fates("0 compile 1 f; 0 inline 1 2 g; 0 inline 2 3 h; 0 assume 3 a; 9 invalidate a")
    == "a broke at 9 in h"
}

test "a copy of a function's source doesn't share the assumptions of its compilations" {
  expect fates("{f_assumes_a}; 2 compile 2 g; 2 inline 2 3 f; 2 install 2; 9 invalidate a")
    == "a broke at 9, live"
  expect fates("{f_assumes_a}; 2 compile 2 g; 2 inline 2 3 f; 2 assume 3 b; 9 invalidate b")
    == "live, b broke at 9 in f"
}

test "a copy of compiled code outlives the original, and keeps its assumptions" {
  copied = "{f_assumes_a}; 2 compile 2 g; 2 inline 2 1; 3 install 2"
  expect fates("{copied}; 5 discard 1 full") == "full at 5, live"
  expect fates("{copied}; 5 discard 1 full; 9 invalidate a") == "full at 5, a broke at 9 in f"
  expect fates("{copied}; 5 retire 1; 9 invalidate a") == "retired at 5, a broke at 9 in f"
}

test "a break doesn't reach code that's compiled after it, even at the same time" {
  expect fates("0 invalidate a; {f_assumes_a}") == "live"
}

test "code that's discarded while it's being compiled stays discarded" {
  expect fates(
    "0 compile 1 f; 1 assume 1 a; 2 invalidate a; 3 assume 1 b; 4 install 1; 5 invalidate b"
  ) == "a broke at 2"
}

test "the first fate stands" {
  later = each("discard 1 full", "retire 1", "invalidate a")
  expect fates("{f_assumes_a}; 5 invalidate a; 9 {later}") == "a broke at 5"
  expect fates("{f_assumes_a}; 5 retire 1; 9 {later}") == "retired at 5"
}

test "a run spans its events, and counts the breaks that discarded nothing" {
  run = replayed(
    "4 compile 1 f; 4 assume 1 a; 5 invalidate a; 6 invalidate a; 7 invalidate b; 9 end"
  )
  expect (run.start, run.end, run.invalidations, run.harmless_invalidations) == (4, 9, 3, 2)
}

fn name_in(run: Run, text: Str) -> Name { run.names.find(text) else panic("the log has that name") }

test "a run keeps each copy, with what it's in" {
  run = replayed("{f_assumes_a}; 2 compile 2 g; 2 inline 2 x h; 2 inline x y i; 2 inline y 1")
  expect run.inlinings == [
    Inlining { function: name_in(run, "h"), compilation: 1, host: none, original: none },
    Inlining { function: name_in(run, "i"), compilation: 1, host: 0, original: none },
    Inlining { function: name_in(run, "f"), compilation: 1, host: 1, original: 0 },
  ]
}

test "a run keeps how a break reached each compilation, even one that had ended" {
  f = "0 compile 1 f; 0 inline 1 x h; 0 assume x a; 1 install 1"
  expect replayed("{f}; 2 compile 2 g; 2 inline 2 1; 3 retire 1; 4 invalidate a").reached == [
    Reliance { compilation: 0, origin: 0, source_copy: 0, distance: 0 },
    Reliance { compilation: 1, origin: 0, source_copy: 0, distance: 1 },
  ]
}

test "a log that contradicts itself is refused" {
  expect replayed("5 compile 1 f; 4 install 1") fails Contradiction.time_goes_back(5)
  expect replayed("5 end; 5 invalidate a") fails Contradiction.after_end
  expect replayed("0 compile 1 f; 0 retire 1; 0 compile 1 g") fails Contradiction.id_in_use("1")
  expect replayed("0 compile 1 f; 0 inline 1 1 g") fails Contradiction.id_in_use("1")
  expect replayed("0 compile 1 f; 0 inline 1 1") fails Contradiction.copy_of_unfinished("1")
  expect replayed(
    "{f_assumes_a}; 2 invalidate a; 3 compile 2 g; 3 inline 2 1"
  ) fails Contradiction.copy_of_stale("1")
}

test "an id has to be introduced before it's used" {
  use = each("assume 9 a", "inline 9 2 g", "inline 1 9", "install 9", "discard 9 full", "retire 9")
  expect replayed("0 compile 1 f; 0 {use}") fails Contradiction.unknown_id("9")
}

test "an inlined copy has no life of its own" {
  use = each("inline 1 2", "install 2", "discard 2 full", "retire 2")
  expect replayed("0 compile 1 f; 0 inline 1 2 g; 0 {use}") fails Contradiction.not_a_compilation(
    "2"
  )
}

test "installed code can't change" {
  change = each("assume 1 a", "assume 2 a", "inline 1 3 h", "inline 2 1", "install 1")
  expect replayed(
    "0 compile 1 f; 0 inline 1 2 g; 1 install 1; 2 {change}"
  ) fails Contradiction.already_installed("1")
}
