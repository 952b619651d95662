import ./helpers { replayed }
import ./history { histories }
import ./waste { discards_in, groups_by_trigger, total_waste }

fn loops_in(text: Str, min_rounds: RoundCount = 3) -> Text {
  run = replayed(text)
  find(run, groups_by_trigger(discards_in(run)), histories(run), min_rounds)
    .map(found => {
      cause = "{run.names.text(found.function)} {run.names.text(found.trigger.name())}"
      "{cause} {found.rounds.size}x {total_waste(found.discards)} {found.outcome.name}"
    })
    .join("; ")
}

// For each assumption in turn, f is compiled in 2 microseconds, and it breaks at the next multiple
// of 10.
fn cycles(assumptions: Str) -> Text {
  var text = ""
  for index, name in assumptions.words().list() {
    at = index * 10
    text.add("{at} compile {at} f; {at} assume {at} {name}; {at + 2} install {at}; ")
    text.add("{at + 10} invalidate {name}; ")
  }

  text
}

test "a loop needs enough rounds" {
  expect loops_in(cycles("a a")) == ""
  expect loops_in(cycles("a a"), min_rounds: 2) == "f a 2x 4 still_going"
  expect loops_in(cycles("a a a")) == "f a 3x 6 still_going"
}

test "discards for different reasons are never one loop" {
  expect loops_in(cycles("a b c a b c")) == ""
  expect loops_in("{cycles("a a")} 20 compile x f; 30 discard x a") == ""
  expect loops_in(cycles("a b a b c a b b")) == "f a 3x 6 still_going; f b 4x 8 still_going"
}

test "discards of different functions are never one loop" {
  expect loops_in("{cycles("a a")} 20 compile x g; 20 assume x a; 30 invalidate a") == ""
}

test "versions that existed side by side make one round" {
  versions = "0 compile 1 f; 0 compile 2 f; 0 compile 3 f; 0 assume 1 a; 0 assume 2 a; 0 assume 3 a"
  ending = each("5 invalidate a", "5 discard 1 x; 6 discard 2 x; 7 discard 3 x")
  expect loops_in("{versions}; {ending}", min_rounds: 2) == ""
}

test "a version that outlives the others doesn't hide their rounds" {
  expect loops_in(
    "0 compile old f; 0 compile 1 f; 0 discard 1 x; 0 compile 2 f; 0 discard 2 x; 1 discard old x",
    2,
  ) == "f x 2x 1 still_going"
}

test "a loop settles once the function stays fast for over twice the longest gap" {
  recovered = "{cycles("a a a")} 30 compile x f; 35 install x"
  expect loops_in("{recovered}; 50 end") == "f a 3x 6 still_going"
  expect loops_in("{recovered}; 55 end") == "f a 3x 6 stopped"
  expect loops_in("{recovered}; 56 end") == "f a 3x 6 settled"
  expect loops_in("{recovered}; 56 discard x full; 99 end") == "f a 3x 6 settled"
}

test "a function that the runtime gave up on hasn't settled" {
  expect loops_in("{cycles("a a a")} 1000 end") == "f a 3x 6 stopped"
  expect loops_in(cycles("a a a b b b")) == "f a 3x 6 stopped; f b 3x 6 still_going"
}

test "only fast time after the last discard settles a loop" {
  steady = "0 compile base f; 0 install base; {cycles("a a a")}"
  expect loops_in("{steady} 50 end") == "f a 3x 6 still_going"
  expect loops_in("{steady} 51 end") == "f a 3x 6 settled"
}
