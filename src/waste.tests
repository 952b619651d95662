import ./helpers { replayed }
import ./wording { describe }

fn waste_by_trigger(text: Str) -> Text {
  run = replayed(text)
  groups_by_trigger(discards_in(run))
    .map(
      group => "{describe(group.key, run.names)} {group.discards.size}x {total_waste(group.discards)}"
    )
    .join("; ")
}

const f_assumes_a = "0 compile 1 f; 0 assume 1 a; 10 install 1"

test "discards of different functions are grouped by their trigger" {
  g = "10 compile 2 g; 10 inline 2 1; 13 install 2"
  h = "13 compile 3 h; 13 assume 3 b; 14 install 3"
  expect waste_by_trigger("{f_assumes_a}; {g}; {h}; 20 invalidate b; 20 invalidate a")
    == "broken assumption: a 2x 13; broken assumption: b 1x 1"
}

test "a stated reason isn't the assumption of the same name" {
  expect waste_by_trigger(
    "{f_assumes_a}; 10 compile 2 f; 11 install 2; 20 invalidate a; 20 discard 2 a"
  ) == "broken assumption: a 1x 10; stated reason: a 1x 1"
}

test "a compilation is wasted once, however many things go wrong with it" {
  compiled = "0 compile 1 f; 0 assume 1 a; 0 assume 1 b; 0 inline 1 2 g; 0 assume 2 a; 10 install 1"
  expect waste_by_trigger(
    "{compiled}; 20 invalidate a; 20 invalidate b; 20 discard 1 full; 21 invalidate a"
  ) == "broken assumption: a 1x 10"
}

test "live and retired code isn't waste" {
  expect waste_by_trigger("{f_assumes_a}; {each("", "20 retire 1; 30 invalidate a")}") == ""
}

test "unfinished code wastes all the time that the compiler spent on it" {
  expect waste_by_trigger("0 compile 1 f; 4 discard 1 x; 9 end") == "stated reason: x 1x 4"
  expect waste_by_trigger("0 compile 1 f; 4 discard 1 x; 6 install 1; 9 end")
    == "stated reason: x 1x 6"
}

test "a total can be larger than any one time" {
  last = Int.max_value()
  expect waste_by_trigger("0 compile 1 f; 0 compile 2 f; {last} discard 1 x; {last} discard 2 x")
    == "stated reason: x 2x 18446744073709551614"
}
