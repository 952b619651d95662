import ./helpers { replayed }
import ./history { histories }

fn charged(text: Str) -> Text {
  run = replayed(text)
  find(histories(run))
    .map(charge => {
      cause = match charge.cause {
        :warm_up => "warm-up"
        :retirement => "retirement"
        :discard(:broken(name) | :stated(name), mark) =>
          "{run.names.text(name)} on line {mark.line}"
      }

      "{run.names.text(charge.function)} {charge.from}-{charge.to} {cause}"
    })
    .join(", ")
}

test "a function warms up until it's fast, or until a compilation of it is discarded" {
  expect charged("1 compile 1 f; 3 install 1; 9 end") == "f 1-3 warm-up"
  expect charged("1 compile 1 f; 9 end") == "f 1-9 warm-up"
  expect charged("1 compile 1 f; 3 discard 1 x; 9 end") == "f 1-3 warm-up, f 3-9 x on line 2"
  expect charged("1 compile 1 f; 1 install 1; 9 end") == ""
}

test "a discard is charged until the function is fast again, and for no other function" {
  expect charged(
    "0 compile 1 f; 0 install 1; 1 compile 2 g; 2 discard 1 x; 4 compile 3 f; 6 install 3; 9 end"
  ) == "f 2-6 x on line 4, g 1-9 warm-up"
}

test "code that was never installed takes over the charge when it's discarded" {
  expect charged("0 compile 1 f; 0 install 1; 2 discard 1 x; 3 compile 2 f; 5 discard 2 y; 9 end")
    == "f 2-5 x on line 3, f 5-9 y on line 5"
}

test "retiring code takes the charge only if an earlier line installed it" {
  late_install = each("", "3 install 1", "5 install 1")
  expect charged("1 compile 1 f; 3 retire 1; {late_install}; 9 end") == "f 1-9 warm-up"
  expect charged("1 compile 1 f; 3 install 1; 3 retire 1; 9 end")
    == "f 1-3 warm-up, f 3-9 retirement"
}

test "a canceled compilation leaves the charge where it was, even if it's discarded later" {
  canceled = "3 compile 2 f; 4 retire 2; {each("", "5 discard 2 y")}; 9 end"
  expect charged("0 compile 1 f; 0 install 1; 2 discard 1 x; {canceled}") == "f 2-9 x on line 3"
  expect charged("0 compile 1 f; 0 install 1; 2 retire 1; {canceled}") == "f 2-9 retirement"
}

test "a discard costs nothing while another version runs" {
  both = "0 compile 1 f; 0 install 1; 0 compile 2 f; 0 install 2"
  expect charged("{both}; 2 discard 1 x; 9 end") == ""
  expect charged("{both}; 2 discard 1 x; 5 retire 2; 9 end") == "f 5-9 retirement"
}

test "of lines with equal times, the last is charged" {
  both = "0 compile 1 f; 0 install 1; 0 compile 2 f"
  expect charged("{both}; 2 discard 1 x; 2 discard 2 y; 9 end") == "f 2-9 y on line 5"
  expect charged("{both}; 2 discard 2 y; 2 discard 1 x; 9 end") == "f 2-9 x on line 5"
  expect charged("{both}; 2 discard 2 y; 2 retire 1; 9 end") == "f 2-9 retirement"
}

test "ending code that had already ended changes nothing" {
  later = each("discard 1 y", "retire 1", "invalidate a")
  expect charged("0 compile 1 f; 0 assume 1 a; 0 install 1; 2 discard 1 x; 5 {later}; 9 end")
    == "f 2-9 x on line 4"
}

test "a line that discards several versions is charged once" {
  expect charged("0 compile 1 f; 0 assume 1 a; 0 compile 2 f; 0 assume 2 a; 0 invalidate a; 9 end")
    == "f 0-9 a on line 5"
}

test "a total can be larger than any one time" {
  run = replayed("0 compile 1 f; 0 compile 2 g; {Int.max_value()} end")
  expect total_time(find(histories(run))) == i128(Int.max_value()) * 2
}
