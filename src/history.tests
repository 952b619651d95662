import ./helpers { replayed }

fn stretches(text: Str) -> Text {
  run = replayed(text)
  histories(run)
    .map(history => {
      parts = history.stretches.map(each => "{each.speed.name} {each.from}-{each.to}")
      "{run.names.text(history.function)}: {parts.join(", ")}"
    })
    .join("; ")
}

test "a function is slow until its code is installed, and again once that's discarded" {
  expect stretches(
    "1 compile 1 f; 3 install 1; 5 discard 1 full; 6 compile 2 f; 7 install 2; 9 end"
  ) == "f: slow 1-3, fast 3-5, slow 5-7, fast 7-9"
}

test "a function stays fast while any version is installed" {
  both = "0 compile 1 f; 0 compile 2 f; 1 install 2; 2 install 1"
  expect stretches("{both}; 4 retire {each(1, 2)}; 9 end") == "f: slow 0-1, fast 1-9"
  expect stretches("{both}; 4 retire 1; 6 retire 2; 9 end") == "f: slow 0-1, fast 1-6, slow 6-9"
}

test "code that never ran makes nothing fast" {
  rest = each("1 retire 1; 2 install 1", "2 install 1; 2 retire 1", "2 retire 1", "9 install 1", "")
  expect stretches("0 compile 1 f; {rest}; 9 end") == "f: slow 0-9"
}

test "code that's replaced at once leaves no slow stretch" {
  expect stretches("0 compile 1 f; 0 install 1; 3 compile 2 f; 4 retire 1; 4 install 2; 9 end")
    == "f: fast 0-9"
}

test "each function has its own history, from its first compilation" {
  expect stretches(
    "0 compile 1 f; 1 install 1; 4 compile 2 g; 4 inline 2 1; 5 install 2; 9 compile 3 h"
  ) == "f: slow 0-1, fast 1-9; g: slow 4-5, fast 5-9; h: "
}
