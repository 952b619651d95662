import ./helpers { replayed }
import ./history { histories }

fn last_timeline(text: Str) -> Text {
  run = replayed(text)
  timeline(run, histories(run).last() else panic("the log has a function"))
}

test "a timeline is blank until the first compilation, and marks mixed cells" {
  expect last_timeline("100 invalidate a; 140 compile 1 f; 185 install 1; 400 retire 1; 420 end")
    == "|    ....+#####################..|"
}

test "a timeline fits the shortest and the longest run" {
  expect last_timeline("5 compile 1 f") == "|{" ".repeat(32)}|"
  expect last_timeline("0 compile 1 f; 1 install 1; 2 end") == "|{".".repeat(16)}{"#".repeat(16)}|"
  expect last_timeline("0 compile 1 f; 1 install 1; 9223372036854775807 end")
    == "|+{"#".repeat(31)}|"
}
