import ./analysis { Analysis }
import ./helpers { replayed }

fn churn_in(text: Str, min_rounds: RoundCount = 3) -> Text {
  run = replayed(text)
  analyzed = Analysis.of(run, min_rounds)
  find(analyzed.discards, analyzed.loops, min_rounds)
    .map(
      churn => "{run.names.text(churn.function)} {churn.discards.map(each => each.started.line)}"
    )
    .join("; ")
}

// Each reason in turn discards a new compilation of the function.
fn discards(function: Str, reasons: Str) -> Text {
  var text = ""
  for index, reason in reasons.words().list() {
    text.add("0 compile {function}{index} {function}; 0 discard {function}{index} {reason}; ")
  }

  text
}

test "it takes as many different triggers as a loop takes rounds" {
  expect churn_in(discards("f", "a b a b")) == ""
  expect churn_in(discards("f", "a b a c")) == "f [1, 3, 5, 7]"
  expect churn_in(discards("f", "a b"), 2) == "f [1, 3]"
  expect churn_in(discards("f", "a b c"), 4) == ""
}

test "an assumption and a reason that are spelled alike are two triggers" {
  expect churn_in("{discards("f", "a b")} 0 compile x f; 0 assume x a; 0 invalidate a")
    == "f [1, 3, 5]"
}

test "a loop's discards don't count, whether or not it settled" {
  ending = each("", "0 compile x f; 0 install x; 9 end")
  expect churn_in(discards("f", "a a a b c") + ending) == ""
  expect churn_in(discards("f", "a a b a c d") + ending) == "f [5, 9, 11]"
}

test "another function's loop takes no discard away" {
  expect churn_in(discards("g", "a a a") + discards("f", "a b c")) == "f [7, 9, 11]"
}

test "functions go by the earliest compilation among the discards that count" {
  first = "0 compile x f; 0 discard x z; 0 compile y f; 0 discard y z; 0 compile early g; "
  expect churn_in("{first}{discards("f", "a b")}{discards("g", "a")} 0 discard early c", 2)
    == "g [5, 10]; f [6, 8]"
}
