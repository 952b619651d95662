// The logs and helpers that several of this folder's files use.
import server/scenarios { run_command }

pub const shop_log: [u8] = embed "../../examples/shop.txt"

pub const retired_log =
  "0 compile 1 f\n0 assume 1 shape 1\n5000 install 1\n" + "8000 retire 1\n9000 invalidate shape 1\n"

pub const alike_reasons: List<Text> = [
  "abba", "aba", "c", "ab and ba", "abbas", "Abba", "ab*ba", "b",
]

// Each reason in turn discards a new compilation of f, which is never installed.
pub fn discards_of_f(reasons: Str) -> Text {
  var input = ""
  for id, reason in reasons.words().list() {
    input.add("{id * 1000} compile {id} f\n{(id + 1) * 1000} discard {id} {reason}\n")
  }

  input
}

pub fn cut_warning(line: Int) -> Text {
  "deopts: line {line} has no line ending and may be cut off, so it was left out\n"
}

// The last column of the table of triggers, where all are stated reasons.
pub fn reason_rows(options: Str, input: Str) -> List<Text> {
  run_command(options, input: input).stdout
    .lines()
    .filter_map(line => line.cut_text("stated reason: ").1.map(name => copy name))
}

// The lines of a report, without the blanks that line up its columns.
pub fn unaligned_lines(report: Str) -> List<Text> {
  report.lines().map(line => line.words().list().join(" "))
}
