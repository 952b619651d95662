// How times, triggers and tables are written in the reports.
import printf
import unicode { Align }
import ./run { Trigger }

// Writes microseconds exactly, as milliseconds. A sum of times may not fit in an Int.
pub fn millis(micros: i128) -> Text {
  "{"{micros / 1000}".with_commas()}.{Int(micros % 1000).zero_pad(3)}"
}

pub fn count(number: Int, noun: Str) -> Text {
  "{number.with_commas()} {noun}{if number == 1 { "" } else { "s" }}"
}

// Names come from the log, so they mustn't be able to control the terminal.
pub fn safe(name: Str) -> Text { printf.replace_control_chars(name) }

pub fn describe(trigger: Trigger) -> Text {
  match trigger {
    :broken(assumption) => "broken assumption: {safe(assumption)}"
    :stated(reason) => "stated reason: {safe(reason)}"
  }
}

// Lays out indented rows under their headings. Names belong in the last column, so that a long one
// doesn't widen every row.
pub fn table_of(columns: [(Str, Align)], take rows: List<List<Text>>) -> Text {
  rows.insert(0, columns.map(((heading, _)) => "{heading}"))
  var text = ""
  for line in unicode.format_table(rows, columns.map(((_, align)) => align)).lines() {
    text.add("  {line}\n")
  }

  text
}

expect millis(0) == "0.000"
expect millis(1_234_005) == "1,234.005"
expect millis(i128(Int.max_value()) * 2000) == "18,446,744,073,709,551,614.000"
