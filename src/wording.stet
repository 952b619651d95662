// How times, triggers and tables are written in the reports.
import printf
import unicode { Align }
import ./joins { Label }
import ./names { Names }
import ./run { Run, Trigger }
import ./waste { Discard, count_triggers }

// The line, if any, that ends a report's opening paragraph.
pub fn end_warning(run: Run, has_unsettled_loop: Bool) -> Str {
  if run.has_end_line or not has_unsettled_loop { return "" }

  "The log has no end line, so a loop may have settled after its last event.\n"
}

// Writes microseconds exactly, as milliseconds. A sum of times may not fit in an Int.
pub fn millis(micros: i128) -> Text {
  "{"{micros / 1000}".with_commas()}.{Int(micros % 1000).zero_pad(3)}"
}

pub fn count(number: Int, noun: Str) -> Text {
  "{number.with_commas()} {noun}{if number == 1 { "" } else { "s" }}"
}

// Names come from the log, so they mustn't be able to control the terminal.
pub fn safe(name: Str) -> Text { printf.replace_control_chars(name) }

pub fn describe(trigger: Trigger, names: Names) -> Text {
  match trigger {
    :broken(assumption) => describe_assumption(names.text(assumption))
    :stated(reason) => describe_reason(names.text(reason))
  }
}

fn describe_assumption(text: Str) -> Text { "broken assumption: {safe(text)}" }

fn describe_reason(text: Str) -> Text { "stated reason: {safe(text)}" }

// A joined row reads like a trigger whose name is the pattern, and says how many names it has.
pub fn describe_row(label: Label, discards: [Discard], names: Names) -> Text {
  family = match label {
    :own(trigger) => return describe(trigger, names)
    :assumptions(pattern) => describe_assumption(pattern.text())
    :reasons(pattern) => describe_reason(pattern.text())
  }

  "{family} ({count(count_triggers(discards), "name")})"
}

// A cell that's wider than a terminal can't be lined up, and would only fill other rows with
// blanks.
const max_aligned_bytes = 200

// Lays out indented rows under their headings. The last column isn't padded, so names belong there.
// A row with a very long cell anywhere else is left out of the alignment.
pub fn table_of(columns: [(Str, Align)], take rows: List<List<Text>>) -> Text {
  rows.insert(0, columns.map(((heading, _)) => "{heading}"))
  var long_lines = Map<Int, Text>()
  for index, edit row in rows {
    if row[..columns.size - 1].any(cell => cell.size > max_aligned_bytes) {
      long_lines[index] = unicode.format_table([replace(edit row, [])], []).trim_suffix("\n")
    }
  }

  var text = ""
  for index, line in unicode.format_table(rows, columns.map(((_, align)) => align)).lines() {
    text.add("  {long_lines.get(index) else line}\n")
  }

  text
}

// How many entries of each table or list to show.
pub type Top = Int where it >= 1, "must be 1 or more"

// Has `write` put the first entries into words, and then says how many were left out.
pub fn shortened<T>(entries: [T], top: Top?, write: fn([T]) -> Text) -> Text {
  shown = entries.first_items(top else entries.size)
  left_out = entries.size - shown.size
  write(shown) + if left_out == 0 { "" } else { "  and {left_out.with_commas()} more\n" }
}

// A table of the first entries. The others' rows aren't made, so they can't widen a column.
pub fn top_table<T>(
  columns: [(Str, Align)],
  entries: [T],
  top: Top?,
  row: fn(T) -> List<Text>,
) -> Text {
  shortened(entries, top, shown => table_of(columns, shown.map(row)))
}

expect millis(0) == "0.000"
expect millis(1_234_005) == "1,234.005"
expect millis(i128(Int.max_value()) * 2000) == "18,446,744,073,709,551,614.000"
