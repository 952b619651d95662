// The layout of the reports' tables.
import unicode { Align }

// A cell that's wider than a terminal can't be lined up, and would only fill other rows with
// blanks.
const max_aligned_bytes = 200

// The last column isn't padded, so its cells can be of any length.
fn can_line_up(row: [Text]) -> Bool {
  row[..row.size - 1].all(cell => cell.size <= max_aligned_bytes)
}

// The row's line, with no padding.
fn line_alone(row: List<Text>) -> Text { unicode.format_table([row], []).trim_suffix("\n") }

// Lays out indented rows under their headings. Names belong in the last column, since a row with a
// very long cell anywhere else isn't lined up.
//
// A cell may hold any text from the log. `unicode.format_table` replaces its control characters
// with U+FFFD, and leaves out its direction marks.
pub fn table_of(columns: [(Str, Align)], take rows: List<List<Text>>) -> Text {
  rows.insert(0, columns.map(((heading, _)) => "{heading}"))
  lines_alone = rows.map(row => if can_line_up(row) { none } else { some(line_alone(row)) })
  rows.retain(row => can_line_up(row))
  aligned = unicode.format_table(rows, columns.map(((_, align)) => align))

  // A row that has no line of its own takes the next of those that were lined up.
  var text = "", aligned_lines = aligned.split('\n')
  for alone in lines_alone {
    line = alone else aligned_lines.next() else panic("each row that was lined up has a line")
    text.add("  {line}\n")
  }

  text
}
