// How `--top` shortens a table or a list.
import unicode { Align }
import ./tables { table_of }

// How many entries of each table or list to show.
pub type Top = Int where it >= 1, "must be 1 or more"

// Has `write` put the first entries into words, and then says how many were left out.
pub fn shortened<T>(entries: [T], top: Top?, write: fn([T]) -> Text) -> Text {
  shown = entries.first_items(top else entries.size)
  left_out = entries.size - shown.size
  write(shown) + if left_out == 0 { "" } else { "  and {left_out.with_commas()} more\n" }
}

// A table of the first entries. The others' rows aren't made, so they can't widen a column.
pub fn top_table<T>(
  columns: [(Str, Align)],
  entries: [T],
  top: Top?,
  row: fn(T) -> List<Text>,
) -> Text {
  shortened(entries, top, shown => table_of(columns, shown.map(row)))
}
