// How times, counts, names and triggers are written in the reports.
//
// Names come from the log, so they mustn't be able to control the terminal. A report writes a
// function's name by `name_in_cell` if it goes in a table, and by `name_in_text` anywhere else. A
// trigger's description is safe in both places.
import printf
import ./joins { Label }
import ./names { Name, Names }
import ./run { Run, Trigger }
import ./waste { Discard, count_triggers }

// The line, if any, that ends a report's opening paragraph.
pub fn end_warning(run: Run, has_unsettled_loop: Bool) -> Str {
  if run.has_end_line or not has_unsettled_loop { return "" }

  "The log has no end line, so a loop may have settled after its last event.\n"
}

// Writes microseconds exactly, as milliseconds. A sum of times may not fit in an Int.
pub fn millis(micros: i128) -> Text {
  "{"{micros / 1000}".with_commas()}.{Int(micros % 1000).zero_pad(3)}"
}

pub fn count(number: Int, noun: Str) -> Text {
  "{number.with_commas()} {noun}{if number == 1 { "" } else { "s" }}"
}

fn safe(text: Str) -> Text { printf.replace_control_chars(text) }

pub fn name_in_text(name: Name, names: Names) -> Text { safe(names.text(name)) }

// `tables.table_of` makes every cell safe. Calling `safe` first would change the report, since that
// replaces the direction marks that a table leaves out.
pub fn name_in_cell(name: Name, names: Names) -> Str { names.text(name) }

pub fn describe(trigger: Trigger, names: Names) -> Text {
  match trigger {
    :broken(assumption) => describe_assumption(names.text(assumption))
    :stated(reason) => describe_reason(names.text(reason))
  }
}

fn describe_assumption(text: Str) -> Text { "broken assumption: {safe(text)}" }

fn describe_reason(text: Str) -> Text { "stated reason: {safe(text)}" }

// A joined row reads like a trigger whose name is the pattern, and says how many names it has.
pub fn describe_row(label: Label, discards: [Discard], names: Names) -> Text {
  family = match label {
    :own(trigger) => return describe(trigger, names)
    :assumptions(pattern) => describe_assumption(pattern.text())
    :reasons(pattern) => describe_reason(pattern.text())
  }

  "{family} ({count(count_triggers(discards), "name")})"
}

expect millis(0) == "0.000"
expect millis(1_234_005) == "1,234.005"
expect millis(i128(Int.max_value()) * 2000) == "18,446,744,073,709,551,614.000"
