# Notes

## Open questions
None.

## Rules that must always hold
1. Breaking an assumption discards every live compilation that relied on it, even through copies of
   copies, and nothing else.
2. Discards for different reasons never count as one loop, even if `--join` gives them one row.
3. Each compilation's time counts as waste at most once.
4. A function is shown as fast exactly while it has live, installed code, and its history has no
   gaps.
5. A log that contradicts itself is refused, with the line at fault, and gives no report. A log
   that's well formed and doesn't contradict itself is accepted, wherever it's cut.
6. A line that may be cut off is no part of the log. It never changes a report, and is never left
   out without a warning.
7. Every slow moment of every function is charged to exactly one cause, and no fast moment to any,
   so the charges add up exactly to the histories' slow time. Retiring code that was never installed
   moves no charge.
8. A route names only copies that the log really made, each inside the one before.
9. `--join` changes only the rows of the triggers that match, in the summary's table of triggers and
   in `--culprits`. Any other trigger keeps its own row and figures, and each discard, with the slow
   time that's charged to it, is in exactly one row.
10. No discard is both in a loop and in the table of functions that are discarded for many triggers.

## Other rules
### Reading a log
- A UTF-8 byte-order mark at the start of the log is dropped. A part of one is a cut-off line.
- A last `end` line with no LF is whole even if blanks or a CR follow it, and can still be refused
  for contradicting the log. If its time is malformed or too large, it isn't whole, and is left out.
- The warning about a line that's left out comes before the report, or before any other message.
- Names are compared exactly, with case and inner blanks. An assumption and a stated reason are
  different triggers even if they're spelled alike.

### What the events do
- Code that's discarded before its `install` never runs.
- A compilation that's unfinished when the log ends counts as compiling time, and not as waste.
- Breaking an assumption that nobody relies on is allowed, and is counted in the summary, since it
  may be a misspelling.
- A function may have several live versions. A new one doesn't replace an old one without `retire`.
  If one line discards several of them, the slow time that follows counts once.
- A `discard` or `retire` doesn't affect copies of that code. They still rely on its assumptions,
  and their routes still go through it.
- A copy of a function's source has only the assumptions that are logged for that copy.
- Copies in a function's callers don't make it fast, and a function that's only ever inlined has no
  history.

### What the reports show
- Other triggers in between don't split a loop.
- A discard's "in its copy of" names the last function on its route. A loop's "made in its copy of"
  lists those of all its discards, so in some rounds the function may have made the assumption
  itself.
- A route is as it stood at the break. What's logged later for unfinished code doesn't change it.
- A function that's copied into itself is named again in the route, as in `f > f`.
- In the summary, loops go by their waste, most first. Rows that tie go by their first compilation,
  which for a joined row is the earliest among all of its names' discards. Loops that tie go by
  their trigger's first compilation, and then by their own.
- A control character in a name, even a tab, is printed as U+FFFD, so different names can look
  alike. So are the invisible marks U+200E, U+200F and U+061C, except that a table leaves those out
  of an id or a function's name.
- In a history, a row whose id has more than 200 bytes isn't lined up with the others.
- Counts have commas, as in `and 4,997 more`. Line numbers don't.
- For a log with no compilations, the summary, `--culprits` and `--histories` print just "The log has
  no compilations.", and exit with 0.

### Options
- `--trigger` names every NAME that discarded nothing, once each, on lines of their own. A NAME
  that's asked for twice is reported twice.
- `--top` doesn't shorten a route, or a loop's "made in its copy of".
- A `*` in a name is ordinary text. A pattern can match one only with its own `*`.
- If `--join` is used with a report that it doesn't suit, that's the mistake that's told, even if
  other options clash too.
