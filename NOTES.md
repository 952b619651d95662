# Notes

## Open questions
None.

## Rules that must always hold
1. Breaking an assumption discards every live compilation that relied on it, even through copies of
   copies.
2. Breaking an assumption discards nothing else.
3. Discards for different reasons never count as one loop, even if `--join` gives them one row.
4. Each compilation's time is charged as waste at most once.
5. A function is shown as fast exactly while it has installed code, and its history has no gaps.
6. A log that contradicts itself is refused, with the line at fault, and gives no report. A log
   that's well formed and doesn't contradict itself is accepted, wherever it's cut. A last line
   that's left out is no part of the log.
7. A line that may be cut off never changes a report, and is never left out without a warning.
8. The rule for a cut-off line changes nothing for a log that ends in a line ending.
9. Every slow moment of every function is charged to exactly one cause, and no fast moment to any,
   so the charges add up exactly to the histories' slow time.
10. A route names only copies that the log really made, each inside the one before.
11. `--join` changes only the rows of the summary's table of triggers and of `--culprits`. Each
    discard, and the slow time that's charged to it, is in exactly one row.
12. A trigger that matches no pattern keeps its own row, with the same figures.
13. Retiring code that was never installed moves no charge.
14. No discard is both in a loop and in the table of functions that are discarded for many triggers.

## Other rules
- Events with equal times happen in the order of their lines.
- A UTF-8 byte-order mark at the start of the log is dropped. A part of one is a cut-off line.
- A last `end` line with no LF is whole even if blanks or a CR follow it, and can still be refused
  for contradicting the log. If its time is malformed or too large, it isn't whole, and is left out.
- The warning about a line that's left out comes before the report, or before any other message.
- Names are compared exactly, with case and inner blanks. An assumption and a stated reason are
  different triggers even if they're spelled alike.
- A compilation's first discard or retirement stands. Later ones are accepted and change nothing.
- Retired code is never waste.
- Code that's discarded before its `install` never runs.
- An assumption can be made again after it breaks. Breaking one that nobody relies on is allowed,
  and is counted in the report, since it may be a misspelling.
- A function may have several live versions. A new one doesn't replace an old one without `retire`.
- A `discard` or `retire` doesn't affect copies of that code, and they still rely on its assumptions.
- Copying code that relied on an assumption that has since broken is a fault in the log.
- A copy of a function's source has only the assumptions that are logged for that copy.
- A loop that "stopped" gets the warning about a missing `end` line, like one that's still going.
- A function's history starts at its first `compile`. Copies in its callers don't make it fast, and
  a function that's only ever inlined has no history.
- If a compilation relied on a broken assumption in several ways, the report names the function
  that's the fewest compiled copies away, and of those the one whose `assume` line came first.
- A loop's "made in its copy of" lists the copies behind any of its discards. In other rounds the
  function may have made the assumption itself.
- A control character in a name, even a tab, is printed as U+FFFD, so different names can look alike.
- For a log with no compilations, the summary, `--culprits` and `--histories` print just "The log has
  no compilations.", and exit with 0.
- In a history, a row whose id has more than 200 bytes isn't lined up with the others.
- Other triggers in between don't split a loop. A function has at most one loop for each trigger.
- A compilation that's unfinished when the log ends counts as compiling time, and not as waste.
- In the summary, loops go by their waste, most first. Rows that tie go by their first compilation,
  and loops that tie go by their trigger's first, and then by their own.
- If one line discards several versions of a function, the slow time that follows counts once.
- A route is as it stood at the break. What's logged later for unfinished code doesn't change it.
- A route goes through a copy even if its original was retired or discarded before the break.
- A function that's copied into itself is named again in the route, as in `f > f`.
- `--trigger` names every NAME that discarded nothing, once each, on lines of their own. A NAME
  that's asked for twice is reported twice.
- Counts have commas, as in `and 4,997 more`. Line numbers don't.
- `--top` doesn't shorten a route, or a loop's "made in its copy of".
- A joined row that ties goes by the earliest compilation among all of its names' discards.
- A `*` in a name is ordinary text. A pattern can match one only with its own `*`.
- If `--join` is used with a report that it doesn't suit, that's the mistake that's told, even if
  other options clash too.
