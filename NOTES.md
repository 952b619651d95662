# Notes

## Open questions
- **What does the maintainers' log look like?** SPEC.md names its contents but no format, so this
  program defines one (see README.md). A real runtime's log needs converting to it.
- **Is the time of every discarded compilation wasted, even if its code ran for an hour?** We say
  yes, in full, since the log doesn't tell how much the code saved. Retired code is never waste.
- **When is something a loop, and when has it settled?** SPEC.md gives no numbers. We take three
  rounds as a loop. It has settled if the function then stayed fast for more than twice the longest
  time between two rounds.

## Rules that must always hold
1. Breaking an assumption discards every live compilation that relied on it, even through copies of
   copies.
2. Breaking an assumption discards nothing else.
3. Discards for different reasons never count as one loop.
4. Each compilation's time is charged as waste at most once.
5. A function is shown as fast exactly while it has installed code, and its history has no gaps.
6. A log that contradicts itself is refused, with the line at fault, and gives no report.
