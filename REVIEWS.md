# Reviews

## 2027-01-07, at ba3e718: no bug found

### What was tried
All of it was run through the built program.
- The 24 given cases pass.
- About 8,900 random logs agree with a model that was written for this review, on `--culprits`,
  `--trigger` and the summary's table of triggers. They had equal times, nested copies, tied routes,
  overlapping patterns, `--top` and `--rounds`.
- Names with commas, `*`, `>`, `=`, a leading dash, tabs, escapes and Persian, and wrong options.
- Empty logs, times of 0 and 2^63 - 1, a second run after `end`, a tail of NULs and a 500 MB line.
- A log that's still being written (300 runs), and one whose cut line is finished during the
  warning. A link, a pipe, closed input or output, and the report piped back in.
- A million compilations, each with its own trigger. Each report took 2 to 4 s and up to 1.3 GB.

### For the owner to decide
None of these breaks a written rule, but each could mislead a user. The first matters most.

1. **A function can be discarded for ever with no loop reported, if its reason holds an address.**
   With `f` compiled and discarded 500 times, each for `guard failed at 0x…` with a new address, the
   summary says "Loops that never settle: none". `--culprits --join 'guard failed at *'` gives
   500 times, 1 function and **0 unsettled**. SPEC.md keeps different reasons out of one loop, but
   the user has just asked to see these as one trigger. Should the report point this case out?
2. **A `discard` or `retire` that's logged just before its `invalidate` hides the assumption.** Take
   three rounds of `compile`, `assume ID A` and `install`, each followed by
   `discard ID marked for deopt` and then `invalidate A`, both at one time. The loop is put down to
   `marked for deopt`, and `-t A` exits with 2. With `retire` there's no loop and no waste. The only
   hint is "3 invalidations, of which 3 discarded nothing". Should README.md tell those who convert
   logs to put the `invalidate` first?
3. **A function that's never needed again can be the top culprit.** In a 60 s log, a startup function
   that's discarded at 2 ms is charged 59,998 ms. It outranks one that was slow for 5,001 ms until it
   was compiled again. README.md warns of this, but the report doesn't.
4. **A joined row's *unsettled* can be more than its *functions*.** One function that's discarded six
   times, for `r0` and `r1` in turn, gives 1 function and 2 unsettled with `--culprits --join 'r*'`.
   This is the open question in NOTES.md.

The limits that the owner has already settled (baseline code, one long early gap and a coarse clock)
behave as README.md says.

### Slow only on unlikely input
- A 4 MB assumption that's made and broken three times, discarding 120,000 compilations in all,
  takes 23 s for the summary and 44 s for `--culprits`. It takes 0.2 s if it breaks once, as in
  test/large.sh, or if the name has 4 KB.
- As README.md warns, 1,000 patterns took `--culprits` from 4 s to 10 s on a million compilations,
  and a chain of 5,000 copies (a 311 KB log) gave 95 MB of routes.
