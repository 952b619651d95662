# Reviews

## 2027-01-07, at ba3e718: no bug found

### What was tried
All of it was run through the built program.
- The 24 given cases pass.
- About 8,900 random logs agree with a model that was written for this review, on `--culprits`,
  `--trigger` and the summary's table of triggers. They had equal times, nested copies, tied routes,
  overlapping patterns, `--top` and `--rounds`.
- Names with commas, `*`, `>`, `=`, a leading dash, tabs, escapes and Persian, and wrong options.
- Empty logs, times of 0 and 2^63 - 1, a second run after `end`, a tail of NULs and a 500 MB line.
- A log that's still being written (300 runs), and one whose cut line is finished during the
  warning. A link, a pipe, closed input or output, and the report piped back in.
- A million compilations, each with its own trigger. Each report took 2 to 4 s and up to 1.3 GB.

### For the owner to decide
None of these breaks a written rule, but each could mislead a user. The first matters most.

1. **A function can be discarded for ever with no loop reported, if its reason holds an address.**
   With `f` compiled and discarded 500 times, each for `guard failed at 0x…` with a new address, the
   summary says "Loops that never settle: none". `--culprits --join 'guard failed at *'` gives
   500 times, 1 function and **0 unsettled**. SPEC.md keeps different reasons out of one loop, but
   the user has just asked to see these as one trigger. Should the report point this case out?
2. **A `discard` or `retire` that's logged just before its `invalidate` hides the assumption.** Take
   three rounds of `compile`, `assume ID A` and `install`, each followed by
   `discard ID marked for deopt` and then `invalidate A`, both at one time. The loop is put down to
   `marked for deopt`, and `-t A` exits with 2. With `retire` there's no loop and no waste. The only
   hint is "3 invalidations, of which 3 discarded nothing". Should README.md tell those who convert
   logs to put the `invalidate` first?
3. **A function that's never needed again can be the top culprit.** In a 60 s log, a startup function
   that's discarded at 2 ms is charged 59,998 ms. It outranks one that was slow for 5,001 ms until it
   was compiled again. README.md warns of this, but the report doesn't.
4. **A joined row's *unsettled* can be more than its *functions*.** One function that's discarded six
   times, for `r0` and `r1` in turn, gives 1 function and 2 unsettled with `--culprits --join 'r*'`.
   This is the open question in NOTES.md.

The limits that the owner has already settled (baseline code, one long early gap and a coarse clock)
behave as README.md says.

### Slow only on unlikely input
- A 4 MB assumption that's made and broken three times, discarding 120,000 compilations in all,
  takes 23 s for the summary and 44 s for `--culprits`. It takes 0.2 s if it breaks once, as in
  test/large.sh, or if the name has 4 KB.
- As README.md warns, 1,000 patterns took `--culprits` from 4 s to 10 s on a million compilations,
  and a chain of 5,000 copies (a 311 KB log) gave 95 MB of routes.

## 2027-01-07, at 91f3923: a second review, no bug found

### What was tried
All of it was run through the built program, and was chosen to add to the review above.
- The whole summary and `--histories` agree byte for byte with a new model on 6,024 random logs, 24
  of them with up to 400,000 events. That covers the loops, "made in its copy of", the timeline and
  the order of ties in long tables.
- Every Unicode character but CR and LF, in names and ids. No control character or direction override
  reached the summary, `--histories` or `--culprits`. Also names that look like events, and long ids.
- UTF-16, Latin-1, CR endings and the same log twice are refused. A fault on line 4,400,000,031 is
  given its right number.
- Input or output that stalls for 400 s, a named pipe, non-blocking pipes and a terminal give the
  whole report. A signal that ends the run, a reset socket and a limit on the output's size never
  exit with 0.
- A large log that's appended to, renamed over or deleted while it's read gives the report of the
  log as it was opened. One that's emptied exits with 2.
- Ten more shapes of large log, of up to 400,000 compilations and 700 MB, such as eight copies in
  each compilation, 400,000 live versions and long names that differ only in the middle. Time grew
  about in line with size, and the slowest report took 7 s.

### For the owner to decide
None of these breaks a written rule, but each gives a misleading answer with no warning. The first
matters most.

5. **Functions that share a name are taken for one, and README.md doesn't say so.** Runtimes often
   log `<anonymous>`, or overloads under one name. Three such functions, each compiled and discarded
   once for `wrong map`, one after another, are reported as a loop that never settles. And if two are
   installed, and `invalidate A` discards one at 1 ms of a 60 s log, A is charged 0 ms. With different
   names it's charged 59,999 ms. Should README.md tell those who convert logs to make names unique?
6. **A loop can be "settled" though its function is slow for the rest of the run.** `invalidate A`
   discards `f` at 5, 15 and 25 ms. It's installed again at 31 ms, discarded at 52 ms for
   `too many recompiles`, and never compiled again in a 60 s log. The summary says "Loops that never
   settle: none", though `f` was fast for 33 ms in all. Only the table of functions shows that.
7. **Retiring an unfinished recompilation clears the culprit.** A breaks at 2 ms and discards `f`.
   A new `compile` at 3 ms gets a `retire` at 4 ms, with no `install`, and the log ends at 60 s.
   `--culprits` charges A 2 ms, and retirements 59,996 ms, which no row shows. That's the rule that
   was asked for, but a converter could well log a canceled compilation this way.
8. **A filter in front of the command defeats the rule for cut-off lines.** `grep` and `awk` add the
   missing LF. Take a log that's cut at `invalidate shape 1`, on the way to `shape 12`, and pipe it
   through `grep -v '^#'`. The code that relied on `shape 1` is reported as discarded. The program
   can't tell, but every real log goes through a converter. Should README.md say that a converter
   must leave out such a line?
9. **With no `end` line, a loop whose recovery is the last event never settles.** `f` is discarded
   at 50, 150 and 250 ms, and installed for good at 301 ms. An hour later the live or crashed run's
   log still says "still going", since its clock stops at 301 ms. Adding `3600000000 end` settles it.
   README.md gives both rules, but the report doesn't say that the log had no `end`.
