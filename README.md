# deopts: optimized, discarded, optimized again

Reads a language runtime's compiler log and rebuilds each function's stretches of slow and fast
execution. It groups discards by their trigger, and reports the loops that never settle, the
assumption behind each and the compiling time that they wasted. It also ranks the triggers by the
slow running that they cause, and traces each one through the copies that spread it.

    stet build                                        # writes tmp/main
    tmp/main examples/shop.txt                        # the report below
    tmp/main examples/shop.txt --function Cart.total  # one function's stretches and compilations
    tmp/main --histories < examples/shop.txt          # the same for every function
    tmp/main examples/shop.txt --rounds 4             # it takes 4 rounds to make a loop, not 3
    tmp/main examples/shop.txt --top 20               # only the first 20 of each table and list
    tmp/main examples/shop.txt --culprits             # what to fix first
    tmp/main examples/shop.txt --trigger NAME         # what one trigger cost, and where
    tmp/main examples/shop.txt --join '* is constant' # one row for all the triggers that match

```
The log covers 2,000.000 ms, with 14 compilations of 4 functions.
It has 7 invalidations, of which 1 discarded nothing.
Compiling took 588.000 ms, of which 522.000 ms was wasted in 10 discards.

Loops that never settle: 2, wasting 395.000 ms
  Page.render
    broken assumption: TAX_TABLE is constant
    made in its copy of Tax.rate
    273.000 ms wasted in 3 rounds, with discards from 500.000 to 1,500.000 ms
    still going: the last discard is 500.000 ms before the log ends
  Cart.total
    broken assumption: TAX_TABLE is constant
    made in its copy of Tax.rate
    122.000 ms wasted in 3 rounds, with discards from 500.000 to 1,500.000 ms
    still going: the last discard is 500.000 ms before the log ends

Loops that settled: 1, wasting 36.000 ms
  Router.match
    broken assumption: no routes are added
    36.000 ms wasted in 3 rounds, with discards from 240.000 to 350.000 ms

Discards by trigger, most waste first
  wasted ms  times  discards  functions  trigger
    395.000      3         6          2  broken assumption: TAX_TABLE is constant
     91.000      1         1          1  stated reason: code cache is full
     36.000      3         3          1  broken assumption: no routes are added

Functions, longest slow first (# fast, . slow, + both)
  slow ms    fast ms  compiled  timeline                            function
  914.000    986.000         4  | ..+####...+####...+####...+##+.|  Page.render
  343.000  1,637.000         4  |+#######.+######.+######.+######|  Cart.total
   78.000  1,722.000         4  |   +++##########################|  Router.match
    4.000  1,996.000         2  |+###############################|  Money.round
```

It exits with 0 after a report, 1 for a faulty log (naming the line), 2 for a wrong option, an
unknown function, a trigger that discarded nothing or a file that can't be read, and 3 if the report
couldn't be written. If the report's reader stops early, as `head` does, it ends quietly with 141.

Only one of `--culprits`, `--trigger`, `--function` and `--histories` can be used at a time.
`--top N` keeps the first N entries of each table and each list of loops, and totals and headings
still count everything. It can't be used with `--function` or `--histories`.

## Many triggers, but no loop
A function that's discarded for a new reason each time, as when the reason holds an address, makes
no loop. The summary tells of it just before its discards by trigger:

```
Discarded for many triggers, outside any loop
  wasted ms  discards  triggers  function
      8.000         4         4  f
```

- Only discards that are in no loop, settled or not, count. A function is listed if those have at
  least `--rounds` different triggers.
- Rows go by waste, most first, then by the earliest `compile` line among those discards.
- `--top` shortens the table, and `--join` doesn't affect it. With no rows, it's left out.

## What to fix first, and where
`--culprits` ranks the triggers by the slow time that's charged to them. *Unsettled* counts a
trigger's loops that never settle.

```
Functions were slow for 1,339.000 ms in all.
Of that, 146.000 ms was warm-up, 0.000 ms followed retirements and 1,193.000 ms followed discards.

Culprits, most slow time first
    slow ms  wasted ms  times  functions  unsettled  trigger
  1,027.000    395.000      3          2          2  broken assumption: TAX_TABLE is constant
    100.000     91.000      1          1          0  stated reason: code cache is full
     66.000     36.000      3          1          0  broken assumption: no routes are added
```

`--trigger NAME`, or `-t`, has a row for each line on which that trigger discarded something, and
one for each function that it discarded. This is `-t 'TAX_TABLE is constant'`:

```
Cost of broken assumption: TAX_TABLE is constant
It left functions slow for 1,027.000 ms, and wasted 395.000 ms in 6 discards.

      at ms  line  discards  slow ms  wasted ms
    500.000    37         2  345.000    130.000
  1,000.000    46         2  340.000    135.000
  1,500.000    61         2  342.000    130.000

  slow ms  wasted ms  discards  loop         route
  724.000    273.000         3  still going  Page.render > Cart.total > Tax.rate
  303.000    122.000         3  still going  Cart.total > Tax.rate
```

The option can be repeated. NAME is matched exactly, and if it's both an assumption and a stated
reason, you get both reports, the assumption's first. Write one that begins with a dash as
`--trigger=-NAME`.

- **Slow time is elapsed time, summed over functions, whether or not they were called.** So it can
  be longer than the log, and a function that's no longer used can rank high.
- Each slow moment is **charged** to the latest line, up to then, that ended one of that function's
  compilations. A discard's charge goes to its trigger, even if the code was unfinished. A
  retirement's goes to retirements, but retiring code that no earlier line installed takes no
  charge, since it slowed nothing. Before any line that takes the charge, it's warm-up. Lines with
  equal times count in their order, and discarding or retiring code that had already ended changes
  nothing.
- A **route** shows how the code came to rely on the assumption when it broke. It lists the
  function, and then every copy, compiled or from source, down to the one that made the assumption.
  For a stated reason it's just the function. It's the route of the function's last discard for this
  trigger, and of several on one line, the one started last.
- Of several routes, it's the one through the fewest compiled copies, then the one whose `assume`
  line came first, then the one whose `inline` lines came first, comparing from the left.
- Culprits, and a trigger's functions, go by slow time, most first, then by waste, most first, then
  by the earliest `compile` line among their discards.

## Joining a family of triggers
Triggers often differ only in a class or an address. `--join PATTERN` gives those that match one
row, in place of their own, in the summary's table of discards by trigger and in `--culprits`. This
is from `--culprits --join 'class * has no subclass'`, on a log in which three classes got one:

```
Culprits, most slow time first
  slow ms  wasted ms  times  functions  unsettled  trigger
   57.000     30.000      3          2          0  broken assumption: class * has no subclass (3 names)
   40.000     25.000      1          1          0  broken assumption: CONFIG is constant
```

- PATTERN has exactly one `*`, which stands for any text, even none. The rest stands for itself,
  with case, and the whole name must match. So `ab*ba` matches `abba`, but not `aba` or `abbas`.
  Quote it for the shell, and write one that begins with a dash as `--join='-PATTERN'`.
- The row says how many of the matching names discarded something. Its figures cover all of them,
  and *functions* counts each function once. Assumptions share one row, and stated reasons another.
- It's ranked by its own figures, like any other row, and counts as one for `--top`.
- The option can be repeated, and a name goes with the first pattern that it matches. A pattern
  that's left with no names has no row.
- **Loops aren't joined.** Discards for different names never make one loop, and a joined row's
  *unsettled* adds up its names' loops, so it can be more than its *functions*.
- A pattern with no `*`, or with several, exits with 2. So does `--join` with `--trigger`,
  `--function` or `--histories`.

## The log
The format is this program's own, so a runtime's log needs converting to it. All installed code
counts as fast, so **a log must leave out baseline compilations.** With them, a function that the
runtime gave up optimizing would look fast, and its loop would count as settled.

Each line is a time in whole microseconds, which never goes back, and then an event. An id is any
word that hasn't been introduced before. A name takes the rest of the line, so it may hold spaces.
Blank lines and lines that begin with `#` are skipped. Lines end in LF or CR LF, and a CR in the
middle of one is a fault.

| Event | Meaning |
|-|-|
| `compile ID FUNCTION` | The compiler starts on a function. |
| `assume ID ASSUMPTION` | That compilation, or that inlined copy, relies on the assumption. |
| `inline HOST ID FUNCTION` | The function's source is copied into HOST, a compilation or another copy. The new ID names this copy. |
| `inline HOST ID` | The installed compilation ID is copied into HOST, with all that it relies on. |
| `install ID` | The compilation is finished, and its code starts to run. Its `assume` and `inline` lines come before this. |
| `invalidate ASSUMPTION` | The assumption breaks, which discards all live code that relies on it. |
| `discard ID REASON` | This one compilation is thrown away, for a reason such as a failed guard. |
| `retire ID` | The code is dropped through no fault, as when a better version replaces it. |
| `end` | The run ends. Without this line, it ends at the last event. |

A converter has three more rules to keep:
- **Functions that share a name are one function,** so it must make names unique, even for overloads
  and `<anonymous>`.
- **An `invalidate` must come before any `discard` or `retire` that it causes,** since code's first
  ending stands. It must come after any copying of code that relied on it, or the log is refused.
- **It must not add a line ending to a cut-off line,** as grep and awk do. That line would be
  believed, with no warning.

### A log that's cut off
The log of a run that crashed, or is still going, may stop in the middle of a line. So a last line
that doesn't end in LF is left out, with its time, whether or not it looks whole. That includes one
that's cut between its CR and its LF, or inside a UTF-8 character. The output and the exit code are
those of the log without that line, and standard error gets:

    deopts: line 7 has no line ending and may be cut off, so it was left out

**A log that's written by hand therefore needs a line ending after its last event.**

Three kinds of last line are read as usual, with no warning: a whole `end` line (a time and `end`),
a blank line or a comment, and a line with a CR in its middle, which is refused. A fault on an
earlier line is also refused with no warning.

## What the report means
- A compilation is **live** from `compile` until it's discarded or retired. A function is **fast**
  while it has live, installed code, and otherwise **slow**.
- A **trigger** is a broken assumption or a `discard` line's reason. Its *times* are the log lines on
  which it discarded something.
- **Waste** is the time from `compile` to `install` of each discarded compilation, or to its discard
  if it was never installed. All of it counts, however long the code ran. A loop's waste is a part
  of its trigger's.
- A **loop** is one function being discarded for one trigger in three or more **rounds**. Each round
  discards code that was started after the previous round's first discard.
- A loop has **settled** if, after its last discard, the function stayed fast for more than twice
  the longest time between two rounds. Otherwise it's *still going*, or it *stopped* if the log goes
  on for longer than that.

Without an `end` line, the log's clock stops at its last event, however long the run goes on. So
the summary, `--culprits` and a trigger's own report each end their opening paragraph with this
line if they cover a loop that never settles, even one that `--top` hides:

    The log has no end line, so a loop may have settled after its last event.

That rule for settling has four limits:
- *A late recovery.* A function that has recovered, but not yet for that long, is listed under
  "never settle".
- *One long early gap* sets the pace. With discards at 0 s, 600 s and 600.001 s, the loop is "still
  going" after 1,100 s of fast code.
- *A coarse clock.* If all the rounds have the same time, one fast microsecond settles the loop.
- *Later trouble.* A settled loop's function may later be slow for good, for another reason.

## What's proved, and what's tested
The proofs cover the analysis. Reading an event from a line's text, and writing the results out as a
report, are only tested. The proofs don't rule out a crash. Their main definitions are in
src/replay_rules.stet, src/loop_rules.stet, src/churn.stet, src/charge_rules.stet, src/routes.stet
and src/joins.stet.

**Proved**
- *What code relies on.* An `assume` line adds its assumption to the compilation that its id belongs
  to. Copying compiled code adds all that the original relies on, through any depth of copies. Once
  an assumption breaks, nothing relies on it until it's made again. Nothing else changes what any
  compilation relies on.
- *What's discarded.* A break discards every live compilation that relies on the assumption, and
  changes no other. An `install`, `discard` or `retire` changes only the compilation that it names.
  Each takes effect at its own line's time, and once code is discarded or retired, no line changes
  when or why. The breaks are counted right, and so are those that discarded nothing.
- *Faulty logs.* The first line that's malformed or refused is the one that's blamed. No report is
  printed, and the exit code is 1. A well-formed event is refused exactly when it:
  - goes back in time, or comes after `end`
  - introduces an id twice, or uses one that's unknown
  - names an inlined copy where a compilation is needed
  - installs code twice, or adds an assumption or a copy to installed code
  - copies code that isn't installed, or that relied on an assumption that has since broken.
- *Cut-off logs.* Every event on a line with an LF counts, up to the first fault. Unless it reads as
  `end`, a line with no LF never counts, and is refused only for a CR in its middle. A line that's
  left out gets a warning, and no other line does.
- *Histories.* Each compiled function has one history, with all its compilations. Its stretches run
  from its first `compile` to the end of the log with no gaps or overlaps, and are fast exactly
  while it has live, installed code.
- *Waste.* Each discard is counted once, under its own trigger. The triggers' waste adds up to
  exactly the compiling time of the discarded compilations.
- *Loops.* A loop has all the discards of one function for one trigger, and no others. No two loops
  share a discard, so their waste never adds up to more than the total. A function and a trigger
  make a loop exactly when they have enough rounds. The rounds, and whether the loop has settled,
  stopped or is still going, are as described above.
- *Many triggers.* A function is listed exactly when its discards outside any loop have enough
  different triggers. It's listed once, with all of those discards and none that's in a loop.
- *Charges.* Every slow moment of every function is charged exactly once, to the cause that's
  described above, and no other moment is charged. Warm-up, retirements and discards add up exactly
  to the histories' slow time. A culprit's slow time is just what's charged to its trigger, or to
  its joined triggers, and the culprits add up to the slow time that followed discards. In
  `--trigger`, the slow times by line add up to the trigger's, and so do those by function.
- *Joins.* A text is a pattern exactly when it has one `*`, and it matches a name exactly when some
  text in place of the `*` gives that name. A trigger goes with the first pattern that it matches,
  and assumptions never share a row with stated reasons. Each row has all the discards of its
  triggers and no others, so joining doesn't change the total waste. A trigger that matches no
  pattern keeps its own row, with the same discards and slow time.
- *Routes.* A route begins with the discarded function. After that it names only copies that the
  log's `inline` lines made, each directly inside the one before. That it's the right route is only
  tested.

**Only tested**
- Splitting the input into lines with their endings, and reading a line: which lines are blank,
  comments or malformed, and which event a good one gives.
- The function that's named in "made in its copy of", and the wording of a refusal or a warning.
- That a route goes all the way to the copy that made the assumption, and which route and which
  discard are chosen when there are several.
- The columns *times*, *discards*, *triggers*, *functions*, *unsettled* and *loop*, including that a
  joined row counts each function once.
- The waste in `--trigger`'s report, its count of discards, and looking up NAME.
- A joined row's name and its count of names, which options `--join` is refused with, and that it
  changes nothing outside the two tables.
- That a sound log gets a report wherever it's cut, and that nothing crashes on the way.
- That the command hands each step the last one's result and the right options.
- That a long name takes no more time or memory for each compilation that depends on it.
- All of the reports' text: the totals and columns that are added up for it, which section a loop is
  listed in, the warning that there's no `end` line, the order of the rows, what `--top` leaves out
  and the timeline.

For those, the whole command is run on random logs, and every byte of each report or of the
refusal is compared with a plain model's. There are also fixed examples, generated lines, damaged
logs, random logs cut at each byte of a line, and large logs through the built program.

**Checked at run time:** that a compilation starts before it's installed or ends, and arithmetic and
indexes wherever they aren't proved.

The whole run and its report are kept in memory. Logs of three million compilations (260 to 390 MB)
took 4 to 17 seconds and up to 4 GB. A history prints a discard's trigger in each row, and a route
names every copy on the way, so with very long names or chains of copies a report can be much larger
than the log. With `--top`, only the routes that are shown are put together. The patterns of `--join`
are tried one by one, so thousands of them slow down a large log.
