# deopts: optimized, discarded, optimized again

A language's runtime compiles its busy functions under assumptions, such as that a variable never
changes, and throws the compiled code away when one of them breaks. If that keeps happening, the
runtime wastes its time compiling and the program keeps running slowly.

`deopts` is a command for the people who maintain such a runtime. It reads the compiler's log, and
tells you which functions are compiled and thrown away over and over, which assumption is behind
that, and what it costs.

## A first run
This log is examples/first.txt. Each line has a time in microseconds, and then an event. The
function `price` is compiled three times. Each time, its code assumes that `RATE` is constant and
starts to run, and then that assumption breaks.

```
0 compile 1 price
0 assume 1 RATE is constant
2000 install 1
10000 invalidate RATE is constant
11000 compile 2 price
11000 assume 2 RATE is constant
13000 install 2
20000 invalidate RATE is constant
21000 compile 3 price
21000 assume 3 RATE is constant
23000 install 3
30000 invalidate RATE is constant
32000 end
```

Run `stet build` in the project's folder, which writes the program to tmp/main. Then give it the
log. With no file, or with `-`, it reads standard input.

```
$ tmp/main examples/first.txt
The log covers 32.000 ms, with 3 compilations of 1 function.
It has 3 invalidations, of which 0 discarded nothing.
Compiling took 6.000 ms, of which 6.000 ms was wasted in 3 discards.

Loops that never settle: 1, wasting 6.000 ms
  price
    broken assumption: RATE is constant
    6.000 ms wasted in 3 rounds, with discards from 10.000 to 30.000 ms
    still going: the last discard is 2.000 ms before the log ends

Discards by trigger, most waste first
  wasted ms  times  discards  functions  trigger
      6.000      3         3          1  broken assumption: RATE is constant

Functions, longest slow first (# fast, . slow, + both)
  slow ms  fast ms  compiled  timeline                            function
   10.000   22.000         3  |..########...#######...#######..|  price
```

This report is the *summary*. It says that `price` is caught in a loop that was still going when the
log ended, that `RATE is constant` is to blame, and that all 6 ms of compiling was wasted. The
timeline draws the run from left to right.

To use it on your own runtime, convert that runtime's log to [this format](#writing-a-log).

## What the words mean
- A compilation is **live** from its `compile` line until it's discarded or retired. It's
  **discarded** if an assumption that it relies on breaks, or if a `discard` line throws it away.
  It's **retired** if it's dropped through no fault, as when a better version replaces it.
- A function is **fast** while it has live, installed code, and otherwise it's **slow**. Its
  **history** is its stretches of each, from its first `compile` line to the end of the log.
- A **copy** is a function that's inlined into another, either from its source or as compiled code.
  The other then relies on all that the copy relies on.
- A **trigger** is the cause of a discard: a broken assumption, or the reason that a `discard` line
  states. Its *times* are the log lines on which it discarded something.
- **Waste** is the time from `compile` to `install` of each discarded compilation, or to its discard
  if it was never installed. All of it counts, however long the code ran. Retired code is never
  waste.
- A **loop** is one function being discarded for one trigger in three or more **rounds**. Each round
  discards code that was started after the previous round's first discard. A loop has all of that
  function's discards for that trigger, so its waste is a part of the trigger's.
- A loop has **settled** if, after its last discard, the function stayed fast for more than twice
  the longest time between two rounds. Otherwise it's **still going**, or it **stopped** if the log
  goes on for longer than that. Both of those are **unsettled**, and are listed under "never
  settle".

## The reports
| Option | What it does |
|-|-|
| none | Prints the summary. |
| `--culprits` | Ranks the triggers by the slow running that they cause. |
| `--trigger NAME`, `-t` | Shows what one trigger cost, and where. It can be repeated. |
| `--function NAME`, `-f` | Prints one function's history and compilations. It can be repeated. |
| `--histories` | Prints the same for every function. |
| `--rounds N` | Sets how many rounds make a loop, which is 2 or more. The default is 3. |
| `--top N` | Keeps the first N entries of each table and each list of loops. |
| `--join PATTERN` | Gives the triggers that match one row. It can be repeated. |

Only one of `--culprits`, `--trigger`, `--function` and `--histories` can be used at a time. With
`--top`, the totals and headings still count everything. That option can't be used with `--function`
or `--histories`.

The command exits with 0 after a report, 1 for a faulty log (naming the line), 2 for a wrong option,
an unknown function, a trigger that discarded nothing or a file that can't be read, and 3 if the
report couldn't be written. If the report's reader stops early, as `head` does, it ends quietly with
141.

The examples below use examples/shop.txt, a longer log in which functions are copied into their
callers. Its summary is in examples/shop.report.txt.

### The summary
The summary lists the loops that never settle, and then those that settled. After them come the
discards of each trigger, and the slow and fast time of each function.

A function that's discarded for a new reason each time, as when the reason holds an address, makes
no loop. So the summary has one more table for such functions, just before its discards by trigger:

```
Discarded for many triggers, outside any loop
  wasted ms  discards  triggers  function
      8.000         4         4  f
```

- Only discards that are in no loop, settled or not, count. A function is listed if those have at
  least `--rounds` different triggers.
- Rows go by waste, most first, then by the earliest `compile` line among those discards.
- `--top` shortens the table, and `--join` doesn't affect it. With no rows, it's left out.

### What to fix first: `--culprits`
This report ranks the triggers by the slow time that followed their discards. The column *unsettled*
counts a trigger's loops that never settle.

```
$ tmp/main examples/shop.txt --culprits
Functions were slow for 1,339.000 ms in all.
Of that, 146.000 ms was warm-up, 0.000 ms followed retirements and 1,193.000 ms followed discards.

Culprits, most slow time first
    slow ms  wasted ms  times  functions  unsettled  trigger
  1,027.000    395.000      3          2          2  broken assumption: TAX_TABLE is constant
    100.000     91.000      1          1          0  stated reason: code cache is full
     66.000     36.000      3          1          0  broken assumption: no routes are added
```

- **Slow time is elapsed time, summed over functions, whether or not they were called.** So it can
  be longer than the log, and a function that's no longer used can rank high.
- Each slow moment is **charged** to the latest line, up to then, that ended one of that function's
  compilations. A discard's charge goes to its trigger, even if the code was unfinished. A
  retirement's goes to retirements, but retiring code that no earlier line installed takes no
  charge, since it slowed nothing. Before any line that takes the charge, it's warm-up.
- Culprits go by slow time, most first, then by waste, most first, then by the earliest `compile`
  line among their discards.

### Where one trigger hurts: `--trigger`
This report has a row for each line on which the trigger discarded something, and one for each
function that it discarded. The functions are ranked as culprits are.

```
$ tmp/main examples/shop.txt -t 'TAX_TABLE is constant'
Cost of broken assumption: TAX_TABLE is constant
It left functions slow for 1,027.000 ms, and wasted 395.000 ms in 6 discards.

      at ms  line  discards  slow ms  wasted ms
    500.000    37         2  345.000    130.000
  1,000.000    46         2  340.000    135.000
  1,500.000    61         2  342.000    130.000

  slow ms  wasted ms  discards  loop         route
  724.000    273.000         3  still going  Page.render > Cart.total > Tax.rate
  303.000    122.000         3  still going  Cart.total > Tax.rate
```

- NAME is matched exactly. If it's both an assumption and a stated reason, you get both reports, the
  assumption's first. Write one that begins with a dash as `--trigger=-NAME`.
- A **route** shows how the code came to rely on the assumption when it broke. It lists the
  function, and then every copy, compiled or from source, down to the one that made the assumption.
  For a stated reason it's just the function. It's the route of the function's last discard for this
  trigger, and of several on one line, the one started last.
- Of several routes, it's the one through the fewest compiled copies, then the one whose `assume`
  line came first, then the one whose `inline` lines came first, comparing from the left.

### One row for a family of triggers: `--join`
Triggers often differ only in a class or an address. `--join PATTERN` gives those that match one
row, in place of their own, in the summary's table of discards by trigger and in `--culprits`. This
table is from `--culprits --join 'class * has no subclass'`, on a log in which three classes each
gained a subclass:

```
Culprits, most slow time first
  slow ms  wasted ms  times  functions  unsettled  trigger
   57.000     30.000      3          2          0  broken assumption: class * has no subclass (3 names)
   40.000     25.000      1          1          0  broken assumption: CONFIG is constant
```

- PATTERN has exactly one `*`, which stands for any text, even none. The rest stands for itself,
  with case, and the whole name must match. So `ab*ba` matches `abba`, but not `aba` or `abbas`.
  Quote it for the shell, and write one that begins with a dash as `--join='-PATTERN'`.
- The row says how many of the matching names discarded something. Its figures cover all of them,
  and *functions* counts each function once. Assumptions share one row, and stated reasons another.
- It's ranked by its own figures, like any other row, and counts as one for `--top`.
- A name goes with the first pattern that it matches. A pattern that's left with no names has no
  row.
- **Loops aren't joined.** Discards for different names never make one loop, and a joined row's
  *unsettled* adds up its names' loops, so it can be more than its *functions*.
- A pattern with no `*`, or with several, exits with 2. So does `--join` with `--trigger`,
  `--function` or `--histories`.

## Writing a log
The format is this program's own, so a runtime's log needs converting to it. All installed code
counts as fast, so **a log must leave out baseline compilations.** With them, a function that the
runtime gave up optimizing would look fast, and its loop would count as settled.

Each line is a time in whole microseconds, which never goes back, and then an event. An id is any
word that hasn't been introduced before. A name takes the rest of the line, so it may hold spaces.
Blank lines and lines that begin with `#` are skipped. Lines end in LF or CR LF, and a CR in the
middle of one is a fault.

| Event | Meaning |
|-|-|
| `compile ID FUNCTION` | The compiler starts on a function. |
| `assume ID ASSUMPTION` | That compilation, or that inlined copy, relies on the assumption. |
| `inline HOST ID FUNCTION` | The function's source is copied into HOST, a compilation or another copy. The new ID names this copy. |
| `inline HOST ID` | The installed compilation ID is copied into HOST, with all that it relies on. |
| `install ID` | The compilation is finished, and its code starts to run. Its `assume` and `inline` lines come before this. |
| `invalidate ASSUMPTION` | The assumption breaks, which discards all live code that relies on it. |
| `discard ID REASON` | This one compilation is thrown away, for a reason such as a failed guard. |
| `retire ID` | The code is dropped through no fault, as when a better version replaces it. |
| `end` | The run ends. Without this line, it ends at the last event. |

Events with equal times happen in the order of their lines. An assumption can be made again after it
breaks. Discarding or retiring code that has already ended is allowed, and changes nothing.

A converter has three more rules to keep:
- **Functions that share a name are one function,** so it must make names unique, even for overloads
  and `<anonymous>`.
- **An `invalidate` must come before any `discard` or `retire` that it causes,** since code's first
  ending stands. It must come after any copying of code that relied on it, or the log is refused.
- **It must not add a line ending to a cut-off line,** as grep and awk do. That line would be
  believed, with no warning.

### A log that's cut off
The log of a run that crashed, or is still going, may stop in the middle of a line. So a last line
that doesn't end in LF is left out, with its time, whether or not it looks whole. That includes one
that's cut between its CR and its LF, or inside a UTF-8 character. The output and the exit code are
those of the log without that line, and standard error gets:

    deopts: line 7 has no line ending and may be cut off, so it was left out

**A log that's written by hand therefore needs a line ending after its last event.**

Three kinds of last line are read as usual, with no warning: a whole `end` line (a time and `end`),
a blank line or a comment, and a line with a CR in its middle, which is refused. A fault on an
earlier line is also refused with no warning.

## Limits
### Judging whether a loop has settled
Without an `end` line, the log's clock stops at its last event, however long the run goes on. So
the summary, `--culprits` and a trigger's own report each end their opening paragraph with this
line if they cover a loop that never settles, even one that `--top` hides:

    The log has no end line, so a loop may have settled after its last event.

The rule for settling has four limits:
- *A late recovery.* A function that has recovered, but hasn't yet stayed fast for long enough, is
  listed under "never settle".
- *One long early gap* sets the pace. With discards at 0 s, 600 s and 600.001 s, the loop is "still
  going" after 1,100 s of fast code.
- *A coarse clock.* If all the rounds have the same time, one fast microsecond settles the loop.
- *Later trouble.* A settled loop's function may later be slow for good, for another reason.

### Time and memory
The whole run and its report are kept in memory. Logs of three million compilations (260 to 390 MB)
took 4 to 17 seconds and up to 4 GB. A history prints a discard's trigger in each row, and a route
names every copy on the way, so with very long names or chains of copies a report can be much larger
than the log. With `--top`, only the routes that are shown are put together. The patterns of
`--join` are tried one by one, so thousands of them slow down a large log.

## What's proved, and what's tested
The proofs cover the analysis. Reading an event from a line's text, and writing the results out as a
report, are only tested. The proofs don't rule out a crash. Their main definitions are in
src/replay_rules.stet, src/loop_rules.stet, src/churn.stet, src/charge_rules.stet, src/routes.stet,
src/waste.stet, src/costs.stet and src/joins.stet.

### What's proved
- *What code relies on.* An `assume` line adds its assumption to the compilation that its id belongs
  to. Copying compiled code adds all that the original relies on, through any depth of copies. Once
  an assumption breaks, nothing relies on it until it's made again. Nothing else changes what any
  compilation relies on.
- *What's discarded.* A break discards every live compilation that relies on the assumption, and
  changes no other. An `install`, `discard` or `retire` changes only the compilation that it names.
  Each takes effect at its own line's time, and once code is discarded or retired, no line changes
  when or why. The breaks are counted right, and so are those that discarded nothing.
- *Faulty logs.* The first line that's malformed or refused is the one that's blamed. No report is
  printed, and the exit code is 1. A well-formed event is refused exactly when it:
  - goes back in time, or comes after `end`
  - introduces an id twice, or uses one that's unknown
  - names an inlined copy where a compilation is needed
  - installs code twice, or adds an assumption or a copy to installed code
  - copies code that isn't installed, or that relied on an assumption that has since broken.
- *Cut-off logs.* Every event on a line with an LF counts, up to the first fault. Unless it reads as
  `end`, a line with no LF never counts, and is refused only for a CR in its middle. A line that's
  left out gets a warning, and no other line does.
- *Histories.* Each compiled function has one history, with all its compilations. Its stretches run
  from its first `compile` to the end of the log with no gaps or overlaps, and are fast exactly
  while it has live, installed code.
- *Waste.* Each discard is counted once, under its own trigger. The triggers' waste adds up to
  exactly the compiling time of the discarded compilations.
- *Loops.* A loop has all the discards of one function for one trigger, and no others. No two loops
  share a discard, so their waste never adds up to more than the total. A function and a trigger
  make a loop exactly when they have enough rounds. The rounds, and whether the loop has settled,
  stopped or is still going, are as described above.
- *Many triggers.* A function is listed exactly when its discards outside any loop have enough
  different triggers. It's listed once, with all of those discards and none that's in a loop.
- *Charges.* Every slow moment of every function is charged exactly once, to the cause that's
  described above, and no other moment is charged. Warm-up, retirements and discards add up exactly
  to the histories' slow time. A culprit's slow time is just what's charged to its trigger, or to
  its joined triggers, and the culprits add up to the slow time that followed discards. In
  `--trigger`, the slow times by line add up to the trigger's, and so do those by function.
- *Joins.* A text is a pattern exactly when it has one `*`, and it matches a name exactly when some
  text in place of the `*` gives that name. A trigger goes with the first pattern that it matches,
  and assumptions never share a row with stated reasons. Each row has all the discards of its
  triggers and no others, so joining doesn't change the total waste. A trigger that matches no
  pattern keeps its own row, with the same discards and slow time.
- *Routes.* A route begins with the discarded function. After that it names only copies that the
  log's `inline` lines made, each directly inside the one before. That it's the right route is only
  tested.

### What's only tested
- *Reading.* Tests check how the input is split into lines with their endings, which lines are
  blank, comments or malformed, and which event a good one gives. They check that a sound log gets a
  report wherever it's cut, and that nothing crashes on the way.
- *Routes.* Tests check that a route goes all the way to the copy that made the assumption, which
  route and which discard are chosen when there are several, and which function is named in "made in
  its copy of".
- *Columns.* Tests check *times*, *discards*, *triggers*, *functions*, *unsettled* and *loop*,
  including that a joined row counts each function once. They also check the waste in `--trigger`'s
  report, its count of discards, and how its NAME is looked up.
- *Joins.* Tests check a joined row's name and its count of names, which options `--join` is refused
  with, and that it changes nothing outside the two tables.
- *The command.* Tests check that it hands each step the last one's result and the right options,
  and that a long name takes no more time or memory for each compilation that depends on it.
- *Text.* Tests check all of the reports' text: the totals and columns that are added up for it,
  which section a loop is listed in, the warning that there's no `end` line, the order of the rows,
  what `--top` leaves out and the timeline. They also check the wording of refusals and warnings.

The whole command is run on random logs, and every byte of each report or of the refusal is compared
with a plain model's. There are also fixed examples, generated lines, damaged logs, random logs cut
at each byte of a line, and large logs through the built program.

### What's checked as it runs
The program checks that a compilation starts before it's installed or ends, and checks arithmetic
and indexes wherever they aren't proved.

## Working on it
src/main.stet reads the log, which src/log.stet parses and src/replay.stet turns into a `Run`.
src/analysis.stet gathers that run's histories, discards and loops, and each src/*_report.stet
writes one report. NOTES.md has the rules that must always hold, and the small ones that aren't
given here.

A module's tests are beside it. Those in src/command/ run the whole command, with a file for each
subject, and the scripts in test/ run the built program. A change has to pass
`stet prove --thorough`, and then `stet test --thorough --scripts`.
