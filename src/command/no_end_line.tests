// The warning that a loop may have settled after a log's last event.
import random
import server/scenarios { CommandResult, run_command }
import ../main { with_tool }
import ../model { Model }

// f is installed for good by the last event, and g is discarded once.
const live_log = """
  0 compile 1 f
  0 assume 1 A
  1000 install 1
  50000 invalidate A
  100000 compile 2 f
  100000 assume 2 A
  101000 install 2
  150000 invalidate A
  200000 compile 3 f
  200000 assume 3 A
  201000 install 3
  250000 invalidate A
  260000 compile 4 g
  262000 install 4
  270000 discard 4 B
  300000 compile 5 f
  301000 install 5

  """

test "the summary warns that a log with no end line may hide a recovery" with scenarios {
  stdout = """
    The log covers 301.000 ms, with 5 compilations of 2 functions.
    It has 3 invalidations, of which 0 discarded nothing.
    Compiling took 6.000 ms, of which 5.000 ms was wasted in 4 discards.
    The log has no end line, so a loop may have settled after its last event.

    Loops that never settle: 1, wasting 3.000 ms
      f
        broken assumption: A
        3.000 ms wasted in 3 rounds, with discards from 50.000 to 250.000 ms
        still going: the last discard is 51.000 ms before the log ends

    Discards by trigger, most waste first
      wasted ms  times  discards  functions  trigger
          3.000      3         3          1  broken assumption: A
          2.000      1         1          1  stated reason: B

    Functions, longest slow first (# fast, . slow, + both)
      slow ms  fast ms  compiled  timeline                            function
      154.000  147.000         4  |+####+....+####+.....+####+.....|  f
       33.000    8.000         1  |                           ++...|  g

    """
  with_tool(() => {
    expect run_command("", input: live_log) == CommandResult { stdout }
  })
}

test "--culprits warns that a log with no end line may hide a recovery" with scenarios {
  stdout = """
    Functions were slow for 187.000 ms in all.
    Of that, 3.000 ms was warm-up, 0.000 ms followed retirements and 184.000 ms followed discards.
    The log has no end line, so a loop may have settled after its last event.

    Culprits, most slow time first
      slow ms  wasted ms  times  functions  unsettled  trigger
      153.000      3.000      3          1          1  broken assumption: A
      and 1 more

    """
  with_tool(() => {
    expect run_command("--culprits --top 1", input: live_log) == CommandResult { stdout }
  })
}

test "only a trigger with an unsettled loop warns that the log has no end line" with scenarios {
  stdout = """
    Cost of broken assumption: A
    It left functions slow for 153.000 ms, and wasted 3.000 ms in 3 discards.
    The log has no end line, so a loop may have settled after its last event.

        at ms  line  discards  slow ms  wasted ms
       50.000     4         1   51.000      1.000
      150.000     8         1   51.000      1.000
      250.000    12         1   51.000      1.000

      slow ms  wasted ms  discards  loop         route
      153.000      3.000         3  still going  f

    Cost of stated reason: B
    It left functions slow for 31.000 ms, and wasted 2.000 ms in 1 discard.

        at ms  line  discards  slow ms  wasted ms
      270.000    15         1   31.000      2.000

      slow ms  wasted ms  discards  loop  route
       31.000      2.000         1  -     g

    """
  with_tool(() => {
    expect run_command("-t A -t B", input: live_log) == CommandResult { stdout }
  })
}

fn unsettled_heading(input: Str) -> Text? {
  copy run_command("--rounds 2", input: input).stdout
    .lines()
    .first_where(line => line.starts_with("Loops that never settle"))
}

test "if a later end line would settle a loop, the reports warn of it" (seed: u64) with scenarios {
  var rng = random.new(seed)
  lines = Model.random(edit rng).without_end().text(1).lines().map(line => "{line}\n")
  input = lines[..rng.below(lines.size + 1)].join("")
  with_tool(() => {
    if unsettled_heading(input) == unsettled_heading("{input}1000000 end\n") { return }

    for options in ["", "--culprits"] {
      expect run_command("{options} --rounds 2", input: input).stdout.contains("no end line")
    }
  })
}
