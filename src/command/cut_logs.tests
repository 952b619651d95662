// A last line that has no line ending may be cut off.
import random
import server/scenarios { CommandResult, run_command }
import ../main { with_tool }
import ../model { Model, left_out_line }
import ./common { cut_warning }

const six_lines = "0 compile 1 f\n0 assume 1 shape 1\n5000 install 1\n"
  + "6000 compile 2 g\n6000 assume 2 shape 12\n9000 install 2\n"

test "a last line that's cut off is neither believed nor refused" with scenarios {
  stdout = """
    The log covers 9.000 ms, with 2 compilations of 2 functions.
    It has 0 invalidations, of which 0 discarded nothing.
    Compiling took 8.000 ms, of which 0.000 ms was wasted in 0 discards.

    Loops that never settle: none

    Functions, longest slow first (# fast, . slow, + both)
      slow ms  fast ms  compiled  timeline                            function
        5.000    4.000         1  |.................+##############|  f
        3.000    0.000         1  |                     ...........|  g

    """
  input = six_lines + each("20000 invalidate shape 1", "20000 inval")
  with_tool(() => {
    scenarios.write_file("run.log", input)
    expect run_command("", input: input) == CommandResult { stdout, stderr: cut_warning(7) }
    expect run_command("run.log") == CommandResult { stdout, stderr: cut_warning(7) }
  })
}

test "the same last line counts once it has its ending" with scenarios {
  stdout = """
    The log covers 20.000 ms, with 2 compilations of 2 functions.
    It has 1 invalidation, of which 0 discarded nothing.
    Compiling took 8.000 ms, of which 5.000 ms was wasted in 1 discard.

    Loops that never settle: none

    Discards by trigger, most waste first
      wasted ms  times  discards  functions  trigger
          5.000      1         1          1  broken assumption: shape 1

    Functions, longest slow first (# fast, . slow, + both)
      slow ms  fast ms  compiled  timeline                            function
        5.000   15.000         1  |........########################|  f
        3.000   11.000         1  |         .....+#################|  g

    """
  with_tool(() => {
    expect run_command("", input: "{six_lines}20000 invalidate shape 1\n")
      == CommandResult { stdout }
  })
}

test "a function whose first line is cut off has no history" with scenarios {
  stdout = """
    History of f
      from ms   to ms  length ms  speed
        0.000   5.000      5.000  slow
        5.000  12.000      7.000  fast

      id  line  started ms  compiling ms  ended ms  fate
      1      1       0.000         5.000         -  live

    History of g
      from ms   to ms  length ms  speed
        6.000   9.000      3.000  slow
        9.000  12.000      3.000  fast

      id  line  started ms  compiling ms  ended ms  fate
      2      4       6.000         3.000    12.000  stated reason: guard failed

    """
  input = "{six_lines}12000 discard 2 guard failed\n15000 compile 3 Cart.to"
  with_tool(() => {
    expect run_command("--histories", input: input)
      == CommandResult { stdout, stderr: cut_warning(8) }
    expect run_command("-f Cart.to", input: input) == CommandResult {
      exit_code: 2,
      stderr: "{cut_warning(8)}deopts: the log has no compilation of Cart.to\n",
    }
  })
}

test "a line that's cut between its CR and its LF is left out" with scenarios {
  stdout = """
    History of g
      from ms  to ms  length ms  speed
        6.000  9.000      3.000  slow

      id  line  started ms  compiling ms  ended ms  fate
      2      4       6.000         3.000         -  live

    """
  input = six_lines.replace("\n", "\r\n") + "20000 invalidate shape 12\r"
  with_tool(() => {
    expect run_command("-f g", input: input) == CommandResult { stdout, stderr: cut_warning(7) }
  })
}

test "a whole end line needs no line ending" with scenarios {
  stdout = """
    History of g
      from ms   to ms  length ms  speed
        6.000   9.000      3.000  slow
        9.000  20.000     11.000  fast
       20.000  30.000     10.000  slow

      id  line  started ms  compiling ms  ended ms  fate
      2      4       6.000         3.000    20.000  broken assumption: shape 12

    """
  input = "{six_lines}20000 invalidate shape 12\n30000 end{each("", " ", "\r")}"
  with_tool(() => {
    expect run_command("-f g", input: input) == CommandResult { stdout }
  })
}

test "a fault is still refused, with no warning, in a log that has no last ending" with scenarios {
  with_tool(() => {
    expect run_command("", input: "0 compile 1 f\n5000 install 9\n6000 comp") == CommandResult {
      exit_code: 1,
      stderr: "deopts: line 2: no earlier line has introduced the id 9\n",
    }

    expect run_command("", input: "{six_lines}8000 end") == CommandResult {
      exit_code: 1,
      stderr: "deopts: line 7: the time is before the previous event's, 9000\n",
    }

    expect run_command("", input: six_lines.replace("\n", "\r")) == CommandResult {
      exit_code: 1,
      stderr: "deopts: line 1: the line has a carriage return in it, but must end in LF or CR LF\n",
    }
  })
}

// What a log has to give, going by what the command gives for logs that end in LF.
fn outcome_by_whole_lines(options: Str, input: [u8]) -> CommandResult {
  line = left_out_line(input) else return run_command(options, input: concat([input, "\n"]))
  without = run_command(options, input: input[..(input.find_last('\n') else -1) + 1])
  if without.exit_code == 1 { return without }
  CommandResult { ..without, stderr: cut_warning(line) + without.stderr }
}

// Each line has its ending. There are blank lines, indents and characters of several bytes.
fn untidy_lines(text: Str, edit rng: random.Rng) -> List<Text> {
  var lines = text.replace(" a\n", " é 型\n").replace(" g\n", " g🔥\n").lines().map(line => {
    ["", "", " \t", "\r"][rng.below(4)] + line + ["\n", "\r\n", " \r\r\n", "\n \n"][rng.below(4)]
  })

  if rng.below(2) == 0 { lines[0].insert(0, "\u{feff}") }
  lines
}

test "wherever a log is cut, only its whole lines count, and what's left out is told" (seed: u64)
    with scenarios {
  var rng = random.new(seed)
  model = Model.random(edit rng)
  is_sound = rng.below(3) > 0
  faults_from = if is_sound { model.lines.size } else { rng.below(model.lines.size) }
  lines = untidy_lines(model.text(250, faults_from), edit rng)

  // The first line, the `end` and what follows it are each too rare to leave to chance.
  places = [0, lines.size - 2, lines.size - 1, rng.below(lines.size), rng.below(lines.size)]
  index = places[rng.below(places.size)]
  options =
    ["", "--rounds 2", "--histories", "-f f", "-f unknown", "--culprits", "-t a"][rng.below(7)]
  with_tool(() => {
    for size in 0..=lines[index].size {
      input = concat([lines[..index].join("").bytes, lines[index].bytes[..size]])
      scenarios.write_file("cut", input)
      outcome = run_command(options + ["", " cut"][rng.below(2)], input: input)
      expect outcome == outcome_by_whole_lines(options, input)
      if is_sound { expect outcome.exit_code != 1 }
    }
  })
}
