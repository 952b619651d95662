// A log that's malformed or contradicts itself is refused, by the line at fault.
import random
import server/scenarios { CommandResult, run_command }
import ../main { with_tool }
import ../model { Model, left_out_line }
import ./common { cut_warning, shop_log }

test "a bad line is refused by its number" with scenarios {
  with_tool(() => {
    expect run_command("", input: "# A comment\n\n0 compile 1\n") == CommandResult {
      exit_code: 1,
      stderr: "deopts: line 3: expected TIME compile ID FUNCTION\n",
    }
  })
}

test "a contradiction is refused by its line, with no report" with scenarios {
  with_tool(() => {
    expect run_command("", input: "0 compile 1 f\n1 install 2\n") == CommandResult {
      exit_code: 1,
      stderr: "deopts: line 2: no earlier line has introduced the id 2\n",
    }
  })
}

test "copying retired code whose assumption has since broken is refused" with scenarios {
  input = """
    0 compile 1 leaf
    0 assume 1 A
    1000 install 1
    2000 retire 1
    3000 invalidate A
    4000 compile 2 top
    4000 inline 2 1
    5000 end

    """
  with_tool(() => {
    expect run_command("", input: input) == CommandResult {
      exit_code: 1,
      stderr: "deopts: line 7: compilation 1 can't be copied, since it relied on a broken assumption\n",
    }
  })
}

test "a log with faults is refused at the first, whichever report was asked for" (seed: u64)
    with scenarios {
  var rng = random.new(seed)
  model = Model.random(edit rng)
  from = rng.below(model.lines.size)
  index = from
    + (model.lines[from..].find_where(line => line.fault is not none)
      else panic("the last line is faulty"))
  stderr = "deopts: line {index + 1}: {model.lines[index].fault else ""}\n"
  with_tool(() => {
    for options in ["", "--histories", "-f f", "-f unknown", "--culprits", "-t a", "-t unknown"] {
      expect run_command(options, input: model.text(1, from))
        == CommandResult { exit_code: 1, stderr }
    }
  })
}

// Changes one byte of the example, or cuts it off there.
test "a damaged log gives a report or a line number, and never a panic" (
  position: u16,
  new_byte: u8?,
) with scenarios {
  var input = copy shop_log
  index = Int(position) % input.size
  if new_byte is some(byte) { input[index] = byte } else { input.truncate(index) }
  with_tool(() => {
    outcome = run_command(each("", "--histories"), input: input)
    if outcome.exit_code == 0 {
      expect outcome.stderr == (left_out_line(input).map(line => cut_warning(line)) else "")
    } else {
      expect outcome.exit_code == 1 and outcome.stdout == ""
      expect outcome.stderr.starts_with("deopts: line ")
    }
  })
}
