// How a log's lines may end.
import random
import server/scenarios { CommandResult, run_command }
import ../main { with_tool }
import ../model { Model }
import ../model_report { Report }
import ./common { shop_log }

test "a log whose lines end in a bare CR is refused" with scenarios {
  with_tool(() => {
    input = each(copy shop_log, copy "0 compile 1 f\n5 install 1\n".bytes).replace("\n", "\r")
    expect run_command("", input: input) == CommandResult {
      exit_code: 1,
      stderr: "deopts: line 1: the line has a carriage return in it, but must end in LF or CR LF\n",
    }
  })
}

test "no line ending hides an event: the report is the same, or the line is refused" (seed: u64)
    with scenarios {
  var rng = random.new(seed)
  model = Model.random(edit rng)
  text = model.text(1)
  lines = text.lines()
  bare = rng.below(lines.size * 2)  // Half the logs have no bare CR.
  var input = ""
  for index, line in lines {
    input.add(line + if index == bare { "\r" } else { ["\n", "\r\n", "\r\r\n"][rng.below(3)] })
  }

  with_tool(() => {
    outcome = run_command("", input: input)
    if bare < lines.size - 1 {
      expect outcome.exit_code == 1 and outcome.stdout == ""
      expect outcome.stderr.starts_with("deopts: line {bare + 1}: ")
    } else {
      expect outcome == CommandResult { stdout: Report { model, tick: 1 }.summary(3) }
    }
  })
}
