// Logs that have nothing to tell.
import random
import server/scenarios { CommandResult, run_command }
import ../main { with_tool }
import ../model { Model }

test "an empty log has nothing to report" with scenarios {
  with_tool(() => {
    expect run_command("") == CommandResult { stdout: "The log has no compilations.\n" }
  })
}

test "--histories says so if the log has no compilations" with scenarios {
  with_tool(() => {
    expect run_command("--histories", input: "0 invalidate A\n1000 end\n")
      == CommandResult { stdout: "The log has no compilations.\n" }
  })
}

// Short logs are the likeliest to have nothing to tell.
test "every command gives a report or a message, and never just silence" (seed: u64, size: u8)
    with scenarios {
  var rng = random.new(seed)
  lines = Model.random(edit rng).text(1).lines().first_items(size % 8).map(line => "{line}\n")
  with_tool(() => {
    for options in ["", "--histories", "-f f", "--culprits", "-t a", "--top 1 --join '*'"] {
      outcome = run_command(options, input: lines.join(""))
      told = if outcome.exit_code == 0 { outcome.stdout } else { outcome.stderr }
      expect not told.is_blank()
    }
  })
}
