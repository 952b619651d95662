// README.md's examples run as they're shown.
import server/scenarios { run_command }
import ../main { with_tool }
import ./common { shop_log }

const readme: [u8] = embed "../../README.md"
const first_log: [u8] = embed "../../examples/first.txt"

test "README.md shows the first log, and each command's report" with scenarios {
  text = readme.utf8_lossy()
  expect text.contains("```\n{first_log.utf8_lossy()}```\n")
  with_tool(() => {
    for (file, input, options) in [
      ("first.txt", first_log, ""),
      ("shop.txt", shop_log, " --culprits"),
      ("shop.txt", shop_log, " -t 'TAX_TABLE is constant'"),
    ] {
      stdout = run_command(options, input: input).stdout
      expect text.contains("$ tmp/main examples/{file}{options}\n{stdout}```\n")
    }
  })
}
