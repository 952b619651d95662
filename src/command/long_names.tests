// A long name takes no room for each line that depends on it. test/long_names.sh tests the time.
import random
import server/scenarios { run_command }
import ../main { summary_in_little_memory, with_tool }
import ../model { Model }

const long_name = "x".repeat(100_000)

test "a long assumption that discards many copies takes little memory" {
  var input = "0 compile 0 f; 0 assume 0 {long_name}; 0 install 0; "
  for id in 1..2000 { input.add("0 compile {id} g; 0 inline {id} 0; ") }
  expect summary_in_little_memory("{input}1 invalidate {long_name}").contains("in 2,000 discards")
}

// Each word in capitals is written once or twice, and then thousands of lines depend on it.
fn log_with_fan_out(broken: Str) -> Text {
  var input = "0 compile ID FUNCTION; 0 inline ID own FUNCTION; 0 inline ID COPY INLINED; "
  input.add("0 inline ID in INLINED; 0 compile 0 FUNCTION; 0 inline 0 part INLINED; ")
  input.add("0 assume 0 DIRECT; 0 assume part INDIRECT; ")
  for _ in 0..1000 {
    input.add("0 assume 0 a; 0 assume part a; 0 assume own a; 0 assume in a; ")
  }

  input.add("0 install 0; 0 discard ID REASON; ")
  for id in 1..=1000 {
    input.add("0 compile {id} f{id}; 0 inline {id} 0; 0 install {id}; ")
  }

  "{input}1 invalidate {broken}"
}

test "no word of a log is stored again for each line that depends on it" {
  word = each("ID", "COPY", "FUNCTION", "INLINED", "DIRECT", "INDIRECT", "REASON")
  input = log_with_fan_out(each("DIRECT", "INDIRECT")).replace(" {word}", " {long_name}")
  expect summary_in_little_memory(input).contains("in 1,002 discards")
}

test "a long word of the log lengthens only the lines that show it" (seed: u64) with scenarios {
  var rng = random.new(seed)
  lines = Model.random(edit rng).text(1).lines().map(line => line.words().map(word => copy word))
  operands = lines.filter(words => words[0] != "#").flat_map(words => copy words[2..])
  chosen = rng.choice(operands) else return
  long_word = "x".repeat(1000)
  input = lines
    .map(words => words.map(word => if word == chosen { long_word } else { word }).join(" "))
    .join("\n")
  with_tool(() => {
    outcome = run_command(each("", "--histories"), input: input)
    expect outcome.exit_code == 0
    expect outcome.stdout.lines().all(line => line.replace(long_word, "").size < 120)
  })
}
