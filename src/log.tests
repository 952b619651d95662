import random

fn event_of(line: Str) -> Event? { parse(line)?.event }

test "each kind of line is read" {
  expect parse("12 compile c1 area") == Entry { at: 12, event: :compile("c1", "area") }
  expect event_of("0 assume c1 no subclass") == :assume("c1", "no subclass")
  expect event_of("0 inline c1 c2 side") == :inline_source("c1", "c2", "side")
  expect event_of("0 inline c1 c2") == :inline_compiled("c1", "c2")
  expect event_of("0 install c1") == :install("c1")
  expect event_of("0 invalidate no subclass") == :invalidate("no subclass")
  expect event_of("0 discard c1 cache full") == :discard("c1", "cache full")
  expect event_of("0 retire c1") == :retire("c1")
  expect event_of("0 end") == :end
}

test "blanks separate fields, and a name keeps its own" {
  expect event_of("  7\tcompile   1 \t Größe#add(int,  int) ")
    == :compile("1", "Größe#add(int,  int)")
}

test "blank lines and comments are skipped" {
  expect parse(each("", " \t", "# 1 end", "  #")) is none
}

test "a time is a whole number that fits" {
  expect parse("9223372036854775807 end")?.at == Int.max_value()
  time = each("-1", "+1", "1.5", "1ms", "9223372036854775808", "")
  expect parse("{time} end") fails SyntaxError.bad_time
}

test "a line with missing or extra fields is refused" {
  line = each(
    "compile 1",
    "assume 1",
    "inline 1",
    "install",
    "install 1 2",
    "invalidate",
    "discard 1",
    "retire",
    "retire 1 2",
    "end now",
  )
  expect parse("0 {line}") fails SyntaxError.bad_fields(_)
}

expect parse(each("0", "0 Compile 1 f")) fails SyntaxError.unknown_event
expect parse(concat(["0 compile 1 ", [u8(0xff)]])) fails SyntaxError.not_utf8

// Words that could be mistaken for something else, or for each other.
const odd_words: List<Text> = ["a", "A", "7", "007", "#", "end", "é", "\"a\"", "a\u{a0}b"]
const blanks: List<Text> = [" ", "  ", "\t", " \t "]

test "a line reads back as it was written, whatever its words and blanks" (at: Micros, seed: u64) {
  var rng = random.new(seed)
  words = List.filled_by(4, _ => copy odd_words[rng.below(odd_words.size)])
  gaps = List.filled_by(3, _ => copy blanks[rng.below(blanks.size)])
  (id, other) = (words[0], words[1])
  name = if rng.below(2) == 0 { copy words[2] } else { "{words[2]}{gaps[0]}{words[3]}" }
  cases: List<(List<Str>, Event)> = [
    (["compile", id, name], :compile(id, name)),
    (["assume", id, name], :assume(id, name)),
    (["inline", id, other, name], :inline_source(id, other, name)),
    (["inline", id, other], :inline_compiled(id, other)),
    (["install", id], :install(id)),
    (["invalidate", name], :invalidate(name)),
    (["discard", id, name], :discard(id, name)),
    (["retire", id], :retire(id)),
    (["end"], :end),
  ]

  for (fields, event) in cases {
    expect parse("{gaps[1]}{at}{gaps[2]}{fields.join(gaps[2])}{gaps[1]}") == Entry { at, event }
  }
}
