fn pattern(text: Str) -> Pattern { parse(text) else panic("it has one *") }

test "a pattern has exactly one *" {
  expect parse(each("", "class", "**", "a*b*", "*a*b*")) is none
  text = each("*", "a*", "*a", " é * 型 ")
  expect "{pattern(text)}" == text
}

test "the * stands for any text, even none" {
  expect pattern("ab*ba").matches(each("abba", "ababa", "ab and ba", "ab*ba", "ab型ba"))
  expect pattern(each("*", "abba*", "*abba")).matches("abba")
}

test "the whole name must match, with case, and the two sides can't overlap" {
  expect not pattern("ab*ba").matches(each("aba", "abbas", "cabba", "Abba", "abbA", "ab", ""))
}

test "nothing but the * is special" {
  expect pattern(`[a].?\*`).matches(`[a].?\x`)
  expect not pattern(each("?*", ".*", "[a]*", `\*`, " *")).matches("a*")
}
