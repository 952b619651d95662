// The patterns that `--join` takes.

// The text on each side of the `*`. It's shared, since a pattern is copied for each of its matches.
pub data Pattern { prefix: Frozen<Text>, suffix: Frozen<Text> }

pub Pattern is Shown {
  fn text(self) -> Text { "{@prefix.value}*{@suffix.value}" }
}

pub Pattern is FromText {
  misfit = "must have exactly one *"

  fn read(text: Str) -> Pattern? { parse(text) }
}

// The pattern with some text in place of its `*`.
spec fn filled_in(pattern: Pattern, middle: [u8]) -> [u8] {
  pattern.prefix.value.bytes + middle + pattern.suffix.value.bytes
}

pub fn parse(text: Str) -> Pattern? {
  claim (result is not none) == (text.bytes.count(byte => byte == '*') == 1)
  claim if result is some(pattern) { text.bytes == filled_in(pattern, ['*']) }

  (prefix, some(suffix)) = text.cut('*') else return none
  if suffix.has('*') { return none }
  Pattern { prefix: Frozen.of(copy prefix), suffix: Frozen.of(copy suffix) }
}

pub fn Pattern.matches(self, name: Str) -> Bool {
  claim result == any middle: [u8] { name.bytes == filled_in(self, middle) }

  prove every middle: [u8] {
    if name.bytes == filled_in(self, middle) {
      name.bytes[..@prefix.value.size] == @prefix.value.bytes
        and name.bytes[name.size - @suffix.value.size..] == @suffix.value.bytes
    }
  }

  rest = name.strip_prefix(@prefix.value) else return false
  prove if rest.ends_with(@suffix.value) {
    name.bytes == filled_in(self, rest.bytes[..rest.size - @suffix.value.size])
  }

  rest.ends_with(@suffix.value)
}
