// The patterns that `--join` takes.
import ./run { Name, name_of }

// The text on each side of the `*`. It's shared, since a pattern is copied for each of its matches.
pub data Pattern { prefix: Name, suffix: Name }

pub Pattern is Shown {
  fn text(self) -> Text { "{@prefix.value}*{@suffix.value}" }
}

pub Pattern is FromText {
  misfit = "must have exactly one *"

  fn read(text: Str) -> Pattern? { parse(text) }
}

pub fn parse(text: Str) -> Pattern? {
  (prefix, some(suffix)) = text.cut('*') else return none
  if suffix.has('*') { return none }
  Pattern { prefix: name_of(prefix), suffix: name_of(suffix) }
}

pub fn Pattern.matches(self, name: Str) -> Bool {
  rest = name.strip_prefix(@prefix.value) else return false
  rest.ends_with(@suffix.value)
}
