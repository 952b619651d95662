// The syntax of a compiler log: one line in, one entry out. README.md describes the format.

// A time since the runtime's own origin, or a length of time, in microseconds.
pub type Micros = Int where it >= 0

pub data Entry { at: Micros, event: Event }

pub type Event =
  | compile(id: Str, function: Str)
  | assume(id: Str, assumption: Str)
  | inline_source(host: Str, id: Str, function: Str)
  | inline_compiled(host: Str, original: Str)
  | install(id: Str)
  | invalidate(assumption: Str)
  | discard(id: Str, reason: Str)
  | retire(id: Str)
  | end

// A blank line or a comment is skipped.
pub type Line = entry(Entry) | skipped | cut_off

pub type SyntaxError = not_utf8 | bare_cr | bad_time | unknown_event | bad_fields(Kind)

pub table Kind | usage: Str {
  compile      | "compile ID FUNCTION"
  assume       | "assume ID ASSUMPTION"
  inline       | "inline HOST ID [FUNCTION]"
  install      | "install ID"
  invalidate   | "invalidate ASSUMPTION"
  discard      | "discard ID REASON"
  retire       | "retire ID"
  end          | "end"
}

pub fn SyntaxError.message(self) -> Text {
  match self {
    :not_utf8 => "the line isn't UTF-8"
    :bare_cr => "the line has a carriage return in it, but must end in LF or CR LF"
    :bad_time => "expected a time in whole microseconds, from 0 to {Int.max_value()}"
    :unknown_event => "expected an event: {Kind.all.map(kind => kind.name).join(", ")}"
    :bad_fields(kind) => "expected TIME {kind.usage}"
  }
}

const blank = ascii_set(" \t")

// Takes a line with its ending. A last line that has none may be the start of a longer one, so
// neither its event nor its fault is believed. But `end` starts no other event, and a CR in the
// middle is a fault however the line goes on.
pub fn read_line(line: [u8]) -> Line {
  // A line that has its ending is just what it parses as.
  claim parse.calls.size == 1
  claim before parse(parsed) { parsed == line }
  claim if line.ends_with("\n") {
    fails == (parse failed _) and (if succeeds { result is not :cut_off })
  }

  claim if succeeds and result is :entry(entry) { parse returned some(entry) }
  claim if succeeds { (result is :skipped) == (parse returned none) }

  // Without its ending, only `end` is believed, and only a CR in the middle is refused.
  claim if not line.ends_with("\n") {
    fails == (parse failed SyntaxError.bare_cr)
      and (if succeeds {
        (result is :entry(_)) == (parse returned some(Entry { event: :end, .. }))
      })
  }

  has_ending = line.ends_with("\n")
  parsed = parse(line) catch e {
    if has_ending or e is :bare_cr { fail e }
    return :cut_off
  }

  entry = parsed else return :skipped
  if has_ending or entry.event is :end { :entry(entry) } else { :cut_off }
}

// Returns none for a blank line or a comment.
pub fn parse(line: [u8]) -> Entry? {
  trimmed = line.trim()

  // What follows a CR is probably another event, which would pass for part of a name or a comment.
  if trimmed.has('\r') { fail SyntaxError.bare_cr }
  if trimmed.is_empty() or trimmed[0] == '#' { return none }

  text = trimmed.utf8() else fail SyntaxError.not_utf8
  (time, after_time) = split_word(text)
  (name, fields) = split_word(after_time)
  at = time.parse_digits(10) else fail SyntaxError.bad_time
  kind = Kind.from_name(name) else fail SyntaxError.unknown_event
  event = parse_event(kind, fields) else fail SyntaxError.bad_fields(kind)
  Entry { at, event }
}

// A name is always the last field, so it can hold spaces without any quoting.
fn parse_event(kind: Kind, fields: Str) -> Event? {
  (id, rest) = split_word(fields)
  match kind {
    :compile if rest != "" => :compile(id, rest)
    :assume if rest != "" => :assume(id, rest)
    :inline if rest != "" => {
      (copied, function) = split_word(rest)
      if function == "" {
        :inline_compiled(id, copied)
      } else {
        :inline_source(id, copied, function)
      }
    }
    :install if id != "" and rest == "" => :install(id)
    :invalidate if fields != "" => :invalidate(fields)
    :discard if rest != "" => :discard(id, rest)
    :retire if id != "" and rest == "" => :retire(id)
    :end if fields == "" => :end
    else => none
  }
}

// Returns the first word, and what follows the blanks after it.
fn split_word(text: Str) -> (Str, Str) {
  end = text.bytes.find_in(blank) else text.size
  (text[..end], text[text.bytes.skip(end, blank)..])
}
