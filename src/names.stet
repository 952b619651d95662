// The names of a log's functions and triggers.
//
// A name may be megabytes long, and one line's name can reach any number of compilations. So its
// text is kept here, and what's stored, compared or hashed for each compilation is a number.
//
// Two things are still looked up by their text, but only by a line that spells them out: an id, in
// `Replay`, and an assumption that has been made and hasn't yet broken, in `Graph`.

pub type Name { number: Size }

// A name is its text's position among the keys.
pub type Names { texts: Map<Text, ()> = Map() }

// Whether every text that had a name still has the same one.
pub spec fn Names.extends(self, before: Names) -> Bool {
  every text: Text {
    if before.find(text) is some(name) { @find(text) == name }
  }
}

pub fn Names.new() -> Names { Names {} }

// Returns the name that the text already has, or else a new one.
pub fn Names.add(edit self, text: Str) -> Name {
  claim @find(text) == result and @extends(old self)

  Name { number: @texts.position_or_insert(text, ()) }
}

pub fn Names.find(self, text: Str) -> Name? {
  // So two different texts never have the same name.
  claim if result is some(name) { @text(name) == text }

  Name { number: try @texts.position(text) }
}

pub fn Names.text(self, name: Name) -> Str { @texts.key_at(name.number) }

test "two names are equal just if their texts are" (texts: List<Text>) {
  var all = Names.new()
  twice = texts + texts
  added = twice.map(text => all.add(text))
  for index, name in added {
    expect all.text(name) == twice[index] and all.find(twice[index]) == name
    for other in 0..index {
      expect (added[other] == name) == (twice[other] == twice[index])
    }
  }
}
