// Gives the triggers that match a pattern one row of a table. Loops are never joined.
import ./patterns { Pattern }
import ./run { Trigger }
import ./waste { Discard, Group }

// What a row stands for: one trigger, or the triggers of one kind that went with a pattern.
pub type Label = own(Trigger) | assumptions(Pattern) | reasons(Pattern)

// The discards of all the triggers that have one label.
pub data Row { label: Label, discards: List<Discard> }

pub fn label_of(trigger: Trigger, patterns: [Pattern]) -> Label {
  :broken(name) | :stated(name) = trigger
  pattern = patterns.first_where(each => each.matches(name.value)) else return :own(trigger)
  match trigger {
    :broken(_) => :assumptions(pattern)
    :stated(_) => :reasons(pattern)
  }
}

// A row takes the place of its first group, so rows too are in the order of their first
// compilations.
pub fn rows(take groups: List<Group>, patterns: [Pattern]) -> List<Row> {
  // There may be millions of triggers, so only the rows that can be shared are looked up.
  var found = List<Row>(), joined = Map<Label, Size>()
  for group in take groups {
    label = label_of(group.trigger, patterns)
    if joined.get(label) is some(index) {
      found[index].discards.append(group.discards)
    } else {
      if label is not :own(_) { joined[label] = found.size }
      found.push(Row { label, discards: group.discards })
    }
  }

  found
}
