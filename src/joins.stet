// Gives the triggers that match a pattern one row of a table. Loops are never joined.
import ./names { Name, Names }
import ./patterns { Pattern }
import ./run { Trigger }
import ./waste { Discard, Group }

// What a row stands for: one trigger, or the triggers of one kind that went with a pattern.
pub type Label = own(Trigger) | assumptions(Pattern) | reasons(Pattern)

// The pattern that each trigger's name goes with, if any. Each is matched just once.
pub type Joining { patterns: Map<Name, Pattern> }

// Whether the label is for the first pattern that the trigger's text matches, or else is its own.
spec fn is_label_of(label: Label, trigger: Trigger, text: Str, patterns: [Pattern]) -> Bool {
  match label {
    :own(owner) => owner == trigger and every each in patterns { not each.matches(text) }
    :assumptions(pattern) => trigger is :broken(_) and is_first_match(pattern, text, patterns)
    :reasons(pattern) => trigger is :stated(_) and is_first_match(pattern, text, patterns)
  }
}

spec fn is_first_match(pattern: Pattern, text: Str, patterns: [Pattern]) -> Bool {
  pattern.matches(text) and any i in 0..patterns.size {
    patterns[i] == pattern and every j in 0..i { not patterns[j].matches(text) }
  }
}

pub fn Joining.of(groups: [Group<Trigger>], patterns: [Pattern], names: Names) -> Joining {
  claim every group in groups {
    is_label_of(result.label_of(group.key), group.key, names.text(group.key.name()), patterns)
  }

  var matched = Map<Name, Pattern>()
  for group in groups {
    invariant every name, pattern in matched { is_first_match(pattern, names.text(name), patterns) }

    name = group.key.name()
    text = names.text(name)
    if patterns.first_where(each => each.matches(text)) is some(pattern) { matched[name] = pattern }
  }

  Joining { patterns: matched }
}

pub fn Joining.label_of(self, trigger: Trigger) -> Label {
  pattern = @patterns.get(trigger.name()) else return :own(trigger)
  match trigger {
    :broken(_) => :assumptions(pattern)
    :stated(_) => :reasons(pattern)
  }
}

// The discards of all the groups that have this label.
spec fn discards_under(label: Label, groups: [Group<Trigger>], joining: Joining) -> [Discard] {
  groups.filter(group => joining.label_of(group.key) == label).flat_map(group => group.discards)
}

// Whether each label has one row, which has all of its groups' discards and no others.
spec fn are_rows_of(rows: [Group<Label>], groups: [Group<Trigger>], joining: Joining) -> Bool {
  (every group in groups {
    any row in rows { row.key == joining.label_of(group.key) }
  })
    and (every i in 0..rows.size {
      every j in 0..i { rows[i].key != rows[j].key }
    })
    and every row in rows {
      (any group in groups { row.key == joining.label_of(group.key) })
        and row.discards == discards_under(row.key, groups, joining)
    }
}

// Returns a group for each row of a table. A row takes the place of its first trigger, so rows too
// are in the order of their first compilations.
pub fn rows(take groups: List<Group<Trigger>>, joining: Joining) -> List<Group<Label>> {
  proved require every i in 0..groups.size {
    every j in 0..i { groups[i].key != groups[j].key }
  }

  claim are_rows_of(result, old groups, joining)

  // Each trigger's discards are all in its row.
  claim every group in old groups {
    any row in result {
      row.key == joining.label_of(group.key)
        and every discard in group.discards { row.discards.has(discard) }
    }
  }

  // No waste is lost or counted twice.
  claim result.sum(row => row.discards.sum(discard => discard.waste))
    == (old groups).sum(group => group.discards.sum(discard => discard.waste))

  // A trigger that matches no pattern keeps its row, and nothing is added to it.
  claim every group in old groups {
    if joining.label_of(group.key) is :own(_) {
      any row in result {
        row.key == :own(group.key) and row.discards == group.discards
      }
    }
  }

  // There may be millions of triggers, so only the rows that can be shared are looked up.
  var found = List<Group<Label>>(), joined = Map<Label, Size>()
  for done, group in take groups {
    invariant are_rows_of(found, (old groups)[..done], joining)
    invariant every label, index in joined { index < found.size and found[index].key == label }
    invariant every row in found { row.key is :own(_) or joined.has(row.key) }
    invariant found.sum(row => row.discards.sum(discard => discard.waste))
      == (old groups)[..done].sum(each => each.discards.sum(discard => discard.waste))

    label = joining.label_of(group.key)
    if joined.get(label) is some(index) {
      found[index].discards.append(group.discards)
    } else {
      if label is not :own(_) { joined[label] = found.size }
      found.push(Group { key: label, discards: group.discards })
    }
  }

  found
}
