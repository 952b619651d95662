// Lemmas about the loops' discards and rounds.
part of loops

// Whether these are the loops of just the triggers and functions that have been looked at.
spec fn are_found(
  loops: [Loop],
  discards: [Discard],
  min_rounds: Int,
  is_done: fn(Trigger, Name) -> Bool,
) -> Bool {
  share_out(loops, discards)
    and (every found in loops { is_done(found.trigger, found.function) })
    and every each in discards {
      if is_done(each.trigger, each.function) { is_reported(each, loops, discards, min_rounds) }
    }
}

// Whether one of the first `count` groups has the trigger.
spec fn has_trigger(groups: [Group<Trigger>], count: Int, trigger: Trigger) -> Bool {
  any index, group in groups { index < count and group.key == trigger }
}

proof fn filter_twice<T: Exact>(
  items: [T],
  first: fn(T) -> Bool,
  second: fn(T) -> Bool,
  both: fn(T) -> Bool,
) {
  require every item in items { both(item) == (first(item) and second(item)) }
  claim identical(items.filter(first).filter(second), items.filter(both))

  if items.size > 0 { filter_twice(items[..items.size - 1], first, second, both) }
}

proof fn narrows(discards: [Discard], function: Name, trigger: Trigger) {
  claim discards.filter(each => each.trigger == trigger).filter(each => each.function == function)
    == with_cause(discards, function, trigger)
}

// The last loop takes its discards, and the others share out the rest.
proof fn shares_add_up(loops: [Loop], discards: [Discard]) {
  require share_out(loops, discards)
  decreases loops.size
  claim loops.sum(found => found.discards.sum(each => each.waste))
    <= discards.sum(each => each.waste)

  if loops.last() is some(last) {
    others = loops[..loops.size - 1]
    rest =
      discards.filter(each => not (each.trigger == last.trigger and each.function == last.function))
    prove every found in others {
      found.discards == with_cause(rest, found.function, found.trigger)
    } by {
      filter_twice(
        discards,
        each => not (each.trigger == last.trigger and each.function == last.function),
        each => each.trigger == found.trigger and each.function == found.function,
        each => each.trigger == found.trigger and each.function == found.function,
      )
    }

    shares_add_up(others, rest)
  }
}

// Each round begins no later than the chain's discard with the same number.
proof fn keeps_ahead(rounds: [Mark], discards: [Discard], chain: [Discard], index: Int) {
  require are_rounds_of(rounds, discards), is_chain(chain, discards), 0 <= index < chain.size
  decreases index
  claim index < rounds.size and rounds[index].line <= chain[index].discarded.line

  if index > 0 { keeps_ahead(rounds, discards, chain, index - 1) }
}

proof fn no_chain_is_longer(rounds: [Mark], discards: [Discard]) {
  require are_rounds_of(rounds, discards)
  claim not goes_round(discards, rounds.size + 1)

  prove every chain: List<Discard> {
    if is_chain(chain, discards) { chain.size <= rounds.size }
  } by {
    if chain.size > 0 { keeps_ahead(rounds, discards, chain, chain.size - 1) }
  }
}
