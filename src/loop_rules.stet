// What a loop is, as README.md describes it. `find` claims all of it.
part of loops

// Discards for different reasons, or of different functions, never count as one loop.
pub spec fn has_one_cause(found: Loop) -> Bool {
  every discard in found.discards {
    discard.trigger == found.trigger and discard.function == found.function
  }
}

pub spec fn with_cause(discards: [Discard], function: Name, trigger: Trigger) -> [Discard] {
  discards.filter(each => each.trigger == trigger and each.function == function)
}

// Whether each loop has all the discards with its cause, and no two loops have the same cause.
pub spec fn share_out(loops: [Loop], discards: [Discard]) -> Bool {
  (every found in loops {
    found.discards == with_cause(discards, found.function, found.trigger)
  })
    and every i in 0..loops.size {
      every j in 0..i {
        loops[i].trigger != loops[j].trigger or loops[i].function != loops[j].function
      }
    }
}

// Whether that many of the discards can be lined up, so that each is of code that was started after
// the one before it was discarded.
pub spec fn goes_round(discards: [Discard], times: Int) -> Bool {
  any chain: List<Discard> { chain.size >= times and is_chain(chain, discards) }
}

pub spec fn is_chain(chain: [Discard], discards: [Discard]) -> Bool {
  (every link in chain { discards.has(link) })
    and every i in 1..chain.size { chain[i].started.line >= chain[i - 1].discarded.line }
}

// Whether the discard's code was started after round `index - 1` began, if there's such a round.
pub spec fn can_begin_round(discard: Discard, rounds: [Mark], index: Int) -> Bool {
  index == 0 or (0 < index <= rounds.size and discard.started.line >= rounds[index - 1].line)
}

// Whether each round begins with the first discard that can begin it, until none can.
pub spec fn are_rounds_of(rounds: [Mark], discards: [Discard]) -> Bool {
  (every index, round in rounds {
    any each in discards {
      each.discarded == round and can_begin_round(each, rounds, index)
    }
  })
    and every each in discards {
      every index in 0..=rounds.size {
        if can_begin_round(each, rounds, index) {
          index < rounds.size and rounds[index].line <= each.discarded.line
        }
      }
    }
}

// Whether the discard is in one of the loops, if those with its cause go round often enough.
pub spec fn is_reported(
  discard: Discard,
  loops: [Loop],
  discards: [Discard],
  min_rounds: Int,
) -> Bool {
  not goes_round(with_cause(discards, discard.function, discard.trigger), min_rounds)
    or any found in loops {
      found.function == discard.function and found.trigger == discard.trigger
    }
}

// Whether it's more than twice the longest time between two rounds.
pub spec fn is_long(time: Int, rounds: [Mark]) -> Bool {
  time > 0 and every i in 1..rounds.size { time > 2 * (rounds[i].at - rounds[i - 1].at) }
}

pub spec fn is_last_discard(at: Int, discards: [Discard]) -> Bool {
  (any each in discards { each.discarded.at == at })
    and every each in discards { each.discarded.at <= at }
}

pub spec fn outcome_for(
  rounds: [Mark],
  last_discard: Int,
  fast: [Stretch],
  run_end: Int,
) -> Outcome {
  if any each in fast { is_long(each.to - max(each.from, last_discard), rounds) } {
    :settled
  } else if is_long(run_end - last_discard, rounds) {
    :stopped
  } else {
    :still_going
  }
}

pub spec fn fast_stretches(stretches: [Stretch]) -> [Stretch] {
  stretches.filter(each => each.speed == :fast)
}

// Whether the loop's rounds and outcome are those that its discards and its function's history
// give.
pub spec fn is_well_judged(found: Loop, histories: [History], run_end: Int) -> Bool {
  opaque

  are_rounds_of(found.rounds, found.discards)
    and is_last_discard(found.last_discard, found.discards)
    and any history in histories {
      history.function == found.function
        and found.outcome == outcome_for(
          found.rounds,
          found.last_discard,
          fast_stretches(history.stretches),
          run_end,
        )
    }
}
