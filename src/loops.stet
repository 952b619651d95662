// Finds the functions that are compiled and discarded over and over for one reason.
part loop_rules, proofs/loops

import ./history { History, Stretch, are_histories_of, are_in_order }
import ./log { Micros }
import ./names { Name }
import ./run { Mark, Run, Trigger }
import ./waste { Discard, Group, all_discards, are_groups_of, waste_for }

// It takes two rounds to have a time between them.
pub type RoundCount = Int where it >= 2, "must be 2 or more"

pub type Outcome =
  | settled      // The function stayed fast for a long time after the last discard.
  | still_going  // The log ends before a long time has passed.
  | stopped      // A long time passed, but the function never stayed fast for that long.

// All of one function's discards for one trigger.
pub data Loop {
  function: Name,
  trigger: Trigger,
  discards: List<Discard>,
  rounds: List<Mark>,  // the first discard of each
  last_discard: Micros,
  outcome: Outcome,
}

// Whether the reports count it among the loops that never settle.
pub fn Loop.is_unsettled(self) -> Bool { @outcome != :settled }

pub fn find(
  run: Run,
  groups: [Group<Trigger>],
  histories: [History],
  min_rounds: RoundCount,
) -> List<Loop> {
  proved require are_groups_of(groups, all_discards(run)), are_histories_of(histories, run)

  claim share_out(result, all_discards(run))
  claim every found in result {
    has_one_cause(found) and is_well_judged(found, histories, run.end)
  }

  claim every found in result { min_rounds <= found.rounds.size <= found.discards.size }
  claim every each in all_discards(run) { is_reported(each, result, all_discards(run), min_rounds) }

  // The loops together never show more waste than there was.
  claim result.sum(found => found.discards.sum(discard => discard.waste))
      <= run.compilations.sum(each => waste_for(each)) by {
    shares_add_up(result, all_discards(run))
  }

  // Without discards, there's no need to go through the histories.
  if groups.is_empty() { return [] }

  spec all = all_discards(run)
  fast_times = fast_times_by_function(histories)
  var loops = List<Loop>()
  for done, group in groups {
    invariant are_found(loops, all, min_rounds, (trigger, _) => has_trigger(groups, done, trigger))
    invariant every found in loops { is_well_judged(found, histories, run.end) }

    by_function = group.discards.group_by(discard => discard.function)
    for function, discards in by_function {
      invariant are_found(
        loops,
        all,
        min_rounds,
        (trigger, name) => has_trigger(groups, done, trigger)
          or (trigger == group.key and not _rest.has(name)),
      )
      invariant every found in loops { is_well_judged(found, histories, run.end) }

      prove discards == with_cause(all, function, group.key) by {
        narrows(all, function, group.key)
      }

      rounds = rounds_of(discards)
      if rounds.size < min_rounds { continue }

      (last_discard, outcome) = ending_of(discards, rounds, fast_times[function], run.end)
      added = Loop { function, trigger: group.key, discards, rounds, last_discard, outcome }
      prove any history in histories {
        history.function == function
          and fast_times[function].stretches == fast_stretches(history.stretches)
      }

      prove is_well_judged(added, histories, run.end)
      loops.push(added)
    }
  }

  loops
}

// A new round needs code that was started after the last round's first discard. So versions that
// existed side by side make one round, whether they go together or one by one.
fn rounds_of(discards: [Discard]) -> List<Mark> {
  claim result.size <= discards.size and are_rounds_of(result, discards)
  claim not goes_round(discards, result.size + 1) by { no_chain_is_longer(result, discards) }

  ordered = discards.sorted_by(each => each.discarded.line)
  var rounds = List<Mark>()
  for done, discard in ordered {
    invariant are_rounds_of(rounds, ordered[..done])

    if rounds.last() is some(previous) and discard.started.line < previous.line { continue }

    rounds.push(discard.discarded)
  }

  rounds
}

// Returns the time of the loop's last discard, and what came of it.
fn ending_of(
  discards: [Discard],
  rounds: [Mark],
  fast_times: FastTimes,
  run_end: Micros,
) -> (Micros, Outcome) {
  claim is_last_discard(result.0, discards)
  claim result.1 == outcome_for(rounds, result.0, fast_times.stretches, run_end)

  last_discard = discards.map(each => each.discarded.at).max() else panic("a round has a discard")
  fast_time = fast_times.longest_after(last_discard)
  (last_discard, outcome_of(patience_for(rounds), run_end - last_discard, fast_time))
}

fn longest_gap(rounds: [Mark]) -> Micros {
  claim every i in 1..rounds.size { rounds[i].at - rounds[i - 1].at <= result }
  claim result == 0 or any i in 1..rounds.size { rounds[i].at - rounds[i - 1].at == result }

  var longest = 0
  for index in 1..rounds.size {
    longest = max(longest, rounds[index].at - rounds[index - 1].at)
  }

  longest
}

// A log can end anywhere in a round, so a long time has to be well over the loop's own pace.
pub fn patience_for(rounds: [Mark]) -> i128 {
  claim every time: Int { is_long(time, rounds) == (time > result) }

  i128(longest_gap(rounds)) * 2
}

fn outcome_of(patience: i128, quiet_time: Micros, fast_time: Micros) -> Outcome {
  if fast_time > patience {
    :settled
  } else if quiet_time > patience {
    :stopped
  } else {
    :still_going
  }
}

// One function's fast stretches. It may have many loops, so they can't each go through them all.
type FastTimes {
  stretches: List<Stretch>,
  longest_from: List<Micros>,  // the longest in `stretches[index..]`, ending with a 0
}
  claim are_in_order(@stretches) and @longest_from.size == @stretches.size + 1
  claim every index in 0..=@stretches.size { is_longest(@longest_from[index], @stretches, index) }

spec fn is_longest(time: Int, stretches: [Stretch], first: Int) -> Bool {
  (every i in first..stretches.size { stretches[i].to - stretches[i].from <= time })
    and (time == 0
      or any i in first..stretches.size { stretches[i].to - stretches[i].from == time })
}

fn fast_times_by_function(histories: [History]) -> Map<Name, FastTimes> {
  proved require every history in histories { are_in_order(history.stretches) }
  claim every function, times in result {
    any history in histories {
      history.function == function and times.stretches == fast_stretches(history.stretches)
    }
  }

  Map.of(histories, history => (history.function, FastTimes.of(history.stretches)))
}

fn FastTimes.of(all: [Stretch]) -> FastTimes {
  proved require are_in_order(all)
  claim result.stretches == fast_stretches(all)

  stretches = all.filter(stretch => stretch.speed == :fast)
  var longest_from: List<Micros> = List.filled(stretches.size + 1, 0)
  for index, stretch in reverse stretches {
    invariant every i in index..=stretches.size { is_longest(longest_from[i], stretches, i) }

    longest_from[index] = max(stretch.length(), longest_from[index + 1])
  }

  FastTimes { stretches, longest_from }
}

// Of a stretch that began before `at`, only the rest counts.
fn FastTimes.longest_after(self, at: Micros) -> Micros {
  claim every each in @stretches { each.to - max(each.from, at) <= result }
  claim result == 0 or any each in @stretches { each.to - max(each.from, at) == result }

  index = @stretches.partition_point(stretch => stretch.to <= at)
  first = @stretches.get(index) else return 0
  max(first.to - max(first.from, at), @longest_from[index + 1])
}
