// Adds up the slow time that's charged to discards, beside the compiling time that they wasted.
part proofs/costs

import ./charges { Charge, has_right_cause, is_cause_at, time_of, total_time }
import ./history { History, are_histories_of }
import ./names { Name }
import ./run { Mark, Run, Trigger }
import ./waste { Discard, Group, all_discards, are_groups_of, total_waste }

// The discards that share a key, and what they cost.
pub data Cost<K> {
  key: K,
  discards: List<Discard>,
  charges: List<Charge>,
  slow_time: i128,
  waste: i128,
}

// Whether no two costs have the same key, and each has just the charges with its key.
pub spec fn has_own_charges<K: Equal + Copy>(
  costs: [Cost<K>],
  charges: [Charge],
  key_of: fn(Charge) -> K?,
) -> Bool {
  (every i in 0..costs.size {
    every j in 0..i { costs[i].key != costs[j].key }
  })
    and every cost in costs {
      cost.charges == charges.filter(charge => key_of(charge) == some(cost.key))
        and cost.slow_time == time_of(cost.charges)
    }
}

// Whether the charge is for one of the discards.
pub spec fn is_for(charge: Charge, discards: [Discard]) -> Bool {
  any discard in discards {
    discard.function == charge.function
      and charge.cause == :discard(discard.trigger, discard.discarded)
  }
}

// Whether the charge's discard, if it has one, is in the group that `key_of` gives its trigger.
pub spec fn has_group<K: Equal + Copy>(
  charge: Charge,
  groups: [Group<K>],
  key_of: fn(Trigger) -> K,
) -> Bool {
  charge.cause is not :discard(_, _) or any group in groups {
    charge.trigger().map(key_of) == some(group.key) and is_for(charge, group.discards)
  }
}

// Whether the culprit's slow time is all for its own discards.
pub spec fn is_whole<K: Equal + Copy>(culprit: Cost<K>) -> Bool {
  culprit.slow_time == time_of(culprit.charges)
    and every charge in culprit.charges { is_for(charge, culprit.discards) }
}

fn cost_of<K>(take key: K, discards: [Discard], charges: [Charge]) -> Cost<K> {
  Cost { key, discards, charges, slow_time: total_time(charges), waste: total_waste(discards) }
}

// Puts the worst first. Those that tie keep their order, which is that of their earliest
// compilations.
pub fn ranked<K>(take costs: List<Cost<K>>) -> List<Cost<K>> {
  claim is_permutation(result, old costs)

  costs.sort_by(cost => (-cost.slow_time, -cost.waste))
  costs
}

// Returns the cost of each group, in the same order. A group has the discards of one trigger or of
// several, and `key_of` says which group a trigger is in.
pub fn by_group<K: Key + Copy>(
  groups: [Group<K>],
  charges: [Charge],
  key_of: pure fn(Trigger) -> K,
) -> List<Cost<K>> {
  proved require every i in 0..groups.size {
    every j in 0..i { groups[i].key != groups[j].key }
  }

  proved require every charge in charges { has_group(charge, groups, key_of) }
  claim has_own_charges(result, charges, charge => charge.trigger().map(key_of))
  claim result.size == groups.size and every index, group in groups {
    result[index].key == group.key and result[index].discards == group.discards
  }

  claim every cost in result {
    is_whole(cost) and cost.waste == cost.discards.sum(discard => discard.waste)
  }

  claim result.sum(cost => cost.slow_time)
      == time_of(charges.filter(charge => charge.cause is :discard(_, _))) by {
    shares_add_up(
      result,
      charges,
      charge => charge.trigger().map(key_of),
      charge => charge.cause is :discard(_, _),
    )
  }

  charged = charges.group_by(charge => charge.trigger().map(key_of))
  costs =
    groups.map(group => cost_of(group.key, group.discards, charged.get(some(group.key)) else []))
  prove every cost in costs {
    cost.charges == charges.filter(charge => charge.trigger().map(key_of) == some(cost.key))
  } by {
    lookup_is_filter(charges, charge => charge.trigger().map(key_of), charged, some(cost.key))
  }

  prove every cost in costs { is_whole(cost) }
  costs
}

// Returns the cost of each function that the trigger discarded, worst first.
pub fn by_function(culprit: Cost<Trigger>) -> List<Cost<Name>> {
  proved require is_whole(culprit)
  claim has_own_charges(result, culprit.charges, charge => some(charge.function))
  claim result.sum(cost => cost.slow_time) == culprit.slow_time by {
    shares_add_up(result, culprit.charges, charge => some(charge.function), _ => true)
  }

  charged = culprit.charges.group_by(charge => charge.function)
  discarded = culprit.discards.group_by(discard => discard.function)
  ranked(discarded.map((function, same) => cost_of(function, same, charged.get(function) else [])))
}

// Returns the cost of each line on which the trigger discarded something, in the log's order.
pub fn by_line(culprit: Cost<Trigger>) -> List<Cost<Mark>> {
  proved require is_whole(culprit)
  claim has_own_charges(result, culprit.charges, charge => charge.mark())
  claim result.sum(cost => cost.slow_time) == culprit.slow_time by {
    shares_add_up(result, culprit.charges, charge => charge.mark(), _ => true)
  }

  charged = culprit.charges.group_by(charge => charge.mark())
  discarded = culprit.discards.group_by(discard => discard.discarded)
  var costs = discarded.map((mark, same) => cost_of(mark, same, charged.get(some(mark)) else []))
  prove every cost in costs {
    cost.charges == culprit.charges.filter(charge => charge.mark() == some(cost.key))
  } by {
    lookup_is_filter(culprit.charges, charge => charge.mark(), charged, some(cost.key))
  }

  costs.sort_by(cost => cost.key.line)
  costs
}
