// Adds up the slow time that's charged to discards, beside the compiling time that they wasted.
part proofs/costs

import ./charges { Charge, has_right_cause, is_cause_at, time_of, total_time }
import ./history { History, are_histories_of }
import ./joins { Joining, Label }
import ./names { Name }
import ./run { Mark, Run, Trigger }
import ./waste { Discard, Group, all_discards, are_groups_of, total_waste }

// The discards that share a key, and what they cost.
pub data Cost<K> {
  key: K,
  discards: List<Discard>,
  charges: List<Charge>,
  slow_time: i128,
  waste: i128,
}

// Whether no two costs have the same key, and each has just the charges with its key.
pub spec fn has_own_charges<K: Equal + Copy>(
  costs: [Cost<K>],
  charges: [Charge],
  key_of: fn(Charge) -> K?,
) -> Bool {
  (every i in 0..costs.size {
    every j in 0..i { costs[i].key != costs[j].key }
  })
    and every cost in costs {
      cost.charges == charges.filter(charge => key_of(charge) == some(cost.key))
        and cost.slow_time == time_of(cost.charges)
    }
}

// Whether the charge is for one of the discards.
pub spec fn is_for(charge: Charge, discards: [Discard]) -> Bool {
  any discard in discards {
    discard.function == charge.function
      and charge.cause == :discard(discard.trigger, discard.discarded)
  }
}

pub spec fn has_group(charge: Charge, groups: [Group<Trigger>]) -> Bool {
  charge.cause is not :discard(_, _) or any group in groups {
    charge.trigger() == some(group.key) and is_for(charge, group.discards)
  }
}

// Whether the culprit's slow time is all for its own discards.
pub spec fn is_whole(culprit: Cost<Trigger>) -> Bool {
  culprit.slow_time == time_of(culprit.charges)
    and every charge in culprit.charges { is_for(charge, culprit.discards) }
}

fn cost_of<K>(take key: K, discards: [Discard], charges: [Charge]) -> Cost<K> {
  Cost { key, discards, charges, slow_time: total_time(charges), waste: total_waste(discards) }
}

// Those that tie keep their order, which is that of their earliest compilations.
fn ranked<K>(take costs: List<Cost<K>>) -> List<Cost<K>> {
  costs.sort_by(cost => (-cost.slow_time, -cost.waste))
  costs
}

// Returns the cost of each group, worst first.
pub fn by_trigger(groups: [Group<Trigger>], charges: [Charge]) -> List<Cost<Trigger>> {
  proved require every i in 0..groups.size {
    every j in 0..i { groups[i].key != groups[j].key }
  }

  proved require every charge in charges { has_group(charge, groups) }
  claim has_own_charges(result, charges, charge => charge.trigger())
  claim every culprit in result { is_whole(culprit) }
  claim result.sum(cost => cost.slow_time)
      == time_of(charges.filter(charge => charge.cause is :discard(_, _))) by {
    shares_add_up(
      result,
      charges,
      charge => charge.trigger(),
      charge => charge.cause is :discard(_, _),
    )
  }

  charged = charges.group_by(charge => charge.trigger())
  costs =
    groups.map(group => cost_of(group.key, group.discards, charged.get(some(group.key)) else []))
  prove every cost in costs {
    cost.charges == charges.filter(charge => charge.trigger() == some(cost.key))
  } by {
    lookup_is_filter(charges, charge => charge.trigger(), charged, some(cost.key))
  }

  prove every cost in costs { is_whole(cost) }
  ranked(costs)
}

// Returns the cost of each row that the patterns made, worst first.
pub fn by_row(rows: [Group<Label>], charges: [Charge], joining: Joining) -> List<Cost<Label>> {
  proved require every i in 0..rows.size {
    every j in 0..i { rows[i].key != rows[j].key }
  }

  proved require every charge in charges {
    charge.cause is not :discard(_, _)
      or any row in rows { label_of_charge(charge, joining) == some(row.key) }
  }

  claim has_own_charges(result, charges, charge => label_of_charge(charge, joining))
  claim result.size == rows.size and every row in rows {
    any cost in result { cost.key == row.key and cost.discards == row.discards }
  }

  claim every cost in result { cost.waste == cost.discards.sum(discard => discard.waste) }
  claim result.sum(cost => cost.slow_time)
      == time_of(charges.filter(charge => charge.cause is :discard(_, _))) by {
    shares_add_up(
      result,
      charges,
      charge => label_of_charge(charge, joining),
      charge => charge.cause is :discard(_, _),
    )
  }

  charged = charges.group_by(charge => label_of_charge(charge, joining))
  costs = rows.map(row => cost_of(row.key, row.discards, charged.get(some(row.key)) else []))
  prove every cost in costs {
    cost.charges == charges.filter(charge => label_of_charge(charge, joining) == some(cost.key))
  } by {
    lookup_is_filter(charges, charge => label_of_charge(charge, joining), charged, some(cost.key))
  }

  ranked(costs)
}

fn label_of_charge(charge: Charge, joining: Joining) -> Label? {
  claim if charge.cause is :discard(trigger, _) {
    result == joining.label_of(trigger)
  } else {
    result is none
  }

  joining.label_of(try charge.trigger())
}

// Returns the cost of each function that the trigger discarded, worst first.
pub fn by_function(culprit: Cost<Trigger>) -> List<Cost<Name>> {
  proved require is_whole(culprit)
  claim has_own_charges(result, culprit.charges, charge => some(charge.function))
  claim result.sum(cost => cost.slow_time) == culprit.slow_time by {
    shares_add_up(result, culprit.charges, charge => some(charge.function), _ => true)
  }

  charged = culprit.charges.group_by(charge => charge.function)
  discarded = culprit.discards.group_by(discard => discard.function)
  ranked(discarded.map((function, same) => cost_of(function, same, charged.get(function) else [])))
}

// Returns the cost of each line on which the trigger discarded something, in the log's order.
pub fn by_line(culprit: Cost<Trigger>) -> List<Cost<Mark>> {
  proved require is_whole(culprit)
  claim has_own_charges(result, culprit.charges, charge => charge.mark())
  claim result.sum(cost => cost.slow_time) == culprit.slow_time by {
    shares_add_up(result, culprit.charges, charge => charge.mark(), _ => true)
  }

  charged = culprit.charges.group_by(charge => charge.mark())
  discarded = culprit.discards.group_by(discard => discard.discarded)
  var costs = discarded.map((mark, same) => cost_of(mark, same, charged.get(some(mark)) else []))
  prove every cost in costs {
    cost.charges == culprit.charges.filter(charge => charge.mark() == some(cost.key))
  } by {
    lookup_is_filter(culprit.charges, charge => charge.mark(), charged, some(cost.key))
  }

  costs.sort_by(cost => cost.key.line)
  costs
}
