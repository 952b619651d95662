// Adds up the slow time that's charged to discards, beside the compiling time that they wasted.
import ./charges { Charge, total_time }
import ./run { Mark, Name, Trigger }
import ./waste { Discard, Group, total_waste }

// The discards that share a key, in the order that they were compiled, and what they cost.
pub data Cost<K> {
  key: K,
  discards: List<Discard>,
  charges: List<Charge>,
  slow_time: i128,
  waste: i128,
}

fn cost_of<K>(take key: K, discards: [Discard], charges: [Charge]) -> Cost<K> {
  Cost { key, discards, charges, slow_time: total_time(charges), waste: total_waste(discards) }
}

// Those that tie keep their order, which is that of their earliest compilations.
fn ranked<K>(take costs: List<Cost<K>>) -> List<Cost<K>> {
  costs.sort_by(cost => (-cost.slow_time, -cost.waste))
  costs
}

// Returns the cost of each group, worst first.
pub fn by_trigger(groups: [Group], charges: [Charge]) -> List<Cost<Trigger>> {
  charged = charges.group_by(charge => charge.trigger())
  ranked(
    groups.map(
      group => cost_of(group.trigger, group.discards, charged.get(some(group.trigger)) else [])
    )
  )
}

// Returns the cost of each function that the trigger discarded, worst first.
pub fn by_function(culprit: Cost<Trigger>) -> List<Cost<Name>> {
  charged = culprit.charges.group_by(charge => charge.function)
  discarded = culprit.discards.group_by(discard => discard.function)
  ranked(discarded.map((function, same) => cost_of(function, same, charged.get(function) else [])))
}

// Returns the cost of each line on which the trigger discarded something, in the log's order.
pub fn by_line(culprit: Cost<Trigger>) -> List<Cost<Mark>> {
  charged = culprit.charges.group_by(charge => charge.mark())
  discarded = culprit.discards.group_by(discard => discard.discarded)
  var costs = discarded.map((mark, same) => cost_of(mark, same, charged.get(some(mark)) else []))
  costs.sort_by(cost => cost.key.line)
  costs
}
