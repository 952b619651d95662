// Lemmas that show that no slow time is lost or counted twice when charges are shared out.
part of costs

spec fn has_key<K: Equal + Copy>(costs: [Cost<K>], key: K?) -> Bool {
  any cost in costs { key == some(cost.key) }
}

proof fn shares_add_up<K: Equal + Copy>(
  costs: [Cost<K>],
  charges: [Charge],
  key_of: fn(Charge) -> K?,
  is_shared: fn(Charge) -> Bool,
) {
  require has_own_charges(costs, charges, key_of)
  require every charge in charges { is_shared(charge) == has_key(costs, key_of(charge)) }
  claim costs.sum(cost => cost.slow_time) == time_of(charges.filter(is_shared))

  keys_add_up(costs, charges, key_of)
}

// The last cost takes its charges, and the others share out the rest.
proof fn keys_add_up<K: Equal + Copy>(
  costs: [Cost<K>],
  charges: [Charge],
  key_of: fn(Charge) -> K?,
) {
  require has_own_charges(costs, charges, key_of)
  decreases costs.size
  claim costs.sum(cost => cost.slow_time)
    == time_of(charges.filter(charge => has_key(costs, key_of(charge))))

  if costs.last() is some(last) {
    others = costs[..costs.size - 1]
    keys_add_up(others, charges, key_of)
  }
}

proof fn lookup_is_filter<K: Key + Copy>(
  charges: [Charge],
  key_of: fn(Charge) -> K,
  groups: Map<K, List<Charge>>,
  key: K,
) {
  require every charge in charges { groups.has(key_of(charge)) }
  require every name, group in groups { group == charges.filter(charge => key_of(charge) == name) }
  claim (groups.get(key) else []) == charges.filter(charge => key_of(charge) == key)
}

// A charge's cause is the fate of one of the run's compilations, so its discard is in a group.
pub proof fn all_have_groups(
  run: Run,
  histories: [History],
  groups: [Group<Trigger>],
  charges: [Charge],
) {
  require are_histories_of(histories, run), are_groups_of(groups, all_discards(run))
  require every charge in charges {
    any history in histories { has_right_cause(charge, history) }
  }

  claim every charge in charges { has_group(charge, groups, trigger => trigger) } by {
    prove every history in histories {
      if has_right_cause(charge, history) { has_group(charge, groups, trigger => trigger) }
    } by {
      is_for_a_discard(run, history, charge)
    }
  }
}

proof fn is_for_a_discard(run: Run, history: History, charge: Charge) {
  require history.compilations == run.compilations.filter(each => each.function == history.function)
  require has_right_cause(charge, history)
  claim if charge.cause is :discard(_, _) { is_for(charge, all_discards(run)) }

  prove is_cause_at(charge.cause, history.compilations, charge.from)
}
