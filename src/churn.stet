// Finds the functions that are discarded for many triggers, outside any loop.
import ./loops { Loop, RoundCount, has_one_cause }
import ./names { Name }
import ./waste { Discard, count_triggers }

// All of one function's discards that are in no loop, in the order that they were compiled.
pub data Churn { function: Name, discards: List<Discard>, trigger_count: Size }

spec fn outside_loops(discards: [Discard], loops: [Loop]) -> [Discard] {
  discards.filter(each => not any found in loops {
    found.function == each.function and found.trigger == each.trigger
  })
}

spec fn of_function(discards: [Discard], function: Name) -> [Discard] {
  discards.filter(each => each.function == function)
}

spec fn triggers_among(discards: [Discard]) -> Int {
  Set.of(discards.map(each => each.trigger)).size
}

// Whether just the functions with enough triggers are listed, once each, with all their discards.
spec fn is_listing_of(listed: [Churn], discards: [Discard], min_triggers: Int) -> Bool {
  (every churn in listed {
    identical(churn.discards, of_function(discards, churn.function))
      and churn.trigger_count == triggers_among(churn.discards)
      and churn.trigger_count >= min_triggers
  })
    and (every i in 0..listed.size {
      every j in 0..i { listed[i].function != listed[j].function }
    })
    and every each in discards {
      if triggers_among(of_function(discards, each.function)) >= min_triggers {
        any churn in listed { churn.function == each.function }
      }
    }
}

// Returns the functions in the order of their discards' earliest compilations.
pub fn find(discards: [Discard], loops: [Loop], min_triggers: RoundCount) -> List<Churn> {
  proved require every found in loops { has_one_cause(found) }
  claim is_listing_of(result, outside_loops(discards, loops), min_triggers)

  // No discard is told both in a loop and here.
  claim every churn in result {
    every found in loops {
      every discard in churn.discards { not found.discards.has(discard) }
    }
  }

  listing_of(without_loops(discards, loops), min_triggers)
}

fn without_loops(discards: [Discard], loops: [Loop]) -> List<Discard> {
  claim identical(result, outside_loops(discards, loops))

  causes = Set.of(loops.map(found => (found.function, found.trigger)))
  discards.filter(each => not causes.has((each.function, each.trigger)))
}

fn listing_of(discards: [Discard], min_triggers: RoundCount) -> List<Churn> {
  claim is_listing_of(result, discards, min_triggers)

  all = discards.group_by(discard => discard.function).map((function, same) => {
    Churn { function, discards: same, trigger_count: count_triggers(same) }
  })

  prove is_listing_of(all, discards, 0)
  prove every each in discards {
    any churn in all {
      churn.function == each.function
        and churn.trigger_count == triggers_among(of_function(discards, each.function))
    }
  }

  all.filter(churn => churn.trigger_count >= min_triggers)
}
