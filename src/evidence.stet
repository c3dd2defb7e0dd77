// What the saved trials and failures mean. Nothing here runs. `State.rules` proves that every route
// and job keeps it true, which is far too slow to check at each change.
part of state

// Returns how these tables fail under a schedule, if they do.
pub spec fn fault_of(terms: Terms, written: Written, schedule: Schedule) -> Fault? {
  opaque

  if is_within_budget(terms, schedule)
      and tables.parse(terms, written) returns design
      and play(terms, design, schedule) returns outcome {
    return outcome.fault
  }

  none
}

pub spec fn State.fault_under(self, key: VersionKey, schedule: Schedule) -> Fault? {
  fault_of((try @challenges.row(key.0)).terms, (try @versions.row(key)).written, schedule)
}

pub spec fn State.defeat(self, key: VersionKey, attack: Int) -> Defeat? {
  @failures.row((key.0, key.1, key.2, attack))?.defeat
}

// Each failure's shortened tricks produce that very failure, in the version that it's saved under.
pub spec fn State.has_true_failures(self) -> Bool {
  every key: VersionKey {
    every attack: Int {
      if @defeat(key, attack) is some(defeat) { @fault_under(key, defeat.tricks) == defeat.fault }
    }
  }
}

pub proof fn a_new_store_is_sound() { claim State {}.has_true_failures() }
