// What the saved trials and failures mean. Nothing here runs. `State.rules` proves that every route
// and job keeps it true, which is far too slow to check at each change.
part of state

// Returns how these tables fail under a schedule, if they do.
pub spec fn fault_of(terms: Terms, written: Written, schedule: Schedule) -> Fault? {
  opaque

  if is_within_budget(terms, schedule)
      and tables.parse(terms, written) returns design
      and play(terms, design, schedule) returns outcome {
    return outcome.fault
  }

  none
}

pub spec fn State.fault_under(self, key: VersionKey, schedule: Schedule) -> Fault? {
  fault_of((try @challenges.row(key.0)).terms, (try @versions.row(key)).written, schedule)
}

pub spec fn State.defeat(self, key: VersionKey, attack: Int) -> Defeat? {
  @failures.row((key.0, key.1, key.2, attack))?.defeat
}

// Each failure's shortened tricks produce that very failure, in the version that it's saved under.
pub spec fn State.has_true_failures(self) -> Bool {
  every key: VersionKey {
    every attack: Int {
      if @defeat(key, attack) is some(defeat) { @fault_under(key, defeat.tricks) == defeat.fault }
    }
  }
}

// Each trial's cheapest break is the first of its version's failures that has the fewest tricks.
pub spec fn State.has_true_breaks(self) -> Bool {
  every key: VersionKey { @is_scored_as(key, @trials.row(key)) }
}

pub spec fn State.is_scored_as(self, key: VersionKey, trial: Trial?) -> Bool {
  is_a_failure = if trial?.cheapest is some(cheapest) {
    @defeat(key, cheapest.attack) is some(defeat) and defeat.tricks.size == cheapest.tricks
  } else {
    true
  }

  is_a_failure and every attack: Int {
    if @defeat(key, attack) is some(defeat) {
      trial is some(Trial { faced, cheapest: some(cheapest), .. })
        and attack <= faced
        and cheapest.tricks <= defeat.tricks.size
        and (cheapest.tricks < defeat.tricks.size or cheapest.attack <= attack)
    }
  }
}

pub spec fn State.is_sound(self) -> Bool { @has_true_failures() and @has_true_breaks() }

pub proof fn a_new_store_is_sound() { claim State {}.is_sound() }
