// What the saved trials, failures and examinations mean. Nothing here runs. `State.rules` proves
// that every route and job keeps it true, which is far too slow to check at each change.
part of state

// Returns how these tables fail under a schedule, if they do.
pub spec fn fault_of(terms: Terms, written: Written, schedule: Schedule) -> Fault? {
  opaque

  if is_within_budget(terms, schedule)
      and tables.parse(terms, written) returns design
      and play(terms, design, schedule) returns outcome {
    return outcome.fault
  }

  none
}

pub spec fn State.fault_under(self, key: VersionKey, schedule: Schedule) -> Fault? {
  (challenge, _, _) = key
  fault_of((try @challenges.row(challenge)).terms, (try @versions.row(key)).written, schedule)
}

pub spec fn State.defeat(self, key: VersionKey, attack: Int) -> Defeat? {
  (challenge, designer, version) = key
  @failures.row((challenge, designer, version, attack))?.defeat
}

// Each failure is one that its attack causes, in the version that it's saved under, and its
// shortened tricks produce that very failure.
pub spec fn State.has_true_failures(self) -> Bool {
  every key: VersionKey {
    every attack: Int {
      if @defeat(key, attack) is some(defeat) {
        @fault_under(key, defeat.tricks) == defeat.fault and @causes(key, attack, defeat.fault)
      }
    }
  }
}

// The attack causes this fault, either itself or as it was shortened for an earlier version.
pub spec fn State.causes(self, key: VersionKey, attack: Int, fault: Fault) -> Bool {
  (challenge, designer, version) = key
  (@attacks.row((challenge, attack)) is some(row) and @fault_under(key, row.tricks) == fault)
    or any earlier in 1..version {
      @defeat((challenge, designer, earlier), attack) is some(past)
        and @fault_under(key, past.tricks) == fault
    }
}

// Each trial's cheapest break is the first of its version's failures that has the fewest tricks.
pub spec fn State.has_true_breaks(self) -> Bool {
  every key: VersionKey { @is_scored_as(key, @trials.row(key)) }
}

pub spec fn State.is_scored_as(self, key: VersionKey, trial: Trial?) -> Bool {
  is_a_failure = if trial?.cheapest is some(cheapest) {
    @defeat(key, cheapest.attack) is some(defeat) and defeat.tricks.size == cheapest.tricks
  } else {
    true
  }

  is_a_failure and (trial?.faced else 0) >= 0 and every attack: Int {
    if @defeat(key, attack) is some(defeat) {
      trial is some(Trial { faced, cheapest: some(cheapest), .. })
        and 1 <= attack <= faced
        and cheapest.tricks <= defeat.tricks.size
        and (cheapest.tricks < defeat.tricks.size or cheapest.attack <= attack)
    }
  }
}

// Each version has really faced the attacks that its trial counts.
pub spec fn State.has_true_counts(self) -> Bool {
  every key: VersionKey {
    (challenge, _, _) = key
    if @trials.row(key) is some(trial) {
      @challenges.row(challenge) is not none
        and @versions.row(key) is not none
        and every attack in 1..=trial.faced { @has_faced(key, attack) }
    }
  }
}

// The version has faced this attack, and each shortened form of it that beat an earlier version.
pub spec fn State.has_faced(self, key: VersionKey, attack: Int) -> Bool {
  (challenge, designer, version) = key
  @attacks.row((challenge, attack)) is some(row)
    and @answers_for(key, attack, row.tricks)
    and every earlier in 1..version {
      if @defeat((challenge, designer, earlier), attack) is some(defeat) {
        @answers_for(key, attack, defeat.tricks)
      }
    }
}

// If the schedule beats this version, it has a failure under that attack with no more tricks.
pub spec fn State.answers_for(self, key: VersionKey, attack: Int, schedule: Schedule) -> Bool {
  if @fault_under(key, schedule) is not none {
    @defeat(key, attack) is some(defeat) and defeat.tricks.size <= schedule.size
  }
}

// A challenge's attacks are numbered from 1 with no gaps, so a count of them covers them all.
pub spec fn State.has_numbered_attacks(self) -> Bool {
  every key: AttackKey {
    (challenge, number) = key
    if @attacks.row(key) is not none { 1 <= number <= @attacks.count_in(:under(challenge)) }
  }
}

// What an examination has ruled out is true of these tables.
pub spec fn is_true_examination(terms: Terms, written: Written, examination: Examination) -> Bool {
  opaque

  if tables.parse(terms, written) returns design { examination.is_sound(terms, design) }
}

pub spec fn State.has_true_examinations(self) -> Bool {
  every key: VersionKey {
    (challenge, _, _) = key
    if @examinations.row(key) is some(examination) {
      @challenges.row(challenge) is some(row)
        and @versions.row(key) is some(version)
        and is_true_examination(row.terms, version.written, examination)
    }
  }
}

pub spec fn State.is_sound(self) -> Bool {
  @has_true_failures()
    and @has_true_breaks()
    and @has_true_counts()
    and @has_numbered_attacks()
    and @has_true_examinations()
}

pub proof fn a_new_store_is_sound() { claim State {}.is_sound() }

// This is what a place in a ranking means, since `guard_rankings` checks the second `require`. If
// an attack beat an earlier version, and it or its shortened form still wins, then the revision is
// ranked as breaking to that many tricks or fewer.
pub proof fn a_revision_answers_for_its_past(
  state: State,
  challenge: ChallengeId,
  designer: MemberId,
  revision: Int,
  earlier: Int,
  attack: Int,
  schedule: Schedule,
) {
  require state.is_sound()
  require state.trials.row((challenge, designer, revision))?.faced
    == state.attacks.count_in(:under(challenge))
  require 1 <= earlier < revision
  require state.defeat((challenge, designer, earlier), attack) is some(defeat)
    and (schedule == defeat.tricks or state.attacks.row((challenge, attack))?.tricks == schedule)
  claim if state.fault_under((challenge, designer, revision), schedule) is not none {
    state.trials.row((challenge, designer, revision))?.cheapest is some(cheapest)
      and cheapest.tricks <= schedule.size
  }

  // The earlier version faced this attack, so it's one of those that the revision's count covers.
  earlier_key: VersionKey = (challenge, designer, earlier)
  prove state.is_scored_as(earlier_key, state.trials.row(earlier_key))
  prove state.has_faced((challenge, designer, revision), attack)
}

// No schedule within the terms, of `safe_up_to` tricks or fewer, breaks that version.
pub proof fn safe_up_to_is_safe(state: State, key: VersionKey, schedule: Schedule) {
  require state.is_sound()
  require state.examinations.row(key)?.safe_up_to() is some(safe) and schedule.size <= safe
  claim state.fault_under(key, schedule) is none
}
