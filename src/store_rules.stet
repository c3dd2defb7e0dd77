// The rules that every change to the stored data has to pass. Some look like the code that they
// check, but they mustn't call it, or one slip would change both.
part of state

pub State is saved_state.Stored {
  keeps_members = true
  keeps_jobs = true

  // This runs after every change, whichever route or job made it. If a rule is broken, nothing is
  // saved. A rule with a message is a quota, which gets 409. The others only catch bugs.
  fn rules(before: State, after: State, edit tx: Tx) {
    // A new table won't compile until it's listed here.
    State {
      challenges: _,
      designers: _,
      versions: _,
      sealed: _,
      attacks: _,
      calendars: _,
      playing: _,
      trials: _,
      failures: _,
      rankings: _,
      examinations: _,
    } = after

    only_grows = after.challenges.all_old_rows(before.challenges, _ => false)
      and after.designers.all_old_rows(before.designers, _ => false)
      and after.versions.all_old_rows(before.versions, _ => false)
      and after.attacks.all_old_rows(before.attacks, _ => false)
      and after.failures.all_old_rows(before.failures, _ => false)
    kept_only_grows = tx.keeps_rule("the contest's record is never edited or erased", only_grows)
    proved require kept_only_grows

    in_own_name = after.challenges.all_new_values(
      before.challenges,
      row => row.setter.id,
      id => id == tx.user_id,
    )
      and after.designers.all_changes(before.designers, ((_, id), _, _) => id == tx.user_id)
      and after.versions.all_changes(before.versions, ((_, id, _), _, _) => id == tx.user_id)
      and after.sealed.all_changes(before.sealed, (_, old_row, new_row) => {
        new_row is none or (old_row is none and new_row?.owner == tx.user_id)
      })

    kept_in_own_name = tx.keeps_rule("members only submit in their own name", in_own_name)
    proved require kept_in_own_name

    kept_sealed = tx.keeps_rule(
      "an attack stays sealed until its night is due",
      stays_sealed(before, after, tx.now),
    )

    proved require kept_sealed

    kept_as_sealed = tx.keeps_rule(
      "a night opens all of its attacks, in order and as they were sealed",
      after.playing.all_changes(before.playing, (challenge, old_night, _) => {
        old_night is not none or opens_as_sealed(before, after, challenge)
      }),
    )

    proved require kept_as_sealed

    kept_in_time = tx.keeps_rule(
      "only an open challenge takes designs and attacks",
      submits_in_time(before, after),
    )

    proved require kept_in_time

    guard_quotas(before, after, edit tx)
    guard_publishing(before, after, edit tx)
    guard_rankings(before, after, edit tx)
    guard_last_nights(before, after, edit tx)
    guard_closed_challenges(before, after, edit tx)

    // Only the tests that break a rule on purpose skip this.
    if not tx.skips_proof {
      proved require if before.has_true_failures() { after.has_true_failures() }
      proved require if before.has_true_breaks() { after.has_true_breaks() }
      proved require if before.has_true_counts() { after.has_true_counts() }
      proved require if before.has_numbered_attacks() { after.has_numbered_attacks() }
      proved require if before.has_true_examinations() { after.has_true_examinations() }
    }
  }
}

// Only the change that begins a night may remove a sealed attack, or add a member's open one.
inline fn stays_sealed(before: State, after: State, now: Moment) -> Bool {
  after.sealed.all_changes(before.sealed, ((challenge, _), old_row, _) => {
    old_row is none or begins_night(before, after, challenge, now)
  })
    and after.attacks.all_changes(before.attacks, ((challenge, _), _, new_row) => {
      new_row?.opponent is none or begins_night(before, after, challenge, now)
    })
}

fn begins_night(before: State, after: State, challenge: Str, now: Moment) -> Bool {
  is_due = before.calendars.get(challenge)?.next_night is some(due) and due <= now
  is_due and not before.playing.has(challenge) and after.playing.has(challenge)
}

fn opens_as_sealed(before: State, after: State, challenge: Str) -> Bool {
  waiting = before.sealed.all().under(challenge).to_list()
  earlier = before.attack_count(challenge)
  after.sealed.count_under(challenge) == 0
    and after.attack_count(challenge) == earlier + waiting.size
    and every i, (_, stored) in waiting {
      after.attacks.get((challenge, earlier + i + 1)) is some(attack)
        and attack.was_sealed_as(stored)
    }
}

// This compares the two whole, so it needs no right to read the sealed one.
pub fn Attack.was_sealed_as(self, stored: Private<Sealed>) -> Bool {
  opponent = @opponent else return false
  stored == Private(opponent.id, Sealed { opponent: opponent.name, tricks: @tricks })
}

inline fn submits_in_time(before: State, after: State) -> Bool {
  after.designers.all_changes(before.designers, ((id, _), _, _) => takes_entries(before, id))
    and after.versions.all_changes(before.versions, ((id, _, _), _, _) => takes_entries(before, id))
    and after.sealed.all_changes(before.sealed, ((id, _), _, _) => takes_entries(before, id))
}

fn takes_entries(state: State, challenge: Str) -> Bool { status_of(state, challenge) is :open }

// A challenge has no calendar before the change that sets it.
fn status_of(state: State, challenge: Str) -> Status {
  state.calendars.get(challenge)?.status() else :open
}

fn guard_quotas(before: State, after: State, edit tx: Tx) {
  tx.guard_rule(
    "a member sets at most 100 challenges",
    after.challenges.count_by(it => it.setter, tx.user_id) <= 100,
    message: "You can set at most 100 challenges.",
  )

  tx.guard_rule(
    "a design has at most 100 versions",
    after.versions.all_changes(before.versions, ((_, _, number), _, _) => number <= 100),
    message: "A design can have at most 100 versions.",
  )

  // A member can enter any number of challenges, so a quota for each doesn't bound their total.
  tx.guard_rule(
    "a member's versions take at most 5,000 KB",
    after.versions.all_changes(before.versions, ((_, designer, _), _, _) => {
      after.versions.all_by(it => it.kilobytes).under(designer).count() <= 5_000
    }),
    message: "Your versions in all challenges can take at most 5,000 KB.",
  )

  tx.guard_rule(
    "a challenge has at most 200 designs",
    after.designers.all_changes(before.designers, ((challenge, _), _, _) => {
      after.designers.count_under(challenge) <= 200
    }),
    message: "A challenge can have at most 200 designs.",
  )

  tx.guard_rule(
    "a member has at most 200 attacks in a challenge",
    after.sealed.all_changes(before.sealed, ((challenge, _), _, _) => {
      after.attacks_by(challenge, tx.user_id) <= 200
    }),
    message: "You can make at most 200 attacks in one challenge.",
  )

  // One change opens them all.
  tx.guard_rule(
    "a challenge has at most 5,000 sealed attacks",
    after.sealed.all_changes(before.sealed, ((challenge, _), _, _) => {
      after.sealed.count_under(challenge) <= 5_000
    }),
    message: "This challenge can't take more attacks until after the next night.",
  )
}

// Counts a member's attacks, whether they're sealed or open.
fn State.attacks_by(self, challenge: Str, opponent: Str) -> Int {
  @sealed.count_by(it => it.opponent, (challenge, opponent))
    + @attacks.count_by(it => it.opponent, (challenge, opponent))
}

// A night's failures show once its calendar has counted it, so that has to come with its ranking.
fn guard_publishing(before: State, after: State, edit tx: Tx) {
  is_whole = after.rankings.all_changes(before.rankings, (challenge, _, _) => {
    publishes_night(before, after, challenge)
  })
    and after.playing.all_changes(before.playing, (challenge, _, night) => {
      night is not none or publishes_night(before, after, challenge)
    })
    and after.calendars.all_changes(before.calendars, (challenge, old_row, new_row) => {
      new_row?.nights == (old_row?.nights else 0) or publishes_night(before, after, challenge)
    })

  tx.guard_rule("a night is published whole, in the change that ends it", is_whole)

  are_hidden = after.failures.all_changes(before.failures, ((challenge, _, _, _), _, failure) => {
    after.calendars.get(challenge) is some(calendar) and failure?.night == calendar.nights + 1
  })

  tx.guard_rule("a failure belongs to the next night to be published", are_hidden)
}

fn publishes_night(before: State, after: State, challenge: Str) -> Bool {
  night = before.playing.get(challenge) else return false
  ranking = after.rankings.get(challenge) else return false
  ranked = Set.of(ranking.designs.map(standing => standing.entrant))
  not after.playing.has(challenge)
    and before.calendars.get(challenge)?.nights == night.number - 1
    and after.calendars.get(challenge)?.nights == night.number
    and ranking.night == night.number
    and night.searched == night.entrants.size
    and ranking.designs.size == night.entrants.size
    and night.entrants.all(entrant => ranked.has(entrant))
}

fn guard_rankings(before: State, after: State, edit tx: Tx) {
  // Attacks are never removed, so all of them include each one that beat an earlier version.
  all_faced = after.rankings.all_changes(before.rankings, (challenge, _, ranking) => {
    (ranking else return false).designs.all(standing => {
      after.trials.get(standing.entrant.key(challenge)) == standing.trial
        and standing.trial.faced == after.attack_count(challenge)
    })
  })

  tx.guard_rule("a version is only ranked once it has faced every attack", all_faced)
  tx.guard_rule(
    "a final ranking leaves out nothing that was accepted",
    all_new_final_rankings(before, after, leaves_nothing_out),
  )

  tx.guard_rule(
    "a final ranking waits for every design's examination",
    all_new_final_rankings(before, after, is_all_examined),
  )

  tx.guard_rule(
    "a final ranking places no design above a safer one",
    all_new_final_rankings(before, after, never_gets_safer),
  )
}

fn all_new_final_rankings(
  before: State,
  after: State,
  passes: pure fn(State, Str, Ranking) -> Bool,
) -> Bool {
  after.rankings.all_changes(before.rankings, (challenge, _, ranking) => {
    status_of(after, challenge) is not :closed
      or passes(after, challenge, ranking else return false)
  })
}

// The rule for every ranking checks that these versions have faced every open attack.
fn leaves_nothing_out(state: State, challenge: Str, ranking: Ranking) -> Bool {
  ranked = Set.of(ranking.designs.map(standing => standing.entrant))
  state.sealed.count_under(challenge) == 0
    and state.designers.all().under(challenge).keys().all(((_, designer)) => {
      ranked.has(Entrant { designer, version: state.latest_version(challenge, designer) })
    })
}

fn is_all_examined(state: State, challenge: Str, ranking: Ranking) -> Bool {
  ranking.designs.all(standing => state.examination(standing.entrant.key(challenge)).is_over)
}

// A design that fails with no tricks has no `safe_up_to`. It belongs below one that's safe up to 0,
// so it counts as -1.
fn never_gets_safer(state: State, challenge: Str, ranking: Ranking) -> Bool {
  ranking.designs
    .map(standing => state.examination(standing.entrant.key(challenge)).safe_up_to() else -1)
    .reversed()
    .is_sorted()
}

fn guard_last_nights(before: State, after: State, edit tx: Tx) {
  is_fixed = after.calendars.all_changes(before.calendars, (_, old_row, new_row) => {
    old_row?.last_night is none or new_row?.last_night == old_row?.last_night
  })

  tx.guard_rule("a last night never changes", is_fixed)

  is_announced = after.calendars.all_changes(before.calendars, (challenge, old_row, new_row) => {
    earlier = old_row else return true
    last = new_row?.last_night else return true
    earlier.last_night is not none
      or (after.challenges.get(challenge)?.setter.id == tx.user_id
        and last - 2 >= earlier.nights_begun())
  })

  tx.guard_rule("only its setter ends a challenge, and with notice", is_announced)
}

// Other rules cover the challenge's own row, and what members submit.
fn guard_closed_challenges(before: State, after: State, edit tx: Tx) {
  is_left_alone = after.calendars.all_changes(
    before.calendars,
    (id, _, _) => may_change(before, id),
  )
    and after.playing.all_changes(before.playing, (id, _, _) => may_change(before, id))
    and after.rankings.all_changes(before.rankings, (id, _, _) => may_change(before, id))
    and after.attacks.all_changes(before.attacks, ((id, _), _, _) => may_change(before, id))
    and after.trials.all_changes(before.trials, ((id, _, _), _, _) => may_change(before, id))
    and after.failures.all_changes(before.failures, ((id, _, _, _), _, _) => may_change(before, id))
    and after.examinations.all_changes(
      before.examinations,
      ((id, _, _), _, _) => may_change(before, id),
    )

  tx.guard_rule("nothing in a closed challenge changes", is_left_alone)
}

fn may_change(state: State, challenge: Str) -> Bool { status_of(state, challenge) is not :closed }
