// The trials of a night's entrants, cut into short tasks. The house looks for a weakness in each,
// and what it finds joins the challenge's attacks. Then each faces every open attack that it hasn't
// yet. A game always ends the same way, so none has to be played twice.
//
// A task is read from the State, carried out away from it, and then recorded.
import ./game { play }
import ./house
import ./mischief { is_within_budget, Schedule }
import ./shorten { Defeat, defeat_by }
import ./state { Break, ChallengeId, Entrant, Failure, fault_of, Night, State, Trial }
import ./tables { Design, Written }
import ./terms { Budget, Terms }

pub const attacks_per_task = 50

pub data Task {
  challenge: ChallengeId,
  entrant: Entrant,
  terms: Terms,
  written: Written,
  work: Work,
}

// `allowance` is none if the design fails with no tricks at all, which the house can't improve on.
pub type Work = search(allowance: Budget?, seed: Int) | face(List<Bout>)

// `schedules` has the attack, and each shortened form of it that beat an earlier version.
pub data Bout { attack: Int, schedules: List<Schedule> }

pub data Report { challenge: ChallengeId, entrant: Entrant, findings: Findings }

pub type FreshTrial = Trial where it.faced == 0 and it.cheapest is none
pub type Findings = searched(fresh: FreshTrial, win: Schedule?) | faced(Verdicts)

// How some bouts ended. It's made away from the State, so it says which tables it's true of.
pub type Verdicts { terms: Terms, written: Written, results: List<(Bout, Defeat?)> }
  claim every (bout, result) in @results { is_verdict(@terms, @written, bout, result) }

spec fn is_verdict(terms: Terms, written: Written, played: Bout, result: Defeat?) -> Bool {
  is_true = if result is some(defeat) {
    fault_of(terms, written, defeat.tricks) == defeat.fault
      and any schedule in played.schedules { fault_of(terms, written, schedule) == defeat.fault }
  } else {
    true
  }

  is_true and every schedule in played.schedules {
    if fault_of(terms, written, schedule) is not none {
      result is some(defeat) and defeat.tricks.size <= schedule.size
    }
  }
}

// Returns each design's latest version, which is the one that a night plays.
pub fn entrants(state: State, challenge: Str) -> List<Entrant> {
  state.designers.all().under(challenge).keys().map(((_, designer)) => {
    Entrant { designer, version: state.latest_version(challenge, designer) }
  })
}

// Returns none once every entrant has faced every attack.
pub fn next_task(state: State, challenge: Str) -> Task? {
  require state.playing.has(challenge)

  night = state.night(challenge)
  terms = state.terms(challenge)
  if night.entrants.get(night.searched) is some(entrant) {
    key = entrant.key(challenge)
    work = Work.search(house_allowance(terms, state.trials.get(key)?.cheapest), night.seed)
    return Task { challenge, entrant, terms, written: state.version(key).written, work }
  }

  total = state.attack_count(challenge)
  entrant = try night.entrants.first_where(it => state.trial(it.key(challenge)).faced < total)
  key = entrant.key(challenge)
  faced = state.trial(key).faced
  count = min(total - faced, attacks_per_task)
  bouts = List.filled_by(count, i => bout(state, challenge, entrant, faced + i + 1))
  Task { challenge, entrant, terms, written: state.version(key).written, work: :face(bouts) }
}

// The house only looks for a cheaper win than the best that's known, so it can't flood a challenge.
pub fn house_allowance(terms: Terms, cheapest: Break?) -> Budget? {
  if cheapest is some(known) { Budget.of(known.tricks - 1) } else { terms.budget }
}

fn bout(state: State, challenge: Str, entrant: Entrant, attack: Int) -> Bout {
  claim result.attack == attack
  claim state.attacks.row((challenge, attack)) is some(row) and result.schedules.has(row.tricks)
  claim every earlier in 1..entrant.version {
    if state.defeat((challenge, entrant.designer, earlier), attack) is some(defeat) {
      result.schedules.has(defeat.tricks)
    }
  }

  claim every schedule in result.schedules {
    state.attacks.row((challenge, attack))?.tricks == schedule
      or any earlier in 1..entrant.version {
        state.defeat((challenge, entrant.designer, earlier), attack)?.tricks == schedule
      }
  }

  var schedules: List<Schedule> = [state.attack(challenge, attack).tricks]
  for earlier in 1..entrant.version {
    failure = state.failures.get((challenge, entrant.designer, earlier, attack)) else continue
    schedules.push_unique(failure.defeat.tricks)
  }

  Bout { attack, schedules }
}

pub fn Task.carry_out(self) -> Report {
  design = tables.parse_accepted(@terms, @written)
  findings: Findings = match @work {
    :search(allowance, seed) => {
      win = if allowance is some(most) { house.search(@terms, design, most, seed) } else { none }
      :searched(fresh_trial(@terms, design), win)
    }
    :face(bouts) => {
      results = bouts.map(it => (it, fight(@terms, design, it.schedules)))
      :faced(Verdicts { terms: @terms, written: @written, results })
    }
  }

  Report { challenge: @challenge, entrant: @entrant, findings }
}

fn fresh_trial(terms: Terms, design: Design) -> FreshTrial {
  calm = play(terms, design, [])
  Trial {
    notes: calm.notes_from(:sender) + calm.notes_from(:receiver),
    ticks: calm.events.last_where(event => event.deed is :delivered(_))?.tick else 0,
    rows: design.sender.rows.size + design.receiver.rows.size,
  }
}

// Returns the cheapest way that a bout beats the design, if any of its schedules does. It shortens
// the shortest winner, and the attack itself too, since an old form may have lost the tricks that
// matter now. Otherwise a revision could look tougher than a newcomer with the same tables.
fn fight(terms: Terms, design: Design, schedules: [Schedule]) -> Defeat? {
  require schedules.size > 0 and schedules.all(schedule => is_within_budget(terms, schedule))
  claim every schedule in schedules {
    if play(terms, design, schedule).fault is not none {
      result is some(defeat) and defeat.tricks.size <= schedule.size
    }
  }

  claim if defeat_by(terms, design, schedules[0]) is some(direct) {
    result is some(defeat) and defeat.tricks.size <= direct.tricks.size
  }

  claim if result is some(defeat) {
    is_within_budget(terms, defeat.tricks)
      and play(terms, design, defeat.tricks) returns _
      and play(terms, design, defeat.tricks).fault == some(defeat.fault)
  }

  claim if result is some(defeat) {
    any schedule in schedules {
      play(terms, design, schedule) returns _
        and play(terms, design, schedule).fault == some(defeat.fault)
    }
  }

  direct = defeat_by(terms, design, schedules[0])
  old_form = shortest_winner(terms, design, schedules[1..]) else return direct
  again = defeat_by(terms, design, old_form) else panic("it has just won")
  if direct is some(defeat) and defeat.tricks.size <= again.tricks.size { direct } else { again }
}

fn shortest_winner(terms: Terms, design: Design, schedules: [Schedule]) -> Schedule? {
  claim every schedule in schedules {
    if is_within_budget(terms, schedule) and play(terms, design, schedule).fault is not none {
      result is some(best) and best.size <= schedule.size
    }
  }

  claim if result is some(best) { schedules.has(best) }

  var shortest: Schedule? = none
  for schedule in schedules {
    if shortest is some(best) and best.size <= schedule.size { continue }
    if play(terms, design, schedule).fault is not none { shortest = schedule }
  }

  shortest
}

pub fn record(edit state: State, report: Report) {
  Report { challenge, entrant, findings } = report
  match findings {
    :searched(fresh, win) => record_search(edit state, challenge, entrant, fresh, win)
    :faced(verdicts) => record_bouts(edit state, challenge, entrant, verdicts)
  }
}

fn record_search(
  edit state: State,
  challenge: Str,
  entrant: Entrant,
  fresh: FreshTrial,
  win: Schedule?,
) {
  key = entrant.key(challenge)
  night = state.night(challenge)
  if not (state.challenges.has(challenge) and state.versions.has(key)) {
    panic("a report is about a version that was entered")
  }

  if night.entrants.get(night.searched) != entrant { panic("each entrant is searched in turn") }

  if not state.trials.has(key) { state.trials.insert(key, fresh) }
  if win is some(tricks) { state.add_house_attack(challenge, tricks) }
  state.playing.put(challenge, Night { ..night, searched: night.searched + 1 })
}

fn record_bouts(edit state: State, challenge: Str, entrant: Entrant, verdicts: Verdicts) {
  claim if (old state).has_true_failures() { state.has_true_failures() }
  claim if (old state).has_true_breaks() { state.has_true_breaks() }
  claim if (old state).has_true_counts() { state.has_true_counts() }

  written = state.version(entrant.key(challenge)).written
  if verdicts.terms != state.terms(challenge) or verdicts.written != written {
    panic("a report is about the version that it names")
  }

  if not state.night(challenge).entrants.has(entrant) { panic("a night plays its entrants") }

  // A later version has faced only the failures that this one had by then.
  tried = state.trials.all().under((challenge, entrant.designer)).keys()
  if tried.any(((_, _, version)) => version > entrant.version) {
    panic("a version isn't played again once a later one has been")
  }

  for (played, result) in verdicts.results {
    invariant has_no_later_trial(state, challenge, entrant)
    invariant if (old state).has_true_failures() { state.has_true_failures() }
    invariant if (old state).has_true_breaks() { state.has_true_breaks() }
    invariant if (old state).has_true_counts() { state.has_true_counts() }

    record_bout(edit state, challenge, entrant, played, result)
  }
}

spec fn has_no_later_trial(state: State, challenge: Str, entrant: Entrant) -> Bool {
  every later: Int {
    if later > entrant.version {
      state.trials.row((challenge, entrant.designer, later)) is none
    }
  }
}

fn record_bout(edit state: State, challenge: Str, entrant: Entrant, played: Bout, result: Defeat?) {
  proved require has_no_later_trial(state, challenge, entrant)
  proved require state.challenges.row(challenge) is some(row)
    and state.versions.row(entrant.key(challenge)) is some(entered)
    and is_verdict(row.terms, entered.written, played, result)
  claim if (old state).has_true_failures() { state.has_true_failures() }
  claim if (old state).has_true_breaks() { state.has_true_breaks() }
  claim if (old state).has_true_counts() { state.has_true_counts() }

  Entrant { designer, version } = entrant
  key = entrant.key(challenge)
  var trial = state.trial(key)
  trial.faced += 1
  if played != bout(state, challenge, entrant, trial.faced) {
    panic("each attack is faced in turn, in every form")
  }

  if result is some(defeat) {
    night = state.night(challenge).number
    state.failures.insert((challenge, designer, version, played.attack), Failure { defeat, night })
    is_cheapest = if trial.cheapest is some(known) {
      defeat.tricks.size < known.tricks
    } else {
      true
    }

    if is_cheapest {
      trial.cheapest = Break { attack: played.attack, tricks: defeat.tricks.size }
    }
  }

  state.trials.put(key, trial)
}
