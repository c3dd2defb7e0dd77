// Ranks a challenge's designs and opponents once a night has been played.
import ./state { Credit, Person, Ranking, Standing, State }
import ./terms { max_budget }

pub fn of_night(state: State, challenge: Str, now: Moment) -> Ranking {
  require state.playing.has(challenge), state.calendars.has(challenge)
  claim if state.calendar(challenge).status() is :judging {
    is_safest_first(state, challenge, result.designs)
  } else {
    is_toughest_first(result.designs)
  }

  night = state.night(challenge)
  standings = night.entrants.map(entrant => {
    key = entrant.key(challenge)
    Standing {
      entrant,
      trial: state.trial(key),
      failures: state.failures.count_under(key),
      submitted_at: state.version(key).submitted_at,
    }
  })

  is_final = state.calendar(challenge).status() is :judging
  Ranking {
    night: night.number,
    published_at: now,
    attacks: state.attack_count(challenge),
    designs: if is_final {
      safest_first(state, challenge, standings)
    } else {
      toughest_first(standings)
    },
    opponents: night.points else credits(state, challenge),
  }
}

// An unbroken design sorts as if it took more tricks than any budget allows.
const toughness_if_unbroken = max_budget + 1

// The order of every night before the last. A design is as tough as its cheapest break. The number
// of failures doesn't count, or opponents could sink a design by repeating one attack.
fn toughest_first(standings: [Standing]) -> List<Standing> {
  claim is_permutation(result, standings)
  claim is_toughest_first(result)

  standings.sorted_by(it => {
    toughness = it.trial.cheapest?.tricks else toughness_if_unbroken
    (-toughness, tie_breaks(it))
  })
}

// A design that fails with no tricks has no `safe_up_to`, and sorts below one that's safe up to 0.
const safety_if_never_safe = -1

// The order of a final ranking. A design only gets credit for what its examination ruled out, or it
// could hide a break behind more notes than the house can examine.
fn safest_first(state: State, challenge: Str, standings: [Standing]) -> List<Standing> {
  claim is_permutation(result, standings)
  claim is_safest_first(state, challenge, result)

  standings.sorted_by(it => {
    safety = state.examination(it.entrant.key(challenge)).safe_up_to() else safety_if_never_safe
    (-safety, tie_breaks(it))
  })
}

fn tie_breaks(it: Standing) -> (Int, Int, Int, Int) {
  (it.trial.notes, it.trial.ticks, it.trial.rows, it.submitted_at.micros())
}

spec fn is_toughest_first(standings: [Standing]) -> Bool {
  every later in 0..standings.size {
    every earlier in 0..later { not is_tougher(standings[later], standings[earlier]) }
  }
}

spec fn is_tougher(a: Standing, b: Standing) -> Bool {
  match (a.trial.cheapest, b.trial.cheapest) {
    (_, none) => false
    (none, some(_)) => true
    (some(of_a), some(of_b)) => of_a.tricks > of_b.tricks
  }
}

spec fn is_safest_first(state: State, challenge: Str, standings: [Standing]) -> Bool {
  every later in 0..standings.size {
    every earlier in 0..later {
      not finishes_above(state, challenge, standings[later], standings[earlier])
    }
  }
}

spec fn finishes_above(state: State, challenge: Str, a: Standing, b: Standing) -> Bool {
  of_a = state.examination(a.entrant.key(challenge)).safe_up_to()
  of_b = state.examination(b.entrant.key(challenge)).safe_up_to()
  if of_a == of_b { return wins_a_tie(a, b) }
  of_a is some(safe) and (of_b is none or (of_b is some(other) and safe > other))
}

spec fn wins_a_tie(a: Standing, b: Standing) -> Bool {
  if a.trial.notes != b.trial.notes { return a.trial.notes < b.trial.notes }
  if a.trial.ticks != b.trial.ticks { return a.trial.ticks < b.trial.ticks }
  if a.trial.rows != b.trial.rows { return a.trial.rows < b.trial.rows }
  a.submitted_at < b.submitted_at
}

// An opponent has a point for each of the others' designs in which they hold the cheapest break of
// any version. So a revision takes no points away, and resubmitting a weak design gives none.
pub fn credits(state: State, challenge: Str) -> List<Credit> {
  var broken = Map<Person, Set<Text>>()
  for ((_, designer, _), trial) in state.trials.all().under(challenge).to_list() {
    cheapest = trial.cheapest else continue
    opponent = state.attack(challenge, cheapest.attack).opponent else continue
    if cheapest.tricks > 0 and opponent.id != designer {
      broken.get_or_insert(opponent, Set()).add(designer)
    }
  }

  all = broken.map((opponent, designs) => Credit { opponent: opponent.name, points: designs.size })
  all.sorted_by(it => (-it.points, it.opponent[..]))
}
