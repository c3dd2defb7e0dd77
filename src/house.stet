// The service's own schedules. The house finds every weakness that takes one trick, and only
// gambles on the deeper ones, which leaves the opponents something to find.
import random { Rng }
import ./game { Outcome, play }
import ./mischief { Harm, is_within_budget, Schedule, Trick }
import ./tables { Design, Side }
import ./terms { Budget, Terms }
import ./timetable { idle_trick_is_harmless, sends }

const gambles = 100

// Returns the first schedule that it finds which beats the design with at most `allowance` tricks.
pub fn search(terms: Terms, design: Design, allowance: Budget, seed: Int) -> Schedule? {
  require allowance <= terms.budget
  claim if result is some(schedule) {
    is_within_budget(terms, schedule)
      and schedule.size <= allowance
      and play(terms, design, schedule).fault is not none
  }

  // If the design fails with no tricks, or with any single trick, the house's win is that cheap.
  claim if play(terms, design, []).fault is not none { result?.size == 0 }
  claim every trick: Trick {
    if allowance > 0
        and is_within_budget(terms, [trick])
        and play(terms, design, [trick]) returns outcome
        and outcome.fault is not none {
      result is some(schedule) and schedule.size <= 1
    }
  }

  calm = play(terms, design, [])
  if calm.fault is not none { return [] }
  if allowance == 0 { return none }

  for trick in possible_tricks(terms, calm) {
    if play(terms, design, [trick]).fault is not none { return [trick] }
  }

  // Any other trick is aimed at a note that's never sent.
  prove every trick: Trick {
    if is_within_budget(terms, [trick]) and play(terms, design, [trick]) returns outcome {
      outcome.fault is none
    }
  } by {
    if not sends(calm.events, trick.side, trick.note) {
      idle_trick_is_harmless(terms, design, trick)
    }
  }

  if allowance == 1 { return none }
  var rng = random.new(seed)
  for _ in 0..gambles {
    if gamble(terms, design, allowance, calm, edit rng) is some(schedule) { return schedule }
  }

  none
}

// Adds one random trick after another. Each is aimed at a note that's sent under the ones before.
fn gamble(
  terms: Terms,
  design: Design,
  allowance: Budget,
  calm: Outcome,
  edit rng: Rng,
) -> Schedule? {
  claim if result is some(schedule) {
    is_within_budget(terms, schedule)
      and schedule.size <= allowance
      and play(terms, design, schedule).fault is not none
  }

  var schedule: Schedule = [], targets = notes_in(calm)
  for _ in 0..allowance {
    (side, note) = try rng.choice(targets)
    ticks = 1 + rng.below(terms.max_delay)
    harms: [Harm; 3] = [:lose, :delay(ticks), :repeat(ticks)]
    schedule.push(Trick { side, note, harm: harms[rng.below(3)] })

    outcome = play(terms, design, schedule)
    if outcome.fault is not none { return schedule }
    targets = notes_in(outcome)
  }

  none
}

// Returns every single trick that would touch a note in this game.
fn possible_tricks(terms: Terms, outcome: Outcome) -> List<Trick> {
  claim every trick: Trick {
    if sends(outcome.events, trick.side, trick.note) and trick.lateness() <= terms.max_delay {
      result.has(trick)
    }
  }

  var tricks = List<Trick>()
  notes = notes_in(outcome)
  for done, (side, note) in notes {
    invariant every trick: Trick {
      if notes[..done].has((trick.side, trick.note)) and trick.lateness() <= terms.max_delay {
        tricks.has(trick)
      }
    }

    tricks.push(Trick { side, note, harm: :lose })
    for ticks in 1..terms.max_delay + 1 {
      tricks.push(Trick { side, note, harm: :delay(ticks) })
      tricks.push(Trick { side, note, harm: :repeat(ticks) })
    }
  }

  tricks
}

// Returns the notes in the order that they were sent.
pub fn notes_in(outcome: Outcome) -> List<(Side, Int)> {
  claim every side: Side {
    every note: Int {
      if sends(outcome.events, side, note) { result.has((side, note)) }
    }
  }

  outcome.events.filter_map(event => {
    :sent(note) = event.deed else return none
    (note.from, note.number)
  })
}
