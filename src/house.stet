// The service's own schedules. The house finds every weakness that takes one trick, and only
// gambles on the deeper ones, which leaves the opponents something to find.
import random { Rng }
import ./game { Outcome, play }
import ./mischief { Harm, is_within_budget, Schedule, Trick }
import ./tables { Design, Side }
import ./terms { Budget, Terms }

const gambles = 100

// Returns the first schedule that it finds which beats the design with at most `allowance` tricks.
pub fn search(terms: Terms, design: Design, allowance: Budget, seed: Int) -> Schedule? {
  require allowance <= terms.budget
  claim if result is some(schedule) {
    is_within_budget(terms, schedule) and play(terms, design, schedule).fault is not none
  }

  calm = play(terms, design, [])
  if calm.fault is not none { return [] }
  if allowance == 0 { return none }

  for trick in possible_tricks(terms, calm) {
    if play(terms, design, [trick]).fault is not none { return [trick] }
  }

  if allowance == 1 { return none }
  var rng = random.new(seed)
  for _ in 0..gambles {
    if gamble(terms, design, allowance, calm, edit rng) is some(schedule) { return schedule }
  }

  none
}

// Adds one random trick after another. Each is aimed at a note that's sent under the ones before.
fn gamble(
  terms: Terms,
  design: Design,
  allowance: Budget,
  calm: Outcome,
  edit rng: Rng,
) -> Schedule? {
  claim if result is some(schedule) {
    is_within_budget(terms, schedule) and play(terms, design, schedule).fault is not none
  }

  var schedule: Schedule = [], targets = notes_in(calm)
  for _ in 0..allowance {
    (side, note) = try rng.choice(targets)
    ticks = 1 + rng.below(terms.max_delay)
    harms: [Harm; 3] = [:lose, :delay(ticks), :repeat(ticks)]
    schedule.push(Trick { side, note, harm: harms[rng.below(3)] })

    outcome = play(terms, design, schedule)
    if outcome.fault is not none { return schedule }
    targets = notes_in(outcome)
  }

  none
}

// Returns every single trick that would touch a note in this game.
fn possible_tricks(terms: Terms, outcome: Outcome) -> List<Trick> {
  var tricks = List<Trick>()
  for (side, note) in notes_in(outcome) {
    tricks.push(Trick { side, note, harm: :lose })
    for ticks in 1..=terms.max_delay {
      tricks.push(Trick { side, note, harm: :delay(ticks) })
      tricks.push(Trick { side, note, harm: :repeat(ticks) })
    }
  }

  tricks
}

fn notes_in(outcome: Outcome) -> List<(Side, Int)> {
  outcome.events.filter_map(event => {
    :sent(note) = event.deed else return none
    (note.from, note.number)
  })
}
