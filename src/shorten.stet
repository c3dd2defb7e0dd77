// Strips a winning schedule down to the tricks that matter.
import ./game { play }
import ./mischief { is_within_budget, Schedule, Trick }
import ./referee { Fault }
import ./tables { Design, Side }
import ./terms { Terms }

// A failure, and tricks that produce it.
pub data Defeat { fault: Fault, tricks: Schedule }

// Returns the failure that a schedule causes, with a shortened schedule for it, or none if the
// design passes. No single trick can be left out of the result, though a quite different schedule
// may be shorter.
pub fn defeat_by(terms: Terms, design: Design, schedule: Schedule) -> Defeat? {
  require is_within_budget(terms, schedule)
  claim result?.fault == play(terms, design, schedule).fault
  claim if result is some(defeat) {
    is_within_budget(terms, defeat.tricks)
      and defeat.tricks.size <= schedule.size
      and play(terms, design, defeat.tricks) returns _
      and play(terms, design, defeat.tricks).fault == some(defeat.fault)
  }

  claim if result is some(defeat) {
    needs_every_trick(terms, design, defeat.fault, defeat.tricks)
  }

  fault = try play(terms, design, schedule).fault
  var tricks: Schedule = copy schedule
  loop { tricks = simplify(terms, design, fault, tricks) else break }

  Defeat { fault, tricks }
}

// With any one of the tricks left out, the game no longer ends in this fault.
spec fn needs_every_trick(terms: Terms, design: Design, fault: Fault, tricks: Schedule) -> Bool {
  every at in 0..tricks.size {
    if is_within_budget(terms, tricks.without(at))
        and play(terms, design, tricks.without(at)) returns outcome {
      outcome.fault != some(fault)
    }
  }
}

// Returns a schedule that's one step simpler, and has exactly the same fault.
fn simplify(terms: Terms, design: Design, fault: Fault, tricks: Schedule) -> Schedule? {
  claim if result is some(simpler) {
    is_within_budget(terms, simpler)
      and simpler.size <= tricks.size
      and play(terms, design, simpler) returns _
      and play(terms, design, simpler).fault == some(fault)
  }

  claim if result is none { needs_every_trick(terms, design, fault, tricks) }

  for candidate in with_fewer_tricks(tricks) + with_less_lateness(tricks) {
    if play(terms, design, candidate).fault == some(fault) { return candidate }
  }

  none
}

// A trick often causes an extra note from one side or both. Without it, the notes that the other
// tricks aim at have lower numbers, so this tries those too.
fn with_fewer_tricks(tricks: Schedule) -> List<Schedule> {
  claim every candidate in result { candidate.size < tricks.size }
  claim every at in 0..tricks.size { result.has(tricks.without(at)) }

  var candidates = List<Schedule>()
  for at in 0..tricks.size {
    rest = tricks[..at] + tricks[at + 1..]
    candidates.push(rest)
    earlier_sends = renumbered(rest, :sender)
    for candidate in [
      earlier_sends,
      renumbered(rest, :receiver),
      renumbered(earlier_sends, :receiver),
    ] {
      candidates.push_unique(candidate)
    }
  }

  candidates
}

// Aims each trick on one side's notes at the note before, if there is one.
fn renumbered(tricks: Schedule, side: Side) -> Schedule {
  tricks.map(trick => {
    if trick.side == side and trick.note > 1 {
      Trick { ..trick, note: trick.note - 1 }
    } else {
      trick
    }
  })
}

fn with_less_lateness(tricks: Schedule) -> List<Schedule> {
  claim every candidate in result { candidate.size == tricks.size }

  var candidates = List<Schedule>()
  for at, trick in tricks {
    late = trick.lateness()
    if late < 2 { continue }
    for ticks in [1, late / 2, late - 1] {
      var candidate = copy tricks
      candidate[at].harm = if trick.harm is :delay(_) { :delay(ticks) } else { :repeat(ticks) }
      candidates.push_unique(candidate)
    }
  }

  candidates
}
