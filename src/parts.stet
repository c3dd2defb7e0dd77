// A failure's tricks are only shortened so far as they cause that same failure, and fewer of them
// may cause another. So before a night is published, a smallest part of each design's cheapest
// break that still beats it joins the open attacks, which every design faces.
import ./game { play }
import ./mischief { Schedule }
import ./state { State }
import ./tables { Design, Written }
import ./terms { Terms }

// Like a trial's task, this is read from the State and carried out away from it.
pub data Review { terms: Terms, breaks: List<(Written, Schedule)> }

// Returns the cheapest breaks of tonight's entrants, which have to have faced every attack.
pub fn review(state: State, challenge: Str) -> Review {
  require state.playing.has(challenge)

  breaks = state.night(challenge).entrants.filter_map(entrant => {
    key = entrant.key(challenge)
    cheapest = try state.trial(key).cheapest
    (state.version(key).written, state.shortened(key, cheapest))
  })

  Review { terms: state.terms(challenge), breaks }
}

// None of these is open yet, or its design would have a cheaper break already.
pub fn Review.to_open(self) -> List<Schedule> {
  @breaks.filter_map(((written, tricks)) => {
    design = tables.parse(@terms, written) catch _ { panic("it was checked when it came") }
    smallest_winning_part(@terms, design, tricks)
  })
}

// Returns none if it takes all of the tricks to beat the design.
fn smallest_winning_part(terms: Terms, design: Design, tricks: Schedule) -> Schedule? {
  var smallest: Schedule? = none
  for part in parts_of(tricks) {
    if part.size >= (smallest?.size else tricks.size) { continue }
    if play(terms, design, part).fault is not none { smallest = part }
  }

  smallest
}

// Returns every choice of the tricks, from none to all.
fn parts_of(tricks: Schedule) -> List<Schedule> {
  last = tricks.last() else return [[]]
  without = parts_of(copy tricks[..tricks.size - 1])
  without + without.map(part => part + [last])
}
