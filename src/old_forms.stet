// Only a revision faces the shortened forms of the attacks that beat its earlier versions. If one
// of those gives it its cheapest break, a copy of its tables would look tougher than it does. So
// before a night is published, that break's tricks join the open attacks, which every design faces.
//
// They join one at a time, the fewest tricks first, since each may give another revision a cheaper
// break than its own old form did.
import ./mischief { Schedule }
import ./shorten { defeat_by }
import ./state { State }
import ./tables { Written }
import ./terms { Terms }

// Like a trial's task, this is read from the State and carried out away from it.
pub data Review { terms: Terms, breaks: List<RevisionBreak> }

// A revision's cheapest break: the attack that it's saved under, and the failure's own tricks.
data RevisionBreak { written: Written, attack: Schedule, shortened: Schedule }

// Returns the breaks of tonight's revisions whose tricks aren't yet an open attack. Every entrant
// has to have faced every attack, or a break that's cheapest now may not be when it's ranked.
pub fn review(state: State, challenge: Str) -> Review {
  require state.playing.has(challenge)

  revisions = state.night(challenge).entrants.filter(entrant => entrant.version > 1)
  breaks = revisions.filter_map(entrant => {
    key = entrant.key(challenge)
    cheapest = try state.trial(key).cheapest
    shortened = state.shortened(key, cheapest)
    if state.has_attack(challenge, shortened) { return none }
    RevisionBreak {
      written: state.version(key).written,
      attack: state.attack(challenge, cheapest.attack).tricks,
      shortened,
    }
  })

  Review { terms: state.terms(challenge), breaks: breaks.sorted_by(it => it.shortened.size) }
}

// Returns the tricks of the first break that its attack can't match, which came from an old form.
pub fn Review.next_to_open(self) -> Schedule? {
  old_form = try @breaks.first_where(it => {
    design = tables.parse(@terms, it.written) catch _ { panic("it was checked when it came") }
    direct = defeat_by(@terms, design, it.attack) else return true
    direct.tricks.size > it.shortened.size
  })

  old_form.shortened
}
