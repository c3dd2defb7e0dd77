// The cheapest breaks of a night's entrants. Before the night is published, ./old_forms and ./parts
// look through them for tricks that have to join the attacks.
import ./mischief { Schedule }
import ./state { State }
import ./tables { Written }
import ./terms { Terms }

// Like a trial's task, this is read from the State and worked on away from it.
pub data Review { terms: Terms, breaks: List<CheapestBreak> }

pub data CheapestBreak {
  written: Written,
  is_revision: Bool,
  attack: Schedule,     // the attack that the failure is saved under
  shortened: Schedule,  // the failure's own tricks
  is_open: Bool,        // whether an open attack has just those
}

// Every entrant has to have faced every attack, or a break that's cheapest now may not be when it's
// ranked.
pub fn review(state: State, challenge: Str) -> Review {
  require state.playing.has(challenge)

  breaks = state.night(challenge).entrants.filter_map(entrant => {
    key = entrant.key(challenge)
    cheapest = try state.trial(key).cheapest
    shortened = state.shortened(key, cheapest)
    CheapestBreak {
      written: state.version(key).written,
      is_revision: entrant.version > 1,
      attack: state.attack(challenge, cheapest.attack).tricks,
      is_open: state.has_attack(challenge, shortened),
      shortened,
    }
  })

  Review { terms: state.terms(challenge), breaks }
}
