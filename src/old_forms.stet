// An old form is an attack as it was shortened for an earlier version, and only a revision faces
// it. If one gives the revision its cheapest break, a copy of its tables would look tougher than it
// does. So before a night is published, that break's tricks join the open attacks, which every
// design faces.
//
// They join one at a time, the fewest tricks first, since each may give another revision a cheaper
// break than its own old form did.
import ./breaks { CheapestBreak, Review }
import ./mischief { Schedule }
import ./shorten { defeat_by }
import ./tables
import ./terms { Terms }

pub fn next_to_open(review: Review) -> Schedule? {
  unopened = review.breaks.filter(it => it.is_revision and not it.is_open)
  fewest_first = unopened.sorted_by(it => it.shortened.size)
  fewest_first.first_where(it => is_from_an_old_form(review.terms, it))?.shortened
}

// A break came from an old form if its attack can't match it.
fn is_from_an_old_form(terms: Terms, cheapest: CheapestBreak) -> Bool {
  design = tables.parse_accepted(terms, cheapest.written)
  direct = defeat_by(terms, design, cheapest.attack) else return true
  direct.tricks.size > cheapest.shortened.size
}
