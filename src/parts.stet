// A failure's tricks are only shortened so far as they cause that same failure, and fewer of them
// may cause another. So before a night is published, a smallest part of each design's cheapest
// break that still beats it joins the open attacks, which every design faces.
part proofs/parts

import ./breaks { Review }
import ./game { beats, play }
import ./mischief { includes, is_within_budget, Schedule, Trick }
import ./tables { Design }
import ./terms { Terms }
import ./timetable { only_sent_notes_matter }

// None of these is open yet, or its design would have a cheaper break already.
pub fn to_open(review: Review) -> List<Schedule> {
  review.breaks.filter_map(cheapest => {
    design = tables.parse_accepted(review.terms, cheapest.written)
    smallest_winning_part(review.terms, design, cheapest.shortened)
  })
}

// Returns none if it takes all of the tricks to beat the design.
fn smallest_winning_part(terms: Terms, design: Design, tricks: Schedule) -> Schedule? {
  claim if result is some(part) {
    includes(tricks, part) and part.size < tricks.size and beats(terms, design, part)
  }

  claim every part: Schedule {
    if includes(tricks, part) and part.size < tricks.size and beats(terms, design, part) {
      result is some(found) and found.size <= part.size
    }
  }

  var smallest: Schedule? = none
  parts = parts_of(tricks)
  for done, part in parts {
    invariant every other: Schedule {
      if has_in_any_order(parts[..done], other) and beats(terms, design, other) {
        (smallest?.size else tricks.size) <= other.size
      }
    }

    proof order_is_ignored(terms, design, part)
    if part.size >= (smallest?.size else tricks.size) { continue }
    if play(terms, design, part).fault is not none { smallest = part }
  }

  smallest
}

// Returns every choice of the tricks, from none to all.
fn parts_of(tricks: Schedule) -> List<Schedule> {
  decreases tricks.size
  claim every part in result { part.size <= tricks.size and includes(tricks, part) }
  claim every wanted: Schedule {
    if includes(tricks, wanted) { has_in_any_order(result, wanted) }
  }

  last = tricks.last() else return [[]]
  rest: Schedule = copy tricks[..tricks.size - 1]
  without = parts_of(rest)
  with_last: List<Schedule> = without.map(part => part + [last])
  proof every_part_is_listed(tricks, last, without, with_last)
  without + with_last
}
