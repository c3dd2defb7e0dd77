// A failure's tricks are only shortened so far as they cause that same failure, and fewer of them
// may cause another. So before a night is published, a smallest part of each design's cheapest
// break that still beats it joins the open attacks, which every design faces.
import ./breaks { Review }
import ./examination { beats, includes }
import ./game { play }
import ./mischief { is_within_budget, Schedule, Trick }
import ./tables { Design }
import ./terms { Terms }
import ./timetable { only_sent_notes_matter }

// None of these is open yet, or its design would have a cheaper break already.
pub fn to_open(review: Review) -> List<Schedule> {
  review.breaks.filter_map(cheapest => {
    design = tables.parse_accepted(review.terms, cheapest.written)
    smallest_winning_part(review.terms, design, cheapest.shortened)
  })
}

// Returns none if it takes all of the tricks to beat the design.
fn smallest_winning_part(terms: Terms, design: Design, tricks: Schedule) -> Schedule? {
  claim if result is some(part) {
    includes(tricks, part) and part.size < tricks.size and beats(terms, design, part)
  }

  claim every part: Schedule {
    if includes(tricks, part) and part.size < tricks.size and beats(terms, design, part) {
      result is some(found) and found.size <= part.size
    }
  }

  var smallest: Schedule? = none
  parts = parts_of(tricks)
  for done, part in parts {
    invariant every other: Schedule {
      if has_in_any_order(parts[..done], other) and beats(terms, design, other) {
        (smallest?.size else tricks.size) <= other.size
      }
    }

    proof order_is_ignored(terms, design, part)
    if part.size >= (smallest?.size else tricks.size) { continue }
    if play(terms, design, part).fault is not none { smallest = part }
  }

  smallest
}

// Returns every choice of the tricks, from none to all.
fn parts_of(tricks: Schedule) -> List<Schedule> {
  decreases tricks.size
  claim every part in result { part.size <= tricks.size and includes(tricks, part) }
  claim every wanted: Schedule {
    if includes(tricks, wanted) { has_in_any_order(result, wanted) }
  }

  last = tricks.last() else return [[]]
  rest: Schedule = copy tricks[..tricks.size - 1]
  without = parts_of(rest)
  with_last: List<Schedule> = without.map(part => part + [last])
  prove every wanted: Schedule {
    if includes(tricks, wanted) {
      has_in_any_order(without, wanted) or has_in_any_order(with_last, wanted)
    }
  } by {
    if wanted.find(last) is some(at) {
      spec fewer: Schedule = wanted.without(at)
      prove if includes(tricks, wanted) { includes(rest, fewer) }
      prove every i in 0..without.size {
        if is_reordering(without[i], fewer) { is_reordering(with_last[i], wanted) }
      }
    } else {
      prove if includes(tricks, wanted) { includes(rest, wanted) }
    }
  }

  without + with_last
}

spec fn has_in_any_order(schedules: [Schedule], wanted: Schedule) -> Bool {
  any schedule in schedules { is_reordering(schedule, wanted) }
}

spec fn is_reordering(a: Schedule, b: Schedule) -> Bool {
  a.size == b.size and every trick: Trick { a.count_of(trick) == b.count_of(trick) }
}

proof fn order_is_ignored(terms: Terms, design: Design, tricks: Schedule) {
  claim every other: Schedule {
    if is_within_budget(terms, tricks)
        and play(terms, design, tricks) returns outcome
        and outcome.fault is none
        and is_reordering(tricks, other) {
      not beats(terms, design, other)
    }
  } by {
    if is_within_budget(terms, other) { only_sent_notes_matter(terms, design, tricks, other) }
  }
}
