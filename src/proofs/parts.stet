// Why the search misses no part. It lists each part in just one order, and a game doesn't depend on
// the order of its tricks.
part of parts

spec fn has_in_any_order(schedules: [Schedule], wanted: Schedule) -> Bool {
  any schedule in schedules { is_reordering(schedule, wanted) }
}

spec fn is_reordering(a: Schedule, b: Schedule) -> Bool {
  a.size == b.size and every trick: Trick { a.count_of(trick) == b.count_of(trick) }
}

// A part either has the last trick, or is a part of the rest.
proof fn every_part_is_listed(
  tricks: Schedule,
  last: Trick,
  without: List<Schedule>,
  with_last: List<Schedule>,
) {
  require tricks.last() == some(last)
  require every wanted: Schedule {
    if includes(tricks[..tricks.size - 1], wanted) { has_in_any_order(without, wanted) }
  }

  require with_last.size == without.size
  require every i in 0..without.size { with_last[i] == without[i] + [last] }
  claim every wanted: Schedule {
    if includes(tricks, wanted) {
      has_in_any_order(without, wanted) or has_in_any_order(with_last, wanted)
    }
  } by {
    spec rest = tricks[..tricks.size - 1]
    if wanted.find(last) is some(at) {
      spec fewer: Schedule = wanted.without(at)
      prove if includes(tricks, wanted) { includes(rest, fewer) }
      prove every i in 0..without.size {
        if is_reordering(without[i], fewer) { is_reordering(with_last[i], wanted) }
      }
    }
  }
}

proof fn order_is_ignored(terms: Terms, design: Design, tricks: Schedule) {
  claim every other: Schedule {
    if is_within_budget(terms, tricks)
        and play(terms, design, tricks) returns outcome
        and outcome.fault is none
        and is_reordering(tricks, other) {
      not beats(terms, design, other)
    }
  } by {
    if is_within_budget(terms, other) { only_sent_notes_matter(terms, design, tricks, other) }
  }
}
