// A note's journeys depend on how often each trick is aimed at it, and not on the tricks' order.
part of mischief

pub spec fn treat_alike(a: Schedule, b: Schedule, side: Side, note: Int) -> Bool {
  every trick: Trick {
    if trick.side == side and trick.note == note { a.count_of(trick) == b.count_of(trick) }
  }
}

pub proof fn same_journeys(a: Schedule, b: Schedule, side: Side, note: Int) {
  require treat_alike(a, b, side, note)
  claim journeys(a, side, note) == journeys(b, side, note)

  spec of_a = journeys(a, side, note)
  spec of_b = journeys(b, side, note)
  delay_is_no_longer(a, b, side, note)
  delay_is_no_longer(b, a, side, note)
  loss_is_shared(a, b, side, note)
  loss_is_shared(b, a, side, note)
  prove every due: Int { of_a.count_of(due) == of_b.count_of(due) } by {
    same_repeats(a, b, side, note, due - 1)
  }

  permutation_sorted(of_a, of_b, (x, y) => x < y)
}

spec fn is_lost(schedule: Schedule, side: Side, note: Int) -> Bool {
  schedule.filter(trick => trick.side == side and trick.note == note).map(it => it.harm).has(:lose)
}

proof fn loss_is_shared(a: Schedule, b: Schedule, side: Side, note: Int) {
  require treat_alike(a, b, side, note)
  claim if is_lost(a, side, note) { is_lost(b, side, note) }

  if a.first_where(it => it.side == side and it.note == note and it.harm is :lose) is some(trick) {
    count_of_positive(a, trick)
    count_of_positive(b, trick)
  }
}

proof fn same_repeats(a: Schedule, b: Schedule, side: Side, note: Int, after: Int) {
  require treat_alike(a, b, side, note)
  claim repeats(a, side, note, after) == repeats(b, side, note, after)

  if 1 <= note <= max_postage and 1 <= after <= longest_delay {
    trick = Trick { side, note, harm: :repeat(after) }

    // The same goes for b, which has as many of this trick.
    prove repeats(a, side, note, after) == a.count_of(trick)
  }
}

proof fn delay_is_no_longer(a: Schedule, b: Schedule, side: Side, note: Int) {
  require treat_alike(a, b, side, note)
  claim delay_of(a, side, note) <= delay_of(b, side, note)

  delay_is_the_longest(a, side, note)
  delay_is_the_longest(b, side, note)
}

proof fn delay_is_the_longest(schedule: [Trick], side: Side, note: Int) {
  spec longest = delay_of(schedule, side, note)
  claim longest >= 0
  claim every it in schedule {
    if it.side == side and it.note == note and it.harm is :delay(late) { late <= longest }
  }

  claim longest == 0 or any it in schedule {
    it.side == side and it.note == note and it.harm is :delay(late) and late == longest
  }

  if schedule.size > 0 {
    delay_is_the_longest(schedule[..schedule.size - 1], side, note)
  }
}
