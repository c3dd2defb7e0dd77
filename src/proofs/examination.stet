// Why the branches miss no schedule. A branch stands for every schedule that has its tricks, and no
// more of any trick that it has already tried.
part of examination

spec fn cover(branches: [Branch], terms: Terms, design: Design, size: Int) -> Bool {
  (every branch in branches { is_passed(terms, design, branch.tricks, branch.notes) })
    and every schedule: Schedule {
      if beats(terms, design, schedule) and schedule.size == size {
        any branch in branches { branch.leads_to(schedule) }
      }
    }
}

// The design passes with these tricks, and sends no other notes than these.
spec fn is_passed(terms: Terms, design: Design, tricks: Schedule, notes: [(Side, Int)]) -> Bool {
  opaque

  if is_within_budget(terms, tricks) and play(terms, design, tricks) returns outcome {
    return outcome.fault is none and every trick: Trick {
      if sends(outcome.events, trick.side, trick.note) { notes.has((trick.side, trick.note)) }
    }
  }

  false
}

spec fn Branch.leads_to(self, schedule: Schedule) -> Bool {
  opaque

  includes(schedule, @tricks) and every trick: Trick {
    if @has_tried(trick) { schedule.count_of(trick) == @tricks.count_of(trick) }
  }
}

spec fn Branch.has_tried(self, trick: Trick) -> Bool {
  any at in 0..@notes.size {
    @notes[at] == (trick.side, trick.note) and @next.is_after(at, trick.harm)
  }
}

spec fn Branch.goes_on_to(self, tricks: Schedule) -> Bool {
  tricks.last() is some(trick)
    and tricks == @tricks + [trick]
    and @notes.get(@next.at) == some((trick.side, trick.note))
    and trick.harm == @next.harm
}

spec fn Choice.is_after(self, at: Int, harm: Harm) -> Bool {
  at < @at or (at == @at and turn_of(harm) < turn_of(@harm))
}

spec fn turn_of(harm: Harm) -> Int {
  match harm {
    :lose => 0
    :delay(ticks) => 2 * ticks - 1
    :repeat(ticks) => 2 * ticks
  }
}

spec fn is_allowed(terms: Terms, harm: Harm) -> Bool {
  if harm is :delay(ticks) | :repeat(ticks) { ticks <= terms.max_delay }
}

proof fn root_leads_everywhere(terms: Terms, design: Design, branches: [Branch], size: Int) {
  require branches.size == 1 and branches[0].tricks.is_empty() and branches[0].next == Choice {}
  require is_passed(terms, design, branches[0].tricks, branches[0].notes)
  claim cover(branches, terms, design, size)
}

// A schedule either has the trick that was just tried, or is still ahead.
proof fn one_choice_is_spent(
  terms: Terms,
  before: Branch,
  after: Branch,
  tricks: Schedule,
  schedule: Schedule,
) {
  require is_within_budget(terms, schedule), before.leads_to(schedule), before.goes_on_to(tricks)
  require after == Branch { ..before, next: before.next.following(terms) }
  claim includes(schedule, tricks) or after.leads_to(schedule)
}

proof fn whole_schedule_is_passed(
  terms: Terms,
  design: Design,
  tricks: Schedule,
  notes: [(Side, Int)],
  schedule: Schedule,
) {
  require is_passed(terms, design, tricks, notes), includes(schedule, tricks)
  require schedule.size <= tricks.size
  claim not beats(terms, design, schedule)

  no_room_for_more(schedule, tricks)
  if is_within_budget(terms, schedule) { only_sent_notes_matter(terms, design, tricks, schedule) }
}

proof fn no_room_for_more(whole: [Trick], part: [Trick]) {
  decreases part.size
  require includes(whole, part), whole.size <= part.size
  claim every trick: Trick { part.count_of(trick) == whole.count_of(trick) }

  if part.last() is some(last) {
    if whole.find(last) is some(at) { no_room_for_more(whole.without(at), part[..part.size - 1]) }
  }
}

proof fn finished_branch_is_safe(terms: Terms, design: Design, branch: Branch) {
  require branch.next.at >= branch.notes.size
  claim every schedule: Schedule {
    if is_passed(terms, design, branch.tricks, branch.notes) and branch.leads_to(schedule) {
      not beats(terms, design, schedule)
    }
  } by {
    if is_within_budget(terms, schedule) {
      only_sent_notes_matter(terms, design, branch.tricks, schedule)
    }
  }
}
