// The rules leave no choice, so a design and a schedule have just one game. It follows that a trick
// on a note that's never sent changes nothing.
part of timetable

pub spec fn is_fair(terms: Terms, design: Design, schedule: Schedule, events: [Event]) -> Bool {
  follows_table(design.sender, :sender, events)
    and follows_table(design.receiver, :receiver, events)
    and is_on_time(terms, design, schedule, events)
}

pub spec fn sends(events: [Event], side: Side, number: Int) -> Bool {
  any event in events {
    event.deed is :sent(note) and note.from == side and note.number == number
  }
}

pub proof fn idle_trick_is_harmless(terms: Terms, design: Design, trick: Trick) {
  require is_within_budget(terms, [trick])
  require play(terms, design, []).fault is none
  require not sends(play(terms, design, []).events, trick.side, trick.note)
  claim if play(terms, design, [trick]) returns tricked { tricked.fault is none }

  only_sent_notes_matter(terms, design, [], [trick])
}

// If a design passes one schedule, it passes any other that has the same tricks on the notes that
// are sent in that game.
pub proof fn only_sent_notes_matter(
  terms: Terms,
  design: Design,
  passed: Schedule,
  other: Schedule,
) {
  require is_within_budget(terms, passed), is_within_budget(terms, other)
  require play(terms, design, passed).fault is none
  require agree_on(play(terms, design, passed).events, passed, other)
  claim if play(terms, design, other) returns outcome { outcome.fault is none }

  events = play(terms, design, passed).events
  agreement_keeps_time(terms, design, passed, other, events)
  if play(terms, design, other) returns outcome {
    one_whole_game(terms, design, other, events, outcome.events)
    deliveries_only_grow(events, outcome.events.size)
    if outcome.fault is some(fault) and fault is :twice(_) | :out_of_order(_) {
      breach_is_final(terms, outcome.delivered, deliveries(events), fault)
    }
  }
}

pub spec fn agree_on(events: [Event], a: Schedule, b: Schedule) -> Bool {
  every trick: Trick {
    if sends(events, trick.side, trick.note) { a.count_of(trick) == b.count_of(trick) }
  }
}

// Any other telling of a game that's played out is the same, or breaks off where there's no foul.
proof fn one_whole_game(
  terms: Terms,
  design: Design,
  schedule: Schedule,
  whole: [Event],
  other: [Event],
) {
  require is_fair(terms, design, schedule, whole), is_played_out(terms, design, schedule, whole)
  require is_fair(terms, design, schedule, other)
  claim other.size <= whole.size and other == whole[..other.size]
  claim if is_played_out(terms, design, schedule, other) { other == whole }
  claim player_after(design.sender, :sender, other).foul(terms, :sender) is none
  claim player_after(design.receiver, :receiver, other).foul(terms, :receiver) is none

  (short, long) = if other.size < whole.size { (other, whole) } else { (whole, other) }
  one_game(terms, design, schedule, short, long)
  if short.size < long.size {
    start_is_fair(terms, design, schedule, long, short.size + 1)
    end_is_final(terms, design, schedule, short, long[short.size])
  }
}

proof fn agreement_keeps_time(
  terms: Terms,
  design: Design,
  a: Schedule,
  b: Schedule,
  events: [Event],
) {
  require agree_on(events, a, b)
  claim in_post(a, events) == in_post(b, events)
  claim is_on_time(terms, design, a, events) == is_on_time(terms, design, b, events)

  if events.last() is some(last) {
    agreement_keeps_time(terms, design, a, b, events[..events.size - 1])
    if last.deed is :sent(note) { same_journeys(a, b, note.from, note.number) }
  }
}

proof fn one_game(terms: Terms, design: Design, schedule: Schedule, short: [Event], long: [Event]) {
  require is_fair(terms, design, schedule, short), is_fair(terms, design, schedule, long)
  require short.size <= long.size
  claim short == long[..short.size]

  if short.last() is some(last) {
    earlier = short[..short.size - 1]
    one_game(terms, design, schedule, earlier, long)
    start_is_fair(terms, design, schedule, long, short.size)
    one_next_event(terms, design, schedule, earlier, last, long[earlier.size])
  }
}

proof fn start_is_fair(
  terms: Terms,
  design: Design,
  schedule: Schedule,
  events: [Event],
  size: Int,
) {
  require is_fair(terms, design, schedule, events), 0 <= size <= events.size
  claim is_fair(terms, design, schedule, events[..size])

  if size < events.size {
    start_is_fair(terms, design, schedule, events[..events.size - 1], size)
  }
}

proof fn one_next_event(
  terms: Terms,
  design: Design,
  schedule: Schedule,
  events: [Event],
  a: Event,
  b: Event,
) {
  require is_fair(terms, design, schedule, events + [a])
  require is_fair(terms, design, schedule, events + [b])
  claim a == b

  one_side_is_busy(terms, design, schedule, events)
}

proof fn one_side_is_busy(terms: Terms, design: Design, schedule: Schedule, events: [Event]) {
  require is_fair(terms, design, schedule, events)
  claim player_after(design.sender, :sender, events).to_do.is_empty()
    or player_after(design.receiver, :receiver, events).to_do.is_empty()

  if events.size > 0 {
    one_side_is_busy(terms, design, schedule, events[..events.size - 1])
  }
}

// A game that has another event isn't played out, and hasn't come to a foul.
proof fn end_is_final(
  terms: Terms,
  design: Design,
  schedule: Schedule,
  events: [Event],
  next: Event,
) {
  require is_fair(terms, design, schedule, events + [next])
  claim not is_played_out(terms, design, schedule, events)
  claim player_after(design.sender, :sender, events).foul(terms, :sender) is none
  claim player_after(design.receiver, :receiver, events).foul(terms, :receiver) is none

  prove (events + [next])[..events.size] == events

  one_side_is_busy(terms, design, schedule, events)
}

proof fn deliveries_only_grow(events: [Event], size: Int) {
  require 0 <= size <= events.size
  claim deliveries(events[..size]).is_prefix_of(deliveries(events))

  if size < events.size { deliveries_only_grow(events[..events.size - 1], size) }
}
