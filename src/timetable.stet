// What has to happen next in a game, in README.md's words. Nothing here runs, and `game.play` is
// proved to keep to it. alone.stet says how a side answers a cue, and this says which cues it gets.
part proofs/timetable

import ./alone { follows_table, player_after }
import ./game { deliveries, Event, Note, play, Reaction }
import ./mischief { is_within_budget, journeys, same_journeys, Schedule, Trick }
import ./referee { breach_is_final }
import ./tables { Cue, Design, Side }
import ./terms { Terms }

// One copy of a note, and the tick at which it arrives.
pub spec data Letter { due: Int, note: Note }

// Returns the copies that have been sent and haven't arrived, in the order that they were sent.
pub spec fn in_post(schedule: Schedule, events: [Event]) -> [Letter] {
  last = events.last() else return []
  post = in_post(schedule, events[..events.size - 1])
  match last.deed {
    :sent(note) => post + letters(note, last.tick, journeys(schedule, note.from, note.number))
    :reacted(Reaction { cue: :get(_), .. }) => without_first_due(post, last.tick)
    :reacted(_) | :delivered(_) => post
  }
}

pub spec fn letters(note: Note, sent_at: Int, journeys: [Int]) -> [Letter] {
  journeys.map(ticks => Letter { due: sent_at + ticks, note })
}

pub spec fn first_due(post: [Letter], tick: Int) -> Int? { post.find_where(it => it.due == tick) }

pub spec fn without_first_due(post: [Letter], tick: Int) -> [Letter] {
  if first_due(post, tick) is some(at) { post.without(at) } else { post }
}

pub spec data Turn { side: Side, cue: Cue, note: Note? = none }

// Both sides start. After that, a tick's notes come before its timers, and the sender's timers come
// before the receiver's.
pub spec fn next_turn(design: Design, schedule: Schedule, events: [Event], tick: Int) -> Turn? {
  sender = player_after(design.sender, :sender, events)
  receiver = player_after(design.receiver, :receiver, events)
  if sender.cued_at is none { return Turn { side: :sender, cue: :start } }
  if receiver.cued_at is none { return Turn { side: :receiver, cue: :start } }

  post = in_post(schedule, events)
  if first_due(post, tick) is some(at) {
    note = post[at].note
    return Turn { side: note.from.other(), cue: :get(note.kind), note }
  }

  if sender.alarms.find(tick) is some(timer) { return Turn { side: :sender, cue: :ring(timer) } }
  Turn { side: :receiver, cue: :ring(try receiver.alarms.find(tick)) }
}

// Every row has been finished, and no note or timer that was due before `tick` is still waiting.
pub spec fn is_caught_up(design: Design, schedule: Schedule, events: [Event], tick: Int) -> Bool {
  sender = player_after(design.sender, :sender, events)
  receiver = player_after(design.receiver, :receiver, events)
  sender.to_do.is_empty()
    and receiver.to_do.is_empty()
    and none_before(sender.alarms, tick)
    and none_before(receiver.alarms, tick)
    and every letter in in_post(schedule, events) { letter.due >= tick }
}

pub spec fn none_before(alarms: [Int?], tick: Int) -> Bool {
  every alarm in alarms {
    if alarm is some(due) { due >= tick }
  }
}

// Each cue comes in its turn, and no note goes over the postage.
pub spec fn is_on_time(terms: Terms, design: Design, schedule: Schedule, events: [Event]) -> Bool {
  last = events.last() else return true
  earlier = events[..events.size - 1]
  is_on_time(terms, design, schedule, earlier) and match last.deed {
    :reacted(Reaction { cue, note, .. }) => last.tick <= terms.deadline
      and is_caught_up(design, schedule, earlier, last.tick)
      and next_turn(design, schedule, earlier, last.tick) == Turn { side: last.side, cue, note }
    :sent(note) => note.number <= terms.postage
    :delivered(_) => true
  }
}

// Nothing more is due by the deadline.
pub spec fn is_played_out(
  terms: Terms,
  design: Design,
  schedule: Schedule,
  events: [Event],
) -> Bool {
  is_caught_up(design, schedule, events, terms.deadline + 1)
    and next_turn(design, schedule, events, terms.deadline) is none
}
