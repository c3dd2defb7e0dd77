// Tells the story of a game, for people to read.
import json { Json }
import ./game { Event, Note, play, Reaction }
import ./mischief { journeys, Schedule }
import ./referee { Fault }
import ./tables { Design, Table }
import ./terms { Terms }

// `failure` is null if the design passed.
pub data Trace { failure: Text?, tricks: Schedule, events: List<Text> }
pub Trace is Json { writes_null = true }

// Plays the game afresh, so a trace can only show what its tricks really do.
pub fn of(terms: Terms, design: Design, tricks: Schedule) -> Trace {
  outcome = play(terms, design, tricks)
  worth_telling = outcome.events.filter(event => {
    event.deed is not :reacted(Reaction { cue: :start, row: none, .. })
  })

  Trace {
    failure: outcome.fault.map(fault => describe(fault)),
    tricks,
    events: worth_telling.map(event => tell(event, design, tricks)),
  }
}

pub fn describe(fault: Fault) -> Text {
  match fault {
    :twice(parcel) => "parcel {parcel} was delivered twice"
    :out_of_order(parcel) => "parcel {parcel} was delivered out of order"
    :missing(parcel) => "parcel {parcel} wasn't delivered by the deadline"
    :empty_handed => "the receiver tried to deliver a note that had no parcel"
    :out_of_postage(side) => "the {side.name} ran out of postage"
  }
}

fn tell(event: Event, design: Design, tricks: Schedule) -> Text {
  deed = match event.deed {
    :reacted(reaction) => {
      rules = design.table_of(event.side)
      "{tell_cue(reaction, design, rules)} ({tell_row(reaction, rules)})"
    }
    :sent(note) => "sends {tell_note(note, design)}{tell_fate(note, event.tick, tricks)}"
    :delivered(parcel) => "delivers parcel {parcel}"
  }

  "tick {event.tick}: {event.side.name} {deed}"
}

fn tell_cue(reaction: Reaction, design: Design, rules: Table) -> Text {
  match reaction.cue {
    :start => "starts"
    :get(_) => "gets {tell_note(reaction.note else panic("a `get` has its note"), design)}"
    :ring(timer) => "hears {rules.timers[timer]} ring"
  }
}

fn tell_row(reaction: Reaction, rules: Table) -> Text {
  (before, after) = (rules.states[reaction.before], rules.states[reaction.after])
  row = reaction.row else return "ignored in {before}"
  if before == after { "row {row}, stays in {before}" } else { "row {row}, {before} to {after}" }
}

fn tell_note(note: Note, design: Design) -> Text {
  load = if note.parcel is some(parcel) { " with {parcel}" } else { "" }
  "#{note.number} {design.note_types[note.kind]}{load}"
}

// This names the tricks, since the arrivals alone can't tell a delay from a loss and a repeat.
fn tell_fate(note: Note, sent_at: Int, tricks: Schedule) -> Text {
  aimed = tricks.filter(trick => trick.side == note.from and trick.note == note.number)
  if aimed.is_empty() { return "" }

  is_lost = aimed.any(trick => trick.harm is :lose)
  is_delayed = aimed.any(trick => trick.harm is :delay(_))
  due = journeys(tricks, note.from, note.number).map(ticks => "{sent_at + ticks}")
  when = "{if due.size == 1 { "tick" } else { "ticks" }} {due.join(", ")}"
  if not aimed.any(trick => trick.harm is :repeat(_)) {
    return if is_lost { " (LOST)" } else { " (DELAYED to {when})" }
  }

  original = if is_lost { "LOST and " } else if is_delayed { "DELAYED and " } else { "" }
  " ({original}REPEATED, due at {when})"
}
