// Plays one design against one schedule. The same inputs always give the same game.
//
// Both sides start at tick 0. In each later tick, notes arrive in the order that they were sent,
// and then timers ring. The game ends at the deadline, when nothing more can happen, or at a fault
// that can't be made up for.
part proofs/game

import ./alone { errands, follows_table, Player, player_after }
import ./messenger { Messenger }
import ./mischief { is_within_budget, journeys, Schedule }
import ./referee { breach, Fault, is_true_of, judge, meets_goal }
import ./tables { Cue, Design, NoteType, Side, StateId }
import ./terms { Parcel, Terms }
import ./timetable { in_post, is_on_time, is_played_out, Letter, letters, next_turn, Turn }

// `number` counts the notes that `from` has sent.
pub data Note { from: Side, number: Int, kind: NoteType, parcel: Parcel? }

// A side's response to a cue. `note` is the one that it got, and `row` is none if it had no row.
pub data Reaction { cue: Cue, note: Note?, row: Int?, before: StateId, after: StateId }

pub type Deed = reacted(Reaction) | sent(Note) | delivered(Parcel)
pub data Event { tick: Int, side: Side, deed: Deed }

// `fault` is none if the design passed.
pub data Outcome { fault: Fault?, delivered: List<Parcel>, events: List<Event> }

pub fn Outcome.notes_from(self, side: Side) -> Size {
  @events.count(event => event.side == side and event.deed is :sent(_))
}

pub spec fn deliveries(events: [Event]) -> [Parcel] {
  last = events.last() else return []
  earlier = deliveries(events[..events.size - 1])
  if last.deed is :delivered(parcel) { earlier + [parcel] } else { earlier }
}

pub fn play(terms: Terms, design: Design, schedule: Schedule) -> Outcome {
  require is_within_budget(terms, schedule)
  spec sender = player_after(design.sender, :sender, result.events)
  spec receiver = player_after(design.receiver, :receiver, result.events)

  // Each side does just what its own table says, given its state, its timers and the notes it gets.
  claim follows_table(design.sender, :sender, result.events)
  claim follows_table(design.receiver, :receiver, result.events)

  // A side gets just the notes that the other sent, when the schedule says. No note or timer is
  // skipped, and only a fault that can't be made up for ends the game early.
  claim is_on_time(terms, design, schedule, result.events)
  claim if result.fault is none | some(:missing(_)) {
    is_played_out(terms, design, schedule, result.events)
  }

  // The verdict is about the deliveries that the sides made.
  claim result.delivered == deliveries(result.events)
  claim if result.fault is none { meets_goal(terms, result.delivered) }
  claim if result.fault is some(fault) and fault is not :empty_handed | :out_of_postage(_) {
    not meets_goal(terms, result.delivered) and is_true_of(fault, terms, result.delivered)
  }

  // A foul is only called on a side that commits it.
  claim if result.fault is some(:empty_handed | :out_of_postage(_)) {
    result.fault == sender.foul(terms, :sender) or result.fault == receiver.foul(terms, :receiver)
  }

  claim sender.notes_sent <= terms.postage and receiver.notes_sent <= terms.postage

  var game = Game {
    terms,
    design,
    schedule,
    messengers: [Messenger(design.sender), Messenger(design.receiver)],
  }

  var foul: Fault? = none
  game.run() catch stop {
    match stop {
      :breach => {}
      :empty_handed => foul = :empty_handed
      :out_of_postage(side) => foul = :out_of_postage(side)
    }
  }

  Outcome {
    fault: foul else judge(terms, game.delivered),
    delivered: game.delivered,
    events: game.events,
  }
}

// The schedule is within the terms, and the design fails under it.
pub spec fn beats(terms: Terms, design: Design, schedule: Schedule) -> Bool {
  if is_within_budget(terms, schedule) and play(terms, design, schedule) returns outcome {
    return outcome.fault is not none
  }

  false
}

// Why a game ended early.
type Stop = breach | empty_handed | out_of_postage(Side)

data InTransit { arrives: Int, note: Note }

// The arrays have an item for each Side.
type Game {
  terms: Terms,
  design: read Design,
  schedule: read Schedule,
  messengers: [Messenger; 2],
  notes_sent: [Int; 2] = [0, 0],
  tick: Int = 0,
  post: List<InTransit> = [],
  delivered: List<Parcel> = [],
  events: List<Event> = [],
}

fn Game.run(edit self) {
  proved require @events.is_empty() and @post.is_empty() and @tick == 0 and @is_sound()
  proved require @is_waiting(:sender) and @is_waiting(:receiver)
  claim @is_sound()
  claim if succeeds { is_played_out(@terms, @design, @schedule, @events) }
  claim if fails stop { @is_right_to(stop) }

  @prompt(:sender, :start)
  @prompt(:receiver, :start)
  while @tick < @terms.deadline and not @is_quiet() {
    invariant @is_sound() and @is_between_ticks()

    @play_next_tick()
  }
}

fn Game.is_quiet(self) -> Bool {
  @post.is_empty() and not @messengers.any(messenger => messenger.has_running_timer())
}

fn Game.play_next_tick(edit self) {
  proved require @is_sound() and @is_between_ticks() and @tick < @terms.deadline
  claim @is_sound()
  claim if succeeds { @is_between_ticks() }
  claim if fails stop { @is_right_to(stop) }

  @tick += 1
  for edit messenger in @messengers { messenger.pass_a_tick() }

  while @take_due_note() is some(note) {
    invariant @is_sound() and @is_under_way()

    @prompt(note.from.other(), :get(note.kind), note)
  }

  @ring_timers(:sender)
  @ring_timers(:receiver)
}

fn Game.take_due_note(edit self) -> Note? {
  now = @tick
  @post.remove(try @post.find_where(item => item.arrives == now)).note
}

fn Game.ring_timers(edit self, side: Side) {
  proved require @is_sound() and @is_under_way() and @has_no_note_due()
  proved require side is :sender or @has_no_timer_due(:sender)
  claim @is_sound()
  claim if succeeds {
    @is_under_way() and @has_no_note_due() and @has_no_timer_due(side)
  }

  claim @player(side.other()) == (old self).player(side.other())
  claim if fails stop { @is_right_to(stop) }

  while @messengers[Int(side)].take_due_timer() is some(timer) {
    invariant @is_sound() and @is_under_way() and @has_no_note_due()
    invariant @player(side.other()) == (old self).player(side.other())

    @prompt(side, :ring(timer))
  }
}

// Gives a side a cue, and carries out its row.
fn Game.prompt(edit self, side: Side, cue: Cue, note: Note? = none) {
  proved require @is_sound() and @is_turn(Turn { side, cue, note })
  proved require @player(side).can_notice(cue, note, @tick)
  proved require @player(side).state == @messengers[Int(side)].state
  proved require @player(side).alarms_left(cue) == @messengers[Int(side)].alarms(@tick)
  claim @is_sound()
  claim if succeeds {
    @is_waiting(side) and @player(side).cued_at == @tick and @has_the_post()
  }

  claim if (old self).has_no_note_due() { @has_no_note_due() }
  claim if succeeds and not (old self).player(side).alarms.has(@tick) { @has_no_timer_due(side) }
  claim @player(side.other()) == (old self).player(side.other())
  claim @messengers[Int(side.other())] == (old @messengers)[Int(side.other())]
  claim if fails stop { @is_right_to(stop) }

  design = @design
  before = @messengers[Int(side)].state
  row = @messengers[Int(side)].react(design.table_of(side), cue)
  after = @messengers[Int(side)].state
  @record(side, :reacted(Reaction { cue, note, row: row?.number, before, after }))

  spec cued = @player(side)
  actions = (row else return).actions
  for done, action in actions {
    invariant @is_sound() and @has_the_post()
    invariant if (old self).has_no_note_due() { @has_no_note_due() }
    invariant @player(side.other()) == (old self).player(side.other())
    invariant @player(side)
      == Player { ..cued, to_do: errands(actions[done..]), notes_sent: @notes_sent[Int(side)] }

    match action {
      :send(kind, parcel) => @send(side, kind, parcel)
      :deliver => @deliver(side, note?.parcel else fail Stop.empty_handed)
      :set(_, _) | :stop(_) => {}  // The messenger keeps its own timers.
    }
  }
}

fn Game.send(edit self, from: Side, kind: NoteType, parcel: Parcel?) {
  spec was = (old self).player(from)
  proved require @is_sound() and @has_the_post() and was.cued_at == @tick
  proved require was.to_do.first() == some(:send(kind, parcel))
  claim @is_sound() and @has_the_post()
  claim if (old self).has_no_note_due() { @has_no_note_due() }
  claim @player(from.other()) == (old self).player(from.other())
  claim if succeeds {
    @player(from) == Player { ..was, to_do: was.to_do[1..], notes_sent: was.notes_sent + 1 }
  }

  claim if fails stop { @is_right_to(stop) }

  if @notes_sent[Int(from)] == @terms.postage { fail Stop.out_of_postage(from) }
  @notes_sent[Int(from)] += 1
  note = Note { from, number: @notes_sent[Int(from)], kind, parcel }
  @record(from, :sent(note))

  copies = journeys(@schedule, from, note.number)
  for done, ticks in copies {
    invariant @letters() == (old self).letters() + letters(note, @tick, copies[..done])

    @post.push(InTransit { arrives: @tick + ticks, note })
  }
}

fn Game.deliver(edit self, side: Side, parcel: Parcel) {
  spec was = (old self).player(side)
  proved require @is_sound() and @has_the_post() and was.cued_at == @tick
  proved require was.to_do.first() == some(:deliver) and was.in_hand == parcel
  claim @is_sound() and @has_the_post()
  claim @player(side.other()) == (old self).player(side.other())
  claim @player(side) == Player { ..was, to_do: was.to_do[1..] }
  claim if fails stop { @is_right_to(stop) }

  @delivered.push(parcel)
  @record(side, :delivered(parcel))
  if breach(@terms.goal, @delivered) is not none { fail Stop.breach }
}

fn Game.record(edit self, side: Side, deed: Deed) {
  @events.push(Event { tick: @tick, side, deed })
}
