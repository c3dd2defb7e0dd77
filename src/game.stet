// Plays one design against one schedule. The same inputs always give the same game.
//
// Both sides start at tick 0. In each later tick, notes arrive in the order that they were sent,
// and then timers ring. The game ends at the deadline, when nothing more can happen, or at a fault
// that can't be made up for.
import ./messenger { Messenger }
import ./mischief { is_within_budget, journeys, Trick }
import ./referee { breach, Fault, is_true_of, judge, meets_goal }
import ./tables { Cue, Design, NoteType, Side, StateId }
import ./terms { Parcel, Terms }

// `number` counts the notes that `from` has sent.
pub data Note { from: Side, number: Int, kind: NoteType, parcel: Parcel? }

// A side's response to a cue. `note` is the one that it got, and `row` is none if it had no row.
pub data Reaction { cue: Cue, note: Note?, row: Int?, before: StateId, after: StateId }

pub type Deed = reacted(Reaction) | sent(Note) | delivered(Parcel)
pub data Event { tick: Int, side: Side, deed: Deed }

// `fault` is none if the design passed.
pub data Outcome { fault: Fault?, delivered: List<Parcel>, events: List<Event> }

pub fn Outcome.notes_from(self, side: Side) -> Size {
  @events.count(event => event.side == side and event.deed is :sent(_))
}

pub fn play(terms: Terms, design: Design, schedule: [Trick]) -> Outcome {
  require is_within_budget(terms, schedule)
  claim if result.fault is none { meets_goal(terms, result.delivered) }
  claim if result.fault is some(fault) and fault is not :empty_handed | :out_of_postage(_) {
    not meets_goal(terms, result.delivered) and is_true_of(fault, terms, result.delivered)
  }

  var game = Game {
    terms,
    design,
    schedule,
    messengers: [Messenger(design.sender), Messenger(design.receiver)],
  }

  var foul: Fault? = none
  game.run() catch stop {
    match stop {
      :breach => {}
      :empty_handed => foul = :empty_handed
      :out_of_postage(side) => foul = :out_of_postage(side)
    }
  }

  Outcome {
    fault: foul else judge(terms, game.delivered),
    delivered: game.delivered,
    events: game.events,
  }
}

// Why a game ended early.
type Stop = breach | empty_handed | out_of_postage(Side)

data InTransit { arrives: Int, note: Note }

// The arrays have an item for each Side.
type Game {
  terms: Terms,
  design: read Design,
  schedule: [Trick],
  messengers: [Messenger; 2],
  notes_sent: [Int; 2] = [0, 0],
  tick: Int = 0,
  post: List<InTransit> = [],
  delivered: List<Parcel> = [],
  events: List<Event> = [],
}

fn Game.run(edit self) {
  for side in Side.all { @prompt(side, :start) }
  while @tick < @terms.deadline and not @is_quiet() { @play_next_tick() }
}

fn Game.is_quiet(self) -> Bool {
  @post.is_empty() and not @messengers.any(messenger => messenger.has_running_timer())
}

fn Game.play_next_tick(edit self) {
  @tick += 1
  for edit messenger in @messengers { messenger.pass_a_tick() }

  now = @tick
  arrivals = @post.filter(item => item.arrives == now)
  @post.retain(item => item.arrives != now)
  for InTransit { note, .. } in arrivals {
    @prompt(if note.from is :sender { :receiver } else { :sender }, :get(note.kind), note)
  }

  for side in Side.all {
    while @messengers[Int(side)].take_due_timer() is some(timer) { @prompt(side, :ring(timer)) }
  }
}

// Gives a side a cue, and carries out its row.
fn Game.prompt(edit self, side: Side, cue: Cue, note: Note? = none) {
  design = @design
  before = @messengers[Int(side)].state
  row = @messengers[Int(side)].react(design.table_of(side), cue)
  after = @messengers[Int(side)].state
  @record(side, :reacted(Reaction { cue, note, row: row?.number, before, after }))

  for action in (row else return).actions {
    match action {
      :send(kind, parcel) => @send(side, kind, parcel)
      :deliver => @deliver(note?.parcel else fail Stop.empty_handed)
      :set(_, _) | :stop(_) => {}  // The messenger keeps its own timers.
    }
  }
}

fn Game.send(edit self, from: Side, kind: NoteType, parcel: Parcel?) {
  if @notes_sent[Int(from)] == @terms.postage { fail Stop.out_of_postage(from) }
  @notes_sent[Int(from)] += 1
  note = Note { from, number: @notes_sent[Int(from)], kind, parcel }
  @record(from, :sent(note))

  for ticks in journeys(@schedule, from, note.number) {
    @post.push(InTransit { arrives: @tick + ticks, note })
  }
}

fn Game.deliver(edit self, parcel: Parcel) {
  @delivered.push(parcel)
  @record(:receiver, :delivered(parcel))
  if breach(@terms.goal, @delivered) is not none { fail Stop.breach }
}

fn Game.record(edit self, side: Side, deed: Deed) {
  @events.push(Event { tick: @tick, side, deed })
}
