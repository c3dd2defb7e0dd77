// State tables, and how they're read from what a designer writes. A row has four cells:
//
//     state | cue     | actions                        | next state
//     one   | get ack | send data with 2, set retry 3  | two
import error
import json { Json }
import ./terms { Parcel, Terms, Ticks }

pub type Side = sender | receiver

pub fn Side.other(self) -> Side {
  claim result != self

  if self is :sender { :receiver } else { :sender }
}

// States, note types and timers are numbered in the order that their names first appear.
pub type StateId = Size
pub type NoteType = Size
pub type TimerId = Size

// Both sides begin in the state called "idle".
pub const idle: StateId = 0

// All that a side can notice. A cue doesn't say which parcel a note carries, or what time it is.
pub type Cue = start | get(NoteType) | ring(TimerId)

pub type Action = send(NoteType, Parcel?) | deliver | set(TimerId, Ticks) | stop(TimerId)

// `number` counts from 1. With no `next`, the side stays in its state.
pub data Row { number: Int, actions: List<Action>, next: StateId? }

// A row whose state is none, written `*`, is for every state that has no row for that cue.
pub data Table { rows: Map<(StateId?, Cue), Row>, states: List<Text>, timers: List<Text> }

pub fn Table.row_for(self, state: StateId, cue: Cue) -> read Row? {
  if @rows.has((some(state), cue)) { @rows.get((some(state), cue)) } else { @rows.get((none, cue)) }
}

pub data Design { note_types: List<Text>, sender: Table, receiver: Table }

pub fn Design.table_of(self, side: Side) -> read Table {
  if side is :sender { @sender } else { @receiver }
}

pub type Line = Text where it.size <= 200
pub type Lines = List<Line> where it.size <= 100

// A design as its designer wrote it.
pub data Written is Json { sender: Lines, receiver: Lines }

const max_actions = 8

pub table Problem         | message: error.Sentence {
  bad_cells               | "a row has four cells: state | cue | actions | next state"
  bad_name                | "a name has 1 to 24 letters, digits or underscores"
  bad_cue                 | "a cue is start, get NOTE or ring TIMER"
  bad_action              | "an action is send NOTE, send NOTE with PARCEL, deliver, set TIMER TICKS or stop TIMER"
  bad_ticks               | "a timer runs for 1 to 300 ticks"
  no_such_parcel          | "the challenge has no such parcel"
  receiver_has_no_parcels | "only the sender can put a parcel in a note"
  misplaced_deliver       | "only the receiver can deliver, and only when it gets a note"
  same_cue                | "an earlier row has the same state and cue"
  too_many_actions        | "a row has at most 8 actions"
  too_many_states         | "this is one more state than the challenge allows"
  too_many_timers         | "this is one more timer than the challenge allows"
  too_many_note_types     | "this is one more note type than the challenge allows"
}

// `line` counts from 0.
pub data Mistake { side: Side, line: Int, problem: Problem }

// Reads a design, or fails with its first mistake.
pub fn parse(terms: Terms, written: Written) -> Design {
  var note_types = Names { room: terms.note_types, when_full: :too_many_note_types }
  sender = parse_table(terms, :sender, written.sender, edit note_types)
  receiver = parse_table(terms, :receiver, written.receiver, edit note_types)
  Design { note_types: note_types.known, sender, receiver }
}

// Reads a design that has already been accepted under these terms, and so has no mistake.
pub fn parse_accepted(terms: Terms, written: Written) -> Design {
  parse(terms, written) catch _ { panic("it was checked when it came") }
}

type Names { known: List<Text> = [], room: Int, when_full: Problem }

// Returns a name's number, and gives it one if it's new.
fn Names.number(edit self, name: Str) -> Size {
  is_plain = name.bytes.all(byte => byte.is_letter() or byte.is_digit() or byte == '_')
  if not (is_plain and 1 <= name.size <= 24) { fail Problem.bad_name }
  if @known.find_where(known => known == name) is some(number) { return number }
  if @known.size >= @room { fail @when_full }

  @known.push(name)
  @known.size - 1
}

// What's known while one side's table is being read.
type Parser { side: Side, parcels: Parcel, states: Names, timers: Names }

fn parse_table(terms: Terms, side: Side, lines: [Line], edit note_types: Names) -> Table {
  var rows = Map<(StateId?, Cue), Row>()
  var parser = Parser {
    side,
    parcels: terms.parcels,
    states: Names { known: ["idle"], room: terms.states, when_full: :too_many_states },
    timers: Names { room: terms.timers, when_full: :too_many_timers },
  }

  for line, text in lines {
    (key, row) = parser.row(line + 1, text, edit note_types) catch problem {
      fail Mistake { side, line, problem }
    }

    if rows.has(key) { fail Mistake { side, line, problem: :same_cue } }
    rows[key] = row
  }

  Table { rows, states: parser.states.known, timers: parser.timers.known }
}

fn Parser.row(edit self, number: Int, text: Str, edit note_types: Names) -> ((StateId?, Cue), Row) {
  cells = text.split('|').map(cell => cell.trim())
  [state_cell, cue_cell, actions_cell, next_cell] = cells else fail Problem.bad_cells
  state: StateId? = if state_cell == "*" { none } else { @states.number(state_cell) }
  cue = @cue(cue_cell, edit note_types)

  var actions = List<Action>()
  if not actions_cell.is_empty() {
    for phrase in actions_cell.split(',') { actions.push(@action(phrase, cue, edit note_types)) }
  }

  if actions.size > max_actions { fail Problem.too_many_actions }
  next: StateId? = if next_cell.is_empty() { none } else { @states.number(next_cell) }
  ((state, cue), Row { number, actions, next })
}

fn Parser.cue(edit self, phrase: Str, edit note_types: Names) -> Cue {
  match phrase.words().list() {
    ["start"] => :start
    ["get", note] => :get(note_types.number(note))
    ["ring", timer] => :ring(@timers.number(timer))
    else => fail Problem.bad_cue
  }
}

fn Parser.action(edit self, phrase: Str, cue: Cue, edit note_types: Names) -> Action {
  match phrase.words().list() {
    ["send", note] => :send(note_types.number(note), none)
    ["send", note, "with", parcel] => :send(note_types.number(note), @parcel(parcel))
    ["deliver"] if @side is :receiver and cue is :get(_) => :deliver
    ["deliver"] => fail Problem.misplaced_deliver
    ["set", timer, ticks] => :set(@timers.number(timer), parse_ticks(ticks))
    ["stop", timer] => :stop(@timers.number(timer))
    else => fail Problem.bad_action
  }
}

fn Parser.parcel(self, word: Str) -> Parcel {
  if @side is :receiver { fail Problem.receiver_has_no_parcels }
  if word.to_int() is some(parcel) and 1 <= parcel <= @parcels { return parcel }
  fail Problem.no_such_parcel
}

fn parse_ticks(word: Str) -> Ticks {
  ticks = word.to_int() else fail Problem.bad_ticks
  Ticks.of(ticks) else fail Problem.bad_ticks
}
