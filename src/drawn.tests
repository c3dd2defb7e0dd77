// Random terms, designs and schedules. Designs use few names, so that most cues find a row.
import random { Rng }
import ./mischief { Schedule, Trick }
import ./tables { Written }
import ./terms { Goal, Terms }

// A row as words, with "*" for any state and "" for no next state.
pub data Words { state: Text, cue: Text, actions: List<Text>, next: Text }

pub data Drawn { terms: Terms, sender: List<Words>, receiver: List<Words>, schedule: Schedule }

pub fn Drawn.written(self) -> Written {
  Written { sender: @sender.map(row => line(row)), receiver: @receiver.map(row => line(row)) }
}

fn line(row: Words) -> Text {
  "{row.state} | {row.cue} | {row.actions.join(", ")} | {row.next}"
}

pub fn draw(seed: Int) -> Drawn {
  var rng = random.new(seed)
  terms = draw_terms(edit rng)
  (sender, receiver) = draw_tables(edit rng, terms)
  Drawn { terms, sender, receiver, schedule: draw_schedule(edit rng, terms) }
}

// Most terms are small, so that things collide, but each one reaches both ends of its range.
fn draw_terms(edit rng: Rng) -> Terms {
  Terms {
    goal: Goal.all[rng.below(3)],
    parcels: draw_number(edit rng, 1, 2, 8),
    deadline: draw_number(edit rng, 1, 20, 300),
    budget: draw_number(edit rng, 0, 5, 8),
    max_delay: draw_number(edit rng, 1, 4, 20),
    postage: draw_number(edit rng, 1, 30, 100),
    timers: draw_number(edit rng, 0, 2, 4),
    note_types: 16,
    states: 32,
  }
}

fn draw_number(edit rng: Rng, least: Int, usual: Int, most: Int) -> Int {
  match rng.below(10) {
    0 => least
    1 => most
    2..=4 => rng.between(least, most)
    else => usual
  }
}

// Returns the sender's rows and the receiver's. They're shuffled, so timers are named in any order.
pub fn draw_tables(edit rng: Rng, terms: Terms) -> (List<Words>, List<Words>) {
  var (sender, receiver) = if terms.timers > 0 and rng.chance(0.3) {
    draw_protocol(edit rng, terms)
  } else {
    draw_noise(edit rng, terms)
  }

  rng.shuffle(edit sender)
  rng.shuffle(edit receiver)
  (sender, receiver)
}

fn draw_noise(edit rng: Rng, terms: Terms) -> (List<Words>, List<Words>) {
  var sends: List<Text> = ["send b"]
  for parcel in 1..=terms.parcels {
    sends.grow_by(2, "send {if parcel % 2 == 1 { "a" } else { "b" }} with {parcel}")
  }

  sender = draw_rows(edit rng, terms, sends, [])
  (sender, draw_rows(edit rng, terms, ["send a", "send b"], ["deliver", "deliver"]))
}

fn draw_rows(edit rng: Rng, terms: Terms, sends: [Text], only_on_a_note: [Text]) -> List<Words> {
  var cues: List<Text> = ["start", "get a", "get b"], anywhere = copy sends
  for timer in ["t", "u", "v", "w"].first_items(terms.timers) {
    cues.push("ring {timer}")
    anywhere.extend(["set {timer} {draw_number(edit rng, 1, 2, 300)}", "set {timer} 1"])
    if rng.chance(0.5) { anywhere.push("stop {timer}") }
  }

  var rows = List<Words>()
  for state in ["idle", "busy", "*"] {
    for cue in cues {
      if rng.chance(0.4) { continue }
      choices = if cue.starts_with("get") { anywhere + only_on_a_note } else { anywhere }
      count = if rng.chance(0.1) { rng.below(9) } else { rng.below(4) }
      actions = List.filled_by(count, _ => pick(edit rng, choices))
      rows.push(Words { state, cue, actions, next: pick(edit rng, ["", "idle", "busy"]) })
    }
  }

  rows
}

// Noise seldom delivers many parcels. This resends each until it's acknowledged. It may use a type
// of note for several parcels, or forget to resend one, so it takes few tricks or many to break.
fn draw_protocol(edit rng: Rng, terms: Terms) -> (List<Words>, List<Words>) {
  types = rng.between(1, 8)
  wait = draw_number(edit rng, 1, 3, 40)
  var sender = List<Words>(), receiver = List<Words>()
  for parcel in 1..=terms.parcels {
    (state, next, kind) = (after_parcel(parcel - 1), after_parcel(parcel), parcel % types)
    offer: List<Text> = ["send box{kind} with {parcel}", "set t {wait}"]
    cue = if parcel == 1 { "start" } else { "get ack{(parcel - 1) % types}" }
    sender.push(Words { state, cue, actions: offer, next })
    if rng.chance(0.9) {
      sender.push(Words { state: next, cue: "ring t", actions: offer, next: "" })
    }

    ack = "send ack{kind}"
    receiver.push(Words { state, cue: "get box{kind}", actions: ["deliver", ack], next })
    if parcel <= types {
      receiver.push(Words { state: "*", cue: "get box{kind}", actions: [ack], next: "" })
    }
  }

  last_ack = "get ack{terms.parcels % types}"
  sender.push(Words {
    state: after_parcel(terms.parcels),
    cue: last_ack,
    actions: [],
    next: "done",
  })

  (sender, receiver)
}

fn after_parcel(parcel: Int) -> Text {
  if parcel == 0 { "idle" } else { "s{parcel}" }
}

pub fn draw_schedule(edit rng: Rng, terms: Terms) -> Schedule {
  List.filled_by(rng.below(terms.budget + 1), _ => draw_trick(edit rng, terms))
}

fn draw_trick(edit rng: Rng, terms: Terms) -> Trick {
  number = 1 + rng.below(if rng.chance(0.8) { 4 } else { terms.postage })
  note = "{pick(edit rng, ["sender", "receiver"])} {number}"
  ticks = rng.between(1, terms.max_delay)
  phrases = ["lose {note}", "delay {note} by {ticks}", "repeat {note} after {ticks}"]
  Trick.read(phrases[rng.below(3)]) else panic("a drawn trick is well formed")
}

fn pick(edit rng: Rng, words: [Text]) -> Text { words[rng.below(words.size)] }
