import ./drawn { draw, Words }
import ./mischief { Trick }
import ./samples { alternating_bit, hopeful, parsed, rounds, tricks }
import ./tables { Lines, Written }

fn fault_of(written: Written, phrases: [Str], terms: Terms = Terms {}) -> Fault? {
  play(terms, parsed(written, terms), tricks(phrases)).fault
}

expect fault_of(hopeful, []) is none
expect fault_of(hopeful, ["lose sender 3"]) == :missing(3)
expect fault_of(hopeful, ["delay sender 1 by 1"]) == :out_of_order(2)
expect fault_of(hopeful, ["repeat sender 2 after 6"]) == :twice(2)
expect fault_of(hopeful, ["lose sender 4", "lose receiver 1"]) is none
expect fault_of(rounds(2), ["lose sender 1"]) is none
expect fault_of(rounds(2), ["lose sender 1", "lose sender 4"]) == :missing(1)

test "the alternating bit survives losses, but not a stale copy" {
  expect fault_of(alternating_bit, ["lose sender 1", "lose receiver 1", "lose sender 4"]) is none
  expect fault_of(alternating_bit, ["repeat sender 1 after 3"]) == :twice(1)
}

test "a parcel that arrives at the deadline counts, and one tick later it doesn't" {
  expect fault_of(hopeful, ["delay sender 3 by 4"], Terms { deadline: 5 }) is none
  expect fault_of(hopeful, ["delay sender 3 by 5"], Terms { deadline: 5 }) == :missing(3)
}

test "fouls" {
  expect fault_of(hopeful, [], Terms { postage: 3 }) is none
  expect fault_of(hopeful, [], Terms { postage: 2 }) == :out_of_postage(:sender)
  expect fault_of(Written { ..hopeful, sender: ["idle | start | send box |"] }, []) == :empty_handed

  // Every note makes two more, so only the postage ends this.
  echo: Lines = ["* | start | send a |", "* | get a | send a, send a |"]
  expect fault_of(Written { sender: echo, receiver: echo }, []) is some(:out_of_postage(_))
}

// Returns the ticks at which the sender's timers ring, while the receiver sends it "hello" at once.
fn rings(sender: Lines) -> List<Int> {
  design = parsed(Written { sender, receiver: ["idle | start | send hello |"] })
  events = play(Terms { deadline: 7 }, design, []).events
  events.filter(e => e.deed is :reacted(Reaction { cue: :ring(_), .. })).map(e => e.tick)
}

expect rings(["idle | start | set t 2 |"]) == [2]
expect rings(["idle | start | set t 2 |", "idle | ring t | set t 2 |"]) == [2, 4, 6]

test "a note gets in ahead of a timer that's due in the same tick" {
  expect rings(["idle | start | set t 1 |", "idle | get hello | stop t |"]) == []
  expect rings(["idle | start | set t 1 |", "idle | get hello | set t 3 |"]) == [4]
}

test "a state's own row beats a * row" {
  expect rings(["* | start | set t 2 |", "idle | start | set t 3 |"]) == [3]
  expect rings(["* | start | set t 2 |", "other | start | set t 3 |"]) == [2]
}

// A model of the game, from README.md's words. It works out what one side does all alone, from its
// rows and the notes that reach it. If the real game agrees, its sides act on nothing else.

// A send or a delivery, such as "send a with 1" or "deliver 2". An empty note gives "deliver -".
data Act { tick: Int, text: Text }
data Arrival { tick: Int, kind: Text, parcel: Text }

fn acts_alone(rows: [Words], inbox: [Arrival], deadline: Int) -> List<Act> {
  var side = LoneSide {}
  timers = timers_in(rows)
  side.follow(rows, 0, "start", "-")
  for tick in 1..=deadline {
    for note in inbox {
      if note.tick == tick { side.follow(rows, tick, "get {note.kind}", note.parcel) }
    }

    for timer in timers {
      if side.alarms.get(timer) == tick { side.follow(rows, tick, "ring {timer}", "-") }
    }
  }

  side.acts
}

// Returns the timers in the order that the rows first name them.
fn timers_in(rows: [Words]) -> List<Text> {
  var timers = List<Text>()
  for phrase in rows.flat_map(row => [row.cue] + row.actions) {
    if phrase.words().list() is ["ring" | "set" | "stop", timer, ..] { timers.push_unique(timer) }
  }

  timers
}

type LoneSide { state: Text = "idle", alarms: Map<Text, Int> = Map(), acts: List<Act> = [] }

fn LoneSide.follow(edit self, rows: [Words], tick: Int, cue: Str, parcel: Str) {
  fitting = rows.filter(row => row.cue == cue and (row.state == @state or row.state == "*"))
  row = fitting.min_by(row => row.state == "*") else return
  for action in row.actions {
    match action.words().list() {
      ["set", timer, ticks] => @alarms[timer] = tick + (ticks.to_int() else panic("it's a number"))
      ["stop", timer] => _ = @alarms.swap_remove(timer)
      ["deliver"] => @acts.push(Act { tick, text: "deliver {parcel}" })
      else => @acts.push(Act { tick, text: action })
    }
  }

  if row.next != "" { @state = row.next }
}

// Returns what reaches the other side, given what `from` did.
fn carried(acts: [Act], from: Str, schedule: [Trick]) -> List<Arrival> {
  phrases = schedule.map(trick => "{trick}")
  var arrivals = List<Arrival>()
  for i, act in acts.filter(act => act.text.starts_with("send")) {
    (words, note) = (act.text.words().list(), "{from} {i + 1}")
    most = if phrases.any(phrase => phrase.contains(note)) { 20 } else { 0 }
    longest =
      List.filled_by(most + 1, n => n).last_where(n => phrases.has("delay {note} by {n}")) else 0
    for late in 0..=most {
      has_original = late == longest and not phrases.has("lose {note}")
      repeats = phrases.count(phrase => phrase == "repeat {note} after {late}")
      arrival = Arrival { tick: act.tick + 1 + late, kind: words[1], parcel: words.get(3) else "-" }
      arrivals.grow_by(repeats + if has_original { 1 } else { 0 }, arrival)
    }
  }

  arrivals
}

fn acts_in(outcome: Outcome, design: Design, side: Side) -> List<Act> {
  outcome.events.filter_map(event => {
    if event.side != side { return none }
    text = match event.deed {
      :sent(Note { kind, parcel: some(n), .. }) => "send {design.note_types[kind]} with {n}"
      :sent(Note { kind, .. }) => "send {design.note_types[kind]}"
      :delivered(parcel) => "deliver {parcel}"
      :reacted(_) => return none
    }

    Act { tick: event.tick, text }
  })
}

test "each side does just what it would do alone with the same notes" (seed: u32) {
  for round in 0..20 {
    drawn = draw(Int(seed) * 20 + round)
    Terms { deadline, postage, .. } = drawn.terms
    design = parsed(drawn.written(), drawn.terms)
    outcome = play(drawn.terms, design, drawn.schedule)
    sent = acts_in(outcome, design, :sender)
    received = acts_in(outcome, design, :receiver)
    sender = acts_alone(drawn.sender, carried(received, "receiver", drawn.schedule), deadline)
    receiver = acts_alone(drawn.receiver, carried(sent, "sender", drawn.schedule), deadline)

    // A game that's stopped by a fault has only the first part of what each side would do.
    expect sender.first_items(sent.size) == sent and receiver.first_items(received.size) == received
    match outcome.fault {
      none | some(:missing(_)) => expect sender == sent and receiver == received
      some(:empty_handed) => expect receiver[received.size].text == "deliver -"
      some(:out_of_postage(side)) => {
        (done, wanted) = if side is :sender { (sent, sender) } else { (received, receiver) }
        expect outcome.notes_from(side) == postage and wanted[done.size].text.starts_with("send")
      }
      some(:twice(parcel) | :out_of_order(parcel)) =>
        expect received.last()?.text == "deliver {parcel}"
    }

    deliveries = received.map(act => act.text).filter(text => text.starts_with("deliver"))
    expect deliveries == outcome.delivered.map(parcel => "deliver {parcel}")
  }
}

test "the drawn games end in every way" {
  endings = Set.of(List.filled_by(500, seed => {
    drawn = draw(seed)
    fault = play(drawn.terms, parsed(drawn.written(), drawn.terms), drawn.schedule).fault
    copy (if fault is some(found) { "{found}" } else { "passed" }).cut('(').0
  }))

  expect endings.size == 6
}

test "the drawn games reach the ends of the terms" {
  var seen = Set<Text>()
  for seed in 0..1_000 {
    drawn = draw(seed)
    design = parsed(drawn.written(), drawn.terms)
    Outcome { fault, delivered, events } = play(drawn.terms, design, drawn.schedule)
    if fault is none and drawn.terms.parcels == 8 { seen.add("a pass with eight parcels") }
    if fault is none and delivered.size == 1 { seen.add("a pass with one") }
    if events.last()?.tick == 300 { seen.add("the last tick") }
    if events.any(it => it.deed is :sent(Note { number: 100, .. })) { seen.add("the last note") }

    rung = events.filter_map(event => {
      :reacted(Reaction { cue: :ring(timer), .. }) = event.deed else return none
      ((event.tick, event.side), design.table_of(event.side).timers[timer])
    })

    for i in 1..rung.size {
      if rung[i - 1].0 == rung[i].0 and rung[i - 1].1 > rung[i].1 { seen.add("u before t") }
    }
  }

  expect seen.size == 5
}

test "timers that are due together ring in the order that the table first names them" {
  rows: Lines = [
    "idle | ring {each("t", "u")} | send box with 1 | done",
    "idle | start | set t 1, set u 1 |",
  ]

  terms = Terms { parcels: 1, timers: 2 }
  events = play(terms, parsed(Written { ..hopeful, sender: rows }, terms), []).events
  first_ring = events.first_where(it => it.deed is :reacted(Reaction { cue: :ring(_), .. }))
  expect first_ring?.deed is some(:reacted(Reaction { row: some(1), .. }))
}
