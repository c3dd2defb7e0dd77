import ./samples { alternating_bit, hopeful, parsed, rounds, tricks }
import ./tables { Lines, Written }

fn fault_of(written: Written, phrases: [Str], terms: Terms = Terms {}) -> Fault? {
  play(terms, parsed(written, terms), tricks(phrases)).fault
}

expect fault_of(hopeful, []) is none
expect fault_of(hopeful, ["lose sender 3"]) == :missing(3)
expect fault_of(hopeful, ["delay sender 1 by 1"]) == :out_of_order(2)
expect fault_of(hopeful, ["repeat sender 2 after 6"]) == :twice(2)
expect fault_of(hopeful, ["lose sender 4", "lose receiver 1"]) is none
expect fault_of(rounds(2), ["lose sender 1"]) is none
expect fault_of(rounds(2), ["lose sender 1", "lose sender 4"]) == :missing(1)

test "the alternating bit survives losses, but not a stale copy" {
  expect fault_of(alternating_bit, ["lose sender 1", "lose receiver 1", "lose sender 4"]) is none
  expect fault_of(alternating_bit, ["repeat sender 1 after 3"]) == :twice(1)
}

test "a parcel that arrives at the deadline counts, and one tick later it doesn't" {
  expect fault_of(hopeful, ["delay sender 3 by 4"], Terms { deadline: 5 }) is none
  expect fault_of(hopeful, ["delay sender 3 by 5"], Terms { deadline: 5 }) == :missing(3)
}

test "fouls" {
  expect fault_of(hopeful, [], Terms { postage: 3 }) is none
  expect fault_of(hopeful, [], Terms { postage: 2 }) == :out_of_postage(:sender)
  expect fault_of(Written { ..hopeful, sender: ["idle | start | send box |"] }, []) == :empty_handed

  // Every note makes two more, so only the postage ends this.
  echo: Lines = ["* | start | send a |", "* | get a | send a, send a |"]
  expect fault_of(Written { sender: echo, receiver: echo }, []) is some(:out_of_postage(_))
}

// Returns the ticks at which the sender's timers ring, while the receiver sends it "hello" at once.
fn rings(sender: Lines) -> List<Int> {
  design = parsed(Written { sender, receiver: ["idle | start | send hello |"] })
  events = play(Terms { deadline: 7 }, design, []).events
  events.filter(e => e.deed is :reacted(Reaction { cue: :ring(_), .. })).map(e => e.tick)
}

expect rings(["idle | start | set t 2 |"]) == [2]
expect rings(["idle | start | set t 2 |", "idle | ring t | set t 2 |"]) == [2, 4, 6]

test "a note gets in ahead of a timer that's due in the same tick" {
  expect rings(["idle | start | set t 1 |", "idle | get hello | stop t |"]) == []
  expect rings(["idle | start | set t 1 |", "idle | get hello | set t 3 |"]) == [4]
}

test "a state's own row beats a * row" {
  expect rings(["* | start | set t 2 |", "idle | start | set t 3 |"]) == [3]
  expect rings(["* | start | set t 2 |", "other | start | set t 3 |"]) == [2]
}
