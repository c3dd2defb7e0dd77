import ./drawn { draw }
import ./samples { alternating_bit, parsed, tricks }

test "a trace tells each step up to the failure" {
  trace = of(Terms {}, parsed(alternating_bit), tricks(["repeat sender 1 after 3"]))
  expect trace.failure == "parcel 1 was delivered twice"
  expect trace.events == [
    "tick 0: sender starts (row 1, idle to one)",
    "tick 0: sender sends #1 odd with 1 (REPEATED, due at ticks 1, 4)",
    "tick 1: receiver gets #1 odd with 1 (row 1, idle to flip)",
    "tick 1: receiver delivers parcel 1",
    "tick 1: receiver sends #1 got_odd",
    "tick 2: sender gets #1 got_odd (row 3, one to two)",
    "tick 2: sender sends #2 even with 2",
    "tick 3: receiver gets #2 even with 2 (row 3, flip to idle)",
    "tick 3: receiver delivers parcel 2",
    "tick 3: receiver sends #2 got_even",
    "tick 4: receiver gets #1 odd with 1 (row 1, idle to flip)",
    "tick 4: receiver delivers parcel 1",
  ]
}

test "a trace shows losses, delays, timers and ignored notes" {
  schedule = tricks(["lose sender 1", "delay receiver 1 by 2"])
  trace = of(Terms {}, parsed(alternating_bit), schedule)
  expect trace.failure is none
  expect trace.events.has("tick 0: sender sends #1 odd with 1 (LOST)")
  expect trace.events.has("tick 3: sender hears retry ring (row 2, stays in one)")
  expect trace.events.has("tick 4: receiver sends #1 got_odd (DELAYED to tick 7)")
  expect trace.events.has("tick 8: sender gets #2 got_odd (ignored in two)")
}

fn first_send(phrases: [Str]) -> Text {
  of(Terms {}, parsed(alternating_bit), tricks(phrases)).events[1]
}

test "a trace names both things that happened to one note" {
  sends = "tick 0: sender sends #1 odd with 1"
  expect first_send(["lose sender 1", "repeat sender 1 after 2"])
    == "{sends} (LOST and REPEATED, due at tick 3)"
  expect first_send(["delay sender 1 by 1", "repeat sender 1 after 2"])
    == "{sends} (DELAYED and REPEATED, due at ticks 2, 3)"
}

// Drawn schedules mostly aim at a side's first four notes, so tricks often share one.
test "a trace says just what the tricks did to each note" (seed: u32) {
  for round in 0..20 {
    drawn = draw(Int(seed) * 20 + round)
    trace = of(drawn.terms, parsed(drawn.written(), drawn.terms), drawn.schedule)
    for line in trace.events {
      ["tick", _, side, "sends", number, ..] = line.words().list() else continue
      aimed = drawn.schedule.filter(it => it.side.name == side and "#{it.note}" == number)
      is_lost = aimed.any(it => it.harm is :lose)
      expect line.contains("LOST") == is_lost
      expect line.contains("DELAYED") == (not is_lost and aimed.any(it => it.harm is :delay(_)))
      expect line.contains("REPEATED") == aimed.any(it => it.harm is :repeat(_))
    }
  }
}
